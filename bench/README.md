# Measured times
These times are from a shared Xeon, and vary by a fifth with its load. They're for programs made by `stet build`.

## Two groups
season.stet times ten trials with a million plants in each group, half weighed in milligrams and half in grams. Each is checked, and asked for its median, eight other ranks and one count.

| A season of ten trials | AVX-512 | AVX2 |
|-|-:|-:|
| Four cores | 17 ms | 50 ms |
| One core (`STET_CORES=1`) | 53 ms | 165 ms |

With AVX-512, most of that is the time that memory takes to deliver the readings, once for the check and once for each query in milligrams. A query in grams takes about 10 µs.

shapes.stet times other tables. These are for the check, the median and two other ranks, on four cores.

| Readings in each group | AVX-512 | AVX2 |
|-|-:|-:|
| Four | 1 µs | 1 µs |
| A million, with forty values | 0.5 ms | 0.5 ms |
| A million, on a wide bell curve | 4 ms | 10 ms |
| A million, heavily skewed | 12 ms | 20 ms |
| A million, of every scale up to 2^63, the slowest that was tried | 35 ms | 75 ms |

## A trial in blocks
test/blocks.stet times trials with a million readings in each group. These are for the slowest call other than `interval`, on four cores with AVX-512. One core takes up to about four times as long.

| Blocks | Evenly spread | Of every scale up to 2^63 |
|-|-:|-:|
| Eight large ones | 30 ms | 70 ms |
| A thousand middling ones | 50 ms | 220 ms |
| 100,000 of ten and ten | 60 ms | 280 ms |
| A million of one and one | 70 ms | 430 ms |
| One huge one among 100,000 tiny ones | 50 ms | 140 ms |
| 7,751 of 129 and 129, and then a million empty ones | 170 ms | 850 ms |

## An interval
An interval takes between about one and two times as long as a median, for two groups or for blocks. The slowest that's been found is for the last row above, with readings of every scale. It takes about 1 s on four cores, and 1.1 to 2 s on one. The empty blocks there leave one core with all the readings, and without them it takes about 0.25 s on four cores.
