# How it works
This page is for whoever changes the package. NOTES.md has the rules that a change has to keep.

## Words
- A *trial* is an experiment, and a *block* is a piece of its ground.
- The *table* has a row for each treated reading, a column for each untreated one, and their difference in each cell. A *rectangle* is some or all of a table.
- A *pivot* is a value that a search tries. SPEC.md calls it a trial value.
- A *walk* follows the *staircase* between the cells that are above a pivot and the rest. It returns a *split*, which has the count at or below the pivot, and the nearest difference on each side with many of its ties.

## The code
The public calls are in shift.stet for two groups and field_trial.stet for blocks. Both return the types in median.stet and interval.stet.

Both also take the same search (search.stet), which narrows in on a rank by repeated walks. It interpolates between the counts so far, and falls back on halving, so it narrows at most 77 times. A guess only affects how many walks it takes, and never the answer.

The pass that checks two large groups also makes a small summary of them (curve.stet), which is one of these:
- **Tallies** (tally.stet) are made if the readings take few values, and hold at most 128 KB. A walk then takes a whole run of ties at a step, and never looks at the readings.
- **A sketch** (sketch.stet) is made otherwise, unless the readings span most of an Int's range, and holds about 16 KB at most. On a smooth harvest its guess is so close that one walk usually confirms it.

staircase.stet cuts a long staircase into pieces, and walks them on all cores. Each piece goes by the fastest way that fits it: tiles of 32 by 32 closely spaced readings (tiles.stet), binary searches where one group far outnumbers the other (leaps.stet), or single steps in sixteen lanes (lanes.stet).

For a trial, kept_blocks.stet walks every block's own staircase and adds up the splits, with the blocks shared among the cores. A small block takes plain steps (short.stet). No block has a summary, so memory doesn't grow with their number.

An interval takes one search for each end. confidence.stet finds its k without a square root, by comparing squares in exact numbers of 300 bits (wide.stet).

Some arithmetic wraps on purpose: the two subtractions in rectangle.stet, the 16-bit offsets in tiles.stet and the sums modulo 2^64 in curve.stet. Each has a claim that says why its result is exact.

## The proofs
The public claims speak of one list of differences, in the terms that listing.stet defines. facts.stet says what a walk has to find in a rectangle, and each way of walking is proved against that. The lemmas are in proofs/.

## The tests
The gate is `stet prove --thorough`, and then `stet test --thorough --scripts`. Each module's tests are in the .tests file beside it. test/support/ has what they share with the scripts and the benchmarks: the slow model, the checks and the made-up readings.

| Script | What it does |
|-|-|
| test/million.stet | It times two groups of a million, spread in nine ways, and checks each answer by a plain walk. |
| test/blocks.stet | It does the same for nine layouts of blocks, each spread in four ways. |
| test/known_answers.stet | It runs large trials whose answers are known from how they're made. |
| test/generated.stet | It compares the built vectors and threads with a plain walk, on tables of many shapes. |
| test/memory.stet | It measures the built program's peak memory. |
| slow/importer.sh | It adds the package to a new program, runs README.md's examples and tries an importer's proofs. |
| slow/huge.stet | It queries a table of more than 2^63 differences, with each kind of summary. |

The gate doesn't run slow/, so run those two by hand after changing a proof, an example or a walk. No machine could check a trial of more than 2^112 differences, so the tests of that refusal use a smaller limit.
