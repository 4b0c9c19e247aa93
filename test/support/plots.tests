// The small blocks that several tests use. The first three are README.md's.

import shift { FieldBlock }

pub fn block_of(treated: [Int], untreated: [Int]) -> FieldBlock {
  FieldBlock { treated, untreated }
}

pub fn block_a() -> FieldBlock { block_of([12, 13, 15], [10]) }

pub fn block_b() -> FieldBlock { block_of([34], [30, 31, 33]) }

pub fn block_c() -> FieldBlock { block_of([1, 2], [40, 41, 41]) }

pub fn with_lost_plots() -> List<FieldBlock> {
  [block_of([], [5, 6]), block_a(), block_of([7], []), block_b(), block_of([], [])]
}
