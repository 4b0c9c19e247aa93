// The blocks of a field trial. Each has a table of differences of its own.

// Plants that grew in the same soil. It borrows their readings.
pub data FieldBlock { treated: [Int], untreated: [Int] }

pub fn pair_count(block: FieldBlock) -> i128 { i128(block.treated.size) * block.untreated.size }
