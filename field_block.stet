// One block of a trial, as the caller hands it over.

// Plants that grew in the same soil. It borrows their readings.
pub data FieldBlock { treated: [Int], untreated: [Int] }

pub fn pair_count(block: FieldBlock) -> i128 { i128(block.treated.size) * block.untreated.size }
