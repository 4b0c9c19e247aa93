// A true split keeps a search's counts true, and true counts make its answer right.

part of search

pub proof fn answer_is_right(search: Search, answer: Answer, listed: [Int]) {
  require search.is_among(listed), search.answer() == answer
  claim answer.is_right(listed, search.rank)
}

pub proof fn true_split_narrows(search: Search, split: Split, listed: [Int], pivot: Int) {
  require search.is_among(listed), search.allows(pivot), split.divides(listed, pivot)
  claim search.accepts(split) and search.narrowed(split).is_among(listed)

  // Counts only rise, so neither end can pass the other.
  listing.counts_rise(listed, split.below, search.low - 1)
  listing.counts_rise(listed, search.high, split.above - 1)
}
