import ./model

test "blocks that are shared among cores are each walked once" {
  groups = List.filled_by(each(2, batches - 1, batches, batches + 1, 300), number => {
    (model.readings(:even, 1 + number % 3, number), model.readings(:even, 2, 100 + number))
  })

  blocks = groups.map(((treated, untreated)) => FieldBlock { treated, untreated })
  listed = model.sorted_block_differences(groups)
  model.for_pivots(listed, 1 + listed.size / 10, pivot => {
    found = KeptBlocks.all_of(blocks).split(pivot, min_shared_length: 0)
    count = listed.count(difference => difference <= pivot)
    expect found.count == count
    if count > 0 { expect found.below == listed[count - 1] }
    if count < listed.size { expect found.above == listed[count] }
    expect found.ties_below <= listed.count(difference => difference == found.below)
    expect found.ties_above <= listed.count(difference => difference == found.above)
  })
}
