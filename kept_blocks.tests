import ./test/support/model
import ./test/support/spreads
import ./test/support/walks

test "blocks that are shared among cores are each walked once" {
  groups = List.filled_by(each(2, batches - 1, batches, batches + 1, 300), number => {
    (spreads.readings(:even, 1 + number % 3, number), spreads.readings(:even, 2, 100 + number))
  })

  blocks = groups.map(((treated, untreated)) => FieldBlock { treated, untreated })
  walks.expect_match_of_list(model.sorted_block_differences(groups), 10, pivot => {
    KeptBlocks.all_of(blocks).split(pivot, min_shared_length: 0)
  })
}
