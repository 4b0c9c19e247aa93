test "the floors' ties are all counted" {
  var found = Split.empty()
  rest = remove(Rectangle([0, 0, 0, 2, 9], [0, 0, 1, 1, 7], -1), edit found)
  expect rest.rows == [2, 9] and rest.columns == [1, 1, 7]
  expect found == Split { count: 9, below: -1, above: 0, ties_below: 6, ties_above: 6 }
}

test "a group that is all floor leaves nothing" {
  var found = Split.empty()
  rest = remove(Rectangle([5, 5], [1, 4], 1), edit found)
  expect rest.rows.is_empty()
  expect found == Split { count: 2, below: 1, above: 4, ties_below: 2, ties_above: 2 }
}
