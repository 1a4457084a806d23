import ./tests/helpers/estates { valuation_of }

test "each recipient in turn takes their favorite of what's left" {
  rows: List<List<Int>> = [[9, 8, 7, 1, 2], [9, 1, 5, 3, 2], [1, 2, 9, 8, 3]]
  expect take_turns(valuation_of(rows)) == [[0, 1], [2, 4], [3]]
}

test "of equally good items, the one listed first is picked" {
  expect take_turns(valuation_of([[0, 0, 0, 0], [1, 1, 1, 1]])) == [[0, 2], [1, 3]]
}

test "with too few items, the last recipients get none" {
  expect take_turns(valuation_of([[1], [5], [9]])) == [[0], [], []]
  expect take_turns(valuation_of([[], []])) == [[], []]
}
