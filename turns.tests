import ./tests/helpers/estates { unnamed_estate }

test "each recipient in turn takes their favorite of what's left" {
  rows: List<List<Int>> = [[9, 9, 1], [8, 1, 2], [7, 5, 9], [1, 3, 8], [2, 2, 3]]
  expect take_turns(unnamed_estate(rows)) == [[0, 1], [2, 4], [3]]
}

test "of equally good items, the one listed first is picked" {
  expect take_turns(unnamed_estate([[0, 1], [0, 1], [0, 1], [0, 1]])) == [[0, 2], [1, 3]]
}

test "with too few items, the last recipients get none" {
  expect take_turns(unnamed_estate([[1, 5, 9]])) == [[0], [], []]
  expect take_turns(Valuation.new(["Ann", "Bo"], [])) == [[], []]
}
