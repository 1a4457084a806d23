import ./tests/helpers/estates { valuation_of }

fn after_trades(rows: [List<Int>], take bundles: List<List<Size>>) -> List<List<Size>> {
  valuation = valuation_of(rows)
  var shares = Shares.new(valuation, bundles)
  _ = shares.trade_away_loops(valuation, lists_trades: each(false, true))
  expect shares == Shares.new(valuation, shares.bundles)
  shares.bundles
}

test "two who envy each other swap whole bundles" {
  expect after_trades([[1, 1, 5], [2, 2, 3]], [[0, 1], [2]]) == [[2], [0, 1]]
}

test "everyone in a loop gets the bundle they envied, and others keep theirs" {
  rows: List<List<Int>> = [[1, 2, 0, 0], [0, 1, 2, 0], [2, 0, 1, 0], [9, 9, 9, 1]]
  expect after_trades(rows, [[0], [1], [2], [3]]) == [[1], [2], [0], [3]]
}

test "envy that isn't returned moves nothing" {
  expect after_trades([[1, 5], [3, 3]], [[0], [1]]) == [[0], [1]]
}

test "trading goes on while any loop is left" {
  rows: List<List<Int>> = [[1, 2, 3], [2, 1, 0], [0, 2, 1]]
  expect after_trades(rows, [[0], [1], [2]]) == [[2], [0], [1]]
}
