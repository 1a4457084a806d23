import ./tests/helpers/estates { unnamed_estate }

fn after_trades(rows: [List<Int>], take bundles: List<List<Size>>) -> List<List<Size>> {
  valuation = unnamed_estate(rows)
  var shares = Shares.new(valuation, bundles)
  _ = shares.trade_away_loops(valuation, lists_trades: each(false, true))
  expect shares == Shares.new(valuation, shares.bundles)
  shares.bundles
}

test "two who envy each other swap whole bundles" {
  expect after_trades([[1, 2], [1, 2], [5, 3]], [[0, 1], [2]]) == [[2], [0, 1]]
}

test "everyone in a loop gets the bundle they envied, and others keep theirs" {
  rows: List<List<Int>> = [[1, 0, 2, 9], [2, 1, 0, 9], [0, 2, 1, 9], [0, 0, 0, 1]]
  expect after_trades(rows, [[0], [1], [2], [3]]) == [[1], [2], [0], [3]]
}

test "envy that isn't returned moves nothing" {
  expect after_trades([[1, 3], [5, 3]], [[0], [1]]) == [[0], [1]]
}

test "trading goes on while any loop is left" {
  rows: List<List<Int>> = [[1, 2, 0], [2, 1, 2], [3, 0, 1]]
  expect after_trades(rows, [[0], [1], [2]]) == [[2], [0], [1]]
}
