import ./tests/helpers/estates { unnamed_estate }

fn blocks(rows: [List<Int>], bundles: [List<Size>]) -> List<Block?> {
  exchanges_in(unnamed_estate(rows), bundles).offers.map(offer => offer.block)
}

test "a swap is listed once, and its giver holds the earlier item" {
  swap = Exchange { giver: 1, receiver: 0, item: 0, in_return: 1, giver_gain: 1, receiver_gain: 4 }
  expect exchanges_in(unnamed_estate([[5, 2], [1, 3]]), [[1], [0]]).offers
    == [Offer { exchange: swap, block: none }]
}

test "there's nothing to exchange with no items, one recipient or equal values" {
  expect exchanges_in(Valuation.new(["Ann", "Bo"], []), [[], []]).offers == []
  expect blocks([[0], [1], [2]], [[0, 1, 2]]) == []
  expect blocks([[1, 2], [1, 2]], [[0], [1]]) == []
}

test "unfairness between two others blocks an exchange too" {
  expect blocks([[0, 1, 0, 0], [0, 0, 1, 1], [0, 0, 1, 1]], [[0], [], [1, 2], []])
    == [Block { viewer: 3, holder: 2 }]
}

test "an exchange isn't blocked if it ends the receiver's envy of a third person" {
  expect blocks([[0, 1, 0], [0, 1, 1], [0, 1, 1]], [[0], [], [1, 2]]) == [none]
}
