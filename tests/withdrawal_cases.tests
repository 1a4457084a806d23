// Worked cases of withdrawing an item, as a user sees them.

import envyfree { Division, Item, RefusedWithdrawal, Taking, Valuation, Withdrawal }

import ./helpers/estates { estate }

const ann = 0
const bo = 1
const cy = 2

fn expect_withdrawal(withdrawal: Withdrawal, name: Str, values: [Int], holder: Size) {
  expect withdrawal.item == Item { name, values } and withdrawal.holder == holder
}

fn piano_clock_and_rug() -> Division {
  Division.by_turns(estate([
    ("the piano", [50, 70]),
    ("the clock", [30, 10]),
    ("the rug", [20, 20]),
  ]))
}

fn names_in_bundles(division: Division) -> List<List<Text>> {
  division.bundles().map(bundle => bundle.map(item => division.valuation.items[item].name))
}

test "the clock was sold" {
  var division = piano_clock_and_rug()
  earlier = division.report()
  earlier_text = "{earlier}"
  expect_withdrawal(division.withdraw(1), "the clock", [30, 10], ann)
  expect division.bundles() == [[0], [1]]
  expect "{division.report()}" == """
    Ann gets  the piano
    Bo gets   the rug

    Bundle of     Ann  Bo
    Worth to Ann   50  20
    Worth to Bo    70  20

    Bo envies Ann (70 to 20). Setting aside the piano ends that (0 to 20).
    Fair: any envy comes down to one item.

    """
  expect "{earlier}" == earlier_text and earlier_text.contains("the piano, the clock")

  division.add(Item { name: "the lamp", values: [5, 15] })
  expect division.bundles() == [[0], [1, 2]] and division.valuation.items[2].name == "the lamp"
}

test "a position that has no item is refused" {
  position = each(3, -1, Int.max_value(), Int.min_value())
  var division = piano_clock_and_rug()
  expect division.withdraw(position) fails :unknown_item(named) and named == position
  expect division.valuation.items == piano_clock_and_rug().valuation.items
  expect division.bundles() == [[0, 1], [2]]
  expect "{division.report()}" == "{piano_clock_and_rug().report()}"
}

test "positions move, and order stays" {
  var division = Division.by_turns(estate([
    ("the lamp", [3, 1]),
    ("the clock", [1, 4]),
    ("the rug", [1, 1]),
    ("the vase", [2, 5]),
    ("the desk", [6, 2]),
  ]))
  expect division.bundles() == [[4, 0, 2], [3, 1]]
  expect_withdrawal(division.withdraw(0), "the lamp", [3, 1], ann)
  expect division.bundles() == [[3, 1], [2, 0]]
  expect names_in_bundles(division) == [["the desk", "the rug"], ["the vase", "the clock"]]
}

test "one of two chairs" {
  var division =
    Division.by_turns(estate([("chair", [3, 1]), ("table", [1, 4]), ("chair", [2, 1])]))
  expect_withdrawal(division.withdraw(0), "chair", [3, 1], ann)
  expect division.bundles() == [[1], [0]]
  expect division.report().views[ann][ann].worth == 2
  expect "{division.report()}".starts_with("Ann gets  chair\nBo gets   table\n")
}

test "the only item" {
  var division = Division.by_envy_cycles(estate([("the lamp", [2, 5])]))
  expect_withdrawal(division.withdraw(0), "the lamp", [2, 5], bo)
  expect division.valuation.items.is_empty() and division.bundles() == [[], []]
  expect division.withdraw(0) fails :unknown_item(0)
  division.add(Item { name: "the rug", values: [3, 1] })
  expect division.bundles() == [[0], []]
}

test "twice, after improving" {
  var division = Division.by_turns(estate([
    ("the lamp", [4, 0]),
    ("the clock", [3, 0]),
    ("the rug", [2, 0]),
    ("the vase", [1, 0]),
  ]))
  _ = division.improve()
  expect division.bundles() == [[0, 2, 1, 3], []]
  expect_withdrawal(division.withdraw(1), "the clock", [3, 0], ann)
  expect division.bundles() == [[0, 1, 2], []]
  expect_withdrawal(division.withdraw(1), "the rug", [2, 0], ann)
  expect division.bundles() == [[0, 1], []]
  expect names_in_bundles(division) == [["the lamp", "the vase"], []]
}

test "a swap is no longer blocked" {
  valuation = estate([("the lamp", [2, 1, 0]), ("the clock", [3, 3, 1]), ("the rug", [2, 0, 1])])
  var division = Division.from_bundles(valuation, [[0, 2], [], [1]])
  expect_withdrawal(division.withdraw(0), "the lamp", [2, 1, 0], ann)
  expect names_in_bundles(division) == [["the rug"], [], ["the clock"]]
  line = "Cy gives the clock to Ann for the rug (Cy +0, Ann +1).\n"
  expect "{division.report().exchanges()}" == line
  expect "{division.improve()}" == line
}

test "a withdrawal that would leave envy beyond one item is refused" {
  var division = Division.by_turns(estate(List.filled(4, ("chair", [1, 1]))))
  expect_withdrawal(division.withdraw(0), "chair", [1, 1], ann)
  expect division.bundles() == [[1], [0, 2]]
  before = "{division.report()}"
  expect division.withdraw(1) fails :unfair(1, 0, 1)
  expect division.bundles() == [[1], [0, 2]] and "{division.report()}" == before

  // Once Bo has lost a chair too, Ann's can go.
  expect division.withdraw(2).holder == bo
  expect division.withdraw(1).holder == ann
}

test "a loop that a withdrawal makes is traded away, and the one who held the item is named" {
  valuation = estate([
    ("the lamp", [2, 1, 0]),
    ("the clock", [0, 2, 1]),
    ("the rug", [1, 0, 2]),
    ("the vase", [0, 0, 5]),
  ])

  // Ann envies Bo, and Bo envies Cy. Without the vase, Cy envies Ann.
  var division = Division.from_bundles(valuation, [[2], [0], [3, 1]])
  expect division.bundles() == [[2], [0], [3, 1]]
  expect_withdrawal(division.withdraw(3), "the vase", [0, 0, 5], cy)
  expect division.bundles() == [[0], [1], [2]]
}

test "fairness is judged before any trade, as in a division made by hand" {
  valuation = estate([
    ("the piano", [9, 0]),
    ("the clock", [0, 5]),
    ("the rug", [2, 1]),
    ("the vase", [2, 1]),
  ])

  // Without the piano, Ann and Bo would each rather have the other's bundle.
  var division = Division.from_bundles(valuation, [[0, 1], [2, 3]])
  expect division.withdraw(0) fails :unfair(0, 0, 1)
  expect division.bundles() == [[0, 1], [2, 3]]
}

test "a refusal reads as a sentence" {
  expect "{RefusedWithdrawal.unknown_item(3)}" == "there is no item 3"
  expect "{RefusedWithdrawal.unfair(4, 0, 1)}"
    == "without item 4, recipient 0 would envy recipient 1 by more than one item"
}

test "a trade is told" {
  var division = Division.by_envy_cycles(estate([
    ("the lamp", [1, 1]),
    ("the clock", [2, 1]),
    ("the rug", [1, 2]),
  ]))
  expect division.bundles() == [[0, 2], [1]]
  sold = division.withdraw(0)
  expect_withdrawal(sold, "the lamp", [1, 1], ann)
  expect division.bundles() == [[0], [1]]
  expect names_in_bundles(division) == [["the clock"], ["the rug"]]
  expect sold.trades.loops
    == [[Taking { taker: ann, from: bo, gain: 1 }, Taking { taker: bo, from: ann, gain: 1 }]]
  expect "{sold.trades}" == "Bundles change hands: Ann takes Bo's (+1); Bo takes Ann's (+1).\n"

  next = division.withdraw(0)
  expect_withdrawal(next, "the clock", [2, 1], ann)
  expect next.trades.loops == [] and "{next.trades}" == "No exchanges.\n"
}

test "a loop of three is told" {
  valuation = estate([
    ("the lamp", [4, 0, 3]),
    ("the clock", [1, 5, 1]),
    ("the rug", [0, 2, 3]),
    ("the vase", [5, 0, 2]),
  ])
  var division = Division.from_bundles(valuation, [[0, 1], [2], [3]])
  sold = division.withdraw(0)
  expect_withdrawal(sold, "the lamp", [4, 0, 3], ann)
  expect division.bundles() == [[2], [0], [1]]
  expect "{sold.trades}"
    == "Bundles change hands: Ann takes Cy's (+4); Bo takes Ann's (+3); Cy takes Bo's (+1).\n"
}

test "two loops are told in order, with names as in the report" {
  valuation = Valuation.new(
    ["Sam", "sam", "C\ny"],
    [
      Item { name: "the piano", values: [9, 0, 0] },
      Item { name: "the lamp", values: [1, 2, 0] },
      Item { name: "the clock", values: [2, 1, 4] },
      Item { name: "the rug", values: [5, 0, 2] },
    ],
  )
  var division = Division.from_bundles(valuation, [[0, 1], [2], [3]])
  expect "{division.withdraw(0).trades}".replace("\u{fffd}", "?") == """
    Bundles change hands: Sam #0 takes sam #1's (+1); sam #1 takes Sam #0's (+1).
    Bundles change hands: Sam #0 takes C?y #2's (+3); C?y #2 takes Sam #0's (+2).

    """
  expect division.bundles() == [[2], [0], [1]]
}

test "withdrawing doesn't undo adding, but a copy keeps what was" {
  var division = Division.by_turns(estate([("the lamp", [1, 2])]))
  expect division.bundles() == [[0], []]
  saved = copy division
  division.add(Item { name: "the clock", values: [2, 1] })
  expect division.bundles() == [[1], [0]]

  sold = division.withdraw(1)
  expect_withdrawal(sold, "the clock", [2, 1], ann)
  expect sold.trades.loops == [] and division.bundles() == [[], [0]]
  expect saved.valuation.items == [Item { name: "the lamp", values: [1, 2] }]
  expect saved.bundles() == [[0], []]
}

test "one recipient" {
  var division =
    Division.by_turns(estate([("the lamp", [1]), ("the clock", [3]), ("the rug", [0])]))
  expect division.bundles() == [[1, 0, 2]]
  expect division.improve().steps == []

  sold = division.withdraw(1)
  expect_withdrawal(sold, "the clock", [3], ann)
  expect sold.trades.loops == [] and division.bundles() == [[0, 1]]

  remains = division.report_without([0])
  expect remains.valuation.items == [Item { name: "the rug", values: [0] }]
  expect remains.bundles == [[0]]
}
