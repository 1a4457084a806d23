// Worked cases of reporting on what would remain without some items, as a user sees them.

import envyfree { Division, InvalidPositions, Unfair }

import ./helpers/estates { estate }

fn four_items() -> Division {
  Division.by_envy_cycles(estate([
    ("the lamp", [3, 2]),
    ("the clock", [2, 1]),
    ("the rug", [2, 1]),
    ("the vase", [1, 3]),
  ]))
}

test "the piano was sold" {
  var division = Division.by_envy_cycles(estate([
    ("the piano", [10, 10]),
    ("the clock", [6, 6]),
    ("the rug", [5, 5]),
  ]))
  expect division.withdraw(0) fails :unfair(0, 0, 1)
  remains = division.report_without([0])
  expect remains.bundles == [[], [0, 1]]
  expect "{remains}" == """
    Ann gets  nothing
    Bo gets   the clock, the rug

    Bundle of     Ann  Bo
    Worth to Ann    0  11
    Worth to Bo     0  11

    Ann envies Bo (11 to 0). Setting aside the clock doesn't end that (5 to 0).
    Not fair: some envy goes beyond one item.

    """
  expect division.valuation.items.size == 3 and division.bundles() == [[0], [1, 2]]

  mended = Division.from_bundles(remains.valuation, [[1], [0]])
  expect "{mended.report()}".starts_with("Ann gets  the rug\nBo gets   the clock\n")
}

test "two lost items that block each other's withdrawal" {
  var division = four_items()
  expect division.bundles() == [[0, 3], [1, 2]]
  expect division.withdraw(0) fails :unfair(0, 0, 1)
  expect division.withdraw(1) fails :unfair(1, 1, 0)

  remains = division.report_without(each([1, 0], [0, 1]))
  expect remains.valuation.items.map(item => item.name) == ["the rug", "the vase"]
  expect remains.bundles == [[1], [0]] and remains.is_fair()
  expect remains.views[0][1].envy == :up_to(0) and remains.views[1][0].envy == :up_to(1)
  expect Division.from_bundles(remains.valuation, remains.bundles).bundles() == [[0], [1]]
}

test "with no positions, or with all of them" {
  division = four_items()
  expect "{division.report_without([])}" == "{division.report()}"
  expect division.report_without([]).bundles == division.bundles()

  empty = division.report_without([3, 0, 2, 1])
  expect empty.valuation.items.is_empty() and empty.bundles == [[], []]
}

test "the first bad position is named, with its fault" {
  division = four_items()
  expect division.report_without([0, 4, -1]) fails :unknown_item(4)
  expect division.report_without([2, 1, 2, 9]) fails :given_twice(2)
  expect division.report_without([2, 9, 9, 2]) fails :unknown_item(9)

  extreme = each(Int.min_value(), Int.max_value())
  expect division.report_without([extreme]) fails :unknown_item(named) and named == extreme
}

test "names are numbered by what remains, with the new positions" {
  division = Division.by_turns(estate([("box #1", [3, 1]), ("lamp", [1, 4]), ("rug", [2, 1])]))
  expect "{division.report_without([0])}".starts_with("Ann gets  rug\nBo gets   lamp\n")
  expect "{division.report_without([1])}".starts_with("Ann gets  box #1 #0, rug #1\n")
}

test "exchanges in what would remain have the new positions" {
  division =
    Division.by_envy_cycles(estate([("the piano", [10, 10]), ("chair", [6, 6]), ("chair", [4, 0])]))
  expect division.bundles() == [[0], [1, 2]]

  remains = division.report_without([0])
  expect remains.bundles == [[], [0, 1]] and not remains.is_fair()
  expect Division.from_bundles(remains.valuation, remains.bundles) fails Unfair {
    viewer: 0,
    holder: 1,
  }

  expect "{remains.exchanges()}" == "Bo gives chair #1 to Ann (Bo +0, Ann +4).\n"
}

test "a refusal reads as a sentence" {
  expect "{InvalidPositions.unknown_item(4)}" == "there is no item 4"
  expect "{InvalidPositions.given_twice(2)}" == "position 2 is given twice"
}
