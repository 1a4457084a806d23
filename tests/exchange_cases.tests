// Worked cases of listing exchanges and making them, as a user sees them.

import envyfree { Division, Item, Report, Valuation }

import ./helpers/estates { estate }

fn listed(division: Division) -> Text { "{division.report().exchanges()}" }

test "unwanted items go to someone who wants them" {
  var division = Division.by_turns(estate([
    ("the lamp", [4, 0]),
    ("the clock", [3, 0]),
    ("the rug", [2, 0]),
    ("the vase", [1, 0]),
  ]))
  expect division.bundles() == [[0, 2], [1, 3]]
  expect "{division.improve()}" == """
    Bo gives the clock to Ann (Bo +0, Ann +3).
    Bo gives the vase to Ann (Bo +0, Ann +1).

    """
  expect division.bundles() == [[0, 2, 1, 3], []]
  expect "{division.improve()}" == "No exchanges.\n"
  expect division.bundles() == [[0, 2, 1, 3], []]
}

test "a swap, and then an added item" {
  var division = Division.by_envy_cycles(estate([
    ("the lamp", [1, 1]),
    ("the clock", [2, 3]),
    ("the rug", [1, 4]),
  ]))
  expect division.bundles() == [[0, 2], [1]]
  line = "Bo gives the clock to Ann for the rug (Bo +1, Ann +1).\n"
  expect listed(division) == line
  expect "{division.improve()}" == line
  expect division.bundles() == [[0, 1], [2]]
  division.add(Item { name: "the vase", values: [5, 2] })
  expect division.bundles() == [[0, 1, 3], [2]]
}

test "a swap that's unfair to a third person is blocked" {
  valuation = estate([("the lamp", [2, 1, 0]), ("the clock", [3, 3, 1]), ("the rug", [2, 0, 1])])
  var division = Division.from_bundles(valuation, [[0, 2], [], [1]])
  expect listed(division)
    == "Cy gives the clock to Ann for the rug (Cy +0, Ann +1). "
      + "Blocked: Bo would envy Ann by more than one item.\n"
  expect division.improve().steps == []
  expect division.bundles() == [[0, 2], [], [1]]
}

test "a gift sets off a trade" {
  valuation = estate([("the lamp", [2, 1, 0]), ("the clock", [1, 2, 0])])
  var division = Division.from_bundles(valuation, [[1], [], [0]])
  expect listed(division) == """
    Cy gives the lamp to Ann (Cy +0, Ann +2). Blocked: Bo would envy Ann by more than one item.
    Cy gives the lamp to Bo (Cy +0, Bo +1).
    Cy gives the lamp to Ann for the clock (Cy +0, Ann +1).

    """
  expect "{division.improve()}" == """
    Cy gives the lamp to Bo (Cy +0, Bo +1).
    Bundles change hands: Ann takes Bo's (+1); Bo takes Ann's (+1).

    """
  expect division.bundles() == [[0], [1], []]
}

test "a swap that's blocked at first is made later" {
  valuation = estate([
    ("the lamp", [2, 3, 1]),
    ("the clock", [3, 0, 6]),
    ("the rug", [2, 2, 5]),
    ("the vase", [4, 0, 2]),
  ])
  var division = Division.from_bundles(valuation, [[0, 1], [2], [3]])
  expect listed(division).lines()[0]
    == "Ann gives the lamp to Bo for the rug (Ann +0, Bo +1). "
      + "Blocked: Cy would envy Ann by more than one item."
  expect "{division.improve()}" == """
    Ann gives the clock to Cy for the vase (Ann +1, Cy +4).
    Ann gives the lamp to Bo for the rug (Ann +0, Bo +1).

    """
  expect division.bundles() == [[3, 2], [0], [1]]
}

test "an unfair audit has a list too, where a repeated name is numbered" {
  valuation = estate([("chair", [0, 5]), ("table", [3, 3]), ("chair", [0, 1])])
  report = Report.audit(valuation, [[0, 1, 2], []])
  expect not report.is_fair()
  expect "{report.exchanges()}" == """
    Ann gives chair #0 to Bo (Ann +0, Bo +5).
    Ann gives chair #2 to Bo (Ann +0, Bo +1). Blocked: Bo would envy Ann by more than one item.

    """
}

test "an item that nobody wants isn't given away" {
  var division = Division.from_bundles(estate([("the lamp", [0, 0, 0])]), [[0], [], []])
  expect division.report().exchanges().offers == []
  expect listed(division) == "No exchanges.\n"
  expect division.improve().steps == []
  expect division.bundles() == [[0], [], []]
}

test "a gift goes to whoever values it most, and in a tie to the first" {
  var division = Division.from_bundles(estate([("the lamp", [0, 2, 5])]), [[0], [], []])
  expect "{division.improve()}" == "Ann gives the lamp to Cy (Ann +0, Cy +5).\n"
  expect division.bundles() == [[], [], [0]]

  division = Division.from_bundles(estate([("the lamp", [0, 5, 5])]), [[0], [], []])
  expect "{division.improve()}" == "Ann gives the lamp to Bo (Ann +0, Bo +5).\n"
  expect division.bundles() == [[], [0], []]
}

test "the largest gains are listed in full" {
  most = Int.max_value()
  report = Report.audit(estate([("the lamp", [1, most]), ("the clock", [most, 1])]), [[0], [1]])
  expect "{report.exchanges()}"
    == "Ann gives the lamp to Bo for the clock "
      + "(Ann +9223372036854775806, Bo +9223372036854775806).\n"
}

test "a loop of three is printed in the order that the recipients are listed" {
  valuation = Valuation.new(
    ["Ann", "Bo", "Cy", "Di"],
    [
      Item { name: "the lamp", values: [1, 0, 9, 0] },
      Item { name: "the clock", values: [Int.max_value(), 1, 0, 0] },
      Item { name: "the rug", values: [0, 3, 4, 0] },
    ],
  )
  var division = Division.from_bundles(valuation, [[0], [1], [], [2]])
  expect "{division.improve()}" == """
    Di gives the rug to Cy (Di +0, Cy +4).
    Bundles change hands: Ann takes Bo's (+9223372036854775806); Bo takes Cy's (+2); Cy takes Ann's (+5).

    """
  expect division.bundles() == [[1], [2], [0], []]
}

test "recipients who look alike are numbered, and a name can't add a line" {
  valuation = Valuation.new(
    ["Sam", "sam\u{200f}", "C\ny"],
    [Item { name: "la\u{202e}mp", values: [2, 1, 0] }, Item { name: "clo\tck", values: [1, 2, 0] }],
  )
  var division = Division.from_bundles(valuation, [[1], [], [0]])
  expect listed(division).replace("\u{fffd}", "?") == """
    C?y #2 gives la?mp to Sam #0 (C?y #2 +0, Sam #0 +2). Blocked: sam #1 would envy Sam #0 by more than one item.
    C?y #2 gives la?mp to sam #1 (C?y #2 +0, sam #1 +1).
    C?y #2 gives la?mp to Sam #0 for clo?ck (C?y #2 +0, Sam #0 +1).

    """
  expect "{division.improve()}".replace("\u{fffd}", "?") == """
    C?y #2 gives la?mp to sam #1 (C?y #2 +0, sam #1 +1).
    Bundles change hands: Sam #0 takes sam #1's (+1); sam #1 takes Sam #0's (+1).

    """
}
