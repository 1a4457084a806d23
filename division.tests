import ./tests/helpers/estates { unnamed_estate }

test "an item goes to someone unenvied, even if another wants it more" {
  expect Division.by_envy_cycles(unnamed_estate([[9, 1], [9, 1]])).bundles() == [[0], [1]]
}

test "of the unenvied, the one who values an item most gets it, and the first wins a tie" {
  expect Division.by_envy_cycles(unnamed_estate([[1, 7, 7]])).bundles() == [[], [0], []]
}

test "bundles are traded as soon as envy forms a loop" {
  // The second recipient envies item 0, and so gets item 1, which the first would rather have.
  expect Division.by_envy_cycles(unnamed_estate([[5, 4], [9, 1]])).bundles() == [[1], [0]]
}

test "one recipient gets everything, and no items leave every bundle empty" {
  expect Division.by_envy_cycles(unnamed_estate([[3], [0], [2]])).bundles() == [[0, 1, 2]]
  expect Division.by_envy_cycles(Valuation.new(["Ann", "Bo"], [])).bundles() == [[], []]
}

test "the report names the item that the envy comes down to" {
  report = Division.by_envy_cycles(unnamed_estate([[9, 8], [1, 2]])).report()
  expect report.bundles == [[0], [1]]
  expect report.views[1][0].envy == :up_to(0) and report.views[0][1].envy == :no_envy
}

test "an added item is handed out like any other, and may set off a trade" {
  var division = Division.by_envy_cycles(unnamed_estate([[5, 4]]))
  expect division.bundles() == [[0], []]
  division.add(Item { name: "clock", values: [9, 1] })
  expect division.bundles() == [[1], [0]]
  expect division.valuation.items[1].name == "clock"
}

test "a refused item changes nothing" {
  before = Division.by_envy_cycles(unnamed_estate([[5, 4]]))
  var division = copy before
  expect division.add(Item { name: "debt", values: [1, -1] }) fails :negative(1, 1)
  expect division.add(Item { name: "clock", values: [1] }) fails :wrong_count(1, 2, 1)
  expect division == before
}

test "a division by turns takes further items too" {
  var division = Division.by_turns(unnamed_estate([[9, 8], [2, 3], [1, 1]]))
  expect division.bundles() == [[0, 2], [1]]

  // Added items don't go by turns. The second recipient is the unenvied one for both of these.
  division.add(Item { name: "clock", values: [1, 1] })
  division.add(Item { name: "vase", values: [2, 1] })
  expect division.bundles() == [[0, 2], [1, 3, 4]]
}

test "a fair division made by hand is kept, and takes further items" {
  var division = Division.from_bundles(unnamed_estate([[9, 8], [2, 3], [1, 1]]), [[2, 1], [0]])
  expect division.bundles() == [[2, 1], [0]]
  division.add(Item { name: "clock", values: [1, 1] })
  expect division.bundles() == [[2, 1, 3], [0]]
}

test "a loop in a division made by hand is traded away" {
  expect Division.from_bundles(unnamed_estate([[1, 2], [2, 1]]), [[0], [1]]).bundles() == [[1], [0]]
}

test "a division that breaks a promise can't be carried on" {
  valuation = unnamed_estate([[1, 1], [1, 1]])
  expect Division.from_bundles(valuation, [[0, 1], []]) fails Unfair { viewer: 1, holder: 0 }
  expect Division.from_bundles(valuation, [[0], [0]]) fails :given_twice(0)
  expect "{Unfair { viewer: 1, holder: 0 }}"
    == "recipient 1 envies recipient 0 by more than one item"
}

test "a refusal passes over envy that one item ends, and names the first pair that's worse" {
  // Recipient 0 envies 1 by one item, and 2 and 3 by more. Recipient 1 envies 0 by more too.
  valuation = unnamed_estate([
    [1, 9, 0, 0],
    [0, 9, 0, 0],
    [9, 0, 0, 0],
    [2, 0, 1, 0],
    [2, 0, 1, 0],
    [5, 0, 0, 1],
    [5, 0, 0, 1],
  ])

  expect Division.from_bundles(valuation, [[0, 1], [2], [3, 4], [5, 6]]) fails Unfair {
    viewer: 0,
    holder: 2,
  }
}

fn expect_same_refusal(bundles: [List<Size>], reason: Str) {
  valuation = unnamed_estate([[1, 1], [1, 1], [1, 1]])
  expect Report.audit(valuation, bundles) fails fault and "{fault}" == reason
  expect Division.from_bundles(valuation, bundles) fails InvalidBundles(fault)
    and "{fault}" == reason
}

test "of several faults in the bundles, auditing and carrying on name the same one" {
  expect_same_refusal(
    [[7]],
    "there has to be one bundle for each recipient, which is 2, but there are 1",
  )
  expect_same_refusal([[1, 1], [7]], "item 1 is given more than once")
  expect_same_refusal([[7], [1, 1]], "there is no item 7")
  expect_same_refusal([[2], []], "item 0 is given to nobody")
}
