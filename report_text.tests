import ./valuation { Item, Valuation }

test "the text has the bundles, the table, and each envy with its item" {
  valuation = Valuation.new(
    ["Ann", "Bo", "Cyrus"],
    [
      Item { name: "the piano", values: [100, 70, 5] },
      Item { name: "the clock", values: [20, 30, 8] },
      Item { name: "the rug", values: [3, 10, 0] },
    ],
  )

  expect "{Report.audit(valuation, [[0, 1], [2], []])}" == """
    Ann gets    the piano, the clock
    Bo gets     the rug
    Cyrus gets  nothing

    Bundle of       Ann  Bo  Cyrus
    Worth to Ann    120   3      0
    Worth to Bo     100  10      0
    Worth to Cyrus   13   0      0

    Bo envies Ann (100 to 10). Setting aside the piano doesn't end that (30 to 10).
    Cyrus envies Ann (13 to 0). Setting aside the clock doesn't end that (5 to 0).
    Not fair: some envy goes beyond one item.

    """

  expect "{Report.audit(valuation, [[0], [2], [1]])}".ends_with("""
    Bo envies Ann (70 to 10). Setting aside the piano ends that (0 to 10).
    Bo envies Cyrus (30 to 10). Setting aside the clock ends that (0 to 10).
    Fair: any envy comes down to one item.

    """)
}

test "the text says so when there's no envy" {
  valuation = Valuation.new(["Ann", "Bo", "Cyrus"], [])
  expect "{Report.audit(valuation, [[], [], []])}".ends_with("\n\nFair: nobody envies anyone.\n")
}

test "a name can't add a line to the text" {
  valuation = Valuation.new(["Ann\nFair", "Bo"], [Item { name: "rug\nFair", values: [1, 1] }])
  expect "{Report.audit(valuation, [[0], []])}".lines().count(line => line.starts_with("Fair")) == 1
}

test "the text says which of two chairs each heir gets, and which one ends the envy" {
  valuation = Valuation.new(
    ["Ann", "Bo"],
    [
      Item { name: "chair", values: [90, 90] },
      Item { name: "chair", values: [10, 10] },
      Item { name: "rug", values: [50, 50] },
    ],
  )

  expect "{Report.audit(valuation, [[1, 0], [2]])}" == """
    Ann gets  chair #1, chair #0
    Bo gets   rug #2

    Bundle of     Ann  Bo
    Worth to Ann  100  50
    Worth to Bo   100  50

    Bo envies Ann (100 to 50). Setting aside chair #0 ends that (10 to 50).
    Fair: any envy comes down to one item.

    """
}

test "the text says which of two heirs with one name gets the item" {
  valuation = Valuation.new(["Sam", "Sam"], [Item { name: "the piano", values: [5, 7] }])
  expect "{Report.audit(valuation, [[0], []])}" == """
    Sam #0 gets  the piano
    Sam #1 gets  nothing

    Bundle of        Sam #0  Sam #1
    Worth to Sam #0       5       0
    Worth to Sam #1       7       0

    Sam #1 envies Sam #0 (7 to 0). Setting aside the piano ends that (0 to 0).
    Fair: any envy comes down to one item.

    """
}
