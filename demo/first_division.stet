import envyfree { Division, Item, Report, Valuation }

fn main() {
  // Each item has a value for Ann, and then one for Bo.
  estate = Valuation.new(
    ["Ann", "Bo"],
    [
      Item { name: "the piano", values: [50, 70] },
      Item { name: "the clock", values: [30, 10] },
      Item { name: "the rug", values: [20, 20] },
    ],
  )

  var division = Division.by_turns(estate)
  division.add(Item { name: "the lamp", values: [5, 15] })
  Console.print("{division.report()}")

  // By hand, Ann would get items 0 and 2, and Bo item 1.
  Console.print("Is that fair? {Report.audit(estate, [[0, 2], [1]]).is_fair()}")
}
