import envyfree { Division, Item, Valuation }

fn main() {
  estate = Valuation.new(
    ["Ann", "Bo", "Cy"],
    [Item { name: "the lamp", values: [2, 1, 0] }, Item { name: "the clock", values: [1, 2, 0] }],
  )

  // Ann has the clock, and Cy has a lamp that's worth nothing to him.
  var division = Division.from_bundles(estate, [[1], [], [0]])
  Console.print("What could be done:\n{division.report().exchanges()}")
  Console.print("What was done:\n{division.improve()}")
  Console.print("The bundles are now {division.bundles()}.")
}
