import envyfree { Division, Item, Valuation }

fn main() {
  estate = Valuation.new(
    ["Ann", "Bo"],
    [
      Item { name: "the lamp", values: [1, 1] },
      Item { name: "the clock", values: [2, 1] },
      Item { name: "the rug", values: [1, 2] },
    ],
  )

  // Ann gets the lamp and the rug, and Bo the clock. Then the lamp is sold.
  var division = Division.by_envy_cycles(estate)
  sold = division.withdraw(0)
  Console.print("{sold.trades}")
  Console.print("Tell {estate.recipients[sold.holder]} that {sold.item.name} was sold.")
}
