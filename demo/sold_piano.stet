import envyfree { Division, Item, Valuation }

fn main() {
  var division = Division.by_envy_cycles(
    Valuation.new(
      ["Ann", "Bo"],
      [
        Item { name: "the piano", values: [10, 10] },
        Item { name: "the clock", values: [6, 6] },
        Item { name: "the rug", values: [5, 5] },
      ],
    )
  )

  // The piano was sold, and it was all that Ann had.
  _ = division.withdraw(0) catch refusal { Console.print("Refused: {refusal}\n") }

  remains = division.report_without([0])
  Console.print("{remains}")

  // The clock is now item 0, and the rug item 1. Move the rug to Ann, and carry on.
  var bundles = copy remains.bundles
  bundles[0].push(bundles[1].remove(1))
  division = Division.from_bundles(remains.valuation, bundles)
  Console.print("{division.report()}")
}
