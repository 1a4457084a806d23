// Three heirs divide a household, find one more thing in the attic, and check an uncle's proposal.
import envyfree { Division, Item, Report, Valuation }

fn main() {
  estate = Valuation.new(
    ["Ann", "Bo", "Cy"],
    [
      Item { name: "the piano", values: [50, 60, 20] },
      Item { name: "the clock", values: [10, 15, 35] },
      Item { name: "the rug", values: [20, 5, 25] },
      Item { name: "the desk", values: [15, 10, 5] },
      Item { name: "the letters", values: [5, 10, 15] },
    ],
  )

  Console.print("== By picking turns\n{Division.by_turns(estate).report()}")

  var division = Division.by_envy_cycles(estate)
  Console.print("== By envy cycles\n{division.report()}")

  // This goes to Ann, whom nobody envies. She and Bo then envy each other, so they trade.
  division.add(Item { name: "the painting", values: [10, 55, 10] })
  Console.print("== After a painting turns up\n{division.report()}")

  // A bundle lists its items by position, so Ann would get the piano, the clock and the rug.
  Console.print("== The uncle's proposal\n{Report.audit(estate, [[0, 1, 2], [3], [4]])}")
}
