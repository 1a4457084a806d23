// Runs each call on inputs far larger than an estate, in the shapes that cost the most: many items,
// many recipients, and values that keep making loops.
import envyfree { Division, Item, Report, Valuation }
import random

fn random_valuation(recipients: Size, items: Size, spread: Int) -> Valuation {
  var rng = random.new(1)
  Valuation.new(
    List.filled_by(recipients, at => "recipient {at}"),
    List.filled_by(items, at => {
      // With a small spread the recipients nearly agree, so most of them envy many others.
      common = rng.below(1000)
      Item {
        name: "item {at}",
        values: List.filled_by(recipients, _ => common + rng.below(spread)),
      }
    }),
  )
}

fn audit(method: Str, division: Division, started: MonotonicTime) {
  took = Clock.monotonic() - started
  report = Report.audit(division.valuation, division.bundles())
  if not report.is_fair() { panic("{method} wasn't fair") }
  Console.print("  {method}: {took}, and {"{report}".size} bytes of report")
}

fn main() {
  for (recipients, items) in [(3, 1_000_000), (100, 10_000), (500, 1000)] {
    for spread in [10, 1_000_000] {
      Console.print("{recipients} recipients, {items} items, values {spread} apart")
      valuation = random_valuation(Size(recipients), Size(items), spread)
      var started = Clock.monotonic()
      audit("turns", Division.by_turns(valuation), started)

      started = Clock.monotonic()
      var division = Division.by_envy_cycles(valuation)
      division.add(valuation.items[0])
      audit("envy cycles", division, started)
    }
  }
}
