// Runs each call on inputs far larger than an estate, in the shapes that cost the most: many items,
// many recipients, and values that keep making loops.
import envyfree { Division, Item, Report, Valuation }
import random

fn random_valuation(recipients: Size, items: Size, spread: Int) -> Valuation {
  var rng = random.new(1)
  Valuation.new(
    List.filled_by(recipients, at => "recipient {at}"),
    List.filled_by(items, at => {
      // With a small spread the recipients nearly agree, so most of them envy many others.
      common = rng.below(1000)
      Item {
        name: "item {at}",
        values: List.filled_by(recipients, _ => common + rng.below(spread)),
      }
    }),
  )
}

fn audit(method: Str, division: Division, started: MonotonicTime) {
  took = Clock.monotonic() - started
  report = Report.audit(division.valuation, division.bundles())
  if not report.is_fair() { panic("{method} wasn't fair") }
  Console.print("  {method}: {took}, and {"{report}".size} bytes of report")
}

// The first position moves all the others, and the last moves none.
fn withdraw_some(take division: Division) {
  count = division.valuation.items.size
  for position in [count - 1, count / 2, 0] {
    expected = copy division.valuation.items[position]
    started = Clock.monotonic()
    withdrawal = division.withdraw(position) catch refusal {
      if refusal is not :unfair(_, _, _) { panic("{refusal}") }
      Console.print("  refusing to withdraw item {position}: {Clock.monotonic() - started}")
      continue
    }

    if withdrawal.item != expected { panic("the wrong item was withdrawn") }
    audit("withdrawing item {position}", division, started)
  }
}

fn main() {
  for (recipients, items) in [(3, 1_000_000), (10, 100_000), (100, 10_000), (500, 1000)] {
    for spread in [10, 1_000_000] {
      Console.print("{recipients} recipients, {items} items, values {spread} apart")
      valuation = random_valuation(Size(recipients), Size(items), spread)
      var started = Clock.monotonic()
      audit("turns", Division.by_turns(valuation), started)

      started = Clock.monotonic()
      var division = Division.by_envy_cycles(valuation)
      division.add(valuation.items[0])
      audit("envy cycles", division, started)
      withdraw_some(division)
    }
  }
}
