// Runs each call on inputs far larger than an estate, in the shapes that cost the most: many items,
// many recipients, and values that keep making loops.
import envyfree { Division, Item, Report, Valuation }
import random

fn random_valuation(recipients: Size, items: Size, spread: Int) -> Valuation {
  var rng = random.new(1)
  Valuation.new(
    List.filled_by(recipients, at => "recipient {at}"),
    List.filled_by(items, at => {
      // With a small spread the recipients nearly agree, so most of them envy many others.
      common = rng.below(1000)
      Item {
        name: "item {at}",
        values: List.filled_by(recipients, _ => common + rng.below(spread)),
      }
    }),
  )
}

fn audit(method: Str, division: Division, started: MonotonicTime) {
  took = Clock.monotonic() - started
  report = Report.audit(division.valuation, division.bundles())
  if not report.is_fair() { panic("{method} wasn't fair") }
  Console.print("  {method}: {took}, and {"{report}".size} bytes of report")
}

// The first position moves all the others, and the last moves none.
fn withdraw_some(take division: Division) {
  count = division.valuation.items.size
  for position in [count - 1, count / 2, 0] {
    expected = copy division.valuation.items[position]
    started = Clock.monotonic()
    withdrawal = division.withdraw(position) catch refusal {
      if refusal is not :unfair(_, _, _) { panic("{refusal}") }
      Console.print("  refusing to withdraw item {position}: {Clock.monotonic() - started}")
      continue
    }

    if withdrawal.item != expected { panic("the wrong item was withdrawn") }
    audit("withdrawing item {position}", division, started)
  }
}

// Leaves out 1,000 items, spread over the list and given from last to first.
fn report_without_some(division: Division) {
  count = division.valuation.items.size
  positions = List.filled_by(1000, at => count - 1 - at * (count / 1000))
  started = Clock.monotonic()
  report = division.report_without(positions)
  Console.print("  reporting without 1,000 items: {Clock.monotonic() - started}")
  if report.valuation.items.size != count - 1000 { panic("the wrong number of items remain") }
}

// The items are dealt round to ten recipients. Each envies the next by two points, except the
// first, who is content only because of item 0.
fn value_in_a_ring(viewer: Int, item: Int) -> Int {
  if item % 10 == (viewer + 1) % 10 {
    return if item / 10 == 1 { 3 } else { 1 }
  }

  if item % 10 != viewer { return 0 }
  if item == 0 { 3 } else { 1 }
}

fn withdraw_into_a_loop() {
  items = List.filled_by(100_000, at => Item {
    name: "item {at}",
    values: List.filled_by(10, viewer => value_in_a_ring(viewer, at)),
  })

  bundles = List.filled_by(10, holder => List.filled_by(10_000, at => Size(at * 10 + holder)))
  recipients = List.filled_by(10, at => "recipient {at}")
  var division = Division.from_bundles(Valuation.new(recipients, items), bundles)
  started = Clock.monotonic()
  trades = division.withdraw(0).trades
  if "{trades}".count(" takes ") != 10 { panic("the loop of ten wasn't told") }
  audit("withdrawing, with a trade among ten", division, started)
}

fn main() {
  for (recipients, items) in [(3, 1_000_000), (10, 100_000), (100, 10_000), (500, 1000)] {
    for spread in [10, 1_000_000] {
      Console.print("{recipients} recipients, {items} items, values {spread} apart")
      valuation = random_valuation(Size(recipients), Size(items), spread)
      var started = Clock.monotonic()
      audit("turns", Division.by_turns(valuation), started)

      started = Clock.monotonic()
      var division = Division.by_envy_cycles(valuation)
      division.add(valuation.items[0])
      audit("envy cycles", division, started)
      report_without_some(division)
      withdraw_some(division)
    }
  }

  Console.print("10 recipients, 100000 items, divided by hand")
  withdraw_into_a_loop()
}
