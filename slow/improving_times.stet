// Measures the times and step counts that the README gives for listing and improving. It takes
// about ten minutes, so no test runs it. Use `stet build`, as `stet run` doesn't optimize.
import envyfree { Division, Item, Valuation }
import random

type Shape = unrelated | opposite | slow | equal

// These came from a search for values that take many steps. Recipients after the tenth value
// nothing, which is slower than repeating these ten tastes.
fn slow_value(recipient: Int, item: Int, count: Int) -> Int {
  if recipient >= 10 { return 0 }
  flat = 1_000_000
  (falling, rising, left) = (flat - item, flat + item, count - item)
  (passed, square) = (item - count / 2 + 1, item * item)
  tastes = if item < count / 2 {
    [falling, falling, left, rising, falling, left, 0, falling, flat, falling]
  } else {
    [flat, flat, flat, flat, passed, flat, square, flat, flat, square]
  }

  tastes[recipient]
}

fn division_of(shape: Shape, recipients: Size, count: Size) -> Division {
  var rng = random.new(1)
  items = List.filled_by(count, item => Item {
    name: "item {item}",
    values: List.filled_by(recipients, recipient => match shape {
      :unrelated => rng.below(1000)
      :opposite => if recipient % 2 == 0 { item + 1 } else { count - item }
      :slow => slow_value(recipient, item, count)
      :equal => 1
    }),
  })

  Division.by_envy_cycles(Valuation.new(List.filled_by(recipients, at => "recipient {at}"), items))
}

fn measure(shape: Shape, recipients: Size, count: Size) {
  var division = division_of(shape, recipients, count)
  started = Clock.monotonic()
  offers = division.report().exchanges().offers.size
  listed = Clock.monotonic()
  steps = division.improve().steps.size
  Console.print(
    "{recipients} recipients, {count} items, {shape.name} values: "
      + "{offers} listed in {listed - started}, and {steps} steps in {Clock.monotonic() - listed}"
  )
}

fn main() {
  for (recipients, count) in [(10, 1000), (10, 3000), (100, 1000), (500, 1000)] {
    for shape in Shape.all { measure(shape, Size(recipients), Size(count)) }
  }

  for count in [10_000, 100_000] { measure(:equal, 10, Size(count)) }
}
