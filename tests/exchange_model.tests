// Compares exchanges with a slow reading of their rules, which carries each one out on a copy of
// the bundles, and then adds everything up again.

import envyfree { Division, Report }
import random

import ./helpers/checks { add_the_rest, expect_improved }
import ./helpers/estates { first_items, valuation_of }
import ./helpers/generated { random_bundles, random_division, random_rows }
import ./helpers/plain { Bundles, plain_offers, unfair_pairs }

test "any audit lists the helpful exchanges in order, with what blocks each" (seed: u64) {
  var rng = random.new(seed)
  rows = random_rows(edit rng)
  bundles = random_bundles(edit rng, rows.size, rows[0].size)
  expect Report.audit(valuation_of(rows), bundles).exchanges().offers == plain_offers(rows, bundles)
}

test "improving follows the rules however a division began, and again after items are added" (
  seed: u64,
) {
  var rng = random.new(seed)
  rows = random_rows(edit rng)
  at_first = first_items(rows, rng.below(rows[0].size + 1))
  var division = random_division(edit rng, at_first)
  _ = expect_improved(rows, edit division)
  _ = add_the_rest(rows, edit division)
  _ = expect_improved(rows, edit division)
}

// An exchange seldom sets off a trade unless the bundles are small.
test "improving follows the rules through long loops, and several loops in a row" {
  set_time_limit(120s)
  var rng = random.new(1), long_loops = 0, loops_in_a_row = 0
  for _ in 0..3000 {
    rows = List.filled_by(5, _ => List.filled_by(8, _ => 3.pow(rng.below(8)) - 1))
    var division = Division.by_envy_cycles(valuation_of(rows))
    var steps = expect_improved(rows, edit division)
    dealt: Bundles = [[0, 5], [1, 6], [2, 7], [3], [4]]
    if unfair_pairs(rows, dealt).is_empty() {
      division = Division.from_bundles(valuation_of(rows), dealt)
      steps += expect_improved(rows, edit division)
    }

    for at, step in steps {
      :trade(takings) = step else continue
      if takings.size > 2 { long_loops += 1 }
      if steps[at - 1] is :trade(_) { loops_in_a_row += 1 }
    }
  }

  expect long_loops > 0 and loops_in_a_row > 0
}

// The drawn estates are small, so they wouldn't show a search that goes stale over many steps.
test "improving follows the rules over many steps that each come after blocked swaps" {
  set_time_limit(120s)
  rows = List.filled_by(4, recipient => List.filled_by(130, item => {
    first_half = [130 - item, 130 - item, 65, 65]
    second_half = [1000 - item, item + 1, 1000 - item, 65]
    if item < 65 { first_half[recipient] } else { second_half[recipient] }
  }))

  var division = Division.by_envy_cycles(valuation_of(rows))
  expect expect_improved(rows, edit division).size > 50
}
