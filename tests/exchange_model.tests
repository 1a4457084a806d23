// Compares exchanges with a slow reading of their rules, which carries each one out on a copy of
// the bundles, and then adds everything up again.

import envyfree { Division, Report }
import random

import ./helpers/checks { add_the_rest, expect_improved }
import ./helpers/estates { estate_by, first_items }
import ./helpers/generated { random_bundles, random_division, random_valuation }
import ./helpers/plain { Bundles, plain_offers, unfair_pairs }

test "any audit lists the helpful exchanges in order, with what blocks each" (seed: u64) {
  var rng = random.new(seed)
  valuation = random_valuation(edit rng)
  bundles = random_bundles(edit rng, valuation.recipients.size, valuation.items.size)
  expect Report.audit(valuation, bundles).exchanges().offers == plain_offers(valuation, bundles)
}

test "improving follows the rules however a division began, and again after items are added" (
  seed: u64,
) {
  var rng = random.new(seed)
  valuation = random_valuation(edit rng)
  at_first = first_items(valuation, rng.below(valuation.items.size + 1))
  var division = random_division(edit rng, at_first)
  _ = expect_improved(valuation, edit division)
  _ = add_the_rest(valuation, edit division)
  _ = expect_improved(valuation, edit division)
}

// An exchange seldom sets off a trade unless the bundles are small.
test "improving follows the rules through long loops, and several loops in a row" {
  set_time_limit(120s)
  var rng = random.new(1), long_loops = 0, loops_in_a_row = 0
  for _ in 0..3000 {
    valuation = estate_by(5, 8, (_, _) => 3.pow(rng.below(8)) - 1)
    var division = Division.by_envy_cycles(valuation)
    var steps = expect_improved(valuation, edit division)
    dealt: Bundles = [[0, 5], [1, 6], [2, 7], [3], [4]]
    if unfair_pairs(valuation, dealt).is_empty() {
      division = Division.from_bundles(valuation, dealt)
      steps += expect_improved(valuation, edit division)
    }

    for at, step in steps {
      :trade(takings) = step else continue
      if takings.size > 2 { long_loops += 1 }
      if steps[at - 1] is :trade(_) { loops_in_a_row += 1 }
    }
  }

  expect long_loops > 0 and loops_in_a_row > 0
}

// The drawn estates are small, so they wouldn't show a search that goes stale over many steps.
test "improving follows the rules over many steps that each come after blocked swaps" {
  set_time_limit(120s)
  valuation = estate_by(4, 130, (recipient, item) => {
    first_half = [130 - item, 130 - item, 65, 65]
    second_half = [1000 - item, item + 1, 1000 - item, 65]
    if item < 65 { first_half[recipient] } else { second_half[recipient] }
  })

  var division = Division.by_envy_cycles(valuation)
  expect expect_improved(valuation, edit division).size > 50
}
