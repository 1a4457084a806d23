// Compares the package, as a user imports it, with a slow reading of the spec that shares no code
// with it.

import envyfree { Division, Item, Report, Unfair, Valuation }
import random

import ./helpers/checks { add_the_rest, expect_promises, expect_true_report }
import ./helpers/estates { first_items }
import ./helpers/generated { all_small_valuations, random_bundles, random_valuation }
import ./helpers/plain { has_loop, plain_is_fair, plain_turns, unfair_pairs }

// Checks both methods, and that items can be added after the first `picked` were picked by turns.
fn expect_both_methods(valuation: Valuation, picked: Int) -> Int {
  var by_turns = Division.by_turns(first_items(valuation, picked))
  expect by_turns.bundles() == plain_turns(first_items(valuation, picked))
  expect_promises(valuation, by_turns)
  _ = add_the_rest(valuation, edit by_turns)

  var one_by_one = Division.by_envy_cycles(first_items(valuation, 0))
  trades = add_the_rest(valuation, edit one_by_one)
  expect Division.by_envy_cycles(valuation).bundles() == one_by_one.bundles()
  trades
}

test "both methods follow the spec on random values" (seed: u64) {
  var rng = random.new(seed)
  valuation = random_valuation(edit rng)
  _ = expect_both_methods(valuation, rng.below(valuation.items.size + 1))
}

test "both methods follow the spec for all values of 0 to 2, with three recipients and items" {
  set_time_limit(120s)
  var trades = 0
  for valuation in all_small_valuations(3, 3) { trades += expect_both_methods(valuation, 3) }

  expect trades > 0
}

test "an audit follows the spec on any division, and only a fair one can be carried on" (
  seed: u64,
) {
  var rng = random.new(seed)
  valuation = random_valuation(edit rng)
  count = rng.below(valuation.items.size + 1)
  bundles = random_bundles(edit rng, valuation.recipients.size, count)

  at_first = first_items(valuation, count)
  expect_true_report(valuation, Report.audit(at_first, bundles))
  if plain_is_fair(valuation, bundles) {
    var division = Division.from_bundles(at_first, bundles)
    expect (division.bundles() != bundles) == has_loop(valuation, bundles)
    expect_promises(valuation, division)
    _ = add_the_rest(valuation, edit division)
  } else {
    expect Division.from_bundles(at_first, bundles) fails Unfair { viewer, holder }
      and (viewer, holder) == unfair_pairs(valuation, bundles)[0]
  }
}

test "the largest values are divided without overflow" {
  most = Int.max_value()
  items = List.filled(6, Item { name: "gem", values: [most, most] })
  valuation = Valuation.new(["Ann", "Bo"], items)
  for division in [Division.by_turns(valuation), Division.by_envy_cycles(valuation)] {
    expect division.bundles() == [[0, 2, 4], [1, 3, 5]]
    expect division.report().views[0][1].worth == 3 * i128(most)
  }
}
