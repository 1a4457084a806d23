// Compares withdrawing, and reporting on what would remain, with a slow reading of their rules,
// which never renumbers a position. It finds each item that remains by its name.

import envyfree { Division, Item, Report, Valuation }
import random

import ./helpers/checks { expect_improved, expect_promises, traded }
import ./helpers/generated { all_small_valuations, random_division, random_valuation }
import ./helpers/plain { Bundles, everyone, has_loop, holder_of, unfair_pairs }

type Outcome = no_item | unfair | traded | kept

// The items have to have different names.
fn bundles_among(remaining: Valuation, division: Division) -> Bundles {
  items = division.valuation.items
  division.bundles().map(bundle => {
    bundle.filter_map(at => remaining.items.find_where(each => each.name == items[at].name))
  })
}

fn expect_remains(division: Division, positions: [Int]) {
  var gone = List<Item>()
  for position in positions {
    item = division.valuation.items.get(position) else {
      expect division.report_without(positions) fails :unknown_item(named) and named == position
      return
    }

    if gone.has(item) {
      expect division.report_without(positions) fails :given_twice(named) and named == position
      return
    }

    gone.push(item)
  }

  remaining = Valuation.new(
    division.valuation.recipients,
    division.valuation.items.filter(each => not gone.has(each)),
  )
  expected = Report.audit(remaining, bundles_among(remaining, division))
  report = division.report_without(positions)
  expect report.valuation.items == remaining.items and report.bundles == expected.bundles
  expect report.views == expected.views and "{report}" == "{expected}"
}

fn expect_withdrawn(edit division: Division, position: Int) -> Outcome {
  before = copy division
  items = before.valuation.items
  item = items.get(position) else {
    expect division.withdraw(position) fails :unknown_item(named) and named == position
    expect "{division.report()}" == "{before.report()}"
    return :no_item
  }

  remaining = Valuation.new(before.valuation.recipients, items.filter(each => each != item))
  bundles = bundles_among(remaining, before)

  // Refused or not, it's numbered as in the report of what would remain.
  expect before.report_without([position]).bundles == bundles

  if unfair_pairs(remaining, bundles).first() is some(pair) {
    expect division.withdraw(position) fails :unfair(named, viewer, holder)
      and named == position
      and (viewer, holder) == pair
    expect division.bundles() == before.bundles() and division.valuation.items == items
    return :unfair
  }

  withdrawal = division.withdraw(position)
  expect withdrawal.item == item and withdrawal.holder == holder_of(before.bundles(), position)
  expect division.valuation.recipients == remaining.recipients
  expect division.valuation.items == remaining.items
  expect_promises(remaining, division)

  // Someone who knows only what the result says can work out who has what.
  var told = copy bundles
  for takings in withdrawal.trades.loops { told = traded(remaining, told, takings) }
  expect told == division.bundles()

  if not has_loop(remaining, bundles) {
    expect division.bundles() == bundles
    return :kept
  }

  // Loops are traded just as they are in a division made by hand.
  expect division.bundles() == Division.from_bundles(remaining, bundles).bundles()
  :traded
}

test "withdrawing follows the rules however a division began, between adding and improving" (
  seed: u64,
) {
  var rng = random.new(seed)
  valuation = random_valuation(edit rng)
  var division = random_division(edit rng, valuation)
  for step in 0..20 {
    match rng.below(8) {
      0 => _ = expect_improved(division.valuation, edit division)
      1 | 2 => {
        values = everyone(valuation).map(_ => Int(rng.below(5)))
        division.add(Item { name: "extra {step}", values })
        expect_promises(division.valuation, division)
      }
      else => _ = expect_withdrawn(edit division, rng.below(division.valuation.items.size + 2) - 1)
    }
  }
}

test "withdrawing follows the rules for all values of 0 to 2, with two recipients and four items" {
  set_time_limit(120s)
  var outcomes = Set<Outcome>()
  for valuation in all_small_valuations(2, 4) {
    for position in 0..=4 {
      var division = Division.by_envy_cycles(valuation)
      outcomes.add(expect_withdrawn(edit division, position))
    }
  }

  expect outcomes == Set.of(Outcome.all)
}

test "what would remain follows the rules for any positions, good or bad, in any order" (
  seed: u64,
) {
  var rng = random.new(seed)
  valuation = random_valuation(edit rng)
  count = valuation.items.size
  for division in [Division.by_turns(valuation), Division.by_envy_cycles(valuation)] {
    var positions = List.filled_by(count, position => Int(position))
    rng.shuffle(edit positions)
    for given in 0..=count { expect_remains(division, positions[..given]) }

    expect_remains(division, List.filled_by(rng.below(6), _ => rng.below(count + 2) - 1))
  }
}
