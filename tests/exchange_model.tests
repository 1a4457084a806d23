// Compares exchanges with a slow reading of their rules, which carries each one out on a copy of
// the bundles, and then adds everything up again.

import envyfree { Block, Division, Exchange, Offer, Report, Step, Taking }
import random

import ../helpers { valuation_of }
import ./model {
  Bundles, Rows, add_the_rest, everyone, expect_promises, first_items, has_loop, random_bundles,
  random_rows, unfair_pairs, worth,
}

pub fn holder_of(bundles: Bundles, item: Size) -> Size {
  bundles.find_where(bundle => bundle.has(item)) else panic("an item was lost")
}

fn moved(take bundles: Bundles, item: Size, receiver: Size) -> Bundles {
  for edit bundle in bundles { bundle.retain(each => each != item) }

  bundles[receiver].push(item)
  bundles
}

fn exchanged(bundles: Bundles, item: Size, receiver: Size, in_return: Size?) -> Bundles {
  given = moved(bundles, item, receiver)
  if in_return is some(other) { moved(given, other, holder_of(bundles, item)) } else { given }
}

fn plain_offer(
  rows: Rows,
  bundles: Bundles,
  item: Size,
  receiver: Size,
  in_return: Size?,
) -> Offer? {
  giver = holder_of(bundles, item)
  after = exchanged(bundles, item, receiver, in_return)
  gains =
    [giver, receiver].map(each => worth(rows[each], after[each]) - worth(rows[each], bundles[each]))
  if giver == receiver or gains.any(gain => gain < 0) or gains.sum() == 0 { return none }

  Offer {
    exchange: Exchange {
      giver,
      receiver,
      item,
      in_return,
      giver_gain: gains[0],
      receiver_gain: gains[1],
    },
    block: unfair_pairs(rows, after).first().map(((viewer, holder)) => Block { viewer, holder }),
  }
}

fn plain_offers(rows: Rows, bundles: Bundles) -> List<Offer> {
  items = bundles.flat_map(bundle => bundle).sorted()
  gifts = items.flat_map(item => {
    everyone(rows)
      .sorted_by(receiver => (-rows[receiver][item], receiver))
      .filter_map(receiver => plain_offer(rows, bundles, item, receiver, none))
  })

  swaps = items.flat_map(item => {
    items[item + 1..].filter_map(
      later => plain_offer(rows, bundles, item, holder_of(bundles, later), later)
    )
  })

  gifts + swaps
}

test "any audit lists the helpful exchanges in order, with what blocks each" (seed: u64) {
  var rng = random.new(seed)
  rows = random_rows(edit rng)
  bundles = random_bundles(edit rng, rows.size, rows[0].size)
  expect Report.audit(valuation_of(rows), bundles).exchanges().offers == plain_offers(rows, bundles)
}

// Carries out a trade, which has to go round one loop of envy, with its takers listed in order.
pub fn traded(rows: Rows, bundles: Bundles, takings: [Taking]) -> Bundles {
  var after = copy bundles
  var circle = List<Size>(), next = takings[0].taker
  for _ in takings {
    taking = takings.first_where(each => each.taker == next) else panic("the loop is broken")
    gain = worth(rows[next], bundles[taking.from]) - worth(rows[next], bundles[next])
    expect taking.gain == gain and gain > 0
    after[next] = bundles[taking.from]
    circle.push(next)
    next = taking.from
  }

  expect next == circle[0] and takings.map(taking => taking.taker) == circle.sorted()
  after
}

// Improves the division, and replays its steps beside the ones that the rules call for.
pub fn expect_improved(rows: Rows, edit division: Division) -> List<Step> {
  var bundles = copy division.bundles(), at = 0
  steps = division.improve().steps
  loop {
    offers = plain_offers(rows, bundles)
    expect Report.audit(division.valuation, bundles).exchanges().offers == offers
    Offer { exchange, .. } = offers.first_where(offer => offer.block is none) else break
    expect steps[at] == :exchange(exchange)
    at += 1
    bundles = exchanged(bundles, exchange.item, exchange.receiver, exchange.in_return)

    // Loops are traded just as they are in a division made by hand.
    untangled = Division.from_bundles(division.valuation, bundles)
    while has_loop(rows, bundles) {
      :trade(takings) = steps[at] else panic("a loop was left")
      at += 1
      bundles = traded(rows, bundles, takings)
    }

    expect bundles == untangled.bundles()
  }

  expect at == steps.size and division.bundles() == bundles
  expect_promises(rows, division)
  steps
}

test "improving follows the rules however a division began, and again after items are added" (
  seed: u64,
) {
  var rng = random.new(seed)
  rows = random_rows(edit rng)
  valuation = valuation_of(first_items(rows, rng.below(rows[0].size + 1)))
  by_hand = random_bundles(edit rng, rows.size, valuation.items.size)
  var division = if unfair_pairs(rows, by_hand).is_empty() {
    Division.from_bundles(valuation, by_hand)
  } else if rng.below(2) == 0 {
    Division.by_turns(valuation)
  } else {
    Division.by_envy_cycles(valuation)
  }

  _ = expect_improved(rows, edit division)
  _ = add_the_rest(rows, edit division)
  _ = expect_improved(rows, edit division)
}

// An exchange seldom sets off a trade unless the bundles are small.
test "improving follows the rules through long loops, and several loops in a row" {
  set_time_limit(120s)
  var rng = random.new(1), long_loops = 0, loops_in_a_row = 0
  for _ in 0..3000 {
    rows = List.filled_by(5, _ => List.filled_by(8, _ => 3.pow(rng.below(8)) - 1))
    var division = Division.by_envy_cycles(valuation_of(rows))
    var steps = expect_improved(rows, edit division)
    dealt: Bundles = [[0, 5], [1, 6], [2, 7], [3], [4]]
    if unfair_pairs(rows, dealt).is_empty() {
      division = Division.from_bundles(valuation_of(rows), dealt)
      steps += expect_improved(rows, edit division)
    }

    for at, step in steps {
      :trade(takings) = step else continue
      if takings.size > 2 { long_loops += 1 }
      if steps[at - 1] is :trade(_) { loops_in_a_row += 1 }
    }
  }

  expect long_loops > 0 and loops_in_a_row > 0
}

// The drawn estates are small, so they wouldn't show a search that goes stale over many steps.
test "improving follows the rules over many steps that each come after blocked swaps" {
  set_time_limit(120s)
  rows = List.filled_by(4, recipient => List.filled_by(130, item => {
    first_half = [130 - item, 130 - item, 65, 65]
    second_half = [1000 - item, item + 1, 1000 - item, 65]
    if item < 65 { first_half[recipient] } else { second_half[recipient] }
  }))

  var division = Division.by_envy_cycles(valuation_of(rows))
  expect expect_improved(rows, edit division).size > 50
}
