// Compares exchanges with a slow reading of their rules, which carries each one out on a copy of
// the bundles, and then adds everything up again.

import envyfree { Block, Exchange, Offer, Report }
import random

import ../helpers { valuation_of }
import ./model { Bundles, Rows, everyone, random_bundles, random_rows, unfair_pairs, worth }

fn holder_of(bundles: Bundles, item: Size) -> Size {
  bundles.find_where(bundle => bundle.has(item)) else panic("an item was lost")
}

fn moved(take bundles: Bundles, item: Size, receiver: Size) -> Bundles {
  for edit bundle in bundles { bundle.retain(each => each != item) }

  bundles[receiver].push(item)
  bundles
}

fn exchanged(bundles: Bundles, item: Size, receiver: Size, in_return: Size?) -> Bundles {
  given = moved(bundles, item, receiver)
  if in_return is some(other) { moved(given, other, holder_of(bundles, item)) } else { given }
}

fn plain_offer(
  rows: Rows,
  bundles: Bundles,
  item: Size,
  receiver: Size,
  in_return: Size?,
) -> Offer? {
  giver = holder_of(bundles, item)
  after = exchanged(bundles, item, receiver, in_return)
  gains =
    [giver, receiver].map(each => worth(rows[each], after[each]) - worth(rows[each], bundles[each]))
  if giver == receiver or gains.any(gain => gain < 0) or gains.sum() == 0 { return none }

  Offer {
    exchange: Exchange {
      giver,
      receiver,
      item,
      in_return,
      giver_gain: gains[0],
      receiver_gain: gains[1],
    },
    block: unfair_pairs(rows, after).first().map(((viewer, holder)) => Block { viewer, holder }),
  }
}

fn plain_offers(rows: Rows, bundles: Bundles) -> List<Offer> {
  items = bundles.flat_map(bundle => bundle).sorted()
  gifts = items.flat_map(item => {
    everyone(rows)
      .sorted_by(receiver => (-rows[receiver][item], receiver))
      .filter_map(receiver => plain_offer(rows, bundles, item, receiver, none))
  })

  swaps = items.flat_map(item => {
    items[item + 1..].filter_map(
      later => plain_offer(rows, bundles, item, holder_of(bundles, later), later)
    )
  })

  gifts + swaps
}

test "any audit lists the helpful exchanges in order, with what blocks each" (seed: u64) {
  var rng = random.new(seed)
  rows = random_rows(edit rng)
  bundles = random_bundles(edit rng, rows.size, rows[0].size)
  expect Report.audit(valuation_of(rows), bundles).exchanges().offers == plain_offers(rows, bundles)
}
