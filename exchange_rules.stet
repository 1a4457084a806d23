// What an exchange is, and when it's helpful or blocked. Like rules.stet, this is never compiled.

import ./market { Block, Exchange }
import ./rules { is_fair, is_first_unfair_pair, value_of }
import ./valuation { Item }

pub spec fn value_or_zero(items: [Item], viewer: Int, item: Size?) -> Int {
  if item is some(position) { value_of(items, viewer, position) } else { 0 }
}

// It's between two recipients, who hold what they hand over. A swap's giver has the earlier item.
pub spec fn is_possible(bundles: [List<Size>], exchange: Exchange) -> Bool {
  exchange.giver < bundles.size
    and exchange.receiver < bundles.size
    and exchange.giver != exchange.receiver
    and bundles[exchange.giver].has(exchange.item)
    and if exchange.in_return is some(later) {
      exchange.item < later and bundles[exchange.receiver].has(later)
    }
}

// The gains are as stated, neither of the two loses, and at least one gains.
pub spec fn is_welcome(items: [Item], exchange: Exchange) -> Bool {
  Exchange { giver, receiver, item, in_return, giver_gain, receiver_gain } = exchange
  giver_gain == value_or_zero(items, giver, in_return) - value_of(items, giver, item)
    and receiver_gain == value_of(items, receiver, item) - value_or_zero(items, receiver, in_return)
    and giver_gain >= 0
    and receiver_gain >= 0
    and giver_gain + receiver_gain > 0
}

pub spec fn is_helpful(items: [Item], bundles: [List<Size>], exchange: Exchange) -> Bool {
  is_possible(bundles, exchange) and is_welcome(items, exchange)
}

// A received item goes at the end of its bundle, and the others keep their order.
pub spec fn replaced(bundle: [Size], lost: Size?, got: Size?) -> List<Size> {
  kept = if lost is some(item) and bundle.find(item) is some(at) {
    bundle.without(at)
  } else {
    bundle
  }

  if got is some(item) { kept + [item] } else { kept }
}

pub spec fn after_exchange(bundles: [List<Size>], exchange: Exchange) -> List<List<Size>> {
  claim result.size == bundles.size

  Exchange { giver, receiver, item, in_return, .. } = exchange
  if giver >= bundles.size or receiver >= bundles.size { return bundles }
  bundles
    .with_item_at(giver, replaced(bundles[giver], item, in_return))
    .with_item_at(receiver, replaced(bundles[receiver], in_return, item))
}

pub spec fn is_blocked(items: [Item], bundles: [List<Size>], exchange: Exchange) -> Bool {
  not is_fair(items, after_exchange(bundles, exchange))
}

// There's a block exactly if the exchange is blocked. It names the same pair that a refusal of the
// exchanged bundles would.
pub spec fn is_rightly_marked(
  items: [Item],
  bundles: [List<Size>],
  exchange: Exchange,
  block: Block?,
) -> Bool {
  after = after_exchange(bundles, exchange)
  (block is not none) == is_blocked(items, bundles, exchange)
    and if block is some(first) {
      is_first_unfair_pair(items, after, first.viewer, first.holder)
    }
}

// Gifts come first, by their item, then with the receiver who gains most first, and in a tie the
// one listed first. Swaps follow, by their earlier item and then their later one.
pub spec fn comes_before(first: Exchange, second: Exchange) -> Bool {
  if (first.in_return is none) != (second.in_return is none) { return first.in_return is none }
  if first.item != second.item { return first.item < second.item }
  if first.in_return is some(one) and second.in_return is some(other) { return one < other }
  first.receiver_gain > second.receiver_gain
    or (first.receiver_gain == second.receiver_gain and first.receiver < second.receiver)
}

pub spec fn is_in_order(exchanges: [Exchange]) -> Bool {
  every later in 0..exchanges.size {
    every earlier in 0..later { comes_before(exchanges[earlier], exchanges[later]) }
  }
}

pub spec fn is_first_unblocked(items: [Item], bundles: [List<Size>], exchange: Exchange) -> Bool {
  is_helpful(items, bundles, exchange)
    and not is_blocked(items, bundles, exchange)
    and every other: Exchange {
      if is_helpful(items, bundles, other) and comes_before(other, exchange) {
        is_blocked(items, bundles, other)
      }
    }
}

pub spec fn are_all_blocked(items: [Item], bundles: [List<Size>]) -> Bool {
  every exchange: Exchange {
    if is_helpful(items, bundles, exchange) { is_blocked(items, bundles, exchange) }
  }
}
