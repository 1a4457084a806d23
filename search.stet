// Finds the exchange that improving makes next.

must only panic explicitly

import ./market { Exchange, Market }

// Returns the first helpful exchange that isn't blocked.
pub fn first_unblocked(market: Market) -> Exchange? {
  item_count = market.holders.size
  for item in 0..item_count {
    for gift in market.gifts(item) {
      if market.block(gift) is none { return gift }
    }
  }

  for item in 0..item_count {
    for later in item + 1..item_count {
      if market.swap(item, later) is some(swap) and market.block(swap) is none { return swap }
    }
  }

  none
}
