// Finds the exchange that improving makes next. Each search starts again from the top, and there
// may be thousands, so it keeps what it can from the one before.

must only panic explicitly

import bitset { BitSet }

import ./market { Exchange, Market }

// `partners[item]` has the later items that it would be helpful to swap it for, while `holders`
// says who has each item. Whether a swap is blocked can't be kept, since any step may change that.
pub type Search { holders: List<Size>, partners: List<BitSet> }

// Starts as if the first recipient had everything, which leaves nothing to swap.
pub fn Search.new(item_count: Size) -> Search {
  Search {
    holders: List.filled(item_count, Size(0)),
    partners: List.filled(item_count, BitSet.new()),
  }
}

// Returns the first helpful exchange that isn't blocked.
pub fn Search.first_unblocked(edit self, market: Market) -> Exchange? {
  if first_unblocked_gift(market) is some(gift) { return gift }
  @catch_up(market)
  @first_unblocked_swap(market)
}

fn first_unblocked_gift(market: Market) -> Exchange? {
  var suspect: Size = 0
  for item in 0..market.holders.size {
    for gift in market.gifts(item) {
      if not is_blocked(market, gift, edit suspect) { return gift }
    }
  }

  none
}

// Judges again the swaps of each item that has changed hands.
fn Search.catch_up(edit self, market: Market) {
  for moved, holder in market.holders {
    if holder == @holders[moved] { continue }
    for earlier in 0..moved { @judge(market, earlier, moved) }
    for later in moved + 1..@holders.size { @judge(market, moved, later) }
  }

  @holders = market.holders
}

fn Search.judge(edit self, market: Market, item: Size, later: Size) {
  if market.swap(item, later) is none {
    @partners[item].remove(later)
  } else {
    @partners[item].add(later)
  }
}

fn Search.first_unblocked_swap(self, market: Market) -> Exchange? {
  var suspect: Size = 0
  for item, partners in @partners {
    var from = item + 1
    while partners.first_from(from) is some(later) {
      swap = market.swap(item, later) else panic("a swap with a partner is helpful")
      if not is_blocked(market, swap, edit suspect) { return swap }
      from = later + 1
    }
  }

  none
}

// Whoever blocked the last exchange tends to block the next, so that suspect is asked first.
fn is_blocked(market: Market, exchange: Exchange, edit suspect: Size) -> Bool {
  if market.first_too_envied(exchange, suspect) is not none { return true }
  block = market.block(exchange) else return false
  suspect = block.viewer
  true
}
