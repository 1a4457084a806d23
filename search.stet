// Finds the exchange that improving makes next. Each search starts again from the top, and there
// may be thousands, so it keeps what it can from the one before.

must only panic explicitly

import bitset { BitSet }

import ./market { Exchange, Gap, Market }

// As of the last search, when `holders` said who had each item, every helpful swap is in one of two
// places. `partners[item]` has the later items that are still to be tried with that item, and
// `shelves[viewer][holder]` has the swaps that were tried, and that this pair blocks.
pub type Search { holders: List<Size>, partners: List<BitSet>, shelves: List<List<Shelf>> }

// Each swap stays blocked at least until the pair's gap has closed by that swap's margin.
data Shelf { gap: Gap, swaps: List<Shelved> }
data Shelved { swap: Exchange, margin: i128 }

// Starts as if the first recipient had everything, which leaves nothing to swap.
pub fn Search.new(recipient_count: Size, item_count: Size) -> Search {
  shelf = Shelf { gap: Gap { whole: 0, less_one: 0, less_two: 0 }, swaps: [] }
  Search {
    holders: List.filled(item_count, Size(0)),
    partners: List.filled(item_count, BitSet.new()),
    shelves: List.filled(recipient_count, List.filled(recipient_count, shelf)),
  }
}

// Returns the first helpful exchange that isn't blocked.
pub fn Search.first_unblocked(edit self, market: Market) -> Exchange? {
  if first_unblocked_gift(market) is some(gift) { return gift }
  @follow_moves(market)
  for viewer in 0..@shelves.size {
    for holder in 0..@shelves.size {
      @shelves[viewer][holder].follow_gap(market.gaps[viewer][holder], @holders, edit @partners)
    }
  }

  @first_unblocked_swap(market)
}

fn first_unblocked_gift(market: Market) -> Exchange? {
  for item in 0..market.holders.size {
    for gift in market.gifts(item) {
      if market.block(gift) is none { return gift }
    }
  }

  none
}

// Finds the helpful swaps of each item that has changed hands.
fn Search.follow_moves(edit self, market: Market) {
  for moved, holder in market.holders {
    if holder != @holders[moved] { add_partners(edit @partners, market, moved) }
  }

  @holders = market.holders
}

fn add_partners(edit partners: List<BitSet>, market: Market, moved: Size) {
  for earlier in 0..moved {
    if market.swap(earlier, moved) is not none { partners[earlier].add(moved) }
  }

  for later in moved + 1..partners.size {
    if market.swap(moved, later) is not none { partners[moved].add(later) }
  }
}

// Puts back the swaps that may no longer be blocked, and drops any whose items have moved.
fn Shelf.follow_gap(edit self, gap: Gap, holders: [Size], edit partners: List<BitSet>) {
  closed =
    max(@gap.whole - gap.whole, max(@gap.less_one - gap.less_one, @gap.less_two - gap.less_two))
  @gap = gap
  if closed <= 0 { return }

  var kept = List<Shelved>()
  for shelved in @swaps {
    swap = shelved.swap
    later = swap.in_return else panic("only swaps are shelved")
    if holders[swap.item] != swap.giver or holders[later] != swap.receiver { continue }
    if shelved.margin > closed {
      kept.push(Shelved { swap, margin: shelved.margin - closed })
    } else {
      partners[swap.item].add(later)
    }
  }

  @swaps = kept
}

fn Search.first_unblocked_swap(edit self, market: Market) -> Exchange? {
  for item in 0..@partners.size {
    var from = item + 1
    while @partners[item].first_from(from) is some(later) {
      if @try_swap(market, item, later) is some(swap) { return swap }
      from = later + 1
    }
  }

  none
}

// Returns the swap if it's helpful and isn't blocked. Otherwise it needn't be tried again for now.
fn Search.try_swap(edit self, market: Market, item: Size, later: Size) -> Exchange? {
  if market.swap(item, later) is some(swap) {
    block = market.block(swap) else return swap
    margin = market.excess(swap, block.viewer, block.holder)
    @shelves[block.viewer][block.holder].swaps.push(Shelved { swap, margin })
  }

  @partners[item].remove(later)
  none
}
