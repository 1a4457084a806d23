// Finds the exchange that improving makes next. Each search starts again from the top, and there
// may be thousands, so it keeps what it can from the one before.

must only panic explicitly

import bitset { BitSet }

import ./exchange_rules { are_all_blocked, is_blocked, is_first_unblocked, is_welcome }
import ./market { Exchange, Gap, Market, a_gap_tells_the_excess }
import ./valuation { Item, Valuation }

// As of the last search, when `holders` said who had each item, every helpful swap is in one of two
// places. `partners[item]` has the later items that are still to be tried with that item, and
// `shelves[viewer][holder]` has the swaps that were tried, and that this pair blocks.
pub type Search { holders: List<Size>, partners: List<BitSet>, shelves: List<List<Shelf>> }

// Each swap stays blocked at least until the pair's gap has closed by that swap's margin.
data Shelf { gap: Gap, swaps: List<Shelved> }
data Shelved { swap: Exchange, margin: i128 }

// What holds from one search to the next.
pub spec fn Search.is_valid(self, items: [Item], recipient_count: Int) -> Bool {
  @holders.size == items.size
    and are_in_range(@partners, items.size)
    and are_sound(@shelves, items, recipient_count)
    and every swap: Exchange {
      if is_held(@holders, swap) and is_welcome(items, swap) {
        is_untried(@partners, swap) or is_shelved(@shelves, swap)
      }
    }
}

spec fn Search.is_up_to_date(self, market: Market) -> Bool {
  @is_valid(market.valuation.items, market.bundles.size)
    and @holders == market.holders
    and every viewer, row in @shelves {
      every holder, shelf in row { shelf.gap == market.gaps[viewer][holder] }
    }
}

spec fn is_held(holders: [Size], swap: Exchange) -> Bool {
  swap.in_return is some(later)
    and swap.item < later < holders.size
    and holders[swap.item] == swap.giver
    and holders[later] == swap.receiver
}

spec fn are_in_range(partners: [BitSet], item_count: Int) -> Bool {
  partners.size == item_count and every row in partners {
    every later: Size {
      if row.has(later) { later < item_count }
    }
  }
}

spec fn is_untried(partners: [BitSet], swap: Exchange) -> Bool {
  swap.in_return is some(later) and swap.item < partners.size and partners[swap.item].has(later)
}

spec fn is_shelved(shelves: [List<Shelf>], swap: Exchange) -> Bool {
  any row in shelves {
    any shelf in row { is_among(shelf.swaps, swap) }
  }
}

spec fn is_among(swaps: [Shelved], swap: Exchange) -> Bool {
  any shelved in swaps { shelved.swap == swap }
}

spec fn are_sound(shelves: [List<Shelf>], items: [Item], recipient_count: Int) -> Bool {
  shelves.size == recipient_count and every viewer, row in shelves {
    row.size == recipient_count and every holder, shelf in row {
      every shelved in shelf.swaps { shelved.is_sound(shelf.gap, items, viewer, holder) }
    }
  }
}

spec fn Shelved.is_sound(self, gap: Gap, items: [Item], viewer: Int, holder: Int) -> Bool {
  @swap.in_return is some(later)
    and @swap.item < later < items.size
    and 0 < @margin <= gap.after(items, @swap, viewer, holder)
}

// Starts as if the first recipient had everything, which leaves nothing to swap.
pub fn Search.new(valuation: Valuation) -> Search {
  claim result.is_valid(valuation.items, valuation.recipients.size)

  recipient_count = valuation.recipients.size
  item_count = valuation.items.size
  shelf = Shelf { gap: Gap { whole: 0, less_one: 0, less_two: 0 }, swaps: [] }
  Search {
    holders: List.filled(item_count, Size(0)),
    partners: List.filled(item_count, BitSet.new()),
    shelves: List.filled(recipient_count, List.filled(recipient_count, shelf)),
  }
}

// Returns the first helpful exchange that isn't blocked.
pub fn Search.first_unblocked(edit self, market: Market) -> Exchange? {
  proved require @is_valid(market.valuation.items, market.bundles.size)
  claim @is_valid(market.valuation.items, market.bundles.size)
  claim is_answer(result, market)

  if first_unblocked_gift(market) is some(gift) { return gift }
  @follow_moves(market)
  @follow_gaps(market)
  @first_unblocked_swap(market)
}

spec fn is_answer(found: Exchange?, market: Market) -> Bool {
  exchange = found else return are_all_blocked(market.valuation.items, market.bundles)
  is_first_unblocked(market.valuation.items, market.bundles, exchange)
}

spec fn are_gifts_blocked(market: Market) -> Bool {
  every gift: Exchange {
    if market.is_helpful(gift) and gift.in_return is none {
      is_blocked(market.valuation.items, market.bundles, gift)
    }
  }
}

fn first_unblocked_gift(market: Market) -> Exchange? {
  claim if result is none { are_gifts_blocked(market) } else { is_answer(result, market) }

  for item in 0..market.holders.size {
    invariant every gift: Exchange {
      if market.is_helpful(gift) and gift.in_return is none and gift.item < item {
        is_blocked(market.valuation.items, market.bundles, gift)
      }
    }

    gifts = market.gifts(item)
    for at, gift in gifts {
      invariant every earlier in 0..at {
        is_blocked(market.valuation.items, market.bundles, gifts[earlier])
      }

      if market.block(gift) is none { return gift }
    }
  }

  none
}

// Finds the helpful swaps of each item that has changed hands.
fn Search.follow_moves(edit self, market: Market) {
  proved require @is_valid(market.valuation.items, market.bundles.size)
  claim @is_valid(market.valuation.items, market.bundles.size) and @holders == market.holders

  for moved, holder in market.holders {
    invariant every swap: Exchange {
      if is_untried(old @partners, swap) { is_untried(@partners, swap) }
    }

    invariant every swap: Exchange {
      if market.is_helpful(swap)
          and swap.in_return is some(later)
          and not is_untried(@partners, swap) {
        (swap.item >= moved or @holders[swap.item] == swap.giver)
          and (later >= moved or @holders[later] == swap.receiver)
      }
    }

    if holder != @holders[moved] { add_partners(edit @partners, market, moved) }
  }

  @holders = market.holders
}

fn add_partners(edit partners: List<BitSet>, market: Market, moved: Size) {
  proved require moved < market.holders.size and are_in_range(partners, market.holders.size)
  claim are_in_range(partners, market.holders.size)
  claim every swap: Exchange {
    if is_untried(old partners, swap) { is_untried(partners, swap) }
  }

  claim every swap: Exchange {
    if market.is_helpful(swap)
        and swap.in_return is some(later)
        and (swap.item == moved or later == moved) {
      is_untried(partners, swap)
    }
  }

  for earlier in 0..moved {
    invariant every swap: Exchange {
      if is_untried(old partners, swap)
          or (market.is_helpful(swap) and swap.in_return == moved and swap.item < earlier) {
        is_untried(partners, swap)
      }
    }

    if market.swap(earlier, moved) is not none { partners[earlier].add(moved) }
  }

  spec halfway = partners
  for later in moved + 1..partners.size {
    invariant every swap: Exchange {
      if is_untried(halfway, swap)
          or (market.is_helpful(swap)
            and swap.item == moved
            and swap.in_return is some(other)
            and other < later) {
        is_untried(partners, swap)
      }
    }

    if market.swap(moved, later) is not none { partners[moved].add(later) }
  }
}

fn Search.follow_gaps(edit self, market: Market) {
  proved require @is_valid(market.valuation.items, market.bundles.size)
    and @holders == market.holders
  claim @is_up_to_date(market)

  for viewer in 0..market.bundles.size {
    invariant @is_valid(market.valuation.items, market.bundles.size)
    invariant every done in 0..viewer {
      every at, shelf in @shelves[done] { shelf.gap == market.gaps[done][at] }
    }

    for holder in 0..market.bundles.size {
      invariant @is_valid(market.valuation.items, market.bundles.size)

      invariant every at in 0..holder { @shelves[viewer][at].gap == market.gaps[viewer][at] }

      @shelves[viewer][holder].follow_gap(market, viewer, holder, edit @partners)
    }
  }
}

// Puts back the swaps that may no longer be blocked, and drops any whose items have moved.
fn Shelf.follow_gap(
  edit self,
  market: Market,
  viewer: Size,
  holder: Size,
  edit partners: List<BitSet>,
) {
  spec items = market.valuation.items
  proved require viewer < market.bundles.size and holder < market.bundles.size
  proved require are_in_range(partners, items.size)
  proved require every shelved in @swaps { shelved.is_sound(@gap, items, viewer, holder) }
  claim @gap == market.gaps[viewer][holder] and are_in_range(partners, items.size)
  claim every shelved in @swaps { shelved.is_sound(@gap, items, viewer, holder) }
  claim every swap: Exchange {
    if is_untried(old partners, swap) { is_untried(partners, swap) }
  }

  claim every swap: Exchange {
    if is_among(old @swaps, swap) and is_held(market.holders, swap) {
      is_untried(partners, swap) or is_among(@swaps, swap)
    }
  }

  gap = market.gaps[viewer][holder]

  // No swap's excess can have fallen by more than this.
  closed =
    max(@gap.whole - gap.whole, max(@gap.less_one - gap.less_one, @gap.less_two - gap.less_two))
  @gap = gap
  if closed <= 0 { return }

  var kept = List<Shelved>()
  holders = market.holders
  for shelved in @swaps {
    swap = shelved.swap
    later = swap.in_return else panic("only swaps are shelved")
    if holders[swap.item] != swap.giver or holders[later] != swap.receiver { continue }
    if shelved.margin > closed {
      kept.push(Shelved { swap, margin: shelved.margin - closed })
    } else {
      partners[swap.item].add(later)
    }
  }

  @swaps = kept
}

fn Search.first_unblocked_swap(edit self, market: Market) -> Exchange? {
  proved require @is_up_to_date(market) and are_gifts_blocked(market)
  claim @is_up_to_date(market)
  claim is_answer(result, market)

  for item in 0..market.holders.size {
    invariant @is_up_to_date(market)

    var from = item + 1
    while @partners[item].first_from(from) is some(later) {
      invariant @is_up_to_date(market) and item < from
      invariant every swap: Exchange {
        if market.is_helpful(swap) and is_untried(@partners, swap) {
          swap.item > item
            or (swap.item == item and swap.in_return is some(other) and other >= from)
        }
      }

      decreases market.holders.size - from

      if @try_swap(market, item, later) is some(swap) {
        proof shelved_swaps_are_blocked(self, market)
        return swap
      }

      from = later + 1
    }
  }

  proof shelved_swaps_are_blocked(self, market)
  none
}

// Returns the swap if it's helpful and isn't blocked. Otherwise it needn't be tried again for now.
fn Search.try_swap(edit self, market: Market, item: Size, later: Size) -> Exchange? {
  proved require @is_up_to_date(market) and item < later < market.holders.size
  claim @is_up_to_date(market)
  claim if result is some(swap) {
    market.is_helpful(swap)
      and swap.item == item
      and swap.in_return == later
      and not is_blocked(market.valuation.items, market.bundles, swap)
  } else {
    not @partners[item].has(later)
  }

  claim every swap: Exchange {
    if is_untried(@partners, swap) { is_untried(old @partners, swap) }
  }

  if market.swap(item, later) is some(swap) {
    block = market.block(swap) else return swap
    margin = market.excess(swap, block.viewer, block.holder)
    proof a_gap_tells_the_excess(market, swap, block.viewer, block.holder)
    @shelves[block.viewer][block.holder].swaps.push(Shelved { swap, margin })
  }

  @partners[item].remove(later)
  none
}

proof fn shelved_swaps_are_blocked(search: Search, market: Market) {
  require search.is_up_to_date(market)
  claim every swap: Exchange {
    if market.is_helpful(swap) and is_shelved(search.shelves, swap) {
      is_blocked(market.valuation.items, market.bundles, swap)
    }
  } by {
    prove every viewer in 0..market.bundles.size {
      every holder in 0..market.bundles.size {
        if is_among(search.shelves[viewer][holder].swaps, swap) {
          is_blocked(market.valuation.items, market.bundles, swap)
        }
      }
    } by {
      a_gap_tells_the_excess(market, swap, viewer, holder)
    }
  }
}
