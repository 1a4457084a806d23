// Judges one gift or swap at a time, without adding up any bundle again.

must only panic explicitly

import ./bundles { bundle_worth }
import ./exchange_lemmas {
  an_item_has_one_holder, excess_means_envy_beyond_one_item, excess_of, replacing_an_item,
  second_value, the_gains_are_true,
}
import ./exchange_rules {
  after_exchange, is_helpful, is_in_order, is_rightly_marked, value_or_zero,
}
import ./lemmas
import ./rules { best_value, gives_each_once, worth_of }
import ./valuation { Item, Valuation }

// The giver hands `item` to the receiver. In a swap they get a later item `in_return`, and in a
// gift nothing. Each gain is by that recipient's own values.
pub data Exchange {
  giver: Size,
  receiver: Size,
  item: Size,
  in_return: Size?,
  giver_gain: Int,
  receiver_gain: Int,
}

// Straight after an exchange, `viewer` would envy `holder` by more than one item. The pair is
// chosen as in Unfair.
pub data Block { viewer: Size, holder: Size }

// How far a recipient prefers a bundle to their own: as it is, without its best item, and without
// its best two. They envy it by more than one item if `less_one` is above 0.
pub data Gap { whole: Difference, less_one: Difference, less_two: Difference }

// No bundle is worth more than this, since a list has at most 2^56 items, and a value is under
// 2^63.
const max_worth: i128 = 1 << 119

// A gap is one worth less another, and less up to two values, so it's within this range. That
// leaves room in an i128 to subtract one gap from another.
type Difference = i128 where -2 * max_worth <= it <= 2 * max_worth

// A division as it stands, fair or not. `holders[item]` has the item, `gaps[viewer][holder]` is how
// the viewer sees the holder's bundle, and `is_content[viewer]` says that they envy nobody by more
// than one item.
pub type Market {
  pub readonly valuation: read Valuation,
  pub readonly bundles: [List<Size>],
  pub readonly holders: List<Size>,
  pub readonly gaps: List<List<Gap>>,
  is_content: List<Bool>,
}
  claim @bundles.size == @valuation.recipients.size == @gaps.size == @is_content.size
  claim @holders.size == @valuation.items.size and are_holders(@holders, @bundles)
  claim every viewer, row in @gaps { are_true_gaps(row, @valuation.items, viewer, @bundles) }
  claim every viewer, row in @gaps {
    if @is_content[viewer] {
      every gap in row { gap.less_one <= 0 }
    }
  }

spec fn are_holders(holders: [Size], bundles: [List<Size>]) -> Bool {
  (every item, holder in holders {
    holder < bundles.size and any each in bundles[holder] { each == item }
  })
    and every holder, bundle in bundles {
      every item in bundle { item < holders.size and holders[item] == holder }
    }
}

spec fn are_true_gaps(row: [Gap], items: [Item], viewer: Int, bundles: [List<Size>]) -> Bool {
  0 <= viewer < bundles.size and row.size == bundles.size and every holder, gap in row {
    is_true_gap(gap, items, viewer, bundles[holder], worth_of(items, viewer, bundles[viewer]))
  }
}

spec fn is_true_gap(gap: Gap, items: [Item], viewer: Int, bundle: [Size], own: Int) -> Bool {
  gap.whole == worth_of(items, viewer, bundle) - own
    and gap.less_one == gap.whole - best_value(items, viewer, bundle)
    and gap.less_two == gap.less_one - second_value(items, viewer, bundle)
}

// What an exchange would make of a gap's `less_one`. The bundles only come into it through the gap.
pub spec fn Gap.after(self, items: [Item], exchange: Exchange, viewer: Int, holder: Int) -> Int {
  given = value_or_zero(items, viewer, exchange.item)
  returned = value_or_zero(items, viewer, exchange.in_return)
  lost = if holder == exchange.giver {
    given
  } else if holder == exchange.receiver {
    returned
  } else {
    0
  }

  got = if holder == exchange.giver {
    returned
  } else if holder == exchange.receiver {
    given
  } else {
    0
  }

  gain = if viewer == exchange.giver {
    exchange.giver_gain
  } else if viewer == exchange.receiver {
    exchange.receiver_gain
  } else {
    0
  }

  min(@whole - lost, max(@less_one - lost, @less_two) + got) - gain
}

pub spec fn Market.is_helpful(self, exchange: Exchange) -> Bool {
  is_helpful(@valuation.items, @bundles, exchange)
}

pub fn Market.new(valuation: Valuation, bundles: [List<Size>]) -> Market {
  proved require bundles.size == valuation.recipients.size
  proved require gives_each_once(bundles, valuation.items.size)
  claim result.valuation == valuation and result.bundles == bundles

  holders = holders_of(bundles, valuation.items.size)
  gaps = List.filled_by(bundles.size, viewer => gaps_of(valuation, viewer, bundles))
  is_content = gaps.map(row => row.all(gap => gap.less_one <= 0))
  Market { valuation, bundles, holders, gaps, is_content }
}

fn holders_of(bundles: [List<Size>], item_count: Size) -> List<Size> {
  proved require gives_each_once(bundles, item_count)
  claim result.size == item_count and are_holders(result, bundles)

  var holders = List.filled(item_count, Size(0))
  for holder, bundle in bundles {
    for at, item in bundle {
      invariant every earlier in 0..holder {
        every each in bundles[earlier] { holders[each] == earlier }
      }

      invariant every each in bundle[..at] { holders[each] == holder }

      prove every other in 0..bundles.size {
        if bundles[other].has(item) { other == holder }
      } by {
        an_item_has_one_holder(bundles, item, holder, other)
      }

      holders[item] = holder
    }
  }

  holders
}

fn gaps_of(valuation: Valuation, viewer: Size, bundles: [List<Size>]) -> List<Gap> {
  proved require viewer < bundles.size == valuation.recipients.size
  proved require gives_each_once(bundles, valuation.items.size)
  claim are_true_gaps(result, valuation.items, viewer, bundles)

  own = bundle_worth(valuation, viewer, bundles[viewer])
  proof lemmas.worth_fits(valuation.items, viewer, bundles[viewer])
  bundles.map(bundle => gap_of(valuation, viewer, bundle, own))
}

fn gap_of(valuation: Valuation, viewer: Size, bundle: [Size], own: i128) -> Gap {
  // The type of `own` allows far more than a worth can be, and the gap has to fit in a Difference.
  proved require 0 <= own <= max_worth
  proved require viewer < valuation.recipients.size
  proved require every item in bundle { item < valuation.items.size }
  claim is_true_gap(result, valuation.items, viewer, bundle, own)

  var worth: i128 = 0, best = 0, second_best = 0
  for item in bundle {
    value = valuation.items[item].values[viewer]
    worth += value
    second_best = max(second_best, min(best, value))
    best = max(best, value)
  }

  whole = worth - own
  Gap { whole, less_one: whole - best, less_two: whole - best - second_best }
}

// What an item, or nothing, is worth to the viewer.
fn Market.value(self, viewer: Size, item: Size?) -> Int {
  proved require viewer < @bundles.size and if item is some(position) { position < @holders.size }
  claim result == value_or_zero(@valuation.items, viewer, item) and result >= 0

  if item is some(position) { @valuation.items[position].values[viewer] } else { 0 }
}

// Returns the swap of the item for a later one, if that's helpful.
pub fn Market.swap(self, item: Size, later: Size) -> Exchange? {
  proved require item < later < @holders.size
  claim if result is some(swap) {
    @is_helpful(swap) and swap.item == item and swap.in_return == later
  }

  claim every swap: Exchange {
    if @is_helpful(swap) and swap.item == item and swap.in_return == later { result == swap }
  }

  @if_helpful(item, @holders[later], later)
}

fn Market.if_helpful(self, item: Size, receiver: Size, in_return: Size?) -> Exchange? {
  proved require item < @holders.size and receiver < @bundles.size
  proved require if in_return is some(later) {
    item < later < @holders.size and @holders[later] == receiver
  }

  claim if result is some(found) {
    @is_helpful(found)
      and found.item == item
      and found.receiver == receiver
      and found.in_return == in_return
  }

  claim every other: Exchange {
    if @is_helpful(other)
        and other.item == item
        and other.receiver == receiver
        and other.in_return == in_return {
      result == other
    }
  }

  giver = @holders[item]
  giver_gain = @value(giver, in_return) - @value(giver, item)
  receiver_gain = @value(receiver, item) - @value(receiver, in_return)

  // This also rules out an exchange with oneself, where the two gains cancel.
  if min(giver_gain, receiver_gain) < 0 or max(giver_gain, receiver_gain) == 0 { return none }
  Exchange { giver, receiver, item, in_return, giver_gain, receiver_gain }
}

// Lists the helpful gifts of an item, with the receiver who values it most first.
pub fn Market.gifts(self, item: Size) -> List<Exchange> {
  proved require item < @holders.size
  claim every gift in result {
    @is_helpful(gift) and gift.item == item and gift.in_return is none
  }

  claim every gift: Exchange {
    if @is_helpful(gift) and gift.item == item and gift.in_return is none { result.has(gift) }
  }

  claim is_in_order(result)

  var gifts = List<Exchange>()

  // A giver gets nothing back, so if they value the item at all, they'd lose by any gift of it.
  if @value(@holders[item], item) > 0 { return gifts }

  for receiver in 0..@bundles.size {
    invariant every gift in gifts {
      @is_helpful(gift)
        and gift.item == item
        and gift.in_return is none
        and gift.receiver < receiver
    }

    invariant every gift: Exchange {
      if @is_helpful(gift)
          and gift.item == item
          and gift.in_return is none
          and gift.receiver < receiver {
        gifts.has(gift)
      }
    }

    invariant every later in 0..gifts.size {
      every earlier in 0..later { gifts[earlier].receiver < gifts[later].receiver }
    }

    if @if_helpful(item, receiver, none) is some(gift) { gifts.push(gift) }
  }

  // The sort is stable, so a tie goes to the receiver who's listed first.
  gifts.sort_by_int(gift => -gift.receiver_gain)
  gifts
}

// Returns what blocks a helpful exchange, if anything does.
pub fn Market.block(self, exchange: Exchange) -> Block? {
  proved require @is_helpful(exchange)
  spec after = after_exchange(@bundles, exchange)
  claim is_rightly_marked(@valuation.items, @bundles, exchange, result)
  claim if result is some(pair) {
    excess_of(@valuation.items, after, pair.viewer, pair.holder) > 0
  }

  proof excess_means_envy_beyond_one_item(@valuation.items, after)
  for viewer in 0..@bundles.size {
    if @first_too_envied(exchange, viewer) is some(holder) { return Block { viewer, holder } }
  }

  none
}

// Returns the first whom the viewer would envy by more than one item, after a helpful exchange.
fn Market.first_too_envied(self, exchange: Exchange, viewer: Size) -> Size? {
  proved require @is_helpful(exchange) and viewer < @bundles.size
  spec after = after_exchange(@bundles, exchange)
  claim if result is some(holder) { excess_of(@valuation.items, after, viewer, holder) > 0 }
  claim every holder in 0..(result else @bundles.size) {
    excess_of(@valuation.items, after, viewer, holder) <= 0
  }

  prove every holder in 0..@bundles.size {
    excess_of(@valuation.items, after, viewer, holder)
      == @gaps[viewer][holder].after(@valuation.items, exchange, viewer, holder)
  } by {
    a_gap_tells_the_excess(self, exchange, viewer, holder)
  }

  // The viewer loses nothing, so any new envy is of one of the two bundles that change.
  if @is_content[viewer] {
    first = min(exchange.giver, exchange.receiver)
    second = max(exchange.giver, exchange.receiver)
    if @excess(exchange, viewer, first) > 0 { return first }
    if @excess(exchange, viewer, second) > 0 { return second }
    return none
  }

  for holder in 0..@bundles.size {
    if @excess(exchange, viewer, holder) > 0 { return holder }
  }

  none
}

// Returns how far the viewer would prefer the holder's bundle without its best item, straight after
// the exchange.
pub fn Market.excess(self, exchange: Exchange, viewer: Size, holder: Size) -> i128 {
  proved require @is_helpful(exchange) and viewer < @bundles.size and holder < @bundles.size
  claim result == @gaps[viewer][holder].after(@valuation.items, exchange, viewer, holder)

  given = @value(viewer, exchange.item)
  returned = @value(viewer, exchange.in_return)
  (lost, got) = if holder == exchange.giver {
    (given, returned)
  } else if holder == exchange.receiver {
    (returned, given)
  } else {
    (0, 0)
  }

  // The best item is then either the new one, or the best of those that were kept.
  gap = @gaps[viewer][holder]
  less_best_kept = max(gap.less_one - lost, gap.less_two)
  min(gap.whole - lost, less_best_kept + got) - exchange.gain_of(viewer)
}

fn Exchange.gain_of(self, recipient: Size) -> Int {
  if recipient == @giver {
    @giver_gain
  } else if recipient == @receiver {
    @receiver_gain
  } else {
    0
  }
}

pub proof fn a_gap_tells_the_excess(market: Market, exchange: Exchange, viewer: Int, holder: Int) {
  require market.is_helpful(exchange)
    and 0 <= viewer < market.bundles.size
    and 0 <= holder < market.bundles.size

  spec items = market.valuation.items
  spec bundles = market.bundles
  claim market.gaps[viewer][holder].after(items, exchange, viewer, holder)
    == excess_of(items, after_exchange(bundles, exchange), viewer, holder)

  the_gains_are_true(items, bundles, exchange, viewer)
  replacing_an_item(items, viewer, bundles[exchange.giver], exchange.item, exchange.in_return)
  replacing_an_item(items, viewer, bundles[exchange.receiver], exchange.in_return, exchange.item)
}
