// Judges one gift or swap at a time, without adding up any bundle again.

must only panic explicitly

import ./bundles { bundle_worth }
import ./valuation { Valuation }

// The giver hands `item` to the receiver. In a swap they get a later item `in_return`, and in a
// gift nothing. Each gain is by that recipient's own values.
pub data Exchange {
  giver: Size,
  receiver: Size,
  item: Size,
  in_return: Size?,
  giver_gain: Int,
  receiver_gain: Int,
}

// Straight after an exchange, `viewer` would envy `holder` by more than one item. If there are
// several such pairs, it's the one with the first viewer, and then the first holder.
pub data Block { viewer: Size, holder: Size }

// How far a recipient prefers a bundle to their own: as it is, without its best item, and without
// its best two. They envy it by more than one item if `less_one` is above 0.
pub data Gap { whole: i128, less_one: i128, less_two: i128 }

// A division as it stands, fair or not. `holders[item]` has the item, `gaps[viewer][holder]` is how
// the viewer sees the holder's bundle, and `is_content[viewer]` says that they envy nobody by more
// than one item.
pub type Market {
  pub readonly valuation: read Valuation,
  pub readonly bundles: [List<Size>],
  pub readonly holders: List<Size>,
  pub readonly gaps: List<List<Gap>>,
  is_content: List<Bool>,
}

pub fn Market.new(valuation: Valuation, bundles: [List<Size>]) -> Market {
  holders = holders_of(bundles, valuation.items.size)
  gaps = List.filled_by(bundles.size, viewer => gaps_of(valuation, viewer, bundles))
  is_content = gaps.map(row => row.all(gap => gap.less_one <= 0))
  Market { valuation, bundles, holders, gaps, is_content }
}

fn holders_of(bundles: [List<Size>], item_count: Size) -> List<Size> {
  var holders = List.filled(item_count, Size(0))
  for holder, bundle in bundles {
    for item in bundle { holders[item] = holder }
  }

  holders
}

fn gaps_of(valuation: Valuation, viewer: Size, bundles: [List<Size>]) -> List<Gap> {
  own = bundle_worth(valuation, viewer, bundles[viewer])
  bundles.map(bundle => gap_of(valuation, viewer, bundle, own))
}

fn gap_of(valuation: Valuation, viewer: Size, bundle: [Size], own: i128) -> Gap {
  var worth: i128 = 0, best = 0, second_best = 0
  for item in bundle {
    value = valuation.items[item].values[viewer]
    worth += value
    second_best = max(second_best, min(best, value))
    best = max(best, value)
  }

  whole = worth - own
  Gap { whole, less_one: whole - best, less_two: whole - best - second_best }
}

// What an item, or nothing, is worth to the viewer.
fn Market.value(self, viewer: Size, item: Size?) -> Int {
  if item is some(position) { @valuation.items[position].values[viewer] } else { 0 }
}

// Returns the swap of the item for a later one, if that's helpful.
pub fn Market.swap(self, item: Size, later: Size) -> Exchange? {
  @if_helpful(item, @holders[later], later)
}

fn Market.if_helpful(self, item: Size, receiver: Size, in_return: Size?) -> Exchange? {
  giver = @holders[item]
  giver_gain = @value(giver, in_return) - @value(giver, item)
  receiver_gain = @value(receiver, item) - @value(receiver, in_return)

  // This also rules out an exchange with oneself, where the two gains cancel.
  if min(giver_gain, receiver_gain) < 0 or max(giver_gain, receiver_gain) == 0 { return none }
  Exchange { giver, receiver, item, in_return, giver_gain, receiver_gain }
}

// Lists the helpful gifts of an item, with the receiver who values it most first.
pub fn Market.gifts(self, item: Size) -> List<Exchange> {
  var gifts = List<Exchange>()
  if @value(@holders[item], item) > 0 { return gifts }
  for receiver in 0..@bundles.size {
    if @if_helpful(item, receiver, none) is some(gift) { gifts.push(gift) }
  }

  // The sort is stable, so a tie goes to the receiver who's listed first.
  gifts.sort_by_int(gift => -gift.receiver_gain)
  gifts
}

// Returns what blocks a helpful exchange, if anything does.
pub fn Market.block(self, exchange: Exchange) -> Block? {
  for viewer in 0..@bundles.size {
    if @first_too_envied(exchange, viewer) is some(holder) { return Block { viewer, holder } }
  }

  none
}

// Returns the first whom the viewer would envy by more than one item, after a helpful exchange.
fn Market.first_too_envied(self, exchange: Exchange, viewer: Size) -> Size? {
  // The viewer loses nothing, so any new envy is of one of the two bundles that change.
  if @is_content[viewer] {
    first = min(exchange.giver, exchange.receiver)
    second = max(exchange.giver, exchange.receiver)
    if @excess(exchange, viewer, first) > 0 { return first }
    if @excess(exchange, viewer, second) > 0 { return second }
    return none
  }

  for holder in 0..@bundles.size {
    if @excess(exchange, viewer, holder) > 0 { return holder }
  }

  none
}

// Returns how far the viewer would prefer the holder's bundle without its best item, straight after
// the exchange.
pub fn Market.excess(self, exchange: Exchange, viewer: Size, holder: Size) -> i128 {
  given = @value(viewer, exchange.item)
  returned = @value(viewer, exchange.in_return)
  (lost, got) = if holder == exchange.giver {
    (given, returned)
  } else if holder == exchange.receiver {
    (returned, given)
  } else {
    (0, 0)
  }

  // The best item is then either the new one, or the best of those that were kept.
  gap = @gaps[viewer][holder]
  less_best_kept = max(gap.less_one - lost, gap.less_two)
  min(gap.whole - lost, less_best_kept + got) - exchange.gain_of(viewer)
}

fn Exchange.gain_of(self, recipient: Size) -> Int {
  if recipient == @giver {
    @giver_gain
  } else if recipient == @receiver {
    @receiver_gain
  } else {
    0
  }
}
