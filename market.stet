// Judges one gift or swap at a time, without adding up any bundle again.

must only panic explicitly

import ./valuation { Valuation }

// The giver hands `item` to the receiver. In a swap they get a later item `in_return`, and in a
// gift nothing. Each gain is by that recipient's own values.
pub data Exchange {
  giver: Size,
  receiver: Size,
  item: Size,
  in_return: Size?,
  giver_gain: Int,
  receiver_gain: Int,
}

// Straight after an exchange, `viewer` would envy `holder` by more than one item. If there are
// several such pairs, it's the one with the first viewer, and then the first holder.
pub data Block { viewer: Size, holder: Size }

// One bundle's worth to one recipient, and the values of its two best items, or 0 where it has too
// few. If the best item is given away, the other takes its place.
data Appraisal { worth: i128, best: Int, second_best: Int }

// A division as it stands, fair or not. `holders[item]` has the item, `appraisals[holder][viewer]`
// is how the viewer sees the holder's bundle, and `is_content[viewer]` says that they envy nobody
// by more than one item.
pub type Market {
  pub readonly valuation: read Valuation,
  pub readonly bundles: [List<Size>],
  pub readonly holders: List<Size>,
  appraisals: List<List<Appraisal>>,
  is_content: List<Bool>,
}

pub fn Market.new(valuation: Valuation, bundles: [List<Size>]) -> Market {
  appraisals = bundles.map(bundle => appraisals_of(valuation, bundle))
  is_content = List.filled_by(bundles.size, viewer => {
    appraisals.all(row => row[viewer].worth - row[viewer].best <= appraisals[viewer][viewer].worth)
  })

  holders = holders_of(bundles, valuation.items.size)
  Market { valuation, bundles, holders, appraisals, is_content }
}

fn holders_of(bundles: [List<Size>], item_count: Size) -> List<Size> {
  var holders = List.filled(item_count, Size(0))
  for holder, bundle in bundles {
    for item in bundle { holders[item] = holder }
  }

  holders
}

fn appraisals_of(valuation: Valuation, bundle: [Size]) -> List<Appraisal> {
  List.filled_by(valuation.recipients.size, viewer => appraise(valuation, viewer, bundle))
}

fn appraise(valuation: Valuation, viewer: Size, bundle: [Size]) -> Appraisal {
  var worth: i128 = 0, best = 0, second_best = 0
  for item in bundle {
    value = valuation.items[item].values[viewer]
    worth += value
    second_best = max(second_best, min(best, value))
    best = max(best, value)
  }

  Appraisal { worth, best, second_best }
}

// What an item, or nothing, is worth to the viewer.
fn Market.value(self, viewer: Size, item: Size?) -> Int {
  if item is some(position) { @valuation.items[position].values[viewer] } else { 0 }
}

// Returns the swap of the item for a later one, if that's helpful.
pub fn Market.swap(self, item: Size, later: Size) -> Exchange? {
  @if_helpful(item, @holders[later], later)
}

fn Market.if_helpful(self, item: Size, receiver: Size, in_return: Size?) -> Exchange? {
  giver = @holders[item]
  giver_gain = @value(giver, in_return) - @value(giver, item)
  receiver_gain = @value(receiver, item) - @value(receiver, in_return)

  // This also rules out an exchange with oneself, where the two gains cancel.
  if min(giver_gain, receiver_gain) < 0 or max(giver_gain, receiver_gain) == 0 { return none }
  Exchange { giver, receiver, item, in_return, giver_gain, receiver_gain }
}

// Lists the helpful gifts of an item, with the receiver who values it most first.
pub fn Market.gifts(self, item: Size) -> List<Exchange> {
  var gifts = List<Exchange>()
  if @value(@holders[item], item) > 0 { return gifts }
  for receiver in 0..@bundles.size {
    if @if_helpful(item, receiver, none) is some(gift) { gifts.push(gift) }
  }

  // The sort is stable, so a tie goes to the receiver who's listed first.
  gifts.sort_by_int(gift => -gift.receiver_gain)
  gifts
}

// Returns what blocks a helpful exchange, if anything does.
pub fn Market.block(self, exchange: Exchange) -> Block? {
  for viewer in 0..@bundles.size {
    if @first_too_envied(exchange, viewer) is some(holder) { return Block { viewer, holder } }
  }

  none
}

// Returns the first whom the viewer would envy by more than one item, after a helpful exchange.
pub fn Market.first_too_envied(self, exchange: Exchange, viewer: Size) -> Size? {
  // The viewer loses nothing, so any new envy is of one of the two bundles that change.
  if @is_content[viewer] {
    first = min(exchange.giver, exchange.receiver)
    second = max(exchange.giver, exchange.receiver)
    if @is_too_envied(exchange, viewer, first) { return first }
    if @is_too_envied(exchange, viewer, second) { return second }
    return none
  }

  for holder in 0..@bundles.size {
    if @is_too_envied(exchange, viewer, holder) { return holder }
  }

  none
}

fn Market.is_too_envied(self, exchange: Exchange, viewer: Size, holder: Size) -> Bool {
  seen = @appraisals[holder][viewer]
  given = @value(viewer, exchange.item)
  returned = @value(viewer, exchange.in_return)
  (lost, got) = if holder == exchange.giver {
    (given, returned)
  } else if holder == exchange.receiver {
    (returned, given)
  } else {
    (0, 0)
  }

  best_kept = if lost == seen.best { seen.second_best } else { seen.best }
  seen.worth - lost + got - max(best_kept, got)
    > @appraisals[viewer][viewer].worth + exchange.gain_of(viewer)
}

fn Exchange.gain_of(self, recipient: Size) -> Int {
  if recipient == @giver {
    @giver_gain
  } else if recipient == @receiver {
    @receiver_gain
  } else {
    0
  }
}
