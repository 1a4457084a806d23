// Bundles with the table of their worths, and the changes that keep the two in step: handing out an
// item, making a gift or a swap, and trading away loops of envy.

must only panic explicitly

import ./bundles { bundle_worth }
import ./exchange_rules { after_exchange, is_possible, replaced }
import ./lemmas
import ./lines { can_name_takings }
import ./loops { find_loop, is_envied, is_loop, is_square, is_unenvied, is_untangled }
import ./market { Exchange }
import ./rules {
  gives_each_once, has_envy_loop, is_envy_loop, is_fair, is_handed_out, is_next_receiver, is_traded,
  keeps_or_gains, nobody_loses, value_of, worth_of,
}
import ./step_rules {
  after_steps, after_trade, are_true_steps, are_true_takings, as_steps, is_true_taking,
  is_true_trade, taken_from,
}
import ./valuation { Item, Valuation }

// `worths[holder][viewer]` is what `bundles[holder]` is worth to the recipient `viewer`. It's kept
// up to date so that handing out an item never has to add up a bundle again.
pub type Shares { pub readonly bundles: List<List<Size>>, pub readonly worths: List<List<i128>> }
  claim @worths.size == @bundles.size and is_square(@worths)

// In a trade around a loop, `taker` gets the bundle that `from` had, and so gains that much.
pub data Taking { taker: Size, from: Size, gain: i128 }

// The table of worths is right for these items.
pub spec fn Shares.is_priced(self, items: [Item]) -> Bool {
  every holder in 0..@bundles.size {
    every viewer in 0..@bundles.size {
      @worths[holder][viewer] == worth_of(items, viewer, @bundles[holder])
    }
  }
}

pub fn Shares.new(valuation: Valuation, take bundles: List<List<Size>>) -> Shares {
  proved require bundles.size == valuation.recipients.size
  proved require every bundle in bundles {
    every item in bundle { item < valuation.items.size }
  }

  claim result.bundles == old bundles and result.is_priced(valuation.items)

  worths = bundles.map(bundle => worths_to_everyone(valuation, bundle))
  Shares { bundles, worths }
}

fn worths_to_everyone(valuation: Valuation, bundle: [Size]) -> List<i128> {
  proved require every item in bundle { item < valuation.items.size }
  claim result.size == valuation.recipients.size
  claim every viewer, worth in result { worth == worth_of(valuation.items, viewer, bundle) }

  List.filled_by(valuation.recipients.size, viewer => bundle_worth(valuation, viewer, bundle))
}

// The table is right and the promises hold, once the first `given` items have been handed out. It's
// so between one item and the next, and between one exchange and the next.
pub spec fn Shares.is_settled(self, items: [Item], given: Int) -> Bool {
  @is_priced(items)
    and gives_each_once(@bundles, given)
    and is_fair(items, @bundles)
    and is_untangled(@worths)
}

// The table is right, so a loop among the bundles would show in it.
pub proof fn settled_shares_have_no_loop(shares: Shares, items: [Item], given: Int) {
  require shares.is_settled(items, given)
  claim not has_envy_loop(items, shares.bundles)
}

// Gives the next item to someone whom nobody envies, and trades away any loops that this makes.
pub fn Shares.hand_out(edit self, valuation: Valuation, item: Size) {
  proved require @bundles.size == valuation.recipients.size and item < valuation.items.size
  proved require @is_settled(valuation.items, item)
  claim @is_settled(valuation.items, item + 1)
  claim is_handed_out(valuation.items, old @bundles, item, @bundles)
  claim nobody_loses(valuation.items, old @bundles, @bundles)

  receiver = keenest_unenvied(@worths, valuation.items[item].values)
  prove is_next_receiver(valuation.items, @bundles, item, receiver)
  proof lemmas.giving_to_the_unenvied_is_fair(valuation.items, @bundles, receiver, item)
  proof lemmas.giving_the_next_item_keeps_each_once(@bundles, receiver, item)
  @give(valuation, receiver, item)

  spec before = @bundles
  _ = @trade_away_loops(valuation, lists_trades: false)

  // The bundles were fair before the trades, which only move them to those who like them better.
  proof lemmas.trades_keep_the_promises(valuation.items, before, @bundles, item + 1)
}

// Of those whom nobody envies, returns the first who puts the highest value on the item.
fn keenest_unenvied(worths: [List<i128>], values: [Int]) -> Size {
  proved require is_square(worths) and is_untangled(worths) and values.size == worths.size > 0
  claim result < worths.size and is_unenvied(worths, result)
  claim every other in 0..worths.size {
    if is_unenvied(worths, other) { values[other] <= values[result] }
  }

  claim every earlier in 0..result {
    if is_unenvied(worths, earlier) { values[earlier] < values[result] }
  }

  var keenest: Size? = none
  for holder, value in values {
    invariant every other in 0..holder {
      if is_unenvied(worths, other) { keenest is some(found) and values[other] <= values[found] }
    }

    if keenest is some(found) and values[found] >= value { continue }
    if not is_envied(worths, holder) { keenest = holder }
  }

  keenest else panic("where envy forms no loop, someone is unenvied")
}

fn Shares.give(edit self, valuation: Valuation, receiver: Size, item: Size) {
  proved require receiver < @bundles.size == valuation.recipients.size
  proved require item < valuation.items.size and @is_priced(valuation.items)
  claim @bundles == (old @bundles).with_item_at(receiver, old @bundles[receiver] + [item])
  claim @is_priced(valuation.items)

  for viewer, value in valuation.items[item].values {
    invariant every each, worth in @worths[receiver] {
      worth
        == old @worths[receiver][each]
          + if each < viewer { value_of(valuation.items, each, item) } else { 0 }
    }

    proof lemmas.worth_fits(valuation.items, viewer, @bundles[receiver])
    @worths[receiver][viewer] += value
  }

  @bundles[receiver].push(item)
}

// Makes a gift or a swap.
pub fn Shares.exchange(edit self, valuation: Valuation, exchange: Exchange) {
  proved require @bundles.size == valuation.recipients.size and @is_priced(valuation.items)
  proved require gives_each_once(@bundles, valuation.items.size) and is_possible(@bundles, exchange)
  claim @bundles == after_exchange(old @bundles, exchange) and @is_priced(valuation.items)

  @replace_item(valuation, exchange.giver, exchange.item, exchange.in_return)
  @replace_item(valuation, exchange.receiver, exchange.in_return, exchange.item)
}

fn Shares.replace_item(edit self, valuation: Valuation, holder: Size, lost: Size?, got: Size?) {
  proved require holder < @bundles.size == valuation.recipients.size and @is_priced(valuation.items)
  proved require every item in @bundles[holder] { item < valuation.items.size }
  proved require if lost is some(item) { @bundles[holder].has(item) }
  proved require if got is some(item) { item < valuation.items.size }
  claim @bundles == (old @bundles).with_item_at(holder, replaced(old @bundles[holder], lost, got))
  claim @is_priced(valuation.items)

  if lost is some(item) {
    at = @bundles[holder].find(item) else panic("an item is only given by its holder")
    @bundles[holder].remove(at)
  }

  if got is some(item) { @bundles[holder].push(item) }
  @worths[holder] = worths_to_everyone(valuation, @bundles[holder])
}

// Trades whole bundles around each loop of envy, until there's none. Every call that trades does it
// here. Listing the trades takes time and memory, so the result is empty unless it's asked for.
pub fn Shares.trade_away_loops(
  edit self,
  valuation: Valuation,
  lists_trades: Bool,
) -> List<List<Taking>> {
  spec items = valuation.items
  proved require @is_priced(items)
  claim @is_priced(items) and is_untangled(@worths)
  claim is_traded(items, old @bundles, @bundles)
  claim room_to_gain(@worths) <= room_to_gain(old @worths)
  claim every takings in result { can_name_takings(takings, @bundles.size) }
  claim if lists_trades {
    are_true_steps(items, old @bundles, as_steps(result))
      and @bundles == after_steps(old @bundles, as_steps(result))
  }

  claim terminates

  var loops = List<List<Taking>>()
  while find_loop(@worths) is some(circle) {
    // The trades that are listed so far account for all that has moved.
    invariant if lists_trades { @bundles == after_steps(old @bundles, as_steps(loops)) }
    decreases room_to_gain(@worths)

    spec before = self
    prove is_envy_loop(items, @bundles, circle)
    if lists_trades { loops.push(@takings(valuation, circle)) }
    @trade(circle, proof_only(items))
    prove if lists_trades {
      @bundles == after_trade(before.bundles, loops[loops.size - 1])
    }

    proof gains_use_up_room(before.worths, @worths, circle[0])
  }

  loops
}

// Says who would take whose bundle in a trade around the circle, in the order of the recipients.
fn Shares.takings(self, valuation: Valuation, circle: [Size]) -> List<Taking> {
  spec items = valuation.items
  proved require @is_priced(items) and is_loop(@worths, circle)
  claim are_true_takings(items, @bundles, result)
  claim every member in 0..@bundles.size { taken_from(result, member) == source_of(circle, member) }

  var takings = List<Taking>()
  for taker in 0..@bundles.size {
    invariant every taking in takings {
      taking.taker < taker
        and taking.from == source_of(circle, taking.taker)
        and is_true_taking(items, @bundles, taking)
    }

    invariant every later in 0..takings.size {
      every earlier in 0..later { takings[earlier].taker < takings[later].taker }
    }

    invariant every member in circle {
      member >= taker or any taking in takings { taking.taker == member }
    }

    at = circle.find(taker) else continue
    from = circle[if at == 0 { circle.size - 1 } else { at - 1 }]
    proof lemmas.worth_fits(items, taker, @bundles[taker])
    takings.push(Taking { taker, from, gain: @worths[from][taker] - @worths[taker][taker] })
  }

  takings
}

// Gives everyone in the circle the bundle that they envy.
fn Shares.trade(edit self, circle: [Size], items: ProofOnly<List<Item>>) {
  proved require @is_priced(items)
  proved require is_loop(@worths, circle) and circle.all_distinct(member => member)
  claim @is_priced(items) and is_permutation(@bundles, old @bundles)
  claim @bundles.size == old @bundles.size and keeps_or_gains(items, old @bundles, @bundles)
  claim every viewer in 0..@worths.size { @worths[viewer][viewer] >= old @worths[viewer][viewer] }
  claim @worths[circle[0]][circle[0]] > old @worths[circle[0]][circle[0]]
  claim every member, bundle in @bundles { bundle == old @bundles[source_of(circle, member)] }

  pass_along(edit @bundles, circle)
  pass_along(edit @worths, circle)
}

// Each place in the circle gets what the one before it had, and the first gets the last one's.
fn pass_along<T>(edit rows: List<List<T>>, circle: [Size]) {
  proved require circle.size > 0 and circle.all_distinct(place => place)
  proved require every place in circle { place < rows.size }
  claim rows.size == old rows.size and is_permutation(rows, old rows)
  claim every place in 0..rows.size { identical(rows[place], old rows[source_of(circle, place)]) }

  for at in 1..circle.size {
    invariant identical(rows[circle[0]], old rows[circle[at - 1]])
    invariant every done in 1..at { identical(rows[circle[done]], old rows[circle[done - 1]]) }
    invariant every place in 0..rows.size {
      circle[..at].has(place) or identical(rows[place], old rows[place])
    }

    rows.swap(circle[0], circle[at])
  }
}

// Whose bundle a recipient holds after a trade around the circle.
spec fn source_of(circle: [Size], member: Int) -> Int {
  at = circle.find_where(each => each == member) else return member
  circle[if at == 0 { circle.size - 1 } else { at - 1 }]
}

// Every trade or exchange raises what some recipients' own bundles are worth to them, and lowers
// nobody's. That can't go on forever, which is why trading and improving end.
pub spec fn room_to_gain(worths: [List<i128>]) -> Int {
  require is_square(worths)
  claim result >= 0

  range_list(0, worths.size).sum(viewer => room_of(worths, viewer))
}

spec fn room_of(worths: [List<i128>], viewer: Int) -> Int {
  claim result >= 0

  if 0 <= viewer < worths.size and viewer < worths[viewer].size {
    i128.max_value() - worths[viewer][viewer]
  } else {
    0
  }
}

pub proof fn gains_use_up_room(before: [List<i128>], after: [List<i128>], winner: Size) {
  require is_square(before) and is_square(after) and winner < before.size == after.size
  require every viewer in 0..after.size { after[viewer][viewer] >= before[viewer][viewer] }
  require after[winner][winner] > before[winner][winner]
  claim room_to_gain(after) < room_to_gain(before)

  everyone = range_list(0, after.size)
  sum_le(
    everyone.without(winner),
    viewer => room_of(after, viewer),
    viewer => room_of(before, viewer),
  )
}
