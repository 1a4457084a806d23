// Improves a fair division by gifts and swaps that hurt nobody, and records how.

must only panic explicitly

import ./exchange_lemmas { an_exchange_keeps_each_once, the_gains_are_true }
import ./exchange_rules { are_all_blocked, is_first_unblocked }
import ./lemmas
import ./lines { Names, can_name_exchange, can_name_takings, exchange_line, text_of, trade_line }
import ./loops { find_loop, is_loop }
import ./market { Exchange, Market }
import ./rules { gives_each_once, has_envy_loop, is_envy_loop, is_fair, nobody_loses }
import ./search { Search }
import ./shares { Shares, Taking, gains_use_up_room, room_to_gain, settled_shares_have_no_loop }
import ./step_rules { after_step, after_steps, after_trade, are_true_steps, is_next_step }
import ./valuation { Valuation }

pub type Step =
  | exchange(Exchange)
  | trade(List<Taking>)  // A loop's takers are in the order that the recipients are listed.

// What one call of `Division.improve` did, in order.
pub type Improvement { pub readonly valuation: Valuation, pub readonly steps: List<Step> }
  claim every step in @steps { can_name_step(step, @valuation) }

spec fn can_name_step(step: Step, valuation: Valuation) -> Bool {
  match step {
    :exchange(exchange) =>
      can_name_exchange(exchange, valuation.recipients.size, valuation.items.size)
    :trade(takings) => can_name_takings(takings, valuation.recipients.size)
  }
}

Improvement is Shown {
  fn text(self) -> Text {
    claim terminates
    claim never panics

    names = Names.new(@valuation)
    text_of(@steps.map(step => match step {
      :exchange(exchange) => exchange_line(names, exchange)
      :trade(takings) => trade_line(names.recipients, takings)
    }))
  }
}

pub fn improve_shares(edit shares: Shares, valuation: Valuation) -> Improvement {
  spec items = valuation.items
  proved require is_fairly_shared(shares, valuation)
  claim shares.is_settled(items, items.size)
    and nobody_loses(items, old shares.bundles, shares.bundles)
  claim are_all_blocked(items, shares.bundles)
  claim result.valuation == valuation and are_true_steps(items, old shares.bundles, result.steps)
  claim shares.bundles == after_steps(old shares.bundles, result.steps)
  claim terminates

  var search = Search.new(valuation)
  var steps = List<Step>()
  loop {
    // The promises hold after every step, and not only at the end.
    invariant is_fairly_shared(shares, valuation)
      and nobody_loses(items, old shares.bundles, shares.bundles)

    invariant shares.bundles == after_steps(old shares.bundles, steps)
    invariant every each in steps { can_name_step(each, valuation) }
    decreases room_to_gain(shares.worths)

    step = take_step(edit shares, valuation, edit search) else break
    steps.push(step)
  }

  Improvement { valuation, steps }
}

// What holds from one step to the next. Envy may form a loop there.
pub spec fn is_fairly_shared(shares: Shares, valuation: Valuation) -> Bool {
  shares.bundles.size == valuation.recipients.size
    and shares.is_priced(valuation.items)
    and gives_each_once(shares.bundles, valuation.items.size)
    and is_fair(valuation.items, shares.bundles)
}

spec fn is_step_between(before: Shares, step: Step, after: Shares, valuation: Valuation) -> Bool {
  is_next_step(valuation.items, before.bundles, step)
    and after.bundles == after_step(before.bundles, step)
    and is_fairly_shared(after, valuation)
    and nobody_loses(valuation.items, before.bundles, after.bundles)
    and room_to_gain(after.worths) < room_to_gain(before.worths)
}

// Trades away one loop, or if there's none, makes the first helpful exchange that isn't blocked.
fn take_step(edit shares: Shares, valuation: Valuation, edit search: Search) -> Step? {
  spec items = valuation.items
  proved require is_fairly_shared(shares, valuation)
    and search.is_valid(items, valuation.recipients.size)
  claim search.is_valid(items, valuation.recipients.size)
  claim if result is some(step) {
    is_step_between(old shares, step, shares, valuation)
  } else {
    shares == old shares
      and shares.is_settled(items, items.size)
      and are_all_blocked(items, shares.bundles)
  }

  if find_loop(shares.worths) is some(circle) {
    return :trade(make_trade(edit shares, valuation, circle))
  }

  exchange = try search.first_unblocked(Market.new(valuation, shares.bundles))
  make_exchange(edit shares, valuation, exchange)
}

pub fn make_trade(edit shares: Shares, valuation: Valuation, circle: [Size]) -> List<Taking> {
  proved require is_fairly_shared(shares, valuation)
  proved require is_loop(shares.worths, circle) and circle.all_distinct(member => member)
  claim is_step_between(old shares, :trade(result), shares, valuation)

  prove is_envy_loop(valuation.items, shares.bundles, circle)
  takings = shares.takings(valuation, circle)
  shares.trade(circle, proof_only(valuation.items))
  prove shares.bundles == after_trade(old shares.bundles, takings)
  proof lemmas.trades_keep_the_promises(
    valuation.items,
    old shares.bundles,
    shares.bundles,
    valuation.items.size,
  )
  proof gains_use_up_room(old shares.worths, shares.worths, circle[0])
  takings
}

fn make_exchange(edit shares: Shares, valuation: Valuation, exchange: Exchange) -> Step {
  spec items = valuation.items
  proved require is_fairly_shared(shares, valuation) and not has_envy_loop(items, shares.bundles)
  proved require is_first_unblocked(items, shares.bundles, exchange)
  claim is_step_between(old shares, result, shares, valuation)

  shares.exchange(valuation, exchange)
  proof an_exchange_keeps_each_once(old shares.bundles, exchange, items.size)
  prove every viewer in 0..shares.bundles.size {
    shares.worths[viewer][viewer] >= old shares.worths[viewer][viewer]
  } by {
    the_gains_are_true(items, old shares.bundles, exchange, viewer)
  }

  spec winner = if exchange.giver_gain > 0 { exchange.giver } else { exchange.receiver }
  proof gains_use_up_room(old shares.worths, shares.worths, winner)
  :exchange(exchange)
}
