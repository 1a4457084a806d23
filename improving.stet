// Improves a fair division by gifts and swaps that hurt nobody, and records how.

must only panic explicitly

import ./exchange_lemmas { an_exchange_keeps_each_once, the_gains_are_true }
import ./exchange_rules { after_exchange, are_all_blocked, is_first_unblocked }
import ./lemmas
import ./lines { can_name_exchange, can_name_takings, exchange_line, list_text, trade_line }
import ./market { Exchange, Market }
import ./names { Names }
import ./rules { gives_each_once, is_fair, nobody_loses }
import ./search { Search }
import ./shares { Shares, Taking, gains_use_up_room, room_to_gain, settled_shares_have_no_loop }
import ./step_rules { after_steps, are_true_steps, as_steps }
import ./valuation { Valuation }

pub type Step =
  | exchange(Exchange)
  | trade(List<Taking>)  // A loop's takers are in the order that the recipients are listed.

// What one call of `Division.improve` did, in order.
pub type Improvement { pub readonly valuation: Valuation, pub readonly steps: List<Step> }
  claim every step in @steps { can_name_step(step, @valuation) }

spec fn can_name_step(step: Step, valuation: Valuation) -> Bool {
  match step {
    :exchange(exchange) =>
      can_name_exchange(exchange, valuation.recipients.size, valuation.items.size)
    :trade(takings) => can_name_takings(takings, valuation.recipients.size)
  }
}

Improvement is Shown {
  fn text(self) -> Text {
    claim terminates
    claim never panics

    names = Names.new(@valuation)
    list_text(@steps.map(step => match step {
      :exchange(exchange) => exchange_line(names, exchange)
      :trade(takings) => trade_line(names.recipients, takings)
    }))
  }
}

pub fn improve_shares(edit shares: Shares, valuation: Valuation) -> Improvement {
  spec items = valuation.items
  proved require shares.bundles.size == valuation.recipients.size
    and shares.is_settled(items, items.size)
  claim shares.is_settled(items, items.size)
    and nobody_loses(items, old shares.bundles, shares.bundles)
  claim are_all_blocked(items, shares.bundles)
  claim result.valuation == valuation and are_true_steps(items, old shares.bundles, result.steps)
  claim shares.bundles == after_steps(old shares.bundles, result.steps)
  claim terminates

  var search = Search.new(valuation)
  var steps = List<Step>()
  loop {
    // The promises hold before every exchange, and not only at the end.
    invariant shares.bundles.size == valuation.recipients.size
      and shares.is_settled(items, items.size)
      and nobody_loses(items, old shares.bundles, shares.bundles)

    invariant search.is_valid(items, valuation.recipients.size)
    invariant shares.bundles == after_steps(old shares.bundles, steps)
    decreases room_to_gain(shares.worths)

    exchange = search.first_unblocked(Market.new(valuation, shares.bundles)) else break
    proof settled_shares_have_no_loop(shares, items, items.size)
    make_exchange(edit shares, valuation, exchange)
    steps.push(:exchange(exchange))

    spec exchanged = shares.bundles
    loops = shares.trade_away_loops(valuation, lists_trades: true)
    proof lemmas.trades_keep_the_promises(items, exchanged, shares.bundles, items.size)
    proof lemmas.steps_follow_on(items, old shares.bundles, steps, as_steps(loops))
    trades = loops.map(takings => Step.trade(takings))
    prove trades == as_steps(loops)
    steps.append(trades)
  }

  Improvement { valuation, steps }
}

// Afterward the bundles are still fair, but envy may form a loop.
fn make_exchange(edit shares: Shares, valuation: Valuation, exchange: Exchange) {
  spec items = valuation.items
  proved require shares.bundles.size == valuation.recipients.size
    and shares.is_settled(items, items.size)
  proved require is_first_unblocked(items, shares.bundles, exchange)
  claim shares.bundles == after_exchange(old shares.bundles, exchange) and shares.is_priced(items)
  claim gives_each_once(shares.bundles, items.size) and is_fair(items, shares.bundles)
  claim nobody_loses(items, old shares.bundles, shares.bundles)
  claim room_to_gain(shares.worths) < room_to_gain(old shares.worths)

  shares.exchange(valuation, exchange)
  proof an_exchange_keeps_each_once(old shares.bundles, exchange, items.size)
  prove every viewer in 0..shares.bundles.size {
    shares.worths[viewer][viewer] >= old shares.worths[viewer][viewer]
  } by {
    the_gains_are_true(items, old shares.bundles, exchange, viewer)
  }

  spec winner = if exchange.giver_gain > 0 { exchange.giver } else { exchange.receiver }
  proof gains_use_up_room(old shares.worths, shares.worths, winner)
}
