// The loops of envy that a withdrawal traded away.

must only panic explicitly

import ./improving { is_fairly_shared, make_trade }
import ./lines { can_name_takings, recipient_labels, text_of, trade_line }
import ./loops { find_loop }
import ./rules { has_envy_loop, is_traded, nobody_loses }
import ./shares { Shares, Taking, room_to_gain }
import ./step_rules { after_trades, are_true_trades }
import ./valuation { Valuation }

// The loops are in the order they were traded, and each has its takers in the order that the
// recipients are listed.
pub type Trades { pub readonly recipients: List<Text>, pub readonly loops: List<List<Taking>> }
  claim every takings in @loops { can_name_takings(takings, @recipients.size) }

Trades is Equal

Trades is Shown {
  fn text(self) -> Text {
    claim terminates
    claim never panics

    labels = recipient_labels(@recipients)
    text_of(@loops.map(takings => trade_line(labels, takings)))
  }
}

// Makes the same trades as `Shares.trade_away_loops`, and records them.
pub fn make_trades(edit shares: Shares, valuation: Valuation) -> Trades {
  spec items = valuation.items
  proved require is_fairly_shared(shares, valuation)
  claim shares.is_settled(items, items.size)
  claim is_traded(items, old shares.bundles, shares.bundles)
    and nobody_loses(items, old shares.bundles, shares.bundles)
  claim result.recipients == valuation.recipients
  claim are_true_trades(items, old shares.bundles, result.loops)
  claim shares.bundles == after_trades(old shares.bundles, result.loops)
  claim terminates

  var loops = List<List<Taking>>()
  while find_loop(shares.worths) is some(circle) {
    invariant shares.bundles == after_trades(old shares.bundles, loops)
    decreases room_to_gain(shares.worths)

    loops.push(make_trade(edit shares, valuation, circle))
  }

  Trades { recipients: valuation.recipients, loops }
}
