// The loops of envy that a withdrawal traded away.

must only panic explicitly

import ./lines { can_name_takings, list_text, trade_line }
import ./names { recipient_names }
import ./shares { Taking }

// The loops are in the order they were traded, and each has its takers in the order that the
// recipients are listed.
pub type Trades { pub readonly recipients: List<Text>, pub readonly loops: List<List<Taking>> }
  claim every takings in @loops { can_name_takings(takings, @recipients.size) }

internal fn Trades.new(take recipients: List<Text>, take loops: List<List<Taking>>) -> Trades {
  proved require every takings in loops { can_name_takings(takings, recipients.size) }
  claim result.recipients == old recipients and result.loops == old loops

  Trades { recipients, loops }
}

Trades is Equal

Trades is Shown {
  fn text(self) -> Text {
    claim terminates
    claim never panics

    names = recipient_names(@recipients)
    list_text(@loops.map(takings => trade_line(names, takings)))
  }
}
