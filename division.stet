// A fair division, which stays fair as items are added to it.

must only panic explicitly

import ./report { Report, report_on }
import ./rules { gives_each_once, is_envy_loop, is_fair }
import ./shares { Shares }
import ./valuation { Valuation }

pub type Division { pub readonly valuation: Valuation, shares: Shares }
  claim @shares.bundles.size == @valuation.recipients.size

  // Every item goes to exactly one recipient.
  claim gives_each_once(@shares.bundles, @valuation.items.size)

  // Nobody prefers another's bundle once its best item is set aside.
  claim is_fair(@valuation.items, @shares.bundles)

  // Envy is never left in a loop.
  claim every circle: List<Size> { not is_envy_loop(@valuation.items, @shares.bundles, circle) }

  claim @shares.is_settled(@valuation.items, @valuation.items.size)

// Hands out the items in the order they're listed, each to someone whom nobody envies, and trades
// whole bundles whenever envy forms a loop.
pub fn Division.by_envy_cycles(take valuation: Valuation) -> Division {
  claim result.valuation == old valuation

  var shares = Shares.new(valuation, List.filled(valuation.recipients.size, List<Size>()))
  for item in 0..valuation.items.size {
    invariant shares.bundles.size == valuation.recipients.size
    invariant shares.is_settled(valuation.items, item)

    shares.hand_out(valuation, item)
  }

  Division { valuation, shares }
}

// Has a bundle for each recipient, which lists the positions of their items.
pub fn Division.bundles(self) -> [List<Size>] {
  claim result.size == @valuation.recipients.size
  claim gives_each_once(result, @valuation.items.size) and is_fair(@valuation.items, result)

  @shares.bundles
}

pub fn Division.report(self) -> Report {
  claim result.valuation == @valuation and result.bundles == @bundles()
  claim result.is_fair()

  report_on(@valuation, @shares.bundles)
}
