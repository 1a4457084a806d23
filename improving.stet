// Improves a fair division by gifts and swaps that hurt nobody, and records how.

must only panic explicitly

import ./lines { Names, exchange_line, text_of, trade_line }
import ./loops { find_loop }
import ./market { Exchange, Market }
import ./search { Search }
import ./shares { Shares, Taking }
import ./valuation { Valuation }

pub type Step =
  | exchange(Exchange)
  | trade(List<Taking>)  // A loop's takers are in the order that the recipients are listed.

// What one call of `Division.improve` did, in order.
pub type Improvement { pub readonly valuation: Valuation, pub readonly steps: List<Step> }

Improvement is Shown {
  fn text(self) -> Text {
    names = Names.new(@valuation)
    text_of(@steps.map(step => match step {
      :exchange(exchange) => exchange_line(names, exchange)
      :trade(takings) => trade_line(names, takings)
    }))
  }
}

pub fn improve_shares(edit shares: Shares, valuation: Valuation) -> Improvement {
  var search = Search.new(valuation)
  var steps = List<Step>()
  loop {
    if find_loop(shares.worths) is some(circle) {
      steps.push(:trade(shares.takings(circle)))
      shares.trade(circle, proof_only(valuation.items))
    } else {
      exchange = search.first_unblocked(Market.new(valuation, shares.bundles)) else break
      steps.push(:exchange(exchange))
      shares.exchange(valuation, exchange)
    }
  }

  Improvement { valuation, steps }
}
