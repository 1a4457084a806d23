// The list of a division's helpful exchanges.

must only panic explicitly

import ./lines { Names, offer_line, text_of }
import ./market { Block, Exchange, Market }
import ./valuation { Valuation }

// A helpful exchange, and what blocks it, if anything does.
pub data Offer { exchange: Exchange, block: Block? }

// Gifts come first, by their item and then with the keenest receiver first. Swaps follow, by their
// earlier item and then their later one.
pub type Exchanges { pub readonly valuation: Valuation, pub readonly offers: List<Offer> }

Exchanges is Shown {
  fn text(self) -> Text {
    names = Names.new(@valuation)
    text_of(@offers.map(offer => offer_line(names, offer.exchange, offer.block)))
  }
}

pub fn exchanges_in(valuation: Valuation, bundles: [List<Size>]) -> Exchanges {
  market = Market.new(valuation, bundles)
  offers =
    helpful_exchanges(market).map(exchange => Offer { exchange, block: market.block(exchange) })
  Exchanges { valuation, offers }
}

fn helpful_exchanges(market: Market) -> List<Exchange> {
  item_count = market.holders.size
  var found = List<Exchange>()
  for item in 0..item_count { found.append(market.gifts(item)) }

  for item in 0..item_count {
    for later in item + 1..item_count {
      if market.swap(item, later) is some(swap) { found.push(swap) }
    }
  }

  found
}
