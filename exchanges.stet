// The list of a division's helpful exchanges.

must only panic explicitly

import ./exchange_rules { is_helpful, is_in_order, is_rightly_marked }
import ./lines { can_name_block, can_name_exchange, list_text, offer_line }
import ./market { Block, Exchange, Market }
import ./names { Names }
import ./rules { gives_each_once }
import ./valuation { Valuation }

// A helpful exchange, and what blocks it, if anything does.
pub data Offer { exchange: Exchange, block: Block? }

// Gifts come first, by their item and then with the keenest receiver first. Swaps follow, by their
// earlier item and then their later one.
pub type Exchanges { pub readonly valuation: Valuation, pub readonly offers: List<Offer> }
  claim every offer in @offers {
    can_name_exchange(offer.exchange, @valuation.recipients.size, @valuation.items.size)
      and can_name_block(offer.block, @valuation.recipients.size)
  }

// The list has every helpful exchange and no other, in order, each rightly marked.
pub spec fn Exchanges.are_those_of(self, bundles: [List<Size>]) -> Bool {
  items = @valuation.items
  listed = @offers.map(offer => offer.exchange)
  (every exchange: Exchange { listed.has(exchange) == is_helpful(items, bundles, exchange) })
    and is_in_order(listed)
    and every offer in @offers {
      is_rightly_marked(items, bundles, offer.exchange, offer.block)
    }
}

Exchanges is Shown {
  fn text(self) -> Text {
    claim terminates
    claim never panics

    names = Names.new(@valuation)
    list_text(@offers.map(offer => offer_line(names, offer.exchange, offer.block)))
  }
}

pub fn exchanges_in(valuation: Valuation, bundles: [List<Size>]) -> Exchanges {
  proved require bundles.size == valuation.recipients.size
  proved require gives_each_once(bundles, valuation.items.size)
  claim result.valuation == valuation and result.are_those_of(bundles)

  market = Market.new(valuation, bundles)
  offers =
    helpful_exchanges(market).map(exchange => Offer { exchange, block: market.block(exchange) })
  Exchanges { valuation, offers }
}

fn helpful_exchanges(market: Market) -> List<Exchange> {
  claim every exchange in result { market.is_helpful(exchange) }
  claim every exchange: Exchange {
    if market.is_helpful(exchange) { result.has(exchange) }
  }

  claim is_in_order(result)

  item_count = market.holders.size
  var found = List<Exchange>()
  for item in 0..item_count {
    invariant every each in found {
      market.is_helpful(each) and each.in_return is none and each.item < item
    }

    invariant every each: Exchange {
      if market.is_helpful(each) and each.in_return is none and each.item < item { found.has(each) }
    }

    invariant is_in_order(found)

    found.append(market.gifts(item))
  }

  for item in 0..item_count {
    for later in item + 1..item_count {
      invariant is_listed_up_to(market, found, item, later)

      if market.swap(item, later) is some(swap) { found.push(swap) }
    }
  }

  found
}

spec fn is_listed_up_to(market: Market, found: [Exchange], item: Int, later: Int) -> Bool {
  (every each in found {
    market.is_helpful(each) and comes_before_swap(each, item, later)
  })
    and (every each: Exchange {
      if market.is_helpful(each) and comes_before_swap(each, item, later) { found.has(each) }
    })
    and is_in_order(found)
}

spec fn comes_before_swap(exchange: Exchange, item: Int, later: Int) -> Bool {
  other = exchange.in_return else return true
  exchange.item < item or (exchange.item == item and other < later)
}
