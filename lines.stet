// Puts exchanges and trades into words, one line each.

must only panic explicitly

import unicode

import ./market { Block, Exchange }
import ./numbering { label, numbering_of }
import ./shares { Taking }
import ./valuation { Valuation }

// What each recipient and item is called, which is the same as in a printed report.
pub data Names { recipients: List<Text>, items: List<Text> }

pub fn Names.new(valuation: Valuation) -> Names {
  numbering = numbering_of(valuation)
  Names {
    recipients: List.filled_by(
      valuation.recipients.size,
      at => label(valuation.recipients[at], at, numbering.recipients),
    ),
    items: List.filled_by(
      valuation.items.size,
      at => label(valuation.items[at].name, at, numbering.items),
    ),
  }
}

// These say that each position has a name.
pub spec fn can_name_exchange(exchange: Exchange, recipient_count: Int, item_count: Int) -> Bool {
  max(exchange.giver, exchange.receiver) < recipient_count
    and exchange.item < item_count
    and if exchange.in_return is some(item) { item < item_count }
}

pub spec fn can_name_block(block: Block?, recipient_count: Int) -> Bool {
  if block is some(pair) { max(pair.viewer, pair.holder) < recipient_count }
}

pub spec fn can_name_takings(takings: [Taking], recipient_count: Int) -> Bool {
  every taking in takings { max(taking.taker, taking.from) < recipient_count }
}

pub fn exchange_line(names: Names, exchange: Exchange) -> Text {
  proved require can_name_exchange(exchange, names.recipients.size, names.items.size)

  giver = names.recipients[exchange.giver]
  receiver = names.recipients[exchange.receiver]
  in_return: Text = if exchange.in_return is some(item) { " for {names.items[item]}" } else { "" }
  "{giver} gives {names.items[exchange.item]} to {receiver}{in_return} "
    + "({giver} +{exchange.giver_gain}, {receiver} +{exchange.receiver_gain})."
}

pub fn offer_line(names: Names, exchange: Exchange, block: Block?) -> Text {
  proved require can_name_exchange(exchange, names.recipients.size, names.items.size)
  proved require can_name_block(block, names.recipients.size)

  line = exchange_line(names, exchange)
  pair = block else return line
  "{line} Blocked: {names.recipients[pair.viewer]} would envy {names.recipients[pair.holder]} "
    + "by more than one item."
}

pub fn trade_line(names: Names, takings: [Taking]) -> Text {
  proved require can_name_takings(takings, names.recipients.size)

  "Bundles change hands: {takings.map(taking => taking_clause(names, taking)).join("; ")}."
}

fn taking_clause(names: Names, taking: Taking) -> Text {
  proved require max(taking.taker, taking.from) < names.recipients.size

  "{names.recipients[taking.taker]} takes {names.recipients[taking.from]}'s (+{taking.gain})"
}

pub fn text_of(lines: [Text]) -> Text {
  if lines.is_empty() { return "No exchanges.\n" }

  // A table replaces control characters, so a name with a line break can't forge a line.
  unicode.format_table(lines.map(line => [line]), [])
}
