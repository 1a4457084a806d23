// Puts exchanges and trades into words, one line each.

must only panic explicitly

import unicode

import ./market { Block, Exchange }
import ./numbering { label, must_number_recipients, numbering_of }
import ./shares { Taking }
import ./valuation { Valuation }

// What each recipient and item is called, which is the same as in a printed report.
pub data Names { recipients: List<Text>, items: List<Text> }

pub fn Names.new(valuation: Valuation) -> Names {
  numbering = numbering_of(valuation)
  Names {
    recipients: recipient_labels(valuation.recipients),
    items: List.filled_by(
      valuation.items.size,
      at => label(valuation.items[at].name, at, numbering.items),
    ),
  }
}

pub fn recipient_labels(names: [Text]) -> List<Text> {
  is_numbered = must_number_recipients(names)
  List.filled_by(names.size, at => label(names[at], at, is_numbered))
}

// These say that each position has a name.
pub spec fn can_name_exchange(exchange: Exchange, recipient_count: Int, item_count: Int) -> Bool {
  max(exchange.giver, exchange.receiver) < recipient_count
    and exchange.item < item_count
    and if exchange.in_return is some(item) { item < item_count }
}

pub spec fn can_name_block(block: Block?, recipient_count: Int) -> Bool {
  if block is some(pair) { max(pair.viewer, pair.holder) < recipient_count }
}

pub spec fn can_name_takings(takings: [Taking], recipient_count: Int) -> Bool {
  every taking in takings { max(taking.taker, taking.from) < recipient_count }
}

pub fn exchange_line(names: Names, exchange: Exchange) -> Text {
  proved require can_name_exchange(exchange, names.recipients.size, names.items.size)

  giver = names.recipients[exchange.giver]
  receiver = names.recipients[exchange.receiver]
  in_return: Text = if exchange.in_return is some(item) { " for {names.items[item]}" } else { "" }
  "{giver} gives {names.items[exchange.item]} to {receiver}{in_return} "
    + "({giver} +{exchange.giver_gain}, {receiver} +{exchange.receiver_gain})."
}

pub fn offer_line(names: Names, exchange: Exchange, block: Block?) -> Text {
  proved require can_name_exchange(exchange, names.recipients.size, names.items.size)
  proved require can_name_block(block, names.recipients.size)

  line = exchange_line(names, exchange)
  pair = block else return line
  "{line} Blocked: {names.recipients[pair.viewer]} would envy {names.recipients[pair.holder]} "
    + "by more than one item."
}

pub fn trade_line(recipients: [Text], takings: [Taking]) -> Text {
  proved require can_name_takings(takings, recipients.size)

  "Bundles change hands: {takings.map(taking => taking_clause(recipients, taking)).join("; ")}."
}

fn taking_clause(recipients: [Text], taking: Taking) -> Text {
  proved require max(taking.taker, taking.from) < recipients.size

  "{recipients[taking.taker]} takes {recipients[taking.from]}'s (+{taking.gain})"
}

pub fn text_of(lines: [Text]) -> Text {
  if lines.is_empty() { return "No exchanges.\n" }

  // A table replaces control characters, so a name with a line break can't forge a line.
  unicode.format_table(lines.map(line => [line]), [])
}
