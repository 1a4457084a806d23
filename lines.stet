// Puts exchanges and trades into words, one line each.

must only panic explicitly

import unicode

import ./market { Block, Exchange }
import ./names { Names }
import ./shares { Taking }

// These say that each position has a name.
pub spec fn can_name_exchange(exchange: Exchange, recipient_count: Int, item_count: Int) -> Bool {
  max(exchange.giver, exchange.receiver) < recipient_count
    and exchange.item < item_count
    and if exchange.in_return is some(item) { item < item_count }
}

pub spec fn can_name_block(block: Block?, recipient_count: Int) -> Bool {
  if block is some(pair) { max(pair.viewer, pair.holder) < recipient_count }
}

pub spec fn can_name_takings(takings: [Taking], recipient_count: Int) -> Bool {
  every taking in takings { max(taking.taker, taking.from) < recipient_count }
}

pub fn exchange_line(names: Names, exchange: Exchange) -> Text {
  proved require can_name_exchange(exchange, names.recipients.size, names.items.size)

  giver = names.recipients[exchange.giver]
  receiver = names.recipients[exchange.receiver]
  in_return: Text = if exchange.in_return is some(item) { " for {names.items[item]}" } else { "" }
  "{giver} gives {names.items[exchange.item]} to {receiver}{in_return} "
    + "({giver} +{exchange.giver_gain}, {receiver} +{exchange.receiver_gain})."
}

pub fn offer_line(names: Names, exchange: Exchange, block: Block?) -> Text {
  proved require can_name_exchange(exchange, names.recipients.size, names.items.size)
  proved require can_name_block(block, names.recipients.size)

  line = exchange_line(names, exchange)
  pair = block else return line
  "{line} Blocked: {names.recipients[pair.viewer]} would envy {names.recipients[pair.holder]} "
    + "by more than one item."
}

pub fn trade_line(recipients: [Text], takings: [Taking]) -> Text {
  proved require can_name_takings(takings, recipients.size)

  "Bundles change hands: {takings.map(taking => taking_clause(recipients, taking)).join("; ")}."
}

fn taking_clause(recipients: [Text], taking: Taking) -> Text {
  proved require max(taking.taker, taking.from) < recipients.size

  "{recipients[taking.taker]} takes {recipients[taking.from]}'s (+{taking.gain})"
}

// The text of a list of exchanges, steps or trades.
pub fn list_text(lines: [Text]) -> Text {
  if lines.is_empty() { "No exchanges.\n" } else { join_lines(lines) }
}

// Ends each line with a line break. They go through a table of one column because that replaces
// control characters, so a name with a line break can't forge a line.
pub fn join_lines(lines: [Text]) -> Text { unicode.format_table(lines.map(line => [line]), []) }
