// Builds the valuations that tests use. Values are always written as in an Item: a row for each
// item, with a value for each recipient.

import envyfree { Item, Valuation }

// For a worked case. Each item has a value for Ann, and perhaps one for Bo and one for Cy.
pub fn estate(items: [(Text, List<Int>)]) -> Valuation {
  heirs: List<Text> = ["Ann", "Bo", "Cy"]
  Valuation.new(heirs[..items[0].1.size], items.map(((name, values)) => Item { name, values }))
}

// For a case in which the names don't matter.
pub fn unnamed_estate(rows: [List<Int>]) -> Valuation {
  estate_by(rows[0].size, rows.size, (recipient, item) => rows[item][recipient])
}

// Asks for `value(recipient, item)` of each pair. No two names are alike, so taking the wrong one
// can't go unseen, and a report doesn't number them.
pub fn estate_by(recipients: Size, item_count: Size, value: fn(Int, Int) -> Int) -> Valuation {
  var items = List.filled_by(item_count, at => Item { name: "item {at}", values: [] })
  for recipient in 0..recipients {
    for at in 0..item_count { items[at].values.push(value(recipient, at)) }
  }

  Valuation.new(List.filled_by(recipients, at => "recipient {at}"), items)
}

pub fn first_items(valuation: Valuation, count: Int) -> Valuation {
  Valuation.new(valuation.recipients, valuation.items[..count])
}
