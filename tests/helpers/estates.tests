// Builds the valuations that tests use.

import envyfree { Item, Valuation }

// Each item has a value for Ann, one for Bo and perhaps one for Cy.
pub fn estate(items: [(Text, List<Int>)]) -> Valuation {
  heirs: List<Text> = ["Ann", "Bo", "Cy"]
  Valuation.new(heirs[..items[0].1.size], items.map(((name, values)) => Item { name, values }))
}

// Has a row for each recipient and a column for each item, as a table of values is usually written.
pub fn valuation_of(rows: [List<Int>]) -> Valuation {
  Valuation.new(
    List.filled_by(rows.size, recipient => "recipient {recipient}"),
    List.filled_by(rows[0].size, at => Item {
      name: "item {at}",
      values: rows.map(row => row[at]),
    }),
  )
}

pub fn first_items(rows: [List<Int>], count: Int) -> List<List<Int>> {
  rows.map(row => copy row[..count])
}
