import ./valuation { Item, Valuation }

// Has a row for each recipient and a column for each item, as a table of values is usually written.
pub fn valuation_of(rows: [List<Int>]) -> Valuation {
  Valuation.new(
    List.filled_by(rows.size, recipient => "recipient {recipient}"),
    List.filled_by(rows[0].size, at => Item {
      name: "item {at}",
      values: rows.map(row => row[at]),
    }),
  )
}
