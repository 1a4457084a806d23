// What a printed report has to say, before it's laid out in columns. Like rules.stet, this is never
// compiled. It works from the values and the bundles, and never reads a report's table.

import ./rules { worth_of }
import ./valuation { Valuation }

spec fn recipient_name(valuation: Valuation, recipient: Int) -> [u8] {
  if 0 <= recipient < valuation.recipients.size { valuation.recipients[recipient] } else { [] }
}

spec fn item_name(valuation: Valuation, item: Int) -> [u8] {
  if 0 <= item < valuation.items.size { valuation.items[item].name } else { [] }
}

// There's a row for each recipient, which names them and then each of their items, in order.
pub spec fn is_true_list(rows: [List<Text>], valuation: Valuation, bundles: [List<Size>]) -> Bool {
  rows.size == bundles.size and every holder, row in rows {
    names = bundles[holder].map(item => item_name(valuation, item))
    row.size == 2
      and row[0] == recipient_name(valuation, holder) + " gets"
      and row[1] == if names.is_empty() { "nothing" } else { names.join(", ") }
  }
}

// Under a heading that names each holder, there's a row for each viewer, which names them and then
// says what each bundle is worth to them.
pub spec fn is_true_table(rows: [List<Text>], valuation: Valuation, bundles: [List<Size>]) -> Bool {
  rows.size == bundles.size + 1
    and (every row in rows { row.size == bundles.size + 1 })
    and rows[0][0] == "Bundle of"
    and (every holder in 0..bundles.size {
      rows[0][holder + 1] == recipient_name(valuation, holder)
    })
    and every viewer in 0..bundles.size {
      row = rows[viewer + 1]
      row[0] == "Worth to " + recipient_name(valuation, viewer)
        and every holder, bundle in bundles {
          row[holder + 1] == signed_decimal(worth_of(valuation.items, viewer, bundle))
        }
    }
}
