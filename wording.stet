// What a printed report has to say, before it's laid out in columns. Like rules.stet, this is never
// compiled. It works from the values and the bundles, and never reads a report's table.

import ./numbering { Numbering }
import ./rules { best_item, is_fair, nobody_envies, value_of, worth_of }
import ./valuation { Item, Valuation }

pub spec fn recipient_name(valuation: Valuation, numbering: Numbering, recipient: Int) -> [u8] {
  name = valuation.recipients.get(recipient) else return []
  name + number_after(recipient, numbering.recipients)
}

pub spec fn item_name(valuation: Valuation, numbering: Numbering, item: Int) -> [u8] {
  listed = valuation.items.get(item) else return []
  listed.name + number_after(item, numbering.items)
}

spec fn number_after(position: Int, is_numbered: Bool) -> [u8] {
  if is_numbered { " #" + signed_decimal(position) } else { [] }
}

// There's a row for each recipient, which names them and then each of their items, in order.
pub spec fn is_true_list(
  rows: [List<Text>],
  valuation: Valuation,
  numbering: Numbering,
  bundles: [List<Size>],
) -> Bool {
  rows.size == bundles.size and every holder, row in rows {
    names = bundles[holder].map(item => item_name(valuation, numbering, item))
    row.size == 2
      and row[0] == recipient_name(valuation, numbering, holder) + " gets"
      and row[1] == if names.is_empty() { "nothing" } else { names.join(", ") }
  }
}

// Under a heading that names each holder, there's a row for each viewer, which names them and then
// says what each bundle is worth to them.
pub spec fn is_true_table(
  rows: [List<Text>],
  valuation: Valuation,
  numbering: Numbering,
  bundles: [List<Size>],
) -> Bool {
  rows.size == bundles.size + 1
    and (every row in rows { row.size == bundles.size + 1 })
    and rows[0][0] == "Bundle of"
    and (every holder in 0..bundles.size {
      rows[0][holder + 1] == recipient_name(valuation, numbering, holder)
    })
    and every viewer in 0..bundles.size {
      row = rows[viewer + 1]
      row[0] == "Worth to " + recipient_name(valuation, numbering, viewer)
        and every holder, bundle in bundles {
          row[holder + 1] == signed_decimal(worth_of(valuation.items, viewer, bundle))
        }
    }
}

// Each envy has a sentence, by viewer and then by holder, and the last line is the verdict.
pub spec fn envy_lines_of(
  valuation: Valuation,
  numbering: Numbering,
  bundles: [List<Size>],
) -> List<List<u8>> {
  sentences_before(valuation, numbering, bundles, bundles.size)
    + [verdict_of(valuation.items, bundles)]
}

// The sentences about the first `count` viewers.
pub spec fn sentences_before(
  valuation: Valuation,
  numbering: Numbering,
  bundles: [List<Size>],
  count: Int,
) -> List<List<u8>> {
  range_list(0, count)
    .flat_map(viewer => sentences_about(valuation, numbering, bundles, viewer, bundles.size))
}

// The sentences about this viewer's envy of the first `count` holders.
pub spec fn sentences_about(
  valuation: Valuation,
  numbering: Numbering,
  bundles: [List<Size>],
  viewer: Int,
  count: Int,
) -> List<List<u8>> {
  range_list(0, count)
    .filter_map(holder => sentence_of(valuation, numbering, bundles, viewer, holder))
}

pub spec fn sentence_of(
  valuation: Valuation,
  numbering: Numbering,
  bundles: [List<Size>],
  viewer: Int,
  holder: Int,
) -> List<u8>? {
  items = valuation.items
  bundle = try bundles.get(holder)
  worth = worth_of(items, viewer, bundle)
  own = worth_of(items, viewer, try bundles.get(viewer))
  if worth <= own { return none }

  item = try best_item(items, viewer, bundle)
  rest = worth - value_of(items, viewer, item)
  recipient_name(valuation, numbering, viewer)
    + " envies "
    + recipient_name(valuation, numbering, holder)
    + " ("
    + signed_decimal(worth)
    + " to "
    + signed_decimal(own)
    + "). Setting aside "
    + item_name(valuation, numbering, item)
    + (if rest <= own { " ends that (" } else { " doesn't end that (" })
    + signed_decimal(rest)
    + " to "
    + signed_decimal(own)
    + ")."
}

pub spec fn verdict_of(items: [Item], bundles: [List<Size>]) -> [u8] {
  if not is_fair(items, bundles) {
    "Not fair: some envy goes beyond one item."
  } else if every holder in 0..bundles.size { nobody_envies(items, bundles, holder) } {
    "Fair: nobody envies anyone."
  } else {
    "Fair: any envy comes down to one item."
  }
}
