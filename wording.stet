// What a printed report has to say, before it's laid out in columns. Like rules.stet, this is never
// compiled. It works from the values, the bundles and the printed names, and never reads a
// report's table.

import ./names { Names }
import ./rules { best_item, is_fair, nobody_envies, value_of, worth_of }
import ./valuation { Item }

spec fn recipient_name(names: Names, recipient: Int) -> [u8] {
  name = names.recipients.get(recipient) else return []
  name
}

spec fn item_name(names: Names, item: Int) -> [u8] {
  name = names.items.get(item) else return []
  name
}

// There's a row for each recipient, which names them and then each of their items, in order.
pub spec fn is_true_list(rows: [List<Text>], names: Names, bundles: [List<Size>]) -> Bool {
  rows.size == bundles.size and every holder, row in rows {
    contents = bundles[holder].map(item => item_name(names, item))
    row.size == 2
      and row[0] == recipient_name(names, holder) + " gets"
      and row[1] == if contents.is_empty() { "nothing" } else { contents.join(", ") }
  }
}

// Under a heading that names each holder, there's a row for each viewer, which names them and then
// says what each bundle is worth to them.
pub spec fn is_true_table(
  rows: [List<Text>],
  items: [Item],
  names: Names,
  bundles: [List<Size>],
) -> Bool {
  rows.size == bundles.size + 1
    and (every row in rows { row.size == bundles.size + 1 })
    and rows[0][0] == "Bundle of"
    and (every holder in 0..bundles.size { rows[0][holder + 1] == recipient_name(names, holder) })
    and every viewer in 0..bundles.size {
      row = rows[viewer + 1]
      row[0] == "Worth to " + recipient_name(names, viewer) and every holder, bundle in bundles {
        row[holder + 1] == signed_decimal(worth_of(items, viewer, bundle))
      }
    }
}

// Each envy has a sentence, by viewer and then by holder, and the last line is the verdict.
pub spec fn envy_lines_of(items: [Item], names: Names, bundles: [List<Size>]) -> List<List<u8>> {
  sentences_before(items, names, bundles, bundles.size) + [verdict_of(items, bundles)]
}

// The sentences about the first `count` viewers.
pub spec fn sentences_before(
  items: [Item],
  names: Names,
  bundles: [List<Size>],
  count: Int,
) -> List<List<u8>> {
  range_list(0, count)
    .flat_map(viewer => sentences_about(items, names, bundles, viewer, bundles.size))
}

// The sentences about this viewer's envy of the first `count` holders.
pub spec fn sentences_about(
  items: [Item],
  names: Names,
  bundles: [List<Size>],
  viewer: Int,
  count: Int,
) -> List<List<u8>> {
  range_list(0, count).filter_map(holder => sentence_of(items, names, bundles, viewer, holder))
}

pub spec fn sentence_of(
  items: [Item],
  names: Names,
  bundles: [List<Size>],
  viewer: Int,
  holder: Int,
) -> List<u8>? {
  bundle = try bundles.get(holder)
  worth = worth_of(items, viewer, bundle)
  own = worth_of(items, viewer, try bundles.get(viewer))
  if worth <= own { return none }

  item = try best_item(items, viewer, bundle)
  rest = worth - value_of(items, viewer, item)
  recipient_name(names, viewer)
    + " envies "
    + recipient_name(names, holder)
    + " ("
    + signed_decimal(worth)
    + " to "
    + signed_decimal(own)
    + "). Setting aside "
    + item_name(names, item)
    + (if rest <= own { " ends that (" } else { " doesn't end that (" })
    + signed_decimal(rest)
    + " to "
    + signed_decimal(own)
    + ")."
}

pub spec fn verdict_of(items: [Item], bundles: [List<Size>]) -> [u8] {
  if not is_fair(items, bundles) {
    "Not fair: some envy goes beyond one item."
  } else if every holder in 0..bundles.size { nobody_envies(items, bundles, holder) } {
    "Fair: nobody envies anyone."
  } else {
    "Fair: any envy comes down to one item."
  }
}
