// What remains of a division when the items at some positions are gone. Withdrawing is the case of
// a single position. Like rules.stet, this is never compiled.

import ./remains { InvalidPositions }
import ./valuation { Item }

// The positions before `end` that aren't gone, in order.
pub spec fn kept_positions(end: Size, gone: [Int]) -> List<Size> {
  claim result.size <= end
  claim every item in result { item < end and not gone.has(item) }
  claim every item in 0..end { gone.has(item) or result.has(item) }
  claim every later in 0..result.size {
    every earlier in 0..later { result[earlier] < result[later] }
  }

  if end == 0 { return [] }
  last = Size(end - 1)
  kept_positions(last, gone) + if gone.has(last) { [] } else { [last] }
}

// An item that's kept comes straight after the earlier ones that are kept.
pub spec fn new_position(item: Size, gone: [Int]) -> Size { kept_positions(item, gone).size }

// The list has just the items that aren't gone, with their names and values and in their order.
pub spec fn remaining_items(items: [Item], gone: [Int]) -> List<Item> {
  kept_positions(items.size, gone).map(item => items[item])
}

// So does each bundle, by their new positions.
pub spec fn remaining_bundle(bundle: [Size], gone: [Int]) -> List<Size> {
  bundle.filter(item => not gone.has(item)).map(item => new_position(item, gone))
}

// Nothing has been traded yet.
pub spec fn remaining_bundles(bundles: [List<Size>], gone: [Int]) -> List<List<Size>> {
  bundles.map(bundle => remaining_bundle(bundle, gone))
}

// No item is mistaken for its neighbor. Read in the new list, `after` has the very items that
// `before` had in the old one, in their order, all but those that are gone.
pub spec fn has_the_other_items(
  items: [Item],
  before: [Size],
  gone: [Int],
  remaining: [Item],
  after: [Size],
) -> Bool {
  others = before.filter(item => not gone.has(item))
  after.size == others.size and every at, item in after {
    item < remaining.size and others[at] < items.size and remaining[item] == items[others[at]]
  }
}

// Each position has an item, and none is given twice.
pub spec fn are_good_positions(positions: [Int], item_count: Int) -> Bool {
  (every position in positions { 0 <= position < item_count })
    and positions.all_distinct(position => position)
}

// The fault is true of one of the positions, and all those before it are good.
pub spec fn is_first_bad_position(
  fault: InvalidPositions,
  positions: [Int],
  item_count: Int,
) -> Bool {
  any at, position in positions {
    are_good_positions(positions[..at], item_count) and match fault {
      :unknown_item(named) => named == position and not (0 <= position < item_count)
      :given_twice(named) => named == position and positions[..at].has(position)
    }
  }
}
