// What it means to withdraw an item, or to leave several out. Nothing here is compiled.

import ./remains { InvalidPositions }
import ./valuation { Item }

// A bundle keeps its other items in order, and each later item's position goes down by one.
pub spec fn renumbered(bundle: [Size], withdrawn: Size) -> List<Size> {
  bundle
    .filter(item => item != withdrawn)
    .map(item => if item < withdrawn { item } else { Size(item - 1) })
}

// The bundles straight after a withdrawal, before any trade.
pub spec fn after_withdrawal(bundles: [List<Size>], withdrawn: Size) -> List<List<Size>> {
  bundles.map(bundle => renumbered(bundle, withdrawn))
}

// Read in the new list, `after` has the very items that `before` had in the old one, with their
// names and values and in their order, all but the withdrawn one.
pub spec fn has_the_other_items(
  items: [Item],
  before: [Size],
  withdrawn: Size,
  remaining: [Item],
  after: [Size],
) -> Bool {
  others = before.filter(item => item != withdrawn)
  after.size == others.size and every at, item in after {
    item < remaining.size and others[at] < items.size and remaining[item] == items[others[at]]
  }
}

// Each position has an item, and none is given twice.
pub spec fn are_good_positions(positions: [Int], item_count: Int) -> Bool {
  (every position in positions { 0 <= position < item_count })
    and positions.all_distinct(position => position)
}

// The fault is true of one of the positions, and all those before it are good.
pub spec fn is_first_bad_position(
  fault: InvalidPositions,
  positions: [Int],
  item_count: Int,
) -> Bool {
  any at, position in positions {
    are_good_positions(positions[..at], item_count) and match fault {
      :unknown_item(named) => named == position and not (0 <= position < item_count)
      :given_twice(named) => named == position and positions[..at].has(position)
    }
  }
}

// The old positions of the items that aren't gone, in order.
pub spec fn kept_positions(item_count: Size, gone: [Int]) -> List<Size> {
  claim every item in result { item < item_count and not gone.has(item) }
  claim every item in 0..item_count { gone.has(item) or result.has(item) }
  claim every later in 0..result.size {
    every earlier in 0..later { result[earlier] < result[later] }
  }

  if item_count == 0 { return [] }
  last = Size(item_count - 1)
  kept_positions(last, gone) + if gone.has(last) { [] } else { [last] }
}

// Traced back to their old positions, `rest` has the bundle's items that aren't gone, in order.
pub spec fn is_rest_of(rest: [Size], bundle: [Size], gone: [Int], kept: [Size]) -> Bool {
  others = bundle.filter(item => not gone.has(item))
  rest.size == others.size
    and every at, item in rest { item < kept.size and kept[item] == others[at] }
}

// The list and each bundle have just the items that aren't gone, with their names and values and in
// their order.
pub spec fn is_what_remains(
  items: [Item],
  before: [List<Size>],
  gone: [Int],
  remaining: [Item],
  after: [List<Size>],
) -> Bool {
  kept = kept_positions(items.size, gone)
  remaining.size == kept.size
    and (every at, item in remaining { item == items[kept[at]] })
    and after.size == before.size
    and every holder, rest in after { is_rest_of(rest, before[holder], gone, kept) }
}
