// What withdrawing an item means. Nothing here is compiled.

import ./valuation { Item }

// A bundle keeps its other items in order, and each later item's position goes down by one.
pub spec fn renumbered(bundle: [Size], withdrawn: Size) -> List<Size> {
  bundle
    .filter(item => item != withdrawn)
    .map(item => if item < withdrawn { item } else { Size(item - 1) })
}

// The bundles straight after a withdrawal, before any trade.
pub spec fn after_withdrawal(bundles: [List<Size>], withdrawn: Size) -> List<List<Size>> {
  bundles.map(bundle => renumbered(bundle, withdrawn))
}

// Read in the new list, `after` has the very items that `before` had in the old one, with their
// names and values and in their order, all but the withdrawn one.
pub spec fn has_the_other_items(
  items: [Item],
  before: [Size],
  withdrawn: Size,
  remaining: [Item],
  after: [Size],
) -> Bool {
  others = before.filter(item => item != withdrawn)
  after.size == others.size and every at, item in after {
    item < remaining.size and others[at] < items.size and remaining[item] == items[others[at]]
  }
}
