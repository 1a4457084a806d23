// Why leaving items out keeps the others as they were. Nothing here is compiled.

import ./exchange_lemmas { an_item_has_one_holder }
import ./rules { gives_each_once, times_given, value_of, worth_of }
import ./valuation { Item }
import ./withdrawal_rules {
  has_the_other_items, kept_positions, new_position, remaining_bundle, remaining_bundles,
  remaining_items,
}

// `new_position` leads from an item's old position to its new one, and `kept_positions` leads back.
proof fn new_positions_lead_back(item_count: Size, gone: [Int]) {
  spec kept = kept_positions(item_count, gone)
  claim every item in 0..item_count {
    gone.has(item)
      or (new_position(item, gone) < kept.size and kept[new_position(item, gone)] == item)
  }

  if item_count > 0 { new_positions_lead_back(item_count - 1, gone) }
}

pub proof fn leaving_out_keeps_each_once(bundles: [List<Size>], item_count: Size, gone: [Int]) {
  require gives_each_once(bundles, item_count)

  spec kept = kept_positions(item_count, gone)
  spec after = remaining_bundles(bundles, gone)
  claim gives_each_once(after, kept.size)

  new_positions_lead_back(item_count, gone)
  prove every at in 0..kept.size { times_given(after, at) == 1 } by {
    leaving_out_keeps_the_totals(bundles, item_count, gone, at)
  }
}

proof fn leaving_out_keeps_the_totals(
  bundles: [List<Size>],
  item_count: Size,
  gone: [Int],
  at: Size,
) {
  spec kept = kept_positions(item_count, gone)

  require at < kept.size and every bundle in bundles {
    every item in bundle { item < item_count }
  }

  claim times_given(remaining_bundles(bundles, gone), at) == times_given(bundles, kept[at])

  if bundles.last() is some(last) {
    leaving_out_keeps_the_totals(bundles[..bundles.size - 1], item_count, gone, at)
    leaving_out_keeps_the_counts(last, item_count, gone, at)
  }
}

proof fn leaving_out_keeps_the_counts(bundle: [Size], item_count: Size, gone: [Int], at: Size) {
  spec kept = kept_positions(item_count, gone)

  require at < kept.size and every item in bundle { item < item_count }

  claim remaining_bundle(bundle, gone).count(each => each == at)
    == bundle.count(each => each == kept[at])

  if bundle.last() is some(last) {
    leaving_out_keeps_the_counts(bundle[..bundle.size - 1], item_count, gone, at)
    one_more_item(bundle, gone)
    new_positions_lead_back(item_count, gone)
  }
}

// The step that each induction over a bundle takes.
proof fn one_more_item(bundle: [Size], gone: [Int]) {
  require bundle.size > 0

  spec last = bundle[bundle.size - 1]
  claim remaining_bundle(bundle, gone)
    == remaining_bundle(bundle[..bundle.size - 1], gone)
      + if gone.has(last) { [] } else { [new_position(last, gone)] }
}

pub proof fn no_item_is_mistaken(items: [Item], bundles: [List<Size>], gone: [Int]) {
  require gives_each_once(bundles, items.size)
  claim every holder, rest in remaining_bundles(bundles, gone) {
    has_the_other_items(items, bundles[holder], gone, remaining_items(items, gone), rest)
  }

  new_positions_lead_back(items.size, gone)
}

// Checks the definitions against what withdrawing promises: each later item's position goes down
// by one, and no other changes.
proof fn later_positions_go_down_by_one(end: Size, withdrawn: Size) {
  spec kept = kept_positions(end, [withdrawn])
  claim new_position(end, [withdrawn]) == if end > withdrawn { end - 1 } else { end }
  claim every at, item in kept {
    item == if at < withdrawn { at } else { at + 1 }
  }

  if end > 0 { later_positions_go_down_by_one(end - 1, withdrawn) }
}

pub proof fn one_item_leaves_the_list(items: [Item], withdrawn: Size) {
  require withdrawn < items.size
  claim remaining_items(items, [withdrawn]) == items.without(withdrawn)

  later_positions_go_down_by_one(items.size, withdrawn)
}

proof fn only_the_withdrawn_value_is_lost(
  items: [Item],
  viewer: Int,
  bundle: [Size],
  withdrawn: Size,
) {
  require withdrawn < items.size
  claim worth_of(items.without(withdrawn), viewer, remaining_bundle(bundle, [withdrawn]))
    == worth_of(items, viewer, bundle)
      - bundle.count(each => each == withdrawn) * value_of(items, viewer, withdrawn)

  if bundle.last() is some(last) {
    only_the_withdrawn_value_is_lost(items, viewer, bundle[..bundle.size - 1], withdrawn)
    one_more_item(bundle, [withdrawn])
    later_positions_go_down_by_one(last, withdrawn)
    prove last == withdrawn
      or value_of(items.without(withdrawn), viewer, new_position(last, [withdrawn]))
        == value_of(items, viewer, last)
  }
}

pub proof fn only_the_holder_loses(
  items: [Item],
  bundles: [List<Size>],
  withdrawn: Size,
  holder: Size,
) {
  require gives_each_once(bundles, items.size) and withdrawn < items.size
  require holder < bundles.size and bundles[holder].has(withdrawn)
  claim every viewer, bundle in bundles {
    worth_of(items, viewer, bundle)
        - worth_of(items.without(withdrawn), viewer, remaining_bundle(bundle, [withdrawn]))
      == if viewer == holder { value_of(items, viewer, withdrawn) } else { 0 }
  } by {
    only_the_withdrawn_value_is_lost(items, viewer, bundle, withdrawn)
    if bundle.has(withdrawn) { an_item_has_one_holder(bundles, withdrawn, holder, viewer) }
    prove bundle.count(each => each == withdrawn) <= times_given(bundles, withdrawn)
    prove bundle.count(each => each == withdrawn) == Int(viewer == holder)
  }
}
