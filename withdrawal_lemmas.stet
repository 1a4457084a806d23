// Why withdrawing an item, or leaving several out, keeps the others as they were. Nothing here is
// compiled.

import ./exchange_lemmas { an_item_has_one_holder }
import ./rules { gives_each_once, times_given, value_of, worth_of }
import ./valuation { Item }
import ./withdrawal_rules {
  after_withdrawal, has_the_other_items, is_rest_of, kept_positions, renumbered,
}

pub proof fn withdrawing_keeps_each_once(bundles: [List<Size>], withdrawn: Size, item_count: Size) {
  require gives_each_once(bundles, item_count) and withdrawn < item_count
  claim gives_each_once(after_withdrawal(bundles, withdrawn), item_count - 1)

  after = after_withdrawal(bundles, withdrawn)
  prove every item in 0..item_count - 1 { times_given(after, item) == 1 } by {
    renumbering_keeps_the_totals(bundles, withdrawn, item)
  }
}

// Where the item that's now at this position was before the withdrawal.
spec fn former_position(item: Int, withdrawn: Size) -> Int {
  if item < withdrawn { item } else { item + 1 }
}

proof fn renumbering_keeps_the_totals(bundles: [List<Size>], withdrawn: Size, item: Int) {
  claim times_given(after_withdrawal(bundles, withdrawn), item)
    == times_given(bundles, former_position(item, withdrawn))

  if bundles.last() is some(last) {
    renumbering_keeps_the_totals(bundles[..bundles.size - 1], withdrawn, item)
    renumbering_keeps_the_counts(last, withdrawn, item)
  }
}

proof fn renumbering_keeps_the_counts(bundle: [Size], withdrawn: Size, item: Int) {
  claim renumbered(bundle, withdrawn).count(each => each == item)
    == bundle.count(each => each == former_position(item, withdrawn))

  if bundle.size > 0 {
    renumbering_keeps_the_counts(bundle[..bundle.size - 1], withdrawn, item)
  }
}

proof fn only_the_withdrawn_value_is_lost(
  items: [Item],
  viewer: Int,
  bundle: [Size],
  withdrawn: Size,
) {
  require withdrawn < items.size
  claim worth_of(items.without(withdrawn), viewer, renumbered(bundle, withdrawn))
    == worth_of(items, viewer, bundle)
      - bundle.count(each => each == withdrawn) * value_of(items, viewer, withdrawn)

  if bundle.size > 0 {
    only_the_withdrawn_value_is_lost(items, viewer, bundle[..bundle.size - 1], withdrawn)
  }
}

pub proof fn only_the_holder_loses(
  items: [Item],
  bundles: [List<Size>],
  withdrawn: Size,
  holder: Size,
) {
  require gives_each_once(bundles, items.size) and withdrawn < items.size
  require holder < bundles.size and bundles[holder].has(withdrawn)
  claim every viewer, bundle in bundles {
    worth_of(items, viewer, bundle)
        - worth_of(items.without(withdrawn), viewer, renumbered(bundle, withdrawn))
      == if viewer == holder { value_of(items, viewer, withdrawn) } else { 0 }
  } by {
    only_the_withdrawn_value_is_lost(items, viewer, bundle, withdrawn)
    if bundle.has(withdrawn) { an_item_has_one_holder(bundles, withdrawn, holder, viewer) }
    prove bundle.count(each => each == withdrawn) <= times_given(bundles, withdrawn)
    prove bundle.count(each => each == withdrawn) == Int(viewer == holder)
  }
}

pub proof fn no_item_is_mistaken(items: [Item], bundles: [List<Size>], withdrawn: Size) {
  require gives_each_once(bundles, items.size) and withdrawn < items.size
  claim every bundle in bundles {
    has_the_other_items(
      items,
      bundle,
      withdrawn,
      items.without(withdrawn),
      renumbered(bundle, withdrawn),
    )
  }
}

pub proof fn leaving_out_keeps_each_once(
  before: [List<Size>],
  item_count: Size,
  gone: [Int],
  kept: [Size],
  after: [List<Size>],
) {
  require gives_each_once(before, item_count) and kept == kept_positions(item_count, gone)
  require after.size == before.size
    and every holder, rest in after { is_rest_of(rest, before[holder], gone, kept) }
  claim gives_each_once(after, kept.size)

  prove every item in 0..kept.size { times_given(after, item) == 1 } by {
    leaving_out_keeps_the_totals(before, gone, kept, after, item)
  }
}

proof fn leaving_out_keeps_the_totals(
  before: [List<Size>],
  gone: [Int],
  kept: [Size],
  after: [List<Size>],
  item: Size,
) {
  require item < kept.size and not gone.has(kept[item]) and kept.all_distinct(each => each)
  require after.size == before.size
    and every holder, rest in after { is_rest_of(rest, before[holder], gone, kept) }
  claim times_given(after, item) == times_given(before, kept[item])

  if after.size > 0 {
    last = after.size - 1
    leaving_out_keeps_the_totals(before[..last], gone, kept, after[..last], item)
    leaving_out_keeps_the_counts(before[last], gone, kept, after[last], item)
  }
}

proof fn leaving_out_keeps_the_counts(
  bundle: [Size],
  gone: [Int],
  kept: [Size],
  rest: [Size],
  item: Size,
) {
  require item < kept.size and not gone.has(kept[item]) and kept.all_distinct(each => each)
  require is_rest_of(rest, bundle, gone, kept)
  claim rest.count(each => each == item) == bundle.count(each => each == kept[item])

  if bundle.last() is some(last) {
    earlier = if gone.has(last) { rest } else { rest[..rest.size - 1] }
    leaving_out_keeps_the_counts(bundle[..bundle.size - 1], gone, kept, earlier, item)
  }
}
