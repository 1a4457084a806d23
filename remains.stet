// Leaves items out of a division, both to withdraw one and to report on what would remain.

must only panic explicitly

import ./rules { gives_each_once }
import ./valuation { Valuation }
import ./withdrawal_lemmas { leaving_out_keeps_each_once, no_item_is_mistaken }
import ./withdrawal_rules {
  are_good_positions, has_the_other_items, is_first_bad_position, kept_positions, new_position,
  remaining_bundle, remaining_bundles, remaining_items,
}

pub type InvalidPositions = unknown_item(Int) | given_twice(Size)

InvalidPositions is Shown {
  fn text(self) -> Text {
    match self {
      :unknown_item(position) => "there is no item {position}"
      :given_twice(position) => "position {position} is given twice"
    }
  }
}

pub fn check_positions(positions: [Int], item_count: Size) fails InvalidPositions {
  claim succeeds == are_good_positions(positions, item_count)
  claim if fails fault { is_first_bad_position(fault, positions, item_count) }

  var is_given = List.filled(item_count, false)
  for at, position in positions {
    invariant every item, given in is_given { given == positions[..at].has(item) }

    if position < 0 or position >= item_count { fail :unknown_item(position) }
    if is_given[position] { fail :given_twice(position) }
    is_given[position] = true
  }
}

// Returns the valuation and the bundles without the items that are gone, fair or not. They're built
// apart from the old ones, so that a caller can still refuse them.
pub fn leave_out(
  valuation: Valuation,
  bundles: [List<Size>],
  gone: [Int],
) -> (Valuation, List<List<Size>>) {
  spec items = valuation.items
  proved require gives_each_once(bundles, items.size)
  proved require every position in gone { 0 <= position < items.size }
  claim result.0.recipients == valuation.recipients
  claim result.0.items == remaining_items(items, gone)
  claim result.1 == remaining_bundles(bundles, gone)
  claim gives_each_once(result.1, result.0.items.size)
  claim every holder, rest in result.1 {
    has_the_other_items(items, bundles[holder], gone, result.0.items, rest)
  }

  (kept, new_positions) = renumber(valuation.items.size, gone)
  remaining = bundles.map(bundle => bundle.filter_map(item => new_positions[item]))
  prove every holder, rest in remaining { rest == remaining_bundle(bundles[holder], gone) } by {
    renumbering_leaves_the_rest(bundles[holder], new_positions, gone)
  }

  prove remaining == remaining_bundles(bundles, gone)
  proof leaving_out_keeps_each_once(bundles, items.size, gone)
  proof no_item_is_mistaken(items, bundles, gone)
  (valuation.only(kept), remaining)
}

// Returns the old positions of the items that are kept, and each item's new position if it has one.
fn renumber(item_count: Size, gone: [Int]) -> (List<Size>, List<Size?>) {
  proved require every position in gone { 0 <= position < item_count }
  claim result.0 == kept_positions(item_count, gone)
  claim result.1.size == item_count and are_new_positions(result.1, gone)

  var is_gone = List.filled(item_count, false)
  for position in gone { is_gone[position] = true }
  prove every item in 0..item_count { is_gone[item] == gone.has(item) }

  var kept = List<Size>(), new_positions = List<Size?>()
  for item in 0..item_count {
    invariant kept == kept_positions(item, gone)

    new_positions.push(if is_gone[item] { none } else { kept.size })
    if not is_gone[item] { kept.push(item) }
  }

  (kept, new_positions)
}

spec fn are_new_positions(new_positions: [Size?], gone: [Int]) -> Bool {
  every item, found in new_positions {
    if found is some(at) {
      not gone.has(item) and at == new_position(item, gone)
    } else {
      gone.has(item)
    }
  }
}

proof fn renumbering_leaves_the_rest(bundle: [Size], new_positions: [Size?], gone: [Int]) {
  require are_new_positions(new_positions, gone)
  require every item in bundle { item < new_positions.size }
  claim bundle.filter_map(item => new_positions[item]) == remaining_bundle(bundle, gone)

  if bundle.size > 0 {
    renumbering_leaves_the_rest(bundle[..bundle.size - 1], new_positions, gone)
  }
}
