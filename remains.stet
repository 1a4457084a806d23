// Reports on what would remain of a division without some of its items.

must only panic explicitly

import ./report { Report, report_on }
import ./rules { gives_each_once }
import ./valuation { Valuation }
import ./withdrawal_lemmas { leaving_out_keeps_each_once }
import ./withdrawal_rules {
  are_good_positions, is_first_bad_position, is_rest_of, is_what_remains, kept_positions,
}

pub type InvalidPositions = unknown_item(Int) | given_twice(Size)

InvalidPositions is Shown {
  fn text(self) -> Text {
    match self {
      :unknown_item(position) => "there is no item {position}"
      :given_twice(position) => "position {position} is given twice"
    }
  }
}

pub fn report_on_remains(valuation: Valuation, bundles: [List<Size>], positions: [Int]) -> Report
    fails InvalidPositions {
  spec items = valuation.items
  proved require bundles.size == valuation.recipients.size and gives_each_once(bundles, items.size)
  claim succeeds == are_good_positions(positions, items.size)
  claim if fails fault { is_first_bad_position(fault, positions, items.size) }
  claim if succeeds {
    result.valuation.recipients == valuation.recipients
      and is_what_remains(items, bundles, positions, result.valuation.items, result.bundles)
  }

  is_gone = mark_positions(positions, valuation.items.size)
  var kept = List<Size>(), new_positions = List<Size?>()
  for item, gone in is_gone {
    invariant kept == kept_positions(item, positions)
    invariant new_positions.size == item and is_renumbering(new_positions, kept, positions)

    new_positions.push(if gone { none } else { kept.size })
    if not gone { kept.push(item) }
  }

  remaining = bundles.map(bundle => bundle.filter_map(item => new_positions[item]))
  prove every holder, rest in remaining { is_rest_of(rest, bundles[holder], positions, kept) } by {
    renumbering_leaves_the_rest(bundles[holder], new_positions, kept, positions)
  }

  proof leaving_out_keeps_each_once(bundles, items.size, positions, kept, remaining)
  report_on(valuation.only(kept), remaining)
}

// `new_positions` leads from an item's old position to its new one, and `kept` leads back.
spec fn is_renumbering(new_positions: [Size?], kept: [Size], gone: [Int]) -> Bool {
  every item, new_position in new_positions {
    if new_position is some(at) {
      at < kept.size and kept[at] == item and not gone.has(item)
    } else {
      gone.has(item)
    }
  }
}

proof fn renumbering_leaves_the_rest(
  bundle: [Size],
  new_positions: [Size?],
  kept: [Size],
  gone: [Int],
) {
  require is_renumbering(new_positions, kept, gone)
  require every item in bundle { item < new_positions.size }
  claim is_rest_of(bundle.filter_map(item => new_positions[item]), bundle, gone, kept)

  if bundle.size > 0 {
    renumbering_leaves_the_rest(bundle[..bundle.size - 1], new_positions, kept, gone)
  }
}

// Says of each item whether its position is among those given.
fn mark_positions(positions: [Int], item_count: Size) -> List<Bool> fails InvalidPositions {
  claim succeeds == are_good_positions(positions, item_count)
  claim if fails fault { is_first_bad_position(fault, positions, item_count) }
  claim if succeeds {
    result.size == item_count and every item, given in result { given == positions.has(item) }
  }

  var is_given = List.filled(item_count, false)
  for position in positions {
    if position < 0 or position >= item_count { fail :unknown_item(position) }
    if is_given[position] { fail :given_twice(position) }
    is_given[position] = true
  }

  is_given
}
