// Reports on what would remain of a division without some of its items.

must only panic explicitly

import ./report { Report, report_on }
import ./rules { gives_each_once }
import ./valuation { Valuation }

pub type InvalidPositions = unknown_item(Int) | given_twice(Size)

InvalidPositions is Shown {
  fn text(self) -> Text {
    match self {
      :unknown_item(position) => "there is no item {position}"
      :given_twice(position) => "position {position} is given twice"
    }
  }
}

pub fn report_on_remains(valuation: Valuation, bundles: [List<Size>], positions: [Int]) -> Report
    fails InvalidPositions {
  proved require bundles.size == valuation.recipients.size
  proved require gives_each_once(bundles, valuation.items.size)

  is_gone = mark_positions(positions, valuation.items.size)
  var kept = List<Size>(), new_positions = List<Size?>()
  for item, gone in is_gone {
    new_positions.push(if gone { none } else { kept.size })
    if not gone { kept.push(item) }
  }

  report_on(
    valuation.only(kept),
    bundles.map(bundle => bundle.filter_map(item => new_positions[item])),
  )
}

// Says of each item whether its position is among those given.
fn mark_positions(positions: [Int], item_count: Size) -> List<Bool> fails InvalidPositions {
  var is_given = List.filled(item_count, false)
  for position in positions {
    if position < 0 or position >= item_count { fail :unknown_item(position) }
    if is_given[position] { fail :given_twice(position) }
    is_given[position] = true
  }

  is_given
}
