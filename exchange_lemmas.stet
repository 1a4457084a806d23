// What an exchange does to the bundles and their worths. Nothing here is compiled.

import ./exchange_rules { after_exchange, is_helpful, is_possible, replaced, value_or_zero }
import ./market { Exchange }
import ./rules {
  best_value, envies_beyond_one_item, gives_each_once, times_given, value_of, worth_of,
}
import ./valuation { Item, is_well_valued }

// How far the viewer prefers the holder's bundle to their own, once its best item is set aside.
pub spec fn excess_of(items: [Item], bundles: [List<Size>], viewer: Int, holder: Int) -> Int {
  if not (0 <= viewer < bundles.size and 0 <= holder < bundles.size) { return 0 }
  worth_of(items, viewer, bundles[holder])
    - best_value(items, viewer, bundles[holder])
    - worth_of(items, viewer, bundles[viewer])
}

// A market works with excesses, and the rules speak of envy beyond one item.
pub proof fn excess_means_envy_beyond_one_item(items: [Item], bundles: [List<Size>]) {
  require every item in items { is_well_valued(item, bundles.size) }
  claim every viewer in 0..bundles.size {
    every holder in 0..bundles.size {
      (excess_of(items, bundles, viewer, holder) > 0)
        == envies_beyond_one_item(items, bundles, viewer, holder)
    }
  }
}

// The value of a bundle's second best item, or 0 if it has none.
pub spec fn second_value(items: [Item], viewer: Int, bundle: [Size]) -> Int {
  claim 0 <= result <= best_value(items, viewer, bundle)

  last = bundle.last() else return 0
  rest = bundle[..bundle.size - 1]
  max(
    second_value(items, viewer, rest),
    min(best_value(items, viewer, rest), value_of(items, viewer, last)),
  )
}

// If the best item is given away, the second best takes its place.
proof fn best_without(items: [Item], viewer: Int, bundle: [Size], at: Int) {
  require 0 <= at < bundle.size

  spec lost = value_of(items, viewer, bundle[at])
  claim best_value(items, viewer, bundle.without(at))
    == best_value(items, viewer, bundle) + min(lost, second_value(items, viewer, bundle)) - lost
  claim lost == best_value(items, viewer, bundle) or lost <= second_value(items, viewer, bundle)

  rest = bundle[..bundle.size - 1]
  if at < rest.size { best_without(items, viewer, rest, at) }
}

pub proof fn replacing_an_item(
  items: [Item],
  viewer: Int,
  bundle: [Size],
  lost: Size?,
  got: Size?,
) {
  require if lost is some(item) { bundle.has(item) }

  spec lost_value = value_or_zero(items, viewer, lost)
  spec got_value = value_or_zero(items, viewer, got)
  spec best_kept = best_value(items, viewer, bundle)
    + min(lost_value, second_value(items, viewer, bundle))
    - lost_value

  claim worth_of(items, viewer, replaced(bundle, lost, got))
    == worth_of(items, viewer, bundle) - lost_value + got_value
  claim best_value(items, viewer, replaced(bundle, lost, got)) == max(best_kept, got_value)

  if lost is some(item) and bundle.find(item) is some(at) {
    best_without(items, viewer, bundle, at)
  }
}

// Checks the stated gains against the bundles themselves, added up before and after.
pub proof fn the_gains_are_true(
  items: [Item],
  bundles: [List<Size>],
  exchange: Exchange,
  viewer: Int,
) {
  require is_helpful(items, bundles, exchange) and 0 <= viewer < bundles.size
  claim worth_of(items, viewer, after_exchange(bundles, exchange)[viewer])
      - worth_of(items, viewer, bundles[viewer])
    == if viewer == exchange.giver {
      exchange.giver_gain
    } else if viewer == exchange.receiver {
      exchange.receiver_gain
    } else {
      0
    }

  replacing_an_item(items, viewer, bundles[exchange.giver], exchange.item, exchange.in_return)
  replacing_an_item(items, viewer, bundles[exchange.receiver], exchange.in_return, exchange.item)
}

pub proof fn an_item_has_one_holder(bundles: [List<Size>], item: Size, holder: Int, other: Int) {
  require 0 <= holder < bundles.size
    and 0 <= other < bundles.size
    and times_given(bundles, item) == 1
  require bundles[holder].has(item) and bundles[other].has(item)
  claim holder == other
}

pub proof fn an_exchange_keeps_each_once(
  bundles: [List<Size>],
  exchange: Exchange,
  item_count: Size,
) {
  require gives_each_once(bundles, item_count) and is_possible(bundles, exchange)
  claim gives_each_once(after_exchange(bundles, exchange), item_count)

  replacing_changes_two_counts(bundles[exchange.giver], exchange.item, exchange.in_return)
  replacing_changes_two_counts(bundles[exchange.receiver], exchange.in_return, exchange.item)
}

proof fn replacing_changes_two_counts(bundle: [Size], lost: Size?, got: Size?) {
  require if lost is some(item) { bundle.has(item) }
  claim every item in replaced(bundle, lost, got) { bundle.has(item) or got == item }
  claim every item: Size {
    replaced(bundle, lost, got).count(each => each == item)
      == bundle.count(each => each == item) - Int(lost == item) + Int(got == item)
  }
}
