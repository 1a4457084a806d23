// Why each step of a division keeps the promises in rules.stet. Nothing here is compiled.

import ./rules {
  best_value, envies_beyond_one_item, gives_each_once, is_fair, nobody_loses, times_given, value_of,
  worth_of,
}
import ./valuation { Item, is_well_valued }

// Checks the definition of fairness against another, which never works out a best item.
pub proof fn fair_means_one_item_ends_any_envy(items: [Item], bundles: [List<Size>]) {
  require every item in items { is_well_valued(item, bundles.size) }
  claim is_fair(items, bundles) == every viewer in 0..bundles.size {
    every holder in 0..bundles.size { not envies_beyond_one_item(items, bundles, viewer, holder) }
  }
}

pub proof fn worth_fits(items: [Item], viewer: Int, bundle: [Size]) {
  require every item in bundle { 0 <= value_of(items, viewer, item) <= Int.max_value() }
  claim 0 <= worth_of(items, viewer, bundle) <= bundle.size * Int.max_value()
}

pub proof fn giving_the_next_item_keeps_each_once(
  bundles: [List<Size>],
  receiver: Size,
  item: Size,
) {
  require receiver < bundles.size and gives_each_once(bundles, item)
  claim gives_each_once(bundles.with_item_at(receiver, bundles[receiver] + [item]), item + 1)
}

// Nobody envied the receiver, so setting aside the new item, or a better one, ends any envy.
pub proof fn giving_to_the_unenvied_is_fair(
  items: [Item],
  bundles: [List<Size>],
  receiver: Size,
  item: Size,
) {
  require receiver < bundles.size and is_fair(items, bundles)
  require value_of(items, receiver, item) >= 0
  require every viewer in 0..bundles.size {
    worth_of(items, viewer, bundles[receiver]) <= worth_of(items, viewer, bundles[viewer])
  }

  claim is_fair(items, bundles.with_item_at(receiver, bundles[receiver] + [item]))
}

// The bundles are the same ones, and everyone compares them with one that's at least as good.
pub proof fn trades_keep_the_promises(
  items: [Item],
  before: [List<Size>],
  after: [List<Size>],
  given: Int,
) {
  require is_permutation(after, before) and nobody_loses(items, before, after)
  require gives_each_once(before, given) and is_fair(items, before)
  claim gives_each_once(after, given) and is_fair(items, after)
}

pub proof fn a_new_item_changes_no_bundle(items: [Item], new_item: Item, bundles: [List<Size>]) {
  require gives_each_once(bundles, items.size)
  claim every bundle in bundles {
    every viewer in 0..bundles.size {
      worth_of(items + [new_item], viewer, bundle) == worth_of(items, viewer, bundle)
        and best_value(items + [new_item], viewer, bundle) == best_value(items, viewer, bundle)
    }
  }
}
