// Why each step of a division keeps the promises in rules.stet. Nothing here is compiled.

import ./improving { Step }
import ./rules {
  best_value, envies_beyond_one_item, gives_each_once, has_envy_loop, is_by_turns, is_envy_loop,
  is_fair, is_traded, nobody_loses, times_given, value_of, worth_of,
}
import ./step_rules { after_steps, are_true_steps }
import ./valuation { Item, is_well_valued }

// Checks the definition of fairness against another, which never works out a best item.
pub proof fn fair_means_one_item_ends_any_envy(items: [Item], bundles: [List<Size>]) {
  require every item in items { is_well_valued(item, bundles.size) }
  claim is_fair(items, bundles) == every viewer in 0..bundles.size {
    every holder in 0..bundles.size { not envies_beyond_one_item(items, bundles, viewer, holder) }
  }
}

pub proof fn worth_fits(items: [Item], viewer: Int, bundle: [Size]) {
  require every item in bundle { 0 <= value_of(items, viewer, item) <= Int.max_value() }
  claim 0 <= worth_of(items, viewer, bundle) <= bundle.size * Int.max_value()
}

pub proof fn giving_the_next_item_keeps_each_once(
  bundles: [List<Size>],
  receiver: Size,
  item: Size,
) {
  require receiver < bundles.size and gives_each_once(bundles, item)
  claim gives_each_once(bundles.with_item_at(receiver, bundles[receiver] + [item]), item + 1)
}

// Nobody envied the receiver, so setting aside the new item, or a better one, ends any envy.
pub proof fn giving_to_the_unenvied_is_fair(
  items: [Item],
  bundles: [List<Size>],
  receiver: Size,
  item: Size,
) {
  require receiver < bundles.size and is_fair(items, bundles)
  require value_of(items, receiver, item) >= 0
  require every viewer in 0..bundles.size {
    worth_of(items, viewer, bundles[receiver]) <= worth_of(items, viewer, bundles[viewer])
  }

  claim is_fair(items, bundles.with_item_at(receiver, bundles[receiver] + [item]))
}

// The bundles are the same ones, and everyone compares them with one that's at least as good.
pub proof fn trades_keep_the_promises(
  items: [Item],
  before: [List<Size>],
  after: [List<Size>],
  given: Int,
) {
  require is_traded(items, before, after)
  require gives_each_once(before, given) and is_fair(items, before)
  claim gives_each_once(after, given) and is_fair(items, after)
  claim nobody_loses(items, before, after)
}

pub proof fn a_new_item_changes_no_bundle(items: [Item], new_item: Item, bundles: [List<Size>]) {
  require gives_each_once(bundles, items.size)
  claim every bundle in bundles {
    every viewer in 0..bundles.size {
      worth_of(items + [new_item], viewer, bundle) == worth_of(items, viewer, bundle)
        and best_value(items + [new_item], viewer, bundle) == best_value(items, viewer, bundle)
    }
  }
}

// Nobody envies a later picker, so the earliest picker in a circle would envy no one in it.
pub proof fn turns_leave_no_loop(items: [Item], bundles: [List<Size>]) {
  require is_by_turns(items, bundles) and every item in items { is_well_valued(item, bundles.size) }
  claim not has_envy_loop(items, bundles)

  prove every later in 0..bundles.size {
    every earlier in 0..later {
      worth_of(items, earlier, bundles[later]) <= worth_of(items, earlier, bundles[earlier])
    }
  } by {
    better_picks_are_worth_more(items, earlier, bundles[earlier], bundles[later])
  }

  prove every circle: List<Size> { not is_envy_loop(items, bundles, circle) } by {
    if circle.find_min_by(member => member) is some(at) {
      prove circle[at] <= circle[if at == 0 { circle.size - 1 } else { at - 1 }]
    }
  }
}

proof fn better_picks_are_worth_more(items: [Item], viewer: Int, own: [Size], others: [Size]) {
  require others.size <= own.size and every item in own { value_of(items, viewer, item) >= 0 }
  require every round, other in others {
    value_of(items, viewer, other) <= value_of(items, viewer, own[round])
  }

  claim worth_of(items, viewer, others) <= worth_of(items, viewer, own)
}

// Two runs of true steps make one, if the second starts where the first ended.
pub proof fn steps_follow_on(items: [Item], bundles: [List<Size>], first: [Step], second: [Step]) {
  spec halfway = after_steps(bundles, first)

  require are_true_steps(items, bundles, first) and are_true_steps(items, halfway, second)

  claim are_true_steps(items, bundles, first + second)
  claim after_steps(bundles, first + second) == after_steps(halfway, second)

  if second.size > 0 {
    steps_follow_on(items, bundles, first, second[..second.size - 1])
  }
}
