// The package's promises, in the spec's terms. Claims are written with these definitions, which are
// never compiled, and so share nothing with the code that they judge.

import ./valuation { Item }

// How many times an item appears, in all the bundles together.
pub spec fn times_given(bundles: [List<Size>], item: Int) -> Int {
  bundles.sum(bundle => bundle.count(each => each == item))
}

// Each of the first `item_count` items is in exactly one bundle, once, and nothing else is in any.
pub spec fn gives_each_once(bundles: [List<Size>], item_count: Int) -> Bool {
  (every bundle in bundles {
    every item in bundle { item < item_count }
  }) and every item in 0..item_count { times_given(bundles, item) == 1 }
}

// What an item is worth to a recipient. Positions that are out of range count for nothing.
pub spec fn value_of(items: [Item], viewer: Int, item: Int) -> Int {
  if 0 <= item < items.size and 0 <= viewer < items[item].values.size {
    items[item].values[viewer]
  } else {
    0
  }
}

pub spec fn worth_of(items: [Item], viewer: Int, bundle: [Size]) -> Int {
  bundle.sum(item => value_of(items, viewer, item))
}

// The value of a bundle's best item, or 0 if it has none.
pub spec fn best_value(items: [Item], viewer: Int, bundle: [Size]) -> Int {
  claim result >= 0
  claim every item in bundle { value_of(items, viewer, item) <= result }
  claim result == 0 or any item in bundle { value_of(items, viewer, item) == result }

  last = bundle.last() else return 0
  max(best_value(items, viewer, bundle[..bundle.size - 1]), value_of(items, viewer, last))
}

// The first item in a bundle that has that value.
pub spec fn best_item(items: [Item], viewer: Int, bundle: [Size]) -> Size? {
  at = try bundle.find_where(
    item => value_of(items, viewer, item) == best_value(items, viewer, bundle)
  )
  bundle[at]
}

// By their own values, nobody prefers another's bundle once its best item is set aside.
pub spec fn is_fair(items: [Item], bundles: [List<Size>]) -> Bool {
  every viewer in 0..bundles.size {
    every holder in 0..bundles.size {
      worth_of(items, viewer, bundles[holder]) - best_value(items, viewer, bundles[holder])
        <= worth_of(items, viewer, bundles[viewer])
    }
  }
}

// The viewer prefers the holder's bundle to their own, whichever one of its items is set aside.
pub spec fn envies_beyond_one_item(
  items: [Item],
  bundles: [List<Size>],
  viewer: Int,
  holder: Int,
) -> Bool {
  0 <= viewer < bundles.size
    and 0 <= holder < bundles.size
    and worth_of(items, viewer, bundles[holder]) > worth_of(items, viewer, bundles[viewer])
    and every item in bundles[holder] {
      worth_of(items, viewer, bundles[holder]) - value_of(items, viewer, item)
        > worth_of(items, viewer, bundles[viewer])
    }
}

// The viewer is the first recipient who envies by more than one item, and the holder is the first
// whom they envy that much.
pub spec fn is_first_unfair_pair(
  items: [Item],
  bundles: [List<Size>],
  viewer: Int,
  holder: Int,
) -> Bool {
  envies_beyond_one_item(items, bundles, viewer, holder)
    and (every earlier in 0..holder { not envies_beyond_one_item(items, bundles, viewer, earlier) })
    and every earlier in 0..viewer {
      every other in 0..bundles.size { not envies_beyond_one_item(items, bundles, earlier, other) }
    }
}

// By their own values, everyone's bundle is worth at least as much as the one they had before.
pub spec fn nobody_loses(items: [Item], before: [List<Size>], after: [List<Size>]) -> Bool {
  before.size == after.size and every viewer in 0..after.size {
    worth_of(items, viewer, after[viewer]) >= worth_of(items, viewer, before[viewer])
  }
}

// Each recipient in the circle prefers the bundle of the one before, and the first the last one's.
pub spec fn is_envy_loop(items: [Item], bundles: [List<Size>], circle: [Size]) -> Bool {
  circle.size > 0
    and (every member in circle { member < bundles.size })
    and every at, member in circle {
      envied = circle[if at == 0 { circle.size - 1 } else { at - 1 }]
      worth_of(items, member, bundles[envied]) > worth_of(items, member, bundles[member])
    }
}

pub spec fn has_envy_loop(items: [Item], bundles: [List<Size>]) -> Bool {
  any circle: List<Size> { is_envy_loop(items, bundles, circle) }
}

// Bundles have only changed hands whole, and only if envy formed a loop. Whoever holds another
// bundle than before had envied it.
pub spec fn is_traded(items: [Item], before: [List<Size>], after: [List<Size>]) -> Bool {
  is_permutation(after, before)
    and keeps_or_gains(items, before, after)
    and (has_envy_loop(items, before) or after == before)
}

// Everyone has the bundle they had before, or one that they like better.
pub spec fn keeps_or_gains(items: [Item], before: [List<Size>], after: [List<Size>]) -> Bool {
  before.size == after.size and every viewer in 0..after.size {
    after[viewer] == before[viewer]
      or worth_of(items, viewer, after[viewer]) > worth_of(items, viewer, before[viewer])
  }
}

pub spec fn nobody_envies(items: [Item], bundles: [List<Size>], holder: Int) -> Bool {
  0 <= holder < bundles.size and every viewer in 0..bundles.size {
    worth_of(items, viewer, bundles[holder]) <= worth_of(items, viewer, bundles[viewer])
  }
}

// Nobody envies the receiver, and of all such recipients they're the first who values the item
// most.
pub spec fn is_next_receiver(
  items: [Item],
  bundles: [List<Size>],
  item: Int,
  receiver: Int,
) -> Bool {
  nobody_envies(items, bundles, receiver) and every other in 0..bundles.size {
    if nobody_envies(items, bundles, other) {
      value_of(items, other, item) < value_of(items, receiver, item)
        or (value_of(items, other, item) == value_of(items, receiver, item) and receiver <= other)
    }
  }
}

// The item was put at the end of the next receiver's bundle, and after that there were only trades.
pub spec fn is_handed_out(
  items: [Item],
  before: [List<Size>],
  item: Size,
  after: [List<Size>],
) -> Bool {
  any receiver in 0..before.size {
    is_next_receiver(items, before, item, receiver)
      and is_traded(items, before.with_item_at(receiver, before[receiver] + [item]), after)
  }
}

// The bundles began empty, and the first `count` items were handed out one at a time, in order.
pub spec fn is_by_envy_cycles(items: [Item], bundles: [List<Size>], count: Size) -> Bool {
  if count == 0 {
    return every bundle in bundles { bundle.is_empty() }
  }

  any before: List<List<Size>> {
    is_by_envy_cycles(items, before, count - 1) and is_handed_out(items, before, count - 1, bundles)
  }
}

// The recipients went round in order, so with `n` of them, `bundles[picker][round]` was picked at
// turn `round * n + picker`. Nobody missed a turn, and everyone preferred their pick to all that
// were made after it. In a tie, they took the item that's listed first.
pub spec fn is_by_turns(items: [Item], bundles: [List<Size>]) -> Bool {
  every picker, picks in bundles {
    every other, others in bundles {
      (if picker < other { others.size <= picks.size <= others.size + 1 })
        and every round, pick in picks {
          every other_round, other_pick in others {
            if round < other_round or (round == other_round and picker < other) {
              is_picked_before(items, picker, pick, other_pick)
            }
          }
        }
    }
  }
}

pub spec fn is_picked_before(items: [Item], picker: Int, item: Int, other: Int) -> Bool {
  value_of(items, picker, item) > value_of(items, picker, other)
    or (value_of(items, picker, item) == value_of(items, picker, other) and item <= other)
}
