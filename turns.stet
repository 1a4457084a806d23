// Picking turns: the recipients go round in order, and each takes the item they like best of those
// that are left.

must only panic explicitly

import ./rules {
  best_value, gives_each_once, is_by_turns, is_fair, is_picked_before, times_given, value_of,
  worth_of,
}
import ./valuation { Item, Valuation }

pub fn take_turns(valuation: Valuation) -> List<List<Size>> {
  claim result.size == valuation.recipients.size
  claim gives_each_once(result, valuation.items.size) and is_fair(valuation.items, result)
  claim is_by_turns(valuation.items, result)

  recipient_count = valuation.recipients.size
  var wishlists = List.filled_by(recipient_count, recipient => wishlist_of(valuation, recipient))
  var bundles = List.filled(recipient_count, List<Size>())
  var is_taken = List.filled(valuation.items.size, false)
  var picker: Size = 0
  for turn in 0..valuation.items.size {
    invariant is_taken.size == valuation.items.size and is_taken.count(taken => taken) == turn
    invariant every recipient, wishlist in wishlists {
      is_wishlist(wishlist, valuation.items, recipient, is_taken)
    }

    invariant gives_taken_once(bundles, is_taken)
    invariant is_fair(valuation.items, bundles)

    invariant is_by_turns(valuation.items, bundles) and is_turn_of(bundles, picker)
    invariant took_the_best(valuation.items, bundles, is_taken)

    // This is why the next pick leaves the bundles fair too.
    invariant can_bear_next_picks(valuation.items, bundles, is_taken, picker)

    item = pop_favorite(
      edit wishlists[picker],
      is_taken,
      proof_only(valuation.items),
      proof_only(picker),
    )
    proof a_pick_is_fair(valuation.items, bundles, is_taken, picker, item)
    proof a_pick_is_given_once(bundles, is_taken, picker, item)
    proof a_pick_is_in_turn(valuation.items, bundles, is_taken, picker, item)
    is_taken[item] = true
    bundles[picker].push(item)
    picker = if picker + 1 == recipient_count { 0 } else { picker + 1 }
  }

  bundles
}

// Has every item that isn't taken, and perhaps others, with the recipient's favorite last.
spec fn is_wishlist(wishlist: [Size], items: [Item], recipient: Int, is_taken: [Bool]) -> Bool {
  (every item in wishlist { item < is_taken.size })
    and (every item, taken in is_taken { taken or wishlist.has(item) })
    and every later in 0..wishlist.size {
      every earlier in 0..later {
        is_picked_before(items, recipient, wishlist[later], wishlist[earlier])
      }
    }
}

fn wishlist_of(valuation: Valuation, recipient: Size) -> List<Size> {
  proved require recipient < valuation.recipients.size
  claim is_wishlist(result, valuation.items, recipient, List.filled(valuation.items.size, false))

  // The sort is stable, so starting backward has ties go to the item that's listed first.
  count = valuation.items.size
  values = valuation.items.map(item => item.values[recipient])
  var wishlist = List.filled_by(count, at => Size(count - 1 - at))
  prove every item in 0..count { wishlist[count - 1 - item] == item }
  wishlist.sort_by_int(item => values[item])
  wishlist
}

// Removes and returns the best item that's left, and drops any better ones that others have taken.
fn pop_favorite(
  edit wishlist: List<Size>,
  is_taken: [Bool],
  items: ProofOnly<List<Item>>,
  picker: ProofOnly<Size>,
) -> Size {
  proved require is_wishlist(wishlist, items, picker, is_taken) and is_taken.has(false)
  claim is_favorite(result, items, picker, is_taken)
  claim is_wishlist(wishlist, items, picker, is_taken.with_item_at(result, true))

  loop {
    decreases wishlist.size

    item = wishlist.pop() else panic("a wishlist has every item that's left")
    if not is_taken[item] { return item }
  }
}

spec fn is_favorite(item: Int, items: [Item], picker: Int, is_taken: [Bool]) -> Bool {
  0 <= item < is_taken.size
    and not is_taken[item]
    and every other, taken in is_taken { taken or is_picked_before(items, picker, item, other) }
}

spec fn gives_taken_once(bundles: [List<Size>], is_taken: [Bool]) -> Bool {
  (every bundle in bundles {
    every item in bundle { item < is_taken.size }
  }) and every item, taken in is_taken { times_given(bundles, item) == Int(taken) }
}

// How many picks come before this recipient's next one.
spec fn picks_before(recipient: Int, picker: Int, recipient_count: Int) -> Int {
  if recipient >= picker { recipient - picker } else { recipient - picker + recipient_count }
}

// Whoever picks before the viewer's next turn could take any item that's left, and the viewer's
// envy would still come down to one item. Either it's their first, or the viewer has picked since
// their last, and took something at least as good.
spec fn can_bear_next_picks(
  items: [Item],
  bundles: [List<Size>],
  is_taken: [Bool],
  picker: Int,
) -> Bool {
  every viewer, own in bundles {
    every holder, bundle in bundles {
      if not bundle.is_empty()
          and picks_before(holder, picker, bundles.size)
            < picks_before(viewer, picker, bundles.size) {
        every item, taken in is_taken {
          taken
            or worth_of(items, viewer, bundle)
                + value_of(items, viewer, item)
                - best_value(items, viewer, bundle)
              <= worth_of(items, viewer, own)
        }
      }
    }
  }
}

proof fn a_pick_is_fair(
  items: [Item],
  bundles: [List<Size>],
  is_taken: [Bool],
  picker: Size,
  item: Size,
) {
  require picker < bundles.size and is_favorite(item, items, picker, is_taken)
  require every each in items {
    every value in each.values { value >= 0 }
  }

  require is_fair(items, bundles) and can_bear_next_picks(items, bundles, is_taken, picker)

  spec after = bundles.with_item_at(picker, bundles[picker] + [item])
  spec next = if picker + 1 == bundles.size { 0 } else { picker + 1 }

  claim is_fair(items, after)
  claim can_bear_next_picks(items, after, is_taken.with_item_at(item, true), next)
}

proof fn a_pick_is_given_once(bundles: [List<Size>], is_taken: [Bool], picker: Size, item: Size) {
  require picker < bundles.size and item < is_taken.size and not is_taken[item]
  require gives_taken_once(bundles, is_taken)
  claim gives_taken_once(
    bundles.with_item_at(picker, bundles[picker] + [item]),
    is_taken.with_item_at(item, true),
  )
}

// Those before the picker have had one more turn than the rest.
spec fn is_turn_of(bundles: [List<Size>], picker: Int) -> Bool {
  0 <= picker < bundles.size and every holder, bundle in bundles {
    bundle.size == bundles[picker].size + Int(holder < picker)
  }
}

// Everyone prefers each of their picks to all the items that are left.
spec fn took_the_best(items: [Item], bundles: [List<Size>], is_taken: [Bool]) -> Bool {
  every picker, picks in bundles {
    every pick in picks {
      every item, taken in is_taken { taken or is_picked_before(items, picker, pick, item) }
    }
  }
}

proof fn a_pick_is_in_turn(
  items: [Item],
  bundles: [List<Size>],
  is_taken: [Bool],
  picker: Size,
  item: Size,
) {
  require is_turn_of(bundles, picker) and is_favorite(item, items, picker, is_taken)
  require is_by_turns(items, bundles) and took_the_best(items, bundles, is_taken)

  spec after = bundles.with_item_at(picker, bundles[picker] + [item])
  spec next = if picker + 1 == bundles.size { 0 } else { picker + 1 }

  claim is_by_turns(items, after) and is_turn_of(after, next)
  claim took_the_best(items, after, is_taken.with_item_at(item, true))
}
