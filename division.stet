// A fair division, which stays fair as items are added or withdrawn, and as it's improved.

must only panic explicitly

import ./bundles { InvalidBundles, check_bundles, holder_of, is_fault_in_bundles }
import ./exchange_rules { are_all_blocked }
import ./improving { Improvement, improve_shares }
import ./lemmas
import ./lines { can_name_takings }
import ./remains { InvalidPositions, check_positions, leave_out }
import ./report { Report, report_on, views_of }
import ./rules {
  gives_each_once, has_envy_loop, is_by_envy_cycles, is_by_turns, is_fair, is_first_unfair_pair,
  is_handed_out, is_traded, nobody_loses, value_of, worth_of,
}
import ./shares { Shares, Taking, settled_shares_have_no_loop }
import ./step_rules { after_steps, are_true_steps, as_steps }
import ./trades { Trades }
import ./turns { take_turns }
import ./valuation { InvalidValues, Item, Valuation, is_fault_in_item, is_well_valued }
import ./withdrawal_lemmas { one_item_leaves_the_list, only_the_holder_loses }
import ./withdrawal_rules {
  are_good_positions, has_the_other_items, is_first_bad_position, remaining_bundles,
  remaining_items,
}

pub type Division { pub readonly valuation: Valuation, shares: Shares }
  claim @shares.bundles.size == @valuation.recipients.size

  // Every item goes to exactly one recipient.
  claim gives_each_once(@shares.bundles, @valuation.items.size)

  // Nobody prefers another's bundle once its best item is set aside.
  claim is_fair(@valuation.items, @shares.bundles)

  // Envy is never left in a loop.
  claim not has_envy_loop(@valuation.items, @shares.bundles)

  claim @shares.is_settled(@valuation.items, @valuation.items.size)

// The recipient `viewer` prefers the bundle of `holder`, even without its best item. If there are
// several such pairs, it's the one with the first viewer, and then the first holder.
pub data Unfair { viewer: Size, holder: Size }

Unfair is Shown {
  fn text(self) -> Text {
    "recipient {@viewer} envies recipient {@holder} by more than one item"
  }
}

// An item that has left a division, the recipient who held it until then, and the trades that
// followed.
pub data Withdrawal { item: Item, holder: Size, trades: Trades }

pub type RefusedWithdrawal =
  | unknown_item(Int)
  // Without the item, `viewer` would envy `holder` by more than one item. The pair is chosen as in
  // Unfair.
  | unfair(item: Size, viewer: Size, holder: Size)

RefusedWithdrawal is Shown {
  fn text(self) -> Text {
    match self {
      :unknown_item(item) => "there is no item {item}"
      :unfair(item, viewer, holder) => "without item {item}, recipient {viewer} would envy "
        + "recipient {holder} by more than one item"
    }
  }
}

// Hands out the items in the order they're listed, each to someone whom nobody envies, and trades
// whole bundles whenever envy forms a loop.
pub fn Division.by_envy_cycles(take valuation: Valuation) -> Division {
  claim result.valuation == old valuation
  claim is_by_envy_cycles(old valuation.items, result.bundles(), old valuation.items.size)
  claim terminates
  claim never panics

  var shares = Shares.new(valuation, List.filled(valuation.recipients.size, List<Size>()))
  for item in 0..valuation.items.size {
    invariant shares.bundles.size == valuation.recipients.size
    invariant shares.is_settled(valuation.items, item)
    invariant is_by_envy_cycles(valuation.items, shares.bundles, item)

    shares.hand_out(valuation, item)
  }

  Division { valuation, shares }
}

// The recipients take turns in the order they're listed, and each picks their favorite of the items
// that are left.
pub fn Division.by_turns(take valuation: Valuation) -> Division {
  claim result.valuation == old valuation
  claim is_by_turns(old valuation.items, result.bundles())
  claim terminates
  claim never panics

  // Nobody envies a later picker, so turns leave no loop to trade away.
  bundles = take_turns(valuation)
  proof lemmas.turns_leave_no_loop(valuation.items, bundles)
  settle(valuation, bundles, lists_trades: false).0
}

// Carries on from a fair division that was made by hand or saved earlier, so that items can be
// added to it. Everyone keeps their bundle, unless their envy forms a loop, which is traded away.
pub fn Division.from_bundles(take valuation: Valuation, take bundles: List<List<Size>>) -> Division
    fails InvalidBundles | Unfair {
  spec items = old valuation.items

  claim succeeds
    == (old bundles.size == old valuation.recipients.size
      and gives_each_once(old bundles, items.size)
      and is_fair(items, old bundles))
  claim if succeeds {
    result.valuation == old valuation
      and is_traded(items, old bundles, result.bundles())
      and nobody_loses(items, old bundles, result.bundles())
  }

  claim if fails InvalidBundles(fault) { is_fault_in_bundles(fault, old valuation, old bundles) }

  // An Unfair refusal is only for bundles that give each item once. It names the first recipient
  // who envies by more than one item, and the first whom they envy that much.
  claim (fails Unfair { .. })
    == (old bundles.size == old valuation.recipients.size
      and gives_each_once(old bundles, items.size)
      and not is_fair(items, old bundles))
  claim if fails Unfair { viewer, holder } {
    is_first_unfair_pair(items, old bundles, viewer, holder)
  }

  claim terminates
  claim never panics

  check_bundles(valuation, bundles)
  check_fair(valuation, bundles)
  settle(valuation, bundles, lists_trades: false).0
}

fn check_fair(valuation: Valuation, bundles: [List<Size>]) fails Unfair {
  proved require bundles.size == valuation.recipients.size
  proved require gives_each_once(bundles, valuation.items.size)
  claim succeeds == is_fair(valuation.items, bundles)
  claim if fails Unfair { viewer, holder } {
    is_first_unfair_pair(valuation.items, bundles, viewer, holder)
  }

  for viewer, row in views_of(valuation, bundles) {
    if row.find_where(view => view.envy is :beyond(_)) is some(holder) {
      fail Unfair { viewer, holder }
    }
  }
}

// Makes a Division of bundles that are already fair, by trading away any loops. It also returns
// those trades, if they're asked for.
fn settle(
  take valuation: Valuation,
  take bundles: List<List<Size>>,
  lists_trades: Bool,
) -> (Division, List<List<Taking>>) {
  spec items = old valuation.items
  proved require bundles.size == valuation.recipients.size
  proved require gives_each_once(bundles, valuation.items.size)
    and is_fair(valuation.items, bundles)
  claim result.0.valuation == old valuation
  claim is_traded(items, old bundles, result.0.shares.bundles)
  claim every takings in result.1 { can_name_takings(takings, old bundles.size) }
  claim if lists_trades {
    are_true_steps(items, old bundles, as_steps(result.1))
      and result.0.shares.bundles == after_steps(old bundles, as_steps(result.1))
  }

  var shares = Shares.new(valuation, bundles)
  loops = shares.trade_away_loops(valuation, lists_trades)
  proof settled_shares_have_no_loop(shares, items, items.size)
  (Division { valuation, shares }, loops)
}

// Hands out one more item, whose position is after all the others. That may set off a trade of
// whole bundles, so read `bundles()` again afterward.
pub fn Division.add(edit self, take item: Item) fails InvalidValues {
  claim succeeds == is_well_valued(old item, @valuation.recipients.size)
  claim if fails { self == old self }
  claim if fails fault {
    is_fault_in_item(fault, old item, @valuation.items.size, @valuation.recipients.size)
  }

  claim @valuation.recipients == old @valuation.recipients
  claim if succeeds { @valuation.items == old @valuation.items + [old item] }

  // The item goes to someone whom nobody envied. The bundles stay whole, and only a loop moves
  // them.
  claim if succeeds {
    is_handed_out(@valuation.items, old @shares.bundles, old @valuation.items.size, @shares.bundles)
  }

  // Nobody is worse off, and no two items that were together are parted.
  claim nobody_loses(@valuation.items, old @shares.bundles, @shares.bundles)
  claim every earlier in old @shares.bundles {
    any bundle in @shares.bundles { earlier.is_prefix_of(bundle) }
  }

  claim terminates
  claim never panics

  position = @valuation.items.size
  @valuation.add(item)
  proof lemmas.a_new_item_changes_no_bundle(old @valuation.items, old item, @shares.bundles)
  @shares.hand_out(@valuation, position)

  // The prover only just finds this by itself.
  proof settled_shares_have_no_loop(@shares, @valuation.items, position + 1)
}

// Takes an item out of the list and out of its bundle, and moves each later item's position down by
// one. It's refused if someone would then envy by more than one item. It may set off trades of
// whole bundles, which the result lists.
pub fn Division.withdraw(edit self, position: Int) -> Withdrawal fails RefusedWithdrawal {
  spec items = old @valuation.items
  spec before = old @shares.bundles
  spec remaining = remaining_bundles(before, [position])

  claim succeeds == (0 <= position < items.size and is_fair(items.without(position), remaining))
  claim if fails { self == old self }
  claim if fails refusal {
    match refusal {
      :unknown_item(item) => item == position and not (0 <= position < items.size)
      :unfair(item, viewer, holder) => item == position
        and item < items.size
        and is_first_unfair_pair(items.without(item), remaining, viewer, holder)
    }
  }

  claim @valuation.recipients == old @valuation.recipients
  claim if succeeds {
    result.item == items[position]
      and result.holder < before.size
      and before[result.holder].has(position)
      and @valuation.items == items.without(position)
      and is_traded(@valuation.items, remaining, @shares.bundles)
  }

  // Nothing moves without being told. Carried out in order on what remained, the trades give the
  // new bundles, with the gains stated.
  claim if succeeds {
    result.trades.recipients == @valuation.recipients
      and are_true_steps(@valuation.items, remaining, as_steps(result.trades.loops))
      and @shares.bundles == after_steps(remaining, as_steps(result.trades.loops))
  }

  // No other item is lost or mistaken for its neighbor, and no two that were together are parted.
  claim if succeeds {
    every earlier in before {
      any bundle in @shares.bundles {
        has_the_other_items(items, earlier, [position], @valuation.items, bundle)
      }
    }
  }

  // Only the holder can be worse off, and by no more than the item was worth to them.
  claim if succeeds {
    every viewer in 0..before.size {
      worth_of(items, viewer, before[viewer])
          - worth_of(@valuation.items, viewer, @shares.bundles[viewer])
        <= if viewer == result.holder { value_of(items, viewer, position) } else { 0 }
    }
  }

  claim terminates
  claim never panics

  if position < 0 or position >= @valuation.items.size { fail :unknown_item(position) }
  (valuation, bundles) = leave_out(@valuation, @shares.bundles, [position])
  proof one_item_leaves_the_list(items, position)
  check_fair(valuation, bundles) catch unfair {
    fail :unfair(item: position, viewer: unfair.viewer, holder: unfair.holder)
  }

  item = @valuation.items[position]
  holder = holder_of(@shares.bundles, position)
  proof only_the_holder_loses(items, before, position, holder)
  (settled, loops) = settle(valuation, bundles, lists_trades: true)
  self = settled
  Withdrawal { item, holder, trades: Trades.new(@valuation.recipients, loops) }
}

// Makes the first helpful exchange that isn't blocked, trades away any loops, and starts again,
// until no such exchange is left. This is the only call that splits bundles.
pub fn Division.improve(edit self) -> Improvement {
  claim @valuation == old @valuation and result.valuation == @valuation

  // Nobody is worse off, and any helpful exchange that's left is blocked.
  claim nobody_loses(@valuation.items, old @shares.bundles, @shares.bundles)
  claim are_all_blocked(@valuation.items, @shares.bundles)

  // Carried out in order on the old bundles, the steps give the new ones, with the gains stated.
  claim are_true_steps(@valuation.items, old @shares.bundles, result.steps)
  claim @shares.bundles == after_steps(old @shares.bundles, result.steps)

  claim terminates
  claim never panics

  improvement = improve_shares(edit @shares, @valuation)
  proof settled_shares_have_no_loop(@shares, @valuation.items, @valuation.items.size)
  improvement
}

// Has a bundle for each recipient, which lists the positions of their items.
pub fn Division.bundles(self) -> [List<Size>] {
  claim result == @shares.bundles and result.size == @valuation.recipients.size
  claim gives_each_once(result, @valuation.items.size) and is_fair(@valuation.items, result)

  @shares.bundles
}

pub fn Division.report(self) -> Report {
  claim result.valuation == @valuation and result.bundles == @bundles()
  claim result.is_fair()
  claim terminates
  claim never panics

  report_on(@valuation, @shares.bundles)
}

// Reports on what would remain without the items at these positions, fair or not. The other items
// keep their order and holders, and are renumbered as in `withdraw`. Nothing is traded.
pub fn Division.report_without(self, positions: [Int]) -> Report fails InvalidPositions {
  claim succeeds == are_good_positions(positions, @valuation.items.size)
  claim if fails fault {
    is_first_bad_position(fault, positions, @valuation.items.size)
  }

  // It lacks exactly the given items, and moves no other.
  claim if succeeds {
    result.valuation.recipients == @valuation.recipients
      and result.valuation.items == remaining_items(@valuation.items, positions)
      and result.bundles == remaining_bundles(@shares.bundles, positions)
  }

  // No item is mistaken for its neighbor.
  claim if succeeds {
    every holder, rest in result.bundles {
      has_the_other_items(
        @valuation.items,
        @shares.bundles[holder],
        positions,
        result.valuation.items,
        rest,
      )
    }
  }

  claim terminates
  claim never panics

  check_positions(positions, @valuation.items.size)
  (valuation, bundles) = leave_out(@valuation, @shares.bundles, positions)
  report_on(valuation, bundles)
}
