# envyfree

A Stet package that shares indivisible items among people who value them differently, such as heirs
dividing a household. Every item goes to exactly one recipient, and by their own values, nobody
prefers another's bundle once its best item is set aside. (Economists call that *envy-free up to one
item*, or EF1.) The report names that item, and the promise still holds as items are added. An item
can be withdrawn too, unless that would break the promise.

## Using it
Add this folder to your project with `stet add PATH/TO/FOLDER fair/envyfree`, and then:

```stet
import fair/envyfree { Division, Item, Report, Valuation }

fn main() {
  // Each item has a value for Ann, and then one for Bo.
  estate = Valuation.new(
    ["Ann", "Bo"],
    [
      Item { name: "the piano", values: [50, 70] },
      Item { name: "the clock", values: [30, 10] },
      Item { name: "the rug", values: [20, 20] },
    ],
  )

  var division = Division.by_turns(estate)
  division.add(Item { name: "the lamp", values: [5, 15] })
  Console.print("{division.report()}")

  // By hand, Ann would get items 0 and 2, and Bo item 1.
  Console.print("Is that fair? {Report.audit(estate, [[0, 2], [1]]).is_fair()}")
}
```

That prints:

```text
Ann gets  the piano, the clock
Bo gets   the rug, the lamp

Bundle of     Ann  Bo
Worth to Ann   80  25
Worth to Bo    80  35

Bo envies Ann (80 to 35). Setting aside the piano ends that (10 to 35).
Fair: any envy comes down to one item.

Is that fair? false
```

demo/main.stet is a longer program, with three heirs and a trade.

## The calls
Recipients and items are identified by their positions, from 0. Names are only labels, and may
repeat. A value is any whole number from 0 up, and everyone may use their own scale.

| Call | What it does |
|-|-|
| `Valuation.new(recipients, items)` | Holds everyone's values. It fails with `InvalidValues` if there are no recipients, or an item has a negative value or the wrong number of values. |
| `valuation.add(item)` | Lists one more item, or fails in the same way. |
| `Division.by_turns(valuation)` | The recipients go round in the order listed, and each picks their favorite of what's left. |
| `Division.by_envy_cycles(valuation)` | Each item, in the order listed, goes to the one who values it most of those whom nobody envies. Whenever envy forms a loop, everyone in it takes the bundle they envy. |
| `Division.from_bundles(valuation, bundles)` | Carries on from a division that was saved or made by hand, after trading away any loops. It fails with `InvalidBundles` or `Unfair` if that division breaks a promise. |
| `division.add(item)` | Hands out one more item by envy cycles, however the division began. **Whole bundles may change hands.** It fails with `InvalidValues`. |
| `division.withdraw(position)` | Takes one item out, however the division began, and returns it as a `Withdrawal`. **Later items' positions go down by one, and whole bundles may change hands.** It fails with `RefusedWithdrawal`. |
| `division.improve()` | Makes gifts and swaps that hurt nobody, and returns them as an `Improvement`. It's the only call that splits bundles. |
| `division.bundles()` | Has a list of items' positions for each recipient. `division.valuation` has the items. |
| `division.report()` | Returns a `Report`. |
| `division.report_without(positions)` | Returns a `Report` on what would remain without those items, fair or not, and changes nothing. **The items that remain are renumbered.** It fails with `InvalidPositions`. |
| `Report.audit(valuation, bundles)` | Reports on any division, fair or not. It fails with `InvalidBundles` unless each recipient has a bundle and each item is in exactly one. |
| `report.is_fair()` | Says whether all envy comes down to one item. |
| `report.exchanges()` | Lists every helpful gift and swap, even in an unfair audit, as `Exchanges`. |
| `report.views[viewer][holder]` | The table. A `View` has the `worth` of the holder's bundle to the viewer, as an i128, and the viewer's `envy`: `:no_envy`, `:up_to(item)` if it ends without that best item, or `:beyond(item)` if it doesn't. |
| `"{report}"` | The text above. If the names of the items or of the recipients would leave any doubt, as with two chairs, each is followed by its position, as in `chair #3`. |

If a printed name ends in `#` and digits, those digits are its position. So if any item's own name
ends that way, ignoring spacing and unprintable characters, all the items are numbered, as in
`box #2 #1`, which is at position 1. The same goes for recipients. Only the digits 0 to 9 at the
very end count. A number elsewhere, as in `#2 pencil`, `box #2 (oak)` or `box 2`, is just part of
the name: it isn't a position, and doesn't cause numbering.

When dividing, a tie goes to whatever is listed first. Turns favor the early pickers, so shuffle
the recipients if that matters. Envy cycles favor larger numbers, so give everyone the same budget
of points. Either way the promise holds, but neither looks for the division with the least envy.

Where text is shown in both directions, as in a browser, a Hebrew or Arabic name reverses the
numbers in its row of the printed table. For such names, draw the table yourself from
`report.views`.

Ten recipients share three million items in a few seconds. With envy cycles, each item costs at
least the square of the number of recipients: 500 recipients and 1,000 items take about a second,
and 1,500 recipients and 3,000 items nearly a minute.

## Withdrawing an item
If an item turns out to be sold, broken or someone else's, withdraw it by its position:

```stet
sold = division.withdraw(1) catch refusal {
  Console.print("Refused: {refusal}")
  return
}

Console.print("Tell {division.valuation.recipients[sold.holder]} about {sold.item.name}.")
Console.print("{sold.trades}")  // Whose bundles changed hands.
```

The `Withdrawal` has the `item`, with its name and values, the position of the `holder` who had it,
and the `trades` that followed. The item leaves that bundle and `division.valuation.items`, and each
later item's position goes down by one in the list and in every bundle. The other items keep their
order, and every recipient stays, even with nothing. A report made earlier still shows the item.

Withdrawing makes no gifts or swaps. But the holder may now envy others, and if that closes a loop,
everyone in it takes the bundle they envy, as after `add`. The `holder` is whoever had the item
before any such trade.

`sold.trades.loops` has each loop that was traded, in order, as a list of `Taking`s (see "Gifts and
swaps"). The takers are in their listed order, and their gains are with the item already gone. The
trades print a line each, with names as in the report afterward, or else as `No exchanges.`

```text
Bundles change hands: Ann takes Bo's (+1); Bo takes Ann's (+1).
```

A refusal changes nothing, and is one of these:

| `RefusedWithdrawal` | When | It prints as |
|-|-|-|
| `:unknown_item(position)` | No item has that position. | `there is no item 3` |
| `:unfair(item, viewer, holder)` | Without the item, and before any trade, `viewer` would envy `holder` by more than one item. It names the first such viewer, and the first whom they'd envy that much. | `without item 1, recipient 0 would envy recipient 1 by more than one item` |

So an item that's really gone can be refused, because what's left wouldn't be fair. The next
section says how to go on.

With ten recipients, a withdrawal takes about 0.03 s for 100,000 items. It copies the items, so its
time and memory grow with their number.

## What would remain
`division.report_without(positions)` reports on what would remain without the items at those
positions, fair or not. Give their present positions, in any order. The other items keep their order
and holders, and are renumbered as withdrawing does. Nothing is traded, and the division doesn't
change.

It's an ordinary report, so you can take its `valuation` and `bundles`, mend the bundles if they
aren't fair, and carry on by `from_bundles`. This program is demo/sold_piano.stet:

```stet
import fair/envyfree { Division, Item, Valuation }

fn main() {
  var division = Division.by_envy_cycles(
    Valuation.new(
      ["Ann", "Bo"],
      [
        Item { name: "the piano", values: [10, 10] },
        Item { name: "the clock", values: [6, 6] },
        Item { name: "the rug", values: [5, 5] },
      ],
    )
  )

  // The piano was sold, and it was all that Ann had.
  _ = division.withdraw(0) catch refusal { Console.print("Refused: {refusal}\n") }

  remains = division.report_without([0])
  Console.print("{remains}")

  // The clock is now item 0, and the rug item 1. Move the rug to Ann, and carry on.
  var bundles = copy remains.bundles
  bundles[0].push(bundles[1].remove(1))
  division = Division.from_bundles(remains.valuation, bundles)
  Console.print("{division.report()}")
}
```

That prints:

```text
Refused: without item 0, recipient 0 would envy recipient 1 by more than one item

Ann gets  nothing
Bo gets   the clock, the rug

Bundle of     Ann  Bo
Worth to Ann    0  11
Worth to Bo     0  11

Ann envies Bo (11 to 0). Setting aside the clock doesn't end that (5 to 0).
Not fair: some envy goes beyond one item.

Ann gets  the rug
Bo gets   the clock

Bundle of     Ann  Bo
Worth to Ann    5   6
Worth to Bo     5   6

Ann envies Bo (6 to 5). Setting aside the clock ends that (0 to 5).
Fair: any envy comes down to one item.
```

**The positions in that report are the new ones,** even where it prints them, as in `chair #3`. Use
them with its own items, or with the division that you carry on with, and not with the old division.

If several items are gone, give them all at once. What remains may be fair even though each one's
withdrawal is refused, and then `from_bundles` takes the report's bundles as they are, and trades
away any loops.

A refusal names the first position in your list that's at fault:

| `InvalidPositions` | When | It prints as |
|-|-|-|
| `:unknown_item(position)` | No item has that position. | `there is no item 4` |
| `:given_twice(position)` | It's earlier in the list too. | `position 2 is given twice` |

With ten recipients and 100,000 items, reporting without 1,000 of them takes about 0.02 s.

## Gifts and swaps
A fair division can still be wasteful. An *exchange* between two recipients is a gift of one item,
or a swap of one for one. It's *helpful* if by their own values neither loses and at least one
gains. It's *blocked* if straight afterward anyone would envy by more than one item, even someone
who already did. Exchanges among three people, or of several items for one, aren't sought, so a
better division may remain.

```stet
Console.print("{division.report().exchanges()}")  // What could be done.
Console.print("{division.improve()}")             // What was done.
```

`report.exchanges()` lists gifts first, by the item's position, then with the receiver who values it
most first, and in a tie the one listed first. Swaps follow, by the earlier item's position and then
the later's. A swap's giver is the holder of the earlier item.

`division.improve()` makes the first of those that isn't blocked, trades away any loops, and starts
again from the top, until all that are left are blocked. A received item goes at the end of its
bundle. You can add items afterward, and improve again.

| To read | What it has |
|-|-|
| `exchanges.offers` | An `Offer` for each helpful `exchange`. Its `block` is none, or a `Block` with the first `viewer` who would envy by more than one item, and the first `holder` whom they'd envy that much. |
| `improvement.steps` | Each `Step` in order, which is `:exchange(exchange)`, or `:trade(takings)` for a loop. |
| `Exchange` | The `giver`, the `receiver`, the `item`, the item `in_return` (none in a gift), the `giver_gain` and the `receiver_gain`. |
| `Taking` | The `taker`, whom they took a bundle `from`, and their `gain`, as an i128. |

The list and the steps print as lines like these, with names as in a printed report, or else as
`No exchanges.`

```text
Bo gives the rug to Ann (Bo +0, Ann +3).
Bo gives the clock to Ann for the rug (Bo +1, Ann +1).
Cy gives the lamp to Ann (Cy +0, Ann +2). Blocked: Bo would envy Ann by more than one item.
Bundles change hands: Ann takes Bo's (+1); Bo takes Ann's (+1).
```

**How the time grows.** Listing tries every pair of items, and checks each helpful exchange with
every recipient. So its time and its memory grow with the square of the number of items, and its
time with the number of recipients too.

Each step of improving costs at least recipients × (items + recipients), and at worst about as much
as listing. Finding that no step is left also tries every pair of items, even if none was ever made.
With ten recipients and items that are all worth the same, that takes 0.3 s for 10,000 items, and
**45 s for 100,000**.

Most values take no more than a step or two for each item, so that improving's time also grows with
the square of the items. But some take over a hundred for each, and more as the items grow in
number. Their time has grown with the cube, or a little faster. These times are for divisions by
envy cycles, with the number of steps in brackets:

| Recipients | Items | Listing, at most | Improving, random values | Opposite tastes | Slow values |
|-:|-:|-:|-:|-:|-:|
| 10 | 1,000 | 0.03 s | 0.004 s (35) | 0.05 s (903) | 3.4 s (52,145) |
| 10 | 3,000 | 0.2 s | 0.03 s (41) | 0.7 s (2,704) | 105 s (378,991) |
| 100 | 1,000 | 0.14 s | 0.1 s (204) | 1.1 s (1,530) | 30 s (52,145) |
| 500 | 1,000 | 1.5 s | 1.4 s (135) | 3.2 s (375) | 395 s (52,145) |

The slow values came from a search, and aren't a limit: others may be slower still. So may your
machine, as another took 139 s in place of the 105 s. slow/improving_times.stet has the values, and
measures all of these.

With 10,000 items a list can have over ten million lines, and printing it takes gigabytes.

## What's proved
For all inputs, against the definitions in rules.stet, wording.stet, exchange_rules.stet,
step_rules.stet, withdrawal_rules.stet and names.stet:
- **The promises.** In every `Division`, however it was made or changed, each item goes to exactly
  one recipient, nobody prefers another's bundle once its best item is set aside, and envy forms no
  loop.
- **Adding an item.** It goes at the end of the bundle of someone whom nobody envied: the first of
  them who values it most. After that, only trades (below) change the bundles. Nobody is worse off
  than before the item came. A refused item changes nothing.
- **Dividing.** `by_envy_cycles` hands out the items in the order listed, each as if it were added.
  In `by_turns` the recipients go round in order, and each takes their favorite of what's left, or
  in a tie the one listed first. `from_bundles` changes the bundles only by trades.
- **Withdrawing an item.** The call returns the item at that position and the recipient who held it.
  The list and the bundles lose just that item, and the others keep their names, values and order.
  After that, only trades change the bundles. Carried out in order on what remained, the trades that
  it returns give exactly the new bundles, with the gains stated and the takers in order. Only the
  holder can be worse off, and by no more than the item was worth to them.
- **What would remain.** The list and each bundle in `report_without` lack exactly the given items.
  The others keep their names, values, order and holders. It's refused exactly when a position has
  no item or is given twice, and the reason names the first such position and its fault.
- **Trades.** Bundles are traded whole, and only when envy forms a loop. Whoever's bundle is traded
  gets one that they envy at that point.
- **The report.** Each worth in `views` is right, envy is shown exactly where there is some, and the
  item that's named is the first best one of that bundle by the envier's values. `is_fair()` is true
  exactly when all envy comes down to one item.
- **The words of a printed report, before they're laid out.** The list has each recipient's name
  with the names of their items, and the table has the right worth under the right names. There's
  one sentence for each envy and no other, with the right people, item and numbers, and the verdict
  is right. A number after a name is the right position, and a name that's repeated always has one.
  So does a name that ends in `#` and digits, as it's read when names are compared.
- **The list of exchanges.** `offers` has every helpful exchange once and no other, in the order
  above, with the right gains. Each has a block exactly when it's blocked, which names the right
  pair.
- **Improving.** Nobody is worse off, and every helpful exchange that's left is blocked. Carried out
  in order on the old bundles, the steps give exactly the new ones, with the gains stated. Each
  exchange is the first helpful one that isn't blocked, and is made only when envy forms no loop.
  Each trade moves whole bundles to those who envied them, and lists its takers in order.
- **Refusals.** Values and bundles are refused exactly when the table of calls says so, and the
  fault that's named is really there. `Unfair` names the first recipient who envies by more than one
  item, and the first whom they envy that much.
- **Refused withdrawals.** A withdrawal is refused exactly when no item has that position, or when
  without the item, and before any trade, someone would envy by more than one item. The reason given
  is true, and nothing changes.
- **Finishing.** Listing values, dividing, adding, withdrawing, improving, auditing, `report()`,
  `report_without`, `is_fair()`, `exchanges()` and printing a report, a list, the steps or the
  trades always finish, and never panic or overflow, so long as memory lasts.

The proofs take the standard library and the `unicode` and `bitset` packages on trust.

Taking an item away, or dividing by hand, can be unfair. So `withdraw` and `from_bundles` check
fairness on every call, and keep that promise by refusing. The check is proved right. Dividing by
turns or envy cycles, adding and improving never refuse for unfairness.

## What's only tested
- Turning a report's words into the final text: using the numbered names in the list, the table and
  the sentences alike, lining up the columns, replacing control characters in names, and joining the
  parts. tests/printed.tests compares the whole text, to the byte, with one that's written straight
  from the values, on random, large and oddly named estates.
- Numbering names that are blank, have commas or only look alike, and leaving clear names alone.
  tests/unmistakable.tests checks that different divisions and envies don't read the same.
- How a name is read when names are compared, which leaves out its spacing and unprintable
  characters. tests/numbered_names.tests reads each kind of printed text back, and checks that a
  number at the end of a name is its position.
- Which loop is traded first when there are several, which fault is named when values or bundles
  have several, and the wording of a refusal. These have only a few examples.
- The words, names and numbers in a printed list, steps or trades, which tests/exchange_cases.tests
  and tests/withdrawal_cases.tests check by examples.
- That each trade that's listed is a single loop, and that improving and withdrawing trade loops
  just as `from_bundles` would.
- Large inputs, which the scripts in test/ run through the built program. No proof says how long a
  call takes.

tests/model.tests also compares both methods, the audit and the `Unfair` refusal with a slow,
separate reading of the spec, in case a definition that the proofs use is itself wrong.
tests/exchange_model.tests does the same for listing and improving, and tests/withdrawal_model.tests
for withdrawing and for what would remain.
