# envyfree

This Stet package shares indivisible items among people who value them differently, such as heirs
dividing a household. You say what each item is worth to each recipient, and it gives each of them a
bundle of items.

Every item goes to exactly one recipient, and by their own values, nobody prefers another's bundle
once its best item is set aside. That is what *fair* means here. (Economists call it *envy-free up
to one item*, or EF1.) A report shows how everyone sees each bundle, and names that item.

You can then add items, improve the division by gifts and swaps, or withdraw an item, unless what's
left wouldn't be fair.

It's proved, for all inputs, that every division keeps these promises and that the report's numbers
are right. The layout of the printed text is only tested. The sections "What's proved" and "What's
only tested" have the details.

## Dividing an estate
Add this folder to your project with `stet add PATH/TO/FOLDER fair/envyfree`. This program divides
three items between Ann and Bo, adds a fourth, and then checks a division made by hand:

```stet
import fair/envyfree { Division, Item, Report, Valuation }

fn main() {
  // Each item has a value for Ann, and then one for Bo.
  estate = Valuation.new(
    ["Ann", "Bo"],
    [
      Item { name: "the piano", values: [50, 70] },
      Item { name: "the clock", values: [30, 10] },
      Item { name: "the rug", values: [20, 20] },
    ],
  )

  var division = Division.by_turns(estate)
  division.add(Item { name: "the lamp", values: [5, 15] })
  Console.print("{division.report()}")

  // By hand, Ann would get items 0 and 2, and Bo item 1.
  Console.print("Is that fair? {Report.audit(estate, [[0, 2], [1]]).is_fair()}")
}
```

That prints:

```text
Ann gets  the piano, the clock
Bo gets   the rug, the lamp

Bundle of     Ann  Bo
Worth to Ann   80  25
Worth to Bo    80  35

Bo envies Ann (80 to 35). Setting aside the piano ends that (10 to 35).
Fair: any envy comes down to one item.

Is that fair? false
```

The other examples on this page are whole programs too. They're all in demo/, along with a longer
one, demo/main.stet, which has three heirs and a trade.

### The values
`Valuation.new(recipients, items)` holds everyone's values, and `valuation.add(item)` lists one more
item. A value is any whole number from 0 up, and everyone may use their own scale. The calls fail
with `InvalidValues` if there are no recipients, or if an item has a negative value or the wrong
number of values.

Recipients and items are identified by their positions, which count from 0. Names are only labels,
and may repeat.

### Three ways to begin
- `Division.by_turns(valuation)` has the recipients go round in the order listed, and each picks
  their favorite of what's left. Nobody may pass, even if they value nothing that's left. Turns
  favor the early pickers, so shuffle the recipients if that matters.
- `Division.by_envy_cycles(valuation)` hands out the items in the order listed. Each goes to the one
  who values it most of those whom nobody envies. Whenever envy forms a loop, everyone in it takes
  the bundle they envy, which is called a *trade*. This method favors larger numbers, so give
  everyone the same budget of points.
- `Division.from_bundles(valuation, bundles)` carries on from a division that was saved or made by
  hand. It fails with `InvalidBundles` unless each recipient has a bundle and each item is in
  exactly one, and with `Unfair` if the division isn't fair. **It trades away any loops, so whole
  bundles may change hands, and it doesn't list those trades.**

When dividing, a tie goes to whatever is listed first. Both methods are fair, but neither looks for
the division with the least envy.

### Reading the result
`division.bundles()` has a list of items' positions for each recipient, and `division.valuation` has
the items themselves. `division.report()` returns a `Report`, which prints as the text above.

`Report.audit(valuation, bundles)` reports on a division made by hand, whether or not it's fair. It
fails with `InvalidBundles`, as `from_bundles` does. `report.is_fair()` says whether all envy comes
down to one item.

To draw your own table, read `report.views[viewer][holder]`. That `View` has the `worth` of the
holder's bundle to the viewer, as an i128, and the viewer's `envy`. The envy is `:no_envy`, or
`:up_to(item)` if it ends without that best item, or `:beyond(item)` if it doesn't.

## Changing a division
These calls work on any division, however it began.

### Adding an item
`division.add(item)` hands out one more item by envy cycles, or fails with `InvalidValues`. **Whole
bundles may change hands, and it doesn't list those trades,** so read `division.bundles()` again.

**Withdrawing doesn't undo an `add`.** If adding set off a trade, withdrawing that item doesn't
reverse the trade, and it may even be refused. If you may want to go back, keep a copy first, as in
`saved = copy division`.

### Withdrawing an item
If an item turns out to be sold, broken or someone else's, call `division.withdraw(position)`:

```stet
import fair/envyfree { Division, Item, Valuation }

fn main() {
  estate = Valuation.new(
    ["Ann", "Bo"],
    [
      Item { name: "the lamp", values: [1, 1] },
      Item { name: "the clock", values: [2, 1] },
      Item { name: "the rug", values: [1, 2] },
    ],
  )

  // Ann gets the lamp and the rug, and Bo the clock. Then the lamp is sold.
  var division = Division.by_envy_cycles(estate)
  sold = division.withdraw(0)
  Console.print("{sold.trades}")
  Console.print("Tell {estate.recipients[sold.holder]} that {sold.item.name} was sold.")
}
```

That prints:

```text
Bundles change hands: Ann takes Bo's (+1); Bo takes Ann's (+1).

Tell Ann that the lamp was sold.
```

The item leaves its bundle and `division.valuation.items`. **Each later item's position goes down by
one,** in the list and in every bundle. The other items keep their order, and every recipient stays,
even with nothing. A report made earlier still shows the item.

Withdrawing makes no gifts or swaps. But the item's holder may now envy others, and if that closes a
loop, **whole bundles change hands.**

The call returns a `Withdrawal`. It has the `item`, with its name and values, the position of the
`holder` who had it before any trade, and the `trades` that followed. `trades.loops` has each loop
that was traded, in order, as a list of `Taking`s. A `Taking` has the `taker`, whom they took a
bundle `from`, and their `gain` with the item already gone, as an i128. The takers are in the order
that the recipients are listed.

The call fails with a `RefusedWithdrawal`, and changes nothing, in these two cases:

| `RefusedWithdrawal` | When | It prints as |
|-|-|-|
| `:unknown_item(position)` | No item has that position. | `there is no item 3` |
| `:unfair(item, viewer, holder)` | Without the item, and before any trade, `viewer` would envy `holder` by more than one item. It names the first such viewer, and the first whom they'd envy that much. | `without item 1, recipient 0 would envy recipient 1 by more than one item` |

So an item that's really gone can be refused, because what's left wouldn't be fair. The next section
says how to go on.

### Carrying on after a refusal
`division.report_without(positions)` reports on what would remain without the items at those
positions, fair or not. Give their present positions, in any order. The other items keep their order
and holders, and are renumbered as withdrawing does. Nothing is traded, and the division doesn't
change.

It's an ordinary report, so you can take its `valuation` and `bundles`, mend the bundles if they
aren't fair, and carry on by `from_bundles`:

```stet
import fair/envyfree { Division, Item, Valuation }

fn main() {
  var division = Division.by_envy_cycles(
    Valuation.new(
      ["Ann", "Bo"],
      [
        Item { name: "the piano", values: [10, 10] },
        Item { name: "the clock", values: [6, 6] },
        Item { name: "the rug", values: [5, 5] },
      ],
    )
  )

  // The piano was sold, and it was all that Ann had.
  _ = division.withdraw(0) catch refusal { Console.print("Refused: {refusal}\n") }

  remains = division.report_without([0])
  Console.print("{remains}")

  // The clock is now item 0, and the rug item 1. Move the rug to Ann, and carry on.
  var bundles = copy remains.bundles
  bundles[0].push(bundles[1].remove(1))
  division = Division.from_bundles(remains.valuation, bundles)
  Console.print("{division.report()}")
}
```

That prints:

```text
Refused: without item 0, recipient 0 would envy recipient 1 by more than one item

Ann gets  nothing
Bo gets   the clock, the rug

Bundle of     Ann  Bo
Worth to Ann    0  11
Worth to Bo     0  11

Ann envies Bo (11 to 0). Setting aside the clock doesn't end that (5 to 0).
Not fair: some envy goes beyond one item.

Ann gets  the rug
Bo gets   the clock

Bundle of     Ann  Bo
Worth to Ann    5   6
Worth to Bo     5   6

Ann envies Bo (6 to 5). Setting aside the clock ends that (0 to 5).
Fair: any envy comes down to one item.
```

**The positions in that report are the new ones,** even where it prints them, as in `chair #3`. Use
them with its own items, or with the division that you carry on with, and not with the old division.

If several items are gone, give them all at once. What remains may be fair even though each one's
withdrawal is refused, and then `from_bundles` takes the report's bundles as they are, and trades
away any loops.

The call fails with `InvalidPositions`, which names the first position in your list that's at fault:

| `InvalidPositions` | When | It prints as |
|-|-|-|
| `:unknown_item(position)` | No item has that position. | `there is no item 4` |
| `:given_twice(position)` | It's earlier in the list too. | `position 2 is given twice` |

### Improving by gifts and swaps
A fair division can still be wasteful. An *exchange* between two recipients is a gift of one item,
or a swap of one for one. It's *helpful* if by their own values neither loses and at least one
gains. It's *blocked* if straight afterward anyone would envy by more than one item, even someone
who already did.

`report.exchanges()` lists the helpful exchanges, even in an unfair audit, and `division.improve()`
makes exchanges until only blocked ones are left:

```stet
import fair/envyfree { Division, Item, Valuation }

fn main() {
  estate = Valuation.new(
    ["Ann", "Bo", "Cy"],
    [Item { name: "the lamp", values: [2, 1, 0] }, Item { name: "the clock", values: [1, 2, 0] }],
  )

  // Ann has the clock, and Cy has a lamp that's worth nothing to him.
  var division = Division.from_bundles(estate, [[1], [], [0]])
  Console.print("What could be done:\n{division.report().exchanges()}")
  Console.print("What was done:\n{division.improve()}")
  Console.print("The bundles are now {division.bundles()}.")
}
```

That prints:

```text
What could be done:
Cy gives the lamp to Ann (Cy +0, Ann +2). Blocked: Bo would envy Ann by more than one item.
Cy gives the lamp to Bo (Cy +0, Bo +1).
Cy gives the lamp to Ann for the clock (Cy +0, Ann +1).

What was done:
Cy gives the lamp to Bo (Cy +0, Bo +1).
Bundles change hands: Ann takes Bo's (+1); Bo takes Ann's (+1).

The bundles are now [[0], [1], []].
```

The list has gifts first, by the item's position, then with the receiver who values it most first,
and in a tie the one listed first. Swaps follow, by the earlier item's position and then the
later's. A swap's giver is the holder of the earlier item.

Improving makes the first of those that isn't blocked, trades away any loops, and starts again from
the top, until all that are left are blocked. It's the only call that splits bundles. A received
item goes at the end of its bundle. You can add items afterward, and improve again.

You can read both results as data:
- `report.exchanges()` returns `Exchanges`, whose `offers` has an `Offer` for each helpful
  `exchange`. The offer's `block` is none, or else a `Block` with the first `viewer` who would envy
  by more than one item, and the first `holder` whom they'd envy that much.
- `division.improve()` returns an `Improvement`, whose `steps` has each `Step` in order. A step is
  `:exchange(exchange)`, or `:trade(takings)` with a `Taking` for each recipient in a loop.
- An `Exchange` has the `giver`, the `receiver`, the `item`, the item `in_return` (which is none in
  a gift), the `giver_gain` and the `receiver_gain`.

An empty list of exchanges, steps or trades prints as `No exchanges.`

## Names in printed text
If the names would leave any doubt, as with two chairs, each is followed by its position, as in
`chair #3`. That's decided for all the recipients together, and for all the items together. Lists of
exchanges, steps and trades use the same names as a report does.

The names of a kind are numbered if one is blank or ends in `#` and digits, or if two look alike.
That ignores case, spacing, unprintable characters and how an accent was typed. Items are also
numbered if one has a comma or is called "nothing".

**Letters that only resemble each other count as different.** If two recipients are called `Anna`,
one with a Latin "A" and one with a Cyrillic one, they read the same and aren't numbered.

If a printed name ends in `#` and digits, those digits are its position. So an item called `box #2`
at position 1 is printed as `box #2 #1`. Only the digits 0 to 9 at the very end count. A number
elsewhere, as in `#2 pencil`, `box #2 (oak)` or `box 2`, is just part of the name: it isn't a
position, and doesn't cause numbering.

## What's proved
The following are proved for all inputs, against the definitions in rules.stet, wording.stet,
exchange_rules.stet, step_rules.stet, withdrawal_rules.stet and names.stet.
- **The promises.** In every `Division`, however it was made or changed, each item goes to exactly
  one recipient, nobody prefers another's bundle once its best item is set aside, and envy forms no
  loop.
- **Adding an item.** It goes at the end of the bundle of someone whom nobody envied: the first of
  them who values it most. After that, only trades (below) change the bundles. Nobody is worse off
  than before the item came. A refused item changes nothing.
- **Dividing.** `by_envy_cycles` hands out the items in the order listed, each as if it were added.
  In `by_turns` the recipients go round in order, and each takes their favorite of what's left, or
  in a tie the one listed first. `from_bundles` changes the bundles only by trades.
- **Withdrawing an item.** The call returns the item at that position and the recipient who held it.
  The list and the bundles lose just that item, and the others keep their names, values and order.
  After that, only trades change the bundles. Carried out in order on what remained, the trades that
  it returns give exactly the new bundles, with the gains stated and the takers in order. Only the
  holder can be worse off, and by no more than the item was worth to them.
- **What would remain.** The list and each bundle in `report_without` lack exactly the given items.
  The others keep their names, values, order and holders. For one position, that's just what a
  withdrawal leaves before any trade. It's refused exactly when a position has no item or is given
  twice, and the reason names the first such position and its fault.
- **Trades.** Bundles are traded whole, and only when envy forms a loop. Whoever's bundle is traded
  gets one that they envy at that point.
- **The report.** Each worth in `views` is right, envy is shown exactly where there is some, and the
  item that's named is the first best one of that bundle by the envier's values. `is_fair()` is true
  exactly when all envy comes down to one item.
- **The words of a printed report, before they're laid out.** The list has each recipient's name
  with the names of their items, and the table has the right worth under the right names. There's
  one sentence for each envy and no other, with the right people, item and numbers, and the verdict
  is right. A number after a name is the right position, and a name that's repeated always has one.
  So does a name that ends in `#` and digits, as it's read when names are compared.
- **The list of exchanges.** `offers` has every helpful exchange once and no other, in the order
  above, with the right gains. Each has a block exactly when it's blocked, which names the pair
  that `Unfair` would name for the exchanged bundles.
- **Improving.** Nobody is worse off, and every helpful exchange that's left is blocked. Carried out
  in order on the old bundles, the steps give exactly the new ones, with the gains stated. Each
  exchange is the first helpful one that isn't blocked, and is made only when envy forms no loop.
  Each trade moves whole bundles to those who envied them, and lists its takers in order.
- **Refusals.** Values and bundles are refused in exactly the cases given above, and the fault
  that's named is really there. `Unfair` names the first recipient who envies by more than one item,
  and the first whom they envy that much.
- **Refused withdrawals.** A withdrawal is refused exactly when no item has that position, or when
  without the item, and before any trade, someone would envy by more than one item. The reason given
  is true, and nothing changes.
- **Finishing.** Listing values, dividing, adding, withdrawing, improving, auditing, `report()`,
  `report_without`, `is_fair()`, `exchanges()` and printing a report, a list, the steps or the
  trades always finish, and never panic or overflow, so long as memory lasts.

The proofs take the standard library and the `unicode` and `bitset` packages on trust.

Taking an item away, or dividing by hand, can be unfair. So `withdraw` and `from_bundles` check
fairness on every call, and keep that promise by refusing. The check is proved right. Dividing by
turns or envy cycles, adding and improving never refuse for unfairness.

## What's only tested
No proof covers these jobs, so tests check them.
- **Laying out a report.** Only tests check that the same numbered names are used throughout, that
  the columns line up, that control characters are replaced, and that the parts are joined rightly.
  tests/printed.tests compares the whole text, to the byte, with one that's written straight from
  the values, on random, large and oddly named estates.
- **Deciding that names are unclear.** Only tests check that names are numbered if they're blank,
  have commas or look alike, and that clear names are left alone. tests/unmistakable.tests checks
  that different divisions and envies don't read the same.
- **Reading a name.** When names are compared, their spacing and unprintable characters are left
  out. tests/numbered_names.tests reads each kind of printed text back, and checks that a number at
  the end of a name is its position.
- **Printing a list, steps or trades.** tests/exchange_cases.tests and tests/withdrawal_cases.tests
  check the words, names and numbers by examples.
- **Choosing among loops and faults.** A few examples check which loop is traded first when there
  are several, which fault is named when values or bundles have several, and how a refusal is
  worded.
- **The shape of a trade.** Only tests check that each trade that's listed is a single loop, and
  that improving and withdrawing trade the same loops as `from_bundles` would.
- **Large inputs.** The scripts in test/ run them through the built program. No proof says how long
  a call takes.

The proofs' own definitions could be wrong too. So tests/model.tests, tests/exchange_model.tests and
tests/withdrawal_model.tests compare dividing, auditing, listing, improving, withdrawing and what
would remain with a slow, separate reading of the rules, which is in tests/helpers/.

## Limits and measured times
Exchanges among three people, or of several items for one, aren't sought, so a better division may
remain after improving.

Where text is shown in both directions, as in a browser, a Hebrew or Arabic name reverses the
numbers in its row of the printed table. For such names, draw the table yourself from
`report.views`.

**Dividing.** Ten recipients share three million items in a few seconds. With envy cycles, each item
costs at least the square of the number of recipients. So 500 recipients and 1,000 items take about
a second, and 1,500 recipients and 3,000 items take nearly a minute. The package isn't meant for
thousands of recipients.

**Withdrawing.** A withdrawal copies the items, so its time and memory grow with their number. With
ten recipients and 100,000 items, it takes about 0.03 s, and reporting without 1,000 of them takes
about 0.02 s.

**Listing exchanges.** Listing tries every pair of items, and checks each helpful exchange with
every recipient. So its time and its memory grow with the square of the number of items, and its
time with the number of recipients too. With 10,000 items a list can have over ten million lines,
and printing it takes gigabytes.

**Improving.** Each step costs at least recipients × (items + recipients), and at worst about as
much as listing. Finding that no step is left also tries every pair of items, even if none was ever
made. With ten recipients and items that are all worth the same, that takes 0.3 s for 10,000 items,
and **45 s for 100,000**.

Most values take no more than a step or two for each item, so that improving's time also grows with
the square of the items. But some take over a hundred for each, and more as the items grow in
number. Their time has grown with the cube, or a little faster. These times are for divisions by
envy cycles, with the number of steps in brackets:

| Recipients | Items | Listing, at most | Improving, random values | Opposite tastes | Slow values |
|-:|-:|-:|-:|-:|-:|
| 10 | 1,000 | 0.03 s | 0.004 s (35) | 0.05 s (903) | 3.4 s (52,145) |
| 10 | 3,000 | 0.2 s | 0.03 s (41) | 0.7 s (2,704) | 105 s (378,991) |
| 100 | 1,000 | 0.14 s | 0.1 s (204) | 1.1 s (1,530) | 30 s (52,145) |
| 500 | 1,000 | 1.5 s | 1.4 s (135) | 3.2 s (375) | 395 s (52,145) |

The slow values came from a search, and aren't a limit: others may be slower still. So may your
machine, as another took 139 s in place of the 105 s. slow/improving_times.stet has the values, and
measures all of these.
