# envyfree

A Stet package that shares indivisible items among people who value them differently, such as heirs
dividing a household. Every item goes to exactly one recipient, and by their own values, nobody
prefers another's bundle once its best item is set aside. (Economists call that *envy-free up to one
item*, or EF1.) The report names that item, and the promise still holds as more items are added.

## Using it
Add this folder to your project with `stet add PATH/TO/FOLDER fair/envyfree`, and then:

```stet
import fair/envyfree { Division, Item, Report, Valuation }

fn main() {
  // Each item has a value for Ann, and then one for Bo.
  estate = Valuation.new(
    ["Ann", "Bo"],
    [
      Item { name: "the piano", values: [50, 70] },
      Item { name: "the clock", values: [30, 10] },
      Item { name: "the rug", values: [20, 20] },
    ],
  )

  var division = Division.by_turns(estate)
  division.add(Item { name: "the lamp", values: [5, 15] })
  Console.print("{division.report()}")

  // By hand, Ann would get items 0 and 2, and Bo item 1.
  Console.print("Is that fair? {Report.audit(estate, [[0, 2], [1]]).is_fair()}")
}
```

That prints:

```text
Ann gets  the piano, the clock
Bo gets   the rug, the lamp

Bundle of     Ann  Bo
Worth to Ann   80  25
Worth to Bo    80  35

Bo envies Ann (80 to 35). Setting aside the piano ends that (10 to 35).
Fair: any envy comes down to one item.

Is that fair? false
```

demo/main.stet is a longer program, with three heirs and a trade.

## The calls
Recipients and items are identified by their positions, from 0. Names are only labels, and may
repeat. A value is any whole number from 0 up, and everyone may use their own scale.

| Call | What it does |
|-|-|
| `Valuation.new(recipients, items)` | Holds everyone's values. It fails with `InvalidValues` if there are no recipients, or an item has a negative value or the wrong number of values. |
| `valuation.add(item)` | Lists one more item, or fails in the same way. |
| `Division.by_turns(valuation)` | The recipients go round in the order listed, and each picks their favorite of what's left. |
| `Division.by_envy_cycles(valuation)` | Each item, in the order listed, goes to the one who values it most of those whom nobody envies. Whenever envy forms a loop, everyone in it takes the bundle they envy. |
| `Division.from_bundles(valuation, bundles)` | Carries on from a division that was saved or made by hand, after trading away any loops. It fails with `InvalidBundles` or `Unfair` if that division breaks a promise. |
| `division.add(item)` | Hands out one more item by envy cycles, however the division began. **Whole bundles may change hands.** It fails with `InvalidValues`. |
| `division.bundles()` | Has a list of items' positions for each recipient. `division.valuation` has the items. |
| `division.report()` | Returns a `Report`. |
| `Report.audit(valuation, bundles)` | Reports on any division, fair or not. It fails with `InvalidBundles` unless each recipient has a bundle and each item is in exactly one. |
| `report.is_fair()` | Says whether all envy comes down to one item. |
| `report.views[viewer][holder]` | The table. A `View` has the `worth` of the holder's bundle to the viewer, as an i128, and the viewer's `envy`: `:no_envy`, `:up_to(item)` if it ends without that best item, or `:beyond(item)` if it doesn't. |
| `"{report}"` | The text above. If the names of the items or of the recipients would leave any doubt, as with two chairs, each is followed by its position, as in `chair #3`. |

When dividing, a tie goes to whatever is listed first. Turns favor the early pickers, so shuffle
the recipients if that matters. Envy cycles favor larger numbers, so give everyone the same budget of
points. Either way the promise holds, but neither looks for the division with the least envy.

Where text is shown in both directions, as in a browser, a Hebrew or Arabic name reverses the
numbers in its row of the printed table. For such names, draw the table yourself from
`report.views`.

Ten recipients share three million items in a few seconds. With envy cycles, each item costs at least
the square of the number of recipients: 500 recipients and 1,000 items take about a second, and
1,500 recipients and 3,000 items nearly a minute.

## What's proved
For all inputs, against the definitions in rules.stet and wording.stet:
- **The promises.** In every `Division`, however it was made and whatever has been added, each item
  goes to exactly one recipient, nobody prefers another's bundle once its best item is set aside,
  and envy forms no loop.
- **Adding an item.** It goes at the end of the bundle of someone whom nobody envied: the first of
  them who values it most. Every bundle stays whole, and none changes hands unless envy then forms
  a loop. Whoever's bundle is traded gets one that they envied, and nobody is worse off than before
  the item came. A refused item changes nothing.
- **Dividing.** `by_envy_cycles` hands out each item in that way, in the order listed. In `by_turns`
  the recipients go round in order, and each takes their favorite of what's left, or in a tie the
  one listed first. `from_bundles` changes the bundles only by the same kind of trade.
- **The report.** Each worth in `views` is right, envy is shown exactly where there is some, and the
  item that's named is the first best one of that bundle by the envier's values. `is_fair()` is true
  exactly when all envy comes down to one item.
- **The words of a printed report, before they're laid out.** The list has each recipient's name
  with the names of their items, and the table has the right worth under the right names. There's
  one sentence for each envy and no other, with the right people, item and numbers, and the verdict
  is right. A number after a name is the right position, and a name that's repeated always has one.
- **Refusals.** Values and bundles are refused exactly when the table above says so, and the fault
  that's named is really there. `Unfair` names the first recipient who envies by more than one item,
  and the first whom they envy that much.
- **Finishing.** Listing values, dividing, adding, auditing, `report()`, `is_fair()` and printing a
  report always finish, and never panic or overflow, so long as memory lasts.

The proofs take the standard library and the `unicode` package on trust. None of these rules relies
on the code checking its own answer as it runs.

## What's only tested
- Turning a report's words into the final text: numbering all three parts alike, lining up the
  columns, replacing control characters in names, and joining the parts. tests/printed.tests
  compares the whole text, to the byte, with one that's written straight from the values, on random,
  large and oddly named estates.
- Numbering names that are blank, have commas or only look alike, and leaving clear names alone.
  tests/unmistakable.tests checks that different divisions and envies don't read the same.
- Which loop is traded first when there are several, which fault is named when values or bundles
  have several, and the wording of a refusal. These have only a few examples.
- Large inputs, which test/large.stet runs through the built program. No proof says how long a call
  takes.

tests/model.tests also compares both methods, the audit and the `Unfair` refusal with a slow,
separate reading of the spec, in case a definition that the proofs use is itself wrong.
