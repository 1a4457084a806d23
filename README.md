# envyfree

A Stet package that shares indivisible items among people who value them differently, such as heirs
dividing a household. Every item goes to exactly one recipient, and by their own values, nobody
prefers another's bundle once its best item is set aside. (Economists call that *envy-free up to one
item*, or EF1.) The report names that item, and the promise still holds as more items are added.

## Using it
Add this folder to your project with `stet add PATH/TO/FOLDER fair/envyfree`, and then:

```stet
import fair/envyfree { Division, Item, Report, Valuation }

fn main() {
  // Each item has a value for Ann, and then one for Bo.
  estate = Valuation.new(
    ["Ann", "Bo"],
    [
      Item { name: "the piano", values: [50, 70] },
      Item { name: "the clock", values: [30, 10] },
      Item { name: "the rug", values: [20, 20] },
    ],
  )

  var division = Division.by_turns(estate)
  division.add(Item { name: "the lamp", values: [5, 15] })
  Console.print("{division.report()}")

  // By hand, Ann would get items 0 and 2, and Bo item 1.
  Console.print("Is that fair? {Report.audit(estate, [[0, 2], [1]]).is_fair()}")
}
```

That prints:

```text
Ann gets  the piano, the clock
Bo gets   the rug, the lamp

Bundle of     Ann  Bo
Worth to Ann   80  25
Worth to Bo    80  35

Bo envies Ann (80 to 35). Setting aside the piano ends that (10 to 35).
Fair: any envy comes down to one item.

Is that fair? false
```

demo/main.stet is a longer program, with three heirs and a trade.

## The calls
Recipients and items are identified by their positions, from 0. Names are only labels, and may
repeat. A value is any whole number from 0 up, and everyone may use their own scale.

| Call | What it does |
|-|-|
| `Valuation.new(recipients, items)` | Holds everyone's values. It fails with `InvalidValues` if there are no recipients, or an item has a negative value or the wrong number of values. |
| `valuation.add(item)` | Lists one more item, or fails in the same way. |
| `Division.by_turns(valuation)` | The recipients go round in the order listed, and each picks their favorite of what's left. |
| `Division.by_envy_cycles(valuation)` | Each item, in the order listed, goes to the one who values it most of those whom nobody envies. Whenever envy forms a loop, everyone in it takes the bundle they envy. |
| `Division.from_bundles(valuation, bundles)` | Carries on from a division that was saved or made by hand, after trading away any loops. It fails with `InvalidBundles` or `Unfair` if that division breaks a promise. |
| `division.add(item)` | Hands out one more item by envy cycles, however the division began. **Whole bundles may change hands.** It fails with `InvalidValues`. |
| `division.bundles()` | Has a list of items' positions for each recipient. `division.valuation` has the items. |
| `division.report()` | Returns a `Report`. |
| `Report.audit(valuation, bundles)` | Reports on any division, fair or not. It fails with `InvalidBundles` unless each recipient has a bundle and each item is in exactly one. |
| `report.is_fair()` | Says whether all envy comes down to one item. |
| `report.views[viewer][holder]` | The table. A `View` has the `worth` of the holder's bundle to the viewer, as an i128, and the viewer's `envy`: `:no_envy`, `:up_to(item)` if it ends without that best item, or `:beyond(item)` if it doesn't. |
| `"{report}"` | The text above. |

When dividing, a tie goes to whatever is listed first. Turns favor the early pickers, so shuffle
the recipients if that matters. Envy cycles favor larger numbers, so give everyone the same budget of
points. Either way the promise holds, but neither looks for the division with the least envy.

Ten recipients share three million items in a few seconds. With envy cycles, each item costs at least
the square of the number of recipients: 500 recipients and 1,000 items take about a second, and
1,500 recipients and 3,000 items nearly a minute.

## What's proved
For all inputs, against the definitions in rules.stet:
- In every `Division`, however it was made and whatever has been added, each item goes to exactly one
  recipient, nobody prefers another's bundle once its best item is set aside, and envy forms no loop.
- Adding an item never lowers what anyone's bundle is worth to them. A refused item changes nothing.
- In every `Report`, each worth in `views` is right, envy is shown exactly where there is some, and
  the item that's named is a best one of that bundle by the envier's values. `is_fair()` is true
  exactly when all envy comes down to one item.
- Values and bundles are refused exactly when the table above says so. `from_bundles` keeps each
  bundle whole and leaves nobody worse off, and if there's no loop, it moves nothing.
- Making a division, adding to one and auditing always finish, and never panic or overflow, so long
  as memory lasts.

The proofs take the standard library's sorting and other list functions on trust.

## What's only tested
- Which fair division you get: the order of the picks, who gets the next item, and how ties are
  broken. tests/model.tests compares those with a slow, separate reading of the spec.
- The report's text, and which fault a refusal names.
- Large inputs, which test/large.stet runs through the built program.
