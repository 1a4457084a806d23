# Notes

## Open questions about the spec
1. Is case 6 of "Withdrawals that mislead the executor" mistaken? It divides `box #1` (3, 1),
   `box #2` (1, 4) and `box #3` (2, 1) by turns, and says that withdrawing position 1 returns
   `box #2` and Bo. But Bo would then have nothing, and envy Ann by more than one item (2 to 0, and
   1 to 0 without either box). That breaks rules 2 and 14, so **the withdrawal is refused**.
2. Should `add` and `from_bundles` list their trades too, as withdrawing and improving do? They can
   move other people's things without saying so, but no ticket has asked to change what they return.
   So **they don't list them**, and the README warns that they may trade.

## Rules that must always hold
1. Every item goes to exactly one recipient: none is lost, made up or given twice.
2. By my own values, I don't prefer anyone's bundle to mine once its best item is set aside.
3. The report shows what each bundle is really worth to me, and where I envy, it names that item.
   The printed report says the same, even where names repeat, and its verdict is true.
4. Rules 1 and 2 still hold after more items are added, and adding one never leaves me worse off.
5. Envy is never left in a loop, where everyone in it would gain by trading.
6. An audit passes a division made by hand exactly when it keeps rules 1 and 2.
7. Values that make no sense are refused. A refusal changes nothing, and names a real fault.
8. An added item goes to someone whom nobody envied. Only improving may split a bundle, and mine is
   only traded whole in a loop of envy, for one that I like better.
9. Improving always finishes, never leaves me worse off, and keeps rules 1, 2 and 5.
10. A report's list has every helpful exchange and no other, each rightly marked as blocked or not.
    After improving, all that remain are blocked.
11. The steps of improving are true: carried out in order on the old bundles, they give exactly the
    new ones, with the gains stated.
12. A withdrawn item is gone from the list and from every bundle, and no other item is lost, doubled
    or mistaken for its neighbor. Withdrawing keeps rules 1, 2, 5 and 8.
13. A refused withdrawal changes nothing, and its reason is true.
14. A withdrawal is refused if someone would then envy by more than one item. That's judged before
    any trade, even where trading a loop would have ended the envy.
15. A withdrawal that's fair goes ahead, and trades away any loops.
16. A withdrawal's trades are true: carried out in order on what remained, they give exactly the new
    bundles, with the gains stated.
17. If a printed name ends in `#` and digits, those digits are its position.
18. A report of what would remain lacks exactly the given items, and moves no other. It's given
    whether or not it's fair, and the division doesn't change.

## Other rules that a user would notice
- Adding or withdrawing an item, or carrying on from a division made by hand, may trade whole
  bundles.
- Of those whom nobody envies, the one who values an item most gets it.
- Values are whole numbers, so rounding never decides whether someone envies.
- A picker may not pass, even if they value nothing that's left. Improving deals with unwanted
  items.
- Printed text has no direction marks, and the README warns of what that does to right-to-left
  names.
- Thousands of recipients are out of scope.
- A bundle that's worth exactly as much as my own isn't envied.
- A bundle lists its items in the order they were put in it.
- If several items in an envied bundle are equally the best, the report names the first of them.
- If several pairs make a division unfair, the refusal names the first recipient who envies by more
  than one item, and the first whom they envy that much.
- If envy forms several loops at once, they're traded one at a time, and the same input always
  gives the same division.
- A printed report numbers all the recipients if one's name is blank or ends in `#` and digits, or
  if two look alike, ignoring case, spacing, unprintable characters and how an accent was typed. It
  numbers all the items for the same reasons, or if one has a comma or is called "nothing". Letters
  that only resemble each other, such as a Latin and a Cyrillic "a", count as different.
- A printed report replaces any control character in a name, so a name can't add a line to it. It
  also replaces characters that override the direction of text, and drops invisible direction marks.
- A printed list of exchanges, steps or trades ends with a line break, as a printed report does.
