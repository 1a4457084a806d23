# Notes

## Rules that must always hold
Rules 1 to 3 hold for every division, however it was made or changed.

1. Every item goes to exactly one recipient: none is lost, made up or given twice.
2. By my own values, I don't prefer anyone's bundle to mine once its best item is set aside.
3. Envy is never left in a loop, where everyone in it would gain by trading.
4. Only improving may split a bundle, and mine is only traded whole in a loop of envy, for one that
   I like better.
5. An added item goes to someone whom nobody envied, and never leaves me worse off.
6. Improving always finishes, and never leaves me worse off. Afterward, every helpful exchange that
   remains is blocked.
7. Withdrawing, and reporting on what would remain, leave out exactly the given items, from the list
   and from every bundle. No other item is lost, doubled or mistaken for its neighbor. That report
   moves no item and doesn't change the division, and it's given whether or not it's fair.
8. Withdrawing an item is refused exactly when someone would then envy by more than one item. That's
   judged before any trade, even where trading a loop would have ended the envy.
9. The steps of improving and the trades of a withdrawal are true: carried out in order, on the old
   bundles or on what remained of them, they give exactly the new ones, with the gains stated.
10. The report shows what each bundle is really worth to me, and where I envy, it names that item.
    The printed report says the same, even where names repeat, and its verdict is true.
11. If a printed name ends in `#` and digits, those digits are its position.
12. An audit passes a division made by hand exactly when it keeps rules 1 and 2.
13. A report's list has every helpful exchange and no other, each rightly marked as blocked or not.
14. Values that make no sense are refused. Any refusal changes nothing, and names a real fault.

## Other rules that a user would notice
- A bundle that's worth exactly as much as my own isn't envied.
- A bundle lists its items in the order they were put in it.
- If envy forms several loops at once, they're traded one at a time, and the same input always
  gives the same division.
- Printed text replaces any control character in a name, so a name can't add a line to it. It also
  replaces characters that override the direction of text, and has no invisible direction marks.
- A printed report, and a printed list of exchanges, steps or trades, ends with a line break.
