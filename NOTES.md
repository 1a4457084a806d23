# Notes

## Open questions about the spec
- **May adding an item move what was already handed out?** The spec trades whole bundles "whenever
  envy forms a loop", so here it may. Nobody's bundle loses worth in their own eyes, but they may
  hold other things. Without trades, the promise can't always be kept. `from_bundles` trades too,
  before anything is added, so a fair division that was agreed by hand may come back changed.
- **Who gets an item when several recipients are unenvied?** The spec doesn't say. Here it's the one
  of them who values it most, which is the only time that one person's values meet another's.
- **May a value be a fraction?** Here values are whole numbers, such as cents or points, so that
  rounding never decides whether someone envies.
- **May a picker pass?** Here nobody does, so someone who values nothing that's left still takes an
  item that another wants. If Ann values four items and Bo none, turns give each of them two.
- **Should the printed table allow for right-to-left names?** Here it has no invisible direction
  marks, so a browser shows the row `Worth to NAME 70 35` as `Worth to 35 70 NAME` if the name is
  Hebrew or Arabic, and the numbers are under the wrong heads. A mark after each such name would
  mend that, but would put invisible characters in the text.
- **Are thousands of recipients in scope?** Here envy cycles search everyone for a loop after each
  item, so 2,000 recipients and 4,000 items take a minute. A search that kept its work between items
  would be faster, but may trade loops in another order, and so give other divisions.

## Rules that must always hold
1. Every item goes to exactly one recipient: none is lost, made up or given twice.
2. By my own values, I don't prefer anyone's bundle to mine once its best item is set aside.
3. The report shows what each bundle is really worth to me, and where I envy, it names that item.
   The printed report says the same, even where names repeat, and its verdict is true.
4. Rules 1 and 2 still hold after more items are added, and adding one never leaves me worse off.
5. Envy is never left in a loop, where everyone in it would gain by trading.
6. An audit passes a division made by hand exactly when it keeps rules 1 and 2.
7. Values that make no sense are refused. A refusal changes nothing, and names a real fault.
8. An added item goes to someone whom nobody envied. No bundle is ever split, and mine is only
   traded in a loop of envy, for one that I like better.

## Other rules that a user would notice
- A bundle that's worth exactly as much as my own isn't envied.
- A bundle lists its items in the order they were put in it.
- If several items in an envied bundle are equally the best, the report names the first of them.
- If several pairs make a division unfair, the refusal names the first recipient who envies by more
  than one item, and the first whom they envy that much.
- If envy forms several loops at once, they're traded one at a time, and the same input always
  gives the same division.
- A printed report numbers all the recipients if one's name is blank or two look alike, ignoring
  case, spacing, unprintable characters and how an accent was typed. It numbers all the items for
  the same reasons, or if one has a comma or is called "nothing". Letters that only resemble each
  other, such as a Latin and a Cyrillic "a", count as different.
- A printed report replaces any control character in a name, so a name can't add a line to it. It
  also replaces characters that override the direction of text, and drops invisible direction marks.
