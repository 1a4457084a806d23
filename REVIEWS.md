# Reviews

## 2027-01-06, after "Withdraw an item from a division" (0366dbb)
**No bug found.**

### What was tried
Everything went through a separate program that imports the package, which isn't committed.
- The ticket's seven cases, and each kind of refusal.
- 30,000 random estates of 1 to 6 recipients and 0 to 14 items, with ties, zeros, repeated names and
  the largest Int. Each was audited, or divided and then put through a mix of withdrawing, adding,
  listing and improving. The bundles, refusals and printed text all matched an independent model,
  which let loops be traded in any order. That took in about 55,000 withdrawals, 166 of them with a
  trade, and 8,000 more that were refused as unfair. Earlier reports never changed.
- Names that are blank or look alike, or have line breaks, escapes, emoji, Chinese or Hebrew.
- Changing a division's items or bundles from outside, which doesn't compile.
- Ten recipients and 100,000 items, with seven shapes of values and both methods. A withdrawal took
  0.02 to 0.05 s, refused or not. With 1,500 recipients and 3,000 items, a refusal took 0.1 s.

### For the owner to decide
README.md or NOTES.md names each of these, but they could hurt a user. Values are (Ann, Bo).

1. **An item that's really gone often can't be withdrawn** (NOTES.md, question 1). Divide the piano
   (10, 10), the clock (6, 6) and the rug (5, 5) by envy cycles. Ann has just the piano. If it's
   sold, withdrawing it is refused, so the report goes on listing it and calling the division fair.
   This isn't rare. With 2 to 5 heirs and 10 to 50 items, each valued within 10% of a common price,
   21% to 31% of random withdrawals were refused. With unrelated values, up to 12% were.
2. **It's refused even where trading a loop would make it fair** (also question 1). Divide the lamp
   (3, 2), the clock (2, 1), the rug (2, 1) and the vase (1, 3) by envy cycles. Ann has the lamp and
   the vase. Withdrawing the lamp is refused, though the two would then envy each other, and trading
   bundles would end all envy. Withdrawing the clock is refused too. So if both are gone, neither
   order works, though the division would be fair without the two. A trade could have saved only 17
   of the 8,000 refusals above.
3. **A withdrawal can move other people's things, and its result doesn't say so** (question 2).
   Divide the lamp (1, 1), the clock (2, 1) and the rug (1, 2) by envy cycles, so that Bo has the
   clock. Withdrawing the lamp names only Ann as the one to tell, but Bo now has the rug instead.
   His bundle even reads `[1]` both before and after, so a caller who compares positions misses it.
   Should a `Withdrawal` list its trades, as an `Improvement` does?
4. **Improving and listing don't reach the sizes that withdrawing does.** With ten recipients and
   items that only the first values, improving a division by turns took 0.05 s for 1,000 items, 5 s
   for 10,000 and 90 s for 30,000. Listing 10,000 items with opposite tastes took 1.7 GB, unprinted.
   That's the growth that the README states, and only 1,000 items were asked for.
5. **Names that only resemble each other aren't numbered.** Two heirs called "Anna", one with a
   Cyrillic "А", read the same all through a printed report.

## 2027-01-07, a second look at the same code (0236ba4)
**No bug found.**

### What was tried
This looked where the review above didn't, again through a separate program that isn't committed.
- The README's instructions and its three samples, in a new project, and `stet release`.
- About 5,000 middle-sized estates, of 2 to 40 recipients and 20 to 200 items, with ties, zeros and
  values up to the largest Int. Each was audited, divided, and then put through a mix of adding,
  withdrawing, listing, improving and reloading by `from_bundles`. The bundles, refusals and printed
  lists and steps matched a separate model to the byte, over 56,000 steps of improving. Only 67 of
  those were trades, and the model sought loops in the package's order.
- Undoing an `add` by withdrawing the same item, on 60,000 estates.
- Names in printed lists and reports that have "for", "#", only digits, a line separator, a NUL,
  joiners, outer spaces or Chinese commas, or that are the package's own words.
- Nine ways to change a valuation, a report or a list from outside, none of which compiles. A copy
  of a division changes apart from its original, and the extreme positions are refused.
- Adding 300,000 items one at a time (0.1 s), 1,000 withdrawals in a row from 100,000 items (22 s in
  all), and printing 100,000 names that are long or all the same (under 2 s).
- Dividing and improving with eleven shapes of values, 10 to 500 recipients and up to 1,000 items,
  and a new search for values that are slow to improve. With ten recipients and 1,000 items the worst
  took about 4 s, which still meets that ticket's "a few seconds at most".

### For the owner to decide
These go on from the five above. None breaks a stated rule. Values are (Ann, Bo).

6. **Withdrawing doesn't undo a mistaken `add`.** Divide the lamp (1, 2) by turns, so that Ann has
   it. Add the clock (2, 1), which sets off a trade, and withdraw the clock at once. The estate is as
   it was, but Bo has the lamp and Ann nothing. The undoing can be refused too: divide (1, 2), (2, 2)
   and (2, 2) by turns, add (4, 1), and withdraw position 3. With 2 to 5 heirs and 10 to 50 items,
   each valued within 10% of a common price, 1.8% of such undoings left someone worse off than before
   the `add`, and 0.04% were refused. It follows from NOTES.md's questions 1 and 2. Should the README
   tell callers to keep a copy of the division if they may want to go back?
7. **A name's own number reads like a position.** Divide `box #1` (3, 1), `box #2` (1, 4) and
   `box #3` (2, 1) by turns. The names differ, so the report adds no numbers, and says that Bo gets
   `box #2`. But the README teaches that `chair #3` is the item at position 3, and `withdraw(2)` takes
   Ann's `box #3`. Only the returned item shows the mistake, and by 6 there's no sure way back.
   Should names that end in `#` and digits be numbered as well?
8. **Improving can be slower than the README's "Slow values", and take far more than "over ten"
   steps for each item.** Take ten recipients and `m` items, with K for 1,000,000. Item `j` has the
   values (K-j, K-j, m-j, K+j, K-j, m-j, 0, K-j, K, K-j) in the first half of the list, and
   (K, K, K, K, j-m/2+1, K, j², K, K, j²) in the second. Divided by envy cycles, 1,000 items took
   52,145 steps and 3.5 s to improve, where the table has 2 s. And 3,000 took 378,991 steps and 109 s,
   where it has 46 s. These values came from a search, and the README does warn of the cube. But no
   heir could follow such steps, in which one recipient swaps item 175 for 176, that for 177, and so
   on. Separately, with 100,000 items that all have the same value, finding no step took 45 s.
