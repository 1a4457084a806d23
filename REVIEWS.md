# Reviews

## 2027-01-06, after "Withdraw an item from a division" (0366dbb)
**No bug found.**

### What was tried
Everything went through a separate program that imports the package, which isn't committed.
- The ticket's seven cases, and each kind of refusal.
- 30,000 random estates of 1 to 6 recipients and 0 to 14 items, with ties, zeros, repeated names and
  the largest Int. Each was audited, or divided and then put through a mix of withdrawing, adding,
  listing and improving. The bundles, refusals and printed text all matched an independent model,
  which let loops be traded in any order. That took in about 55,000 withdrawals, 166 of them with a
  trade, and 8,000 more that were refused as unfair. Earlier reports never changed.
- Names that are blank or look alike, or have line breaks, escapes, emoji, Chinese or Hebrew.
- Changing a division's items or bundles from outside, which doesn't compile.
- Ten recipients and 100,000 items, with seven shapes of values and both methods. A withdrawal took
  0.02 to 0.05 s, refused or not. With 1,500 recipients and 3,000 items, a refusal took 0.1 s.

### For the owner to decide
README.md or NOTES.md names each of these, but they could hurt a user. Values are (Ann, Bo).

1. **An item that's really gone often can't be withdrawn** (NOTES.md, question 1). Divide the piano
   (10, 10), the clock (6, 6) and the rug (5, 5) by envy cycles. Ann has just the piano. If it's
   sold, withdrawing it is refused, so the report goes on listing it and calling the division fair.
   This isn't rare. With 2 to 5 heirs and 10 to 50 items, each valued within 10% of a common price,
   21% to 31% of random withdrawals were refused. With unrelated values, up to 12% were.
2. **It's refused even where trading a loop would make it fair** (also question 1). Divide the lamp
   (3, 2), the clock (2, 1), the rug (2, 1) and the vase (1, 3) by envy cycles. Ann has the lamp and
   the vase. Withdrawing the lamp is refused, though the two would then envy each other, and trading
   bundles would end all envy. Withdrawing the clock is refused too. So if both are gone, neither
   order works, though the division would be fair without the two. A trade could have saved only 17
   of the 8,000 refusals above.
3. **A withdrawal can move other people's things, and its result doesn't say so** (question 2).
   Divide the lamp (1, 1), the clock (2, 1) and the rug (1, 2) by envy cycles, so that Bo has the
   clock. Withdrawing the lamp names only Ann as the one to tell, but Bo now has the rug instead.
   His bundle even reads `[1]` both before and after, so a caller who compares positions misses it.
   Should a `Withdrawal` list its trades, as an `Improvement` does?
4. **Improving and listing don't reach the sizes that withdrawing does.** With ten recipients and
   items that only the first values, improving a division by turns took 0.05 s for 1,000 items, 5 s
   for 10,000 and 90 s for 30,000. Listing 10,000 items with opposite tastes took 1.7 GB, unprinted.
   That's the growth that the README states, and only 1,000 items were asked for.
5. **Names that only resemble each other aren't numbered.** Two heirs called "Anna", one with a
   Cyrillic "А", read the same all through a printed report.
