# Reviews

## 2027-01-09, at 30f33af

**Tried,** on the built program, against arithmetic of my own:
- 8,000 random files with gaps, late starts, twins, steady holdings, extreme amounts, fees and limits.
  None crashed, got a volatility wrong, or got trades that came no closer. On 4,000, the total risk and
  the untraded return were right, filling matched typing in the averages, and new later returns changed
  no forecast.
- 2,500 ordinary portfolios for rules 9 and 11 to 13, and 4,000 markets for rule 7. One late link
  missed, by 0.108, where its own returns missed by more. README.md allows for that.
- Pipes, links, CR LF, a byte order mark, doubled and cut files, odd headers and a full disk.
- Up to 4,000 holdings, with hedges, gaps and limits. The slowest run took 1.6 s.

### Bug: a deposit whose rate changed once gets most of the portfolio sold, for almost no gain

Add a deposit to the example that pays 0.30% a month for four years, and then 0.31%.

    (cat example/holdings.csv; echo Deposit,100000,1,1,4,no) > tmp/h.csv
    awk '{print $0 "," (NR == 1 ? "Deposit" : NR <= 49 ? "0.0030" : "0.0031")}' \
      example/returns.csv > tmp/r.csv
    tmp/main tmp/h.csv tmp/r.csv

**What it did.** It sells 3,632,944.15 of the 5,105,473.00, from every free holding but the deposit, and
puts it all in the deposit. The distance goes from 46.97 points to 46.57. There's no warning.

**The right answer** is a list that comes far closer. With `--max-weight 25`, the program finds one
itself: it sells 2,363,143.34 and ends at 4.04 points. That list is just as allowed without the limit.
README.md says that a better list may exist, but this one sells 71% of the portfolio for a hundredth of
that gain. Selling everything to buy a deposit is also the harm that the ticket on gaps complains of.

It isn't rare. Of 24 such files, with other dates, a second rate of 0.31% or 0.32% and a target of 4 or
10, 16 sold at least 810,000 to gain half a point or less. The example's cash and fees don't help.

### For the owner to decide

Each of these is allowed by README.md or NOTES.md, or isn't ruled out, but could hurt a user.

1. **Gaps can hide a twin.** Take 20 unrelated holdings with 60 monthly returns, make two identical,
   and give each of those six gaps, on different dates. Without gaps they're estimated at 0.95. With
   them, 54 of 300 such files gave less than 0.7, and the worst 0.05. With three gaps each, 3 did.
   README.md's "about 0.89" is the average link before it's shrunk, and "a little smaller" doesn't
   prepare a user for this. Should close links be judged on the dates that both holdings have?
2. **So can a holiday on the first date.** In such a file, blank just one twin's first cell. It's a
   late start with fewer than 100 returns, so 0.95 becomes 0.21, and the list no longer sells the twins
   down. The report only calls its estimates "rougher". A blank on the second date gives 0.93.
3. **A misspelled `max` column is ignored without a word.** Add a column `maximum`, `max %` or
   `max_weight` to the example, with 10 in each row. Long Treasuries is bought up to 16.50%. Should
   unknown columns be refused, or named?
4. **A holding that has stopped reporting flatters the test.** Blank Chip Maker's last nine returns, and
   use `--fill-gaps --test-from 2026-04-01`. It's judged on no real return, and the untraded portfolio's
   "Actual volatility" reads 8.94% instead of 14.18%. The test's section doesn't say so. Rows that are
   blank but for a future date are filled too, and a test on those alone reads 0.01%.
5. **The test trades on two returns and a gap,** which is NOTES.md's second question. Start Chip Maker on
   2024-10-31 with 0.0100, 0.0101 and a blank. The traded portfolio's forecast is 4.07%, and its actual
   volatility 21.64%.
6. **A limit can give a much better list than no limit.** In 44 of the 2,500 portfolios, `--max-sales`
   ended over 10 points closer, as in 39 against 76. In 41 of them a locked holding had a target, which
   the report does warn of.
7. **Fourteen missing months pass as evenly spaced.** Delete lines 30 to 43 of the example's returns.
   It reads "about 10 a year", so every yearly risk is about 7% too low.

## 2027-01-09, a second review, at 3b717e8

The code hasn't changed, so the bug and the questions above stand. This review looked mostly at whether
the trades are good.

**Tried,** on the built program:
- 3,000 portfolios with the holdings in another order, and run again once their trades were made. The
  order never moved the distance by more than 0.05 points. Only one second run sold over a tenth, after a
  hedge lost its mark.
- 5,000 small portfolios with fees, smallest trades and limits, against a search through their lists.
  None broke a limit, or left cash to spare after a search. One missed a list that sells a holding down
  to its maximum, and 18 got no trades though a list of coarse lots gains over 5 points.
- 3,100 portfolios under rising limits on sales, and 2,400 with a large locked stake.
- 600 files of up to 270 holdings, with twins and late starts, against arithmetic of my own. The largest
  bets were right, and no mix looked riskless. The test's "Traded" column matched trading on the earlier
  rows alone, to 0.05 points with limits and 0.01 without. On 60 of them, one core printed what four did.
- 384 markets for late starts, with fat tails, wild spells, staggered starts, or a deposit as the only
  whole history. README.md's limits held.
- Odd names, repeated columns, short rows, all cash, a total loss and odd values for the options.

### Bug 1: beside a large locked stake, the list can sell nearly everything for no gain, or be empty

Change only the locked holding's quantity in the example.

    sed 's/20000,41/1129000,41/' example/holdings.csv > tmp/h.csv
    tmp/main tmp/h.csv example/returns.csv

**What it did.** It sells 3,852,444.95 of the 4,181,473.00 that's free, and puts it in Utilities and
Energy Fund. The distance goes from 50.65 points to 50.42. No hedge is marked, and there's no warning.

**The right answer** is a list that comes far closer. With `--max-weight 5`, the program sells
2,776,259.81 and ends at 13.09, and that list is just as allowed without the limit. With a stake of
1,128,000 or 1,130,000, it marks those two as hedges and ends below 1.5, or near 17 with their targets
counted. The eight stakes that I tried from 1,100,000 to 1,127,000 all ended above 28.

The example needs a huge stake, but larger portfolios don't. My made-up ones had a stake of 17% to 50%
of the total, no fees, and 5% to 30% of the holdings moving against the market. Of 1,189 with 100 to 300
holdings, **61 got no trades at all,** though 12 points or more from their targets. So did 8 of 1,211 with
10 to 40 holdings. For all 69, some `--max-weight` gave a list that at least halved the distance.

The ticket on limits says that such a hedge "mustn't leave us stuck". It also says which hedges to try
leaving, and that other output is unchanged, so a cure may need the owner's word. The harm is like the
deposit's above, but no holding here is unusually calm.

### Bug 2: with one holding that can't be split, a higher limit on sales gives a worse list

Add a building that can only be sold whole.

    (cat example/holdings.csv; echo Building,1,4000000,1,10,no) > tmp/h.csv
    awk -F, '{print $0 "," (NR == 1 ? "Building" : $13)}' example/returns.csv > tmp/r.csv
    tmp/main tmp/h.csv tmp/r.csv --max-sales 15
    tmp/main tmp/h.csv tmp/r.csv --max-sales 40

**What it did.** From 59.63 points, a limit of 15% ends at 51.85. A limit of 40% sells about as much,
and ends at 56.16.

**The right answer** at 40% is at least as close as 51.85, since that list keeps the higher limit too.
The ticket says to spend the allowance where it helps most. Its four fifths is only promised for fine
lots, but README.md measures coarse ones only among 3 to 5 holdings, and so doesn't show this.

I tried limits from 2% to 20%, with one such holding worth 15% to 50% of the portfolio before it. In 36
of 383 portfolios with 13 to 200 holdings, a higher limit got less than half of a lower one's gain. In 5
it got no trades. That happened in none of 217 with 8 or 12 holdings.

### Bug 3, a small one: a repeated column that isn't held gets the file refused

    awk '{print $0 "," (NR == 1 ? "Old,Old" : "0.01,0.02")}' example/returns.csv > tmp/r.csv
    tmp/main example/holdings.csv tmp/r.csv

**What it did.** It exits with 2 and "line 1: two columns have the same name", without saying which.

**The right answer** is the example's report. NOTES.md and the ticket on gaps both say that columns that
aren't held are ignored. With `Old, Old` as the headings, they are.

### For the owner to decide

These follow on from the seven above.

8. **A target of 0 may sell only part of a calm holding.** Make the example's trades, with no options.
   Then add 1,000,000 of a money fund with a target of 0, whose returns alternate between 0.0032 and
   0.0030. The list sells 500,364 of it, and doesn't say why. README.md says that a 0 "asks for the
   holding to be sold", and NOTES.md says only of limits that some may be kept.
9. **A new maximum does nothing for a balanced portfolio.** Make the example's trades, and then run
   with `--max-weight 12`. Three tradable holdings are over, at up to 16.50%, and nothing is proposed.
   That's the rule, and the report names them. Should a maximum be worth a worse balance?
10. **Prices pass as returns.** Put Gold's prices, starting from 100, in its column of the example. It
    exits with 0 and sells 98% of the gold. `--csv trades` shows none of the absurd figures that give it
    away in the report. Should a column whose returns are all far above 0 be refused?
11. **The count of independent bets can flatter.** Two holdings that mirror each other "diversify as
    well as 95.5 independent bets would". Ten holdings got 4.0 while one carried 94% of the risk. The
    formula is a standard one, but README.md doesn't explain it.
