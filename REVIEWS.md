# Reviews

## 2027-01-09, at 30f33af

**Tried,** on the built program, against arithmetic of my own:
- 8,000 random files with gaps, late starts, twins, steady holdings, extreme amounts, fees and limits.
  None crashed, got a volatility wrong, or got trades that came no closer. On 4,000, the total risk and
  the untraded return were right, filling matched typing in the averages, and new later returns changed
  no forecast.
- 2,500 ordinary portfolios for rules 9 and 11 to 13, and 4,000 markets for rule 7. One late link
  missed, by 0.108, where its own returns missed by more. README.md allows for that.
- Pipes, links, CR LF, a byte order mark, doubled and cut files, odd headers and a full disk.
- Up to 4,000 holdings, with hedges, gaps and limits. The slowest run took 1.6 s.

### Bug: a deposit whose rate changed once gets most of the portfolio sold, for almost no gain

Add a deposit to the example that pays 0.30% a month for four years, and then 0.31%.

    (cat example/holdings.csv; echo Deposit,100000,1,1,4,no) > tmp/h.csv
    awk '{print $0 "," (NR == 1 ? "Deposit" : NR <= 49 ? "0.0030" : "0.0031")}' \
      example/returns.csv > tmp/r.csv
    tmp/main tmp/h.csv tmp/r.csv

**What it did.** It sells 3,632,944.15 of the 5,105,473.00, from every free holding but the deposit, and
puts it all in the deposit. The distance goes from 46.97 points to 46.57. There's no warning.

**The right answer** is a list that comes far closer. With `--max-weight 25`, the program finds one
itself: it sells 2,363,143.34 and ends at 4.04 points. That list is just as allowed without the limit.
README.md says that a better list may exist, but this one sells 71% of the portfolio for a hundredth of
that gain. Selling everything to buy a deposit is also the harm that the ticket on gaps complains of.

It isn't rare. Of 24 such files, with other dates, a second rate of 0.31% or 0.32% and a target of 4 or
10, 16 sold at least 810,000 to gain half a point or less. The example's cash and fees don't help.

### For the owner to decide

Each of these is allowed by README.md or NOTES.md, or isn't ruled out, but could hurt a user.

1. **Gaps can hide a twin.** Take 20 unrelated holdings with 60 monthly returns, make two identical,
   and give each of those six gaps, on different dates. Without gaps they're estimated at 0.95. With
   them, 54 of 300 such files gave less than 0.7, and the worst 0.05. With three gaps each, 3 did.
   README.md's "about 0.89" is the average link before it's shrunk, and "a little smaller" doesn't
   prepare a user for this. Should close links be judged on the dates that both holdings have?
2. **So can a holiday on the first date.** In such a file, blank just one twin's first cell. It's a
   late start with fewer than 100 returns, so 0.95 becomes 0.21, and the list no longer sells the twins
   down. The report only calls its estimates "rougher". A blank on the second date gives 0.93.
3. **A misspelled `max` column is ignored without a word.** Add a column `maximum`, `max %` or
   `max_weight` to the example, with 10 in each row. Long Treasuries is bought up to 16.50%. Should
   unknown columns be refused, or named?
4. **A holding that has stopped reporting flatters the test.** Blank Chip Maker's last nine returns, and
   use `--fill-gaps --test-from 2026-04-01`. It's judged on no real return, and the untraded portfolio's
   "Actual volatility" reads 8.94% instead of 14.18%. The test's section doesn't say so. Rows that are
   blank but for a future date are filled too, and a test on those alone reads 0.01%.
5. **The test trades on two returns and a gap,** which is NOTES.md's second question. Start Chip Maker on
   2024-10-31 with 0.0100, 0.0101 and a blank. The traded portfolio's forecast is 4.07%, and its actual
   volatility 21.64%.
6. **A limit can give a much better list than no limit.** In 44 of the 2,500 portfolios, `--max-sales`
   ended over 10 points closer, as in 39 against 76. In 41 of them a locked holding had a target, which
   the report does warn of.
7. **Fourteen missing months pass as evenly spaced.** Delete lines 30 to 43 of the example's returns.
   It reads "about 10 a year", so every yearly risk is about 7% too low.
