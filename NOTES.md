# Notes

## Rules that must always hold
1. Every trade is a whole number of lots, and never sells more than we hold.
2. The cash adds up to the cent, fees included, and we never spend cash that we don't have.
3. A locked holding is never bought or sold.
4. The holdings' contributions to risk add up to the total risk.
5. Trades are proposed only if, once rounded to lots, they bring us closer to our targets, and leave the
   holdings with targets carrying a risk above zero.
6. The test on later data chooses its trades without seeing any of the returns that it's judged on.
7. Holdings that move almost as one keep that link, within the bounds in README.md. So does a holding
   with at least 100 returns keep its close links to older holdings. The links are those of the returns
   once any gaps are filled.
8. However the histories start, no mix of holdings that vary looks riskless.
9. A hedge that's left alone gives the same trades as locking it with a blank target.
10. Neither a search nor a limit changes which hedges are left, and without limits, no list ends further
    from the targets than the balanced list does.
11. No purchase leaves a holding above its maximum weight, with fees counted, and sales never add up to
    more than their limit.
12. Limits that the trades would keep anyway don't change them, except that a maximum that doesn't
    bind, beside others that do, may still change where the search ends.
13. `--fill-gaps` changes nothing but the gaps. Every return in the file stays, a holding whose returns
    never vary still doesn't, and a file without gaps gives the same output.
14. A column of returns that isn't held never changes the output, so long as the file is valid CSV. So
    it doesn't decide where the first history starts, either.

## Other rules

### Reading the files
- Rows of returns may come in any order. A repeated date is refused. The dates are in the first column,
  whatever it's called, so a later one with the same heading doesn't count as a repeat.
- Uneven dates are refused with the longest stretch and the shortest, the earliest of each on a tie.
- A blank on the last date is a gap too. A refusal names the earliest gap, or with `--fill-gaps`, the
  first holding in the holdings file that has too many.

### The estimate
- A holding whose returns never vary has its target ignored. A volatility below a billionth counts as
  none, and so does one below a billionth of the holding's mean return.
- A filled gap counts wherever returns are counted, as in "has only the last 20 returns" and the three
  that the test needs to trade a holding. A row stays even if every holding has a gap in it.
- A holding's closest link starts to count half a standard error above 0.7, and counts in full from
  0.87. If the file is shrunk by 5% or less, nothing needs sparing. For close links, a history is whole
  if no holding that varies starts before it.
- A holding that starts late is taken to have followed the older ones as closely as it has since, and
  its volatility comes from its own returns. With fewer than 100 returns, even an exact copy or mirror
  image of the market is estimated cautiously, and the rest of its risk is related to nothing. With fewer
  than 20, and fewer than half of the longest history's, what the market doesn't explain of it counts
  toward its correlations only in proportion.
- A late holding's peers are chosen on its last 250 returns, or its last 100 if it has fewer, and fitted
  on all of them. Of holdings that start together, the calmer counts as older, and of peers that tie, the
  older is taken. The files' order matters only between holdings that start together and are exact twins
  or mirror images, at least over those last returns.
- `--test-from` can change the last digits of `--csv covariance`, since the estimate is built on the
  test's. It can also change the order of such twins, and so which is followed. For the same options,
  the CSV and the report come from exactly the same estimate.

### The trades
- Of two lists within 0.01 points of each other, the one that goes less far is preferred.
- Holdings are valued to the nearest cent, as trades are. So with prices finer than a cent, the total
  value may move by a cent a holding beyond the fees.
- An odd lot is never sold, even for a target of 0. If all a holding's whole lots are worth less than
  the smallest trade, it counts like an odd lot, so that the others are still sold down.
- Cash is invested along with the trades, apart from what rounding leaves. If no trades improve the
  balance, it stays as cash.
- After a search, with limits or without, the cash that's left can't pay for one more lot, or the
  smallest trade, of any holding with a target above 0 that has room for it. So what a coarse lot leaves
  over goes into finer ones, even if keeping it would be closer.
- In a search, a holding with a target of 0 is never bought, but some may be kept if that's closer.
- If today's distance is "-", there's no gain to take nine tenths of. So the balanced list stands only if
  it ends within a point of the closest list that's found.

### Hedges
- Hedges that put the targets out of reach are tried again, the weakest first: by halves, then one at a
  time, and in every combination once there are five or fewer. Above 64 holdings, that stops after four
  tries that miss. Locking only some of the hedges by hand can, rarely, change which others are left.
- While more than ten hedges are left, some are balanced only if the trades, in whole lots, then come
  as close to the targets, theirs included, as the trades that leave every hedge do.
- When every holding with a negative contribution is tried as a hedge, the point that has to be gained
  doesn't count the targets of the hedges that were left already. Coming from a distance of "-" to any
  other is enough. The report then says "No mix was found that meets the targets, even without lots",
  though one may exist.
- If every holding with a target is a hedge that can't carry its share, all are marked, and nothing is
  traded.

### Limits on weights and sales
- If a search replaces the balanced list, the closer list is the list for no limits. So if that breaks a
  limit, there's a search within the limits, even if the balanced list would have kept them.
- If no list that comes closer sells everything down, only the distance counts. The list for no limits
  then stands if it keeps the limits, unless it gains less than nine tenths of what the search does.
- With both kinds of limit, the list for the maximums alone is proposed if it keeps the limit on sales.
  Next comes the list for the limit on sales alone, if it keeps the maximums and leaves nothing tradable
  over.

### The test on later data
- The test needs three periods on each side of its start. With fewer it's skipped, or refused if
  `--test-from` was given for a report. `--csv` prints no test, so it takes any date.
- In the test, cash earns nothing. A holding with fewer than three earlier returns isn't traded, adds
  nothing to the forecast, and earns nothing until its history starts.
- If a hedge cancels so nearly in the test that only rounding is left, the actual risk counts as 0,
  and no actual distance is shown.

### The report
- Yearly figures use the number of periods a year that the dates imply.
- The Estimate section says how many holdings are shrunk less, if any are. After the count of filled
  gaps, it names the holding that had the most, the first in the holdings file on a tie. The counts have
  commas, like the report's others.
- The Target column is a share of the total risk, so it shrinks by whatever the holdings without a
  target carry.
- Weights and limits are shown to two places, but compared unrounded. So a holding can be "at 25.00%,
  above its maximum of 25.00%".
