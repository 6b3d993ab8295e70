# Notes

## Open questions about the spec
- **Does the balanced list stand when today's distance is "-"?** There's no gain to take nine tenths of
  then, so it stands only if it ends within a point of the closest list that's found.
- **Should it stand under limits that it keeps, if the closer list breaks them?** It doesn't. The closer
  one is the list for no limits, so there's a search within the limits, as for any list that breaks them.

## Rules that must always hold
1. Every trade is a whole number of lots, and never sells more than we hold.
2. The cash adds up to the cent, fees included, and we never spend cash that we don't have.
3. A locked holding is never bought or sold.
4. The holdings' contributions to risk add up to the total risk.
5. Trades are proposed only if, once rounded to lots, they bring us closer to our targets.
6. The test on later data chooses its trades without seeing any of the returns that it's judged on.
7. Holdings that move almost as one keep that link, within the limits in README.md. So does a holding
   with at least 100 returns keep its close links to older holdings.
8. However the histories start, no mix of holdings that vary looks riskless.
9. A hedge that's left alone gives the same trades as locking it with a blank target.
10. Proposed trades always leave the holdings with targets carrying a risk above zero.
11. No purchase leaves a holding above its maximum weight, with fees counted.
12. Sales never add up to more than the limit.
13. Limits that the trades would keep anyway don't change them, except that a maximum that doesn't
    bind, beside others that do, may still change where the search ends.
14. Filling gaps never changes a return that's in the file.
15. A file without gaps gives the same output with `--fill-gaps` as without.
16. A holding whose returns never vary still doesn't once it's filled.
17. A column of returns that isn't held never changes the output, so long as the file is valid CSV.
18. Without limits, no list ends further from the targets than the balanced list (README.md) does, and
    the same hedges are marked.

## Other rules
- A locked holding's target counts toward the balance unless it's blank, and may then leave no trades
  that help.
- Any gain of at least 0.01 points is proposed. It isn't weighed against the fees, or against taxes.
- Fractional units and short positions are refused, and all prices and returns are taken to be in one
  currency.
- Amounts and fees round to the nearest cent, with halves going up. Holdings are valued the same way,
  so with prices finer than a cent, the total value may move by a cent a holding beyond the fees.
- An odd lot is never sold, even for a target of 0.
- Cash is invested along with the trades, apart from what rounding leaves. If no trades improve the
  balance, it stays as cash.
- Of two lists of trades within 0.01 points of each other, the one that goes less far is preferred.
- A holding whose returns never vary isn't traded, and its target is ignored. A volatility below a
  billionth counts as none, and so does one below a billionth of the holding's mean return.
- Hedges that put the targets out of reach are tried again, the weakest first: by halves, then one at a
  time, and in every combination once there are five or fewer. Above 64 holdings, that stops after four
  tries that miss. Locking only some of the hedges by hand can, rarely, change which others are left.
- While more than ten hedges are left, some are balanced only if the trades, in whole lots, then come
  as close to the targets, theirs included, as the trades that leave every hedge do.
- If the balanced weights give no trades, every free holding whose contribution today is negative is
  tried as a hedge too, before any search. They're left if that gains at least a point, with their
  targets counted, but not those of the hedges that were left already. Coming from a distance of "-" to
  any other is enough. They're marked like any other hedge, with the line "No mix was found that meets
  the targets, even without lots", though one may exist.
- If every holding with a target is a hedge that can't carry its share, all are marked, and nothing is
  traded.
- Limits don't change the targets, the distance or the choice of hedges.
- Of the lists that come closer, one that sells every tradable holding down to its maximum is preferred,
  however little it gains. Failing that, only the distance counts, and holdings may stay over.
- If no list sells everything down, and the list for no limits keeps the limits, that list stands
  unless it gains less than nine tenths of what the search does.
- With both kinds of limit, the list for the maximums alone is proposed if it keeps the limit on sales.
  Next comes the list for the limit on sales alone, if it keeps the maximums and leaves nothing tradable
  over.
- When a search finds the trades, with limits or without, the cash that's left can't pay for one more
  lot, or the smallest trade, of any holding with a target above 0 that has room for it. So what a
  coarse lot leaves over goes into finer ones, even if keeping it would be closer.
- If all a holding's whole lots are worth less than the smallest trade, it counts like an odd lot, so
  that the others are still sold down.
- In a search, a holding with a target of 0 is never bought, but some may be kept if that's closer.
- The report shows weights and limits to two places, but compares them unrounded. So a holding can be
  "at 25.00%, above its maximum of 25.00%".
- The report's Target column is a share of the total risk, so it shrinks by whatever the holdings
  without a target carry.
- Rows of returns may come in any order. A repeated date is refused. The dates are in the first column,
  whatever it's called, so a later one with the same heading doesn't count as a repeat.
- A gap is a blank after a holding's first return, even on the last date. Without `--fill-gaps`, the
  earliest is refused. With it, each counts as the plain mean of the holding's returns, and the first
  holding in the holdings file with gaps in more than a tenth of its rows is refused.
- A filled gap counts wherever returns are counted, as in "has only the last 20 returns" and the three
  that the test needs to trade a holding. A row stays even if every holding has a gap in it.
- The limit of a tenth is only applied to the whole history. So the test may trade a holding whose gaps
  crowd into its earlier periods, where it can look much too calm.
- The links of rule 7 are those of the returns once they're filled.
- If any gap was filled, the Estimate section ends with how many, and with the holding that had the
  most, the first in the holdings file on a tie. The counts have commas, like the report's others.
- A holding's closest link starts to count half a standard error above 0.7, and counts in full from
  0.87. If the file is shrunk by 5% or less, nothing needs sparing. Otherwise the report says how many
  holdings are shrunk less.
- For close links, a history is whole if no holding that varies starts before it.
- A holding that starts late is taken to have followed the older ones before then, as closely as it
  has since. Its volatility comes from its own returns.
- Its peers are chosen on its last 250 returns, or its last 100 if it has fewer, and fitted on all of
  them. Of holdings that start together, the calmer counts as older, and of peers that tie, the older
  is taken. The files' order matters only between holdings that start together and are exact twins or
  mirror images, at least over those last returns.
- With fewer than 20 returns, and fewer than half of the longest history's, what the market doesn't
  explain of a holding counts toward its correlations only in proportion.
- With fewer than 100 returns, an exact copy or mirror image of the market is still estimated
  cautiously, and the rest of its risk is related to nothing.
- Yearly figures use the number of periods a year that the dates imply.
- Only the columns that are held decide where the first history starts. Uneven dates are refused with
  the longest stretch and the shortest, the earliest of each on a tie.
- The test needs three periods on each side of its start. With fewer it's skipped, or refused if
  `--test-from` was given for a report. `--csv` prints no test, so it takes any date.
- `--test-from` can change the last digits of `--csv covariance`, since the estimate is built on the
  test's. It can also change the order of such twins, and so which is followed. For the same options,
  the CSV and the report come from exactly the same estimate.
- In the test, cash earns nothing. A holding with fewer than three earlier returns isn't traded, adds
  nothing to the forecast, and earns nothing until its history starts.
- If a hedge cancels so nearly in the test that only rounding is left, the actual risk counts as 0,
  and no actual distance is shown.
- To keep the arithmetic in range, these are refused: a portfolio, a lot or an amount above ten
  trillion; a price outside 0.0001 to a billion, or with more than six places; a target other than 0
  outside a millionth to a billion; a return outside -1 to a million; and a fee above 50%.
