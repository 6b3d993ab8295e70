# Portfolio Risk Balancer

A family's hundreds of investments may amount to one large bet without anyone noticing. This command is
for the office that looks after them. You give it your holdings, their past returns and the share of the
risk that you want each to carry. It shows where the risk comes from today, proposes whole-lot trades
toward your targets, and tests that advice on later data. It reads two files and writes none.

## Run the example

From the top of the project, build the command and run it on a made-up family's twelve holdings.

    stet build -o tmp/balancer
    tmp/balancer example/holdings.csv example/returns.csv --cash 25000 --fee 9.95 --fee-percent 0.05

That prints [example/report.txt](example/report.txt). Five of the holdings turn out to be one bet that
carries 93% of the risk. Eleven trades then take the portfolio from 47.11 points away from its targets
to 0.65. To run it on your own portfolio, write two files like the example's, as "The files" describes.

The report and this page use these terms.

- *Risk* is the standard deviation of the portfolio's gain. A holding's *contribution* is its covariance
  with the portfolio, divided by that, and its *share* is its part of the total.
- The *distance from the targets* is the root of the summed squares of the differences between shares and
  targets, in percentage *points*. It counts the holdings that have a target and aren't marked as hedges.
- A *hedge* is a holding that lowers the risk. If it can't carry its share, it's left as it is.
- The *balanced list* is the trades toward the weights that would meet the targets if there were no lots.
  If it's poor, or breaks a limit, there's a *search* for another list.
- *Limits* are the maximum weights and the limit on sales that you may set.
- The *test on later data* makes the trades that the earlier returns alone would suggest for today's
  holdings and prices. It holds the result through the later returns, beside the untraded portfolio.

## What you can rely on

Some rules are proved for every input, some are checked each time that the program runs, and the rest
are only tested. The proofs start from the holdings, returns and options as they were read, and end
before anything is printed. They take the estimate and the formulas for risk, distance and growth as
they're written. They're about runs that finish, so they don't rule out an overflow that stops one. And
they don't say that the trades are good: they'd hold if none were proposed, or if a list sold nearly
everything to gain 0.01 points.

### Proved

These hold for every list of trades that the program can propose:
- Each trade is a whole number of lots, and sells no more than is held. Holdings that are locked, or
  whose estimated volatility is 0, are left alone.
- Each amount and fee is right to the nearest cent, with halves going up.
- No trade is worth less than `--min-trade`, 20 fixed fees or a cent.
- The cash before, plus sales, less purchases and fees, is exactly the cash after, which is never
  negative.
- "Risk now" is worked out from what you hold, and "Risk after the trades" from exactly what the
  trades leave.
- Without limits, locking all the hedges that are left, with blank targets, gives the same trades
  and risks. With limits, that's only tested.

These hold when you set no limits:
- No list ends further from the targets than the balanced list, and the same hedges are left.
- A balanced list that ends within a point of the targets is the one that's proposed.

These hold for the limits on weights and sales:
- They don't change which hedges are left, or the targets.
- If the list for no limits keeps them, and leaves nothing over but odd lots and what can't be traded,
  it's the one that's proposed.
- Adding `--max-sales` to maximum weights doesn't change trades that keep it anyway.

These hold for the test on later data:
- No return from its starting date on can change its estimates, its trades or its forecasts, even if
  gaps are filled. It does use today's holdings and prices, and all the file's dates to turn a forecast
  into a yearly figure.
- Its trades are chosen in the same way as the real ones, and within the same limits, from the earlier
  periods alone. Those may have too many gaps to be accepted as a file of their own.
- "Traded" forecasts and holds exactly what those trades leave, and "Unchanged" what you have now.

These hold for gaps in the returns:
- Filling keeps every row and its date, and never changes a return that's in the file.
- If a holding's returns are all the same, nothing but that same return is filled in.
- If a file is accepted both with `--fill-gaps` and without, the same dates and returns are read.

The check on the dates' spacing refuses exactly the histories that break its rule (see "The files"), and
every history that's read has passed it. The dates in its message are only tested.

### Checked on every run

It's proved that these checks can't be skipped.
- The search itself isn't proved. Its list keeps the rules above on lots, holdings left alone, the
  smallest trade and not overspending because it's checked against them.
- Trades are proposed only if the distance from the targets, worked out from the rounded holdings, is
  at least 0.01 points less than it was, and the risk that the holdings with targets carry is above 0.
  Both leave out the hedges that are marked.
- No purchase leaves a holding above its maximum weight, with fees counted, and sales add up to no
  more than their limit. Both are compared exactly.
- Contributions add up to their total risk, within one part in a billion.
- No mix of holdings that vary looks riskless. Shrinkage should leave a part of each holding's variance
  that nothing can hedge, and a mix has to keep at least half of that. The part is proved to be above 0,
  but may be tiny. Up to 200 holdings, every mix is checked. Above that, the holdings before and after
  the trades are, but other mixes in `--csv covariance` aren't.

A list that comes no closer just isn't proposed. If the search or an estimate failed any other check,
that would be a bug, and the program would stop with code 101 and print no report.

### Only tested

These held in the cases that the tests try, but they aren't proved.
- The checks above pass, and no mix looks riskless above 200 holdings. The tests use twins, mirror
  images, sums and holdings that stand still, with histories that start anywhere.
- Good trades are found, and the balanced list stands when it's nearly as good as the search's.
- Only the hedges that have to be are left alone, and one that can only just carry its share is left
  when there would be no trades otherwise.
- No amount that's accepted overflows.
- A search sells holdings down when it can, leaves no spare cash and gets most of the best gain.
- The matrix kernels, the covariance estimate, the solver, and the formulas for risk, distance and
  growth agree with plain versions. So do the fast ways to read, round, find bets and write tables.
- Close links and holdings that start late keep the bounds under "The estimate", on made-up markets.
- Gaps are found, counted, kept to a tenth and filled with the mean. A file without gaps prints the same
  with `--fill-gaps`.
- A holding that never varies, or varies too little to count, gets a volatility of 0, with or without
  gaps.
- The files are read and the results are printed correctly, and columns that aren't used change nothing.

test/large.py also audits the built program's output for a thousand holdings, with and without limits
and gaps, by arithmetic of its own.

## Limitations

These are the ways in which a report can mislead you, and the things that the program doesn't do.

### In the files

- **Prices in place of returns aren't noticed.** A column of prices is read as huge returns, and its
  holding may be nearly all sold. The report's figures then look absurd, but `--csv trades` shows none.
- **A hole in the dates can pass as even spacing.** A file that lacks fourteen months in a row, of 96, is
  accepted. It seems to have about ten periods a year, so the yearly figures read too low.
- Fractional units and short positions are refused, and all prices and returns are taken to be in one
  currency.
- To keep the arithmetic in range, these are refused: a portfolio, a lot or an amount above ten
  trillion; a price outside 0.0001 to a billion, or with more than six places; a target other than 0
  outside a millionth to a billion; a return outside -1 to a million; and a fee above 50%.

### In the estimate

- **Gaps can hide twins,** which are holdings that move as one. Among 20 unrelated holdings with 60
  returns, twins with six filled gaps each get a correlation below 0.7 about a fifth of the time, where
  it would be 0.95 without the gaps.
- **A blank on the first date can hide twins too.** It's a late start and not a gap, and a holding that
  starts late with fewer than 100 returns is estimated cautiously. The report only calls it "rougher".
- Filling gaps makes a holding look calmer. With a tenth of its rows filled, its volatility is about 5%
  too low, and a gap that hides a large move costs more.
- The bounds for holdings that start late can't be certain, since 100 returns can be unlucky. About once
  in 10,000 times, even their own correlation misses a true 0.9 by more than 0.1.
- **The count of independent bets can exceed the count of holdings.** It measures how much of the
  holdings' own risk cancels out. It's the sum of the risks that they'd each have alone, divided by the
  portfolio's risk, and then squared. Ten unrelated holdings of equal risk get 10, but two that mirror
  each other can get about 100. It doesn't say that the risk is shared evenly, so read the shares too.

### In the trades

- Any gain of at least 0.01 points is proposed, and it isn't weighed against the fees or against taxes.
  So compare the distance before and after with what's sold.
- A search may miss a better list. "How close a search comes" has the measurements.
- **A target of 0 may sell only part of a very calm holding,** even without limits. The holding carries
  so little risk that selling the rest comes no closer.
- **A new maximum may sell nothing** if the portfolio is balanced already, since trades are proposed only
  if they come closer to the targets. The report names the holdings that stay over.
- **If a locked holding has a target, the trades may raise the total risk** to shrink that holding's
  share. Leave its target blank to balance the others around it.
- Among many hedges, a few more may be left alone than have to be.

### In the test on later data

- **A holding that has stopped reporting flatters the test.** With `--fill-gaps`, its last blanks become
  its average return, so it seems to have no risk then. The test's section doesn't say so.
- Only a holding's whole history has to keep its gaps to a tenth. So the test may trade one whose gaps
  crowd into its earlier periods, where it can look much too calm.
- The test starts from today's values, which are larger for whatever rose during it, and that can flatter
  its returns.

## The files

**Holdings** is a CSV file with these six columns, in any order, and perhaps a column `max`.

    name,quantity,price,lot,target,locked
    Family Software,20000,41.20,1,,yes
    Chip Maker,4200,188.45,100,4,no

`lot` is the number of units that trade together. `target` is the share of risk that you want. Targets
are relative, so a 1 for each asks for equal risk, and a 0 asks for the holding to be sold. A locked
holding is never traded. If you leave its target blank, it carries what it carries, and the others
divide the rest. If you give it a target, that counts toward the balance, and may leave no trades that
help. `max` is the holding's maximum weight as a percentage, or blank.

Other columns are ignored, even if they repeat. But if there's no column `max`, a heading with "max" in
it, in any letter case, is taken for a misspelling and refused. To keep one such as `max drawdown`, add
a blank `max`.

**Returns** is a CSV file with a row for each day, week or month, and a column for each holding.

    date,Family Software,Chip Maker
    2026-09-30,0.0124,
    2026-10-31,-0.031,-0.0407
    2026-11-30,0.052,0.0113
    2026-12-31,0.008,0.0671

A return is a fraction, so 0.0124 is 1.24%. A column may be blank until its holding's history starts,
and needs at least three returns. A later blank is a *gap*, and is refused without `--fill-gaps`.
Columns for things that aren't held are ignored too. In either file, a column that's used can't repeat.

The dates have to be evenly spaced, since the yearly figures count every row as one period. From the
first history's start, the days are counted from each date to the tenth after it, and the file is
refused if the longest count is more than 2.5 times the shortest. Fewer than twelve rows always pass.

With `--fill-gaps`, each gap counts as the plain mean of the returns that its holding does have, and its
row stays. Gaps may be at most a tenth of a holding's rows, from its first return to the last date, so 2
in 20 pass and 2 in 19 don't. The Estimate section ends with how many were filled.

## Options

| Option | Meaning |
|-|-|
| `--cash AMOUNT` | Cash that's free to invest |
| `--fee AMOUNT`, `--fee-percent PERCENT` | The fees for each trade, which pays both |
| `--min-trade AMOUNT` | Skip smaller trades. Those below 20 fixed fees are always skipped |
| `--max-weight PERCENT` | The maximum weight of each holding that has no `max` of its own |
| `--max-sales PERCENT` | The most that may be sold, before fees, as a part of today's total with its cash |
| `--fill-gaps` | Count a blank after a holding's first return as its average return |
| `--test-from DATE` | Where the test on later data starts. By default it takes the last quarter of the periods |
| `--csv trades`, `--csv covariance` | Print only the trades, or the covariance matrix, as CSV |

The exit code is 0 for a report, even one with no trades, 2 for a mistake in the input, and 3 if the
output couldn't be written.

## The trades

The balanced list can be poor beside a large locked stake, a deposit that barely varies or a holding
that's only sold whole.

- If it ends within a point of the targets, or removes nine tenths of the distance, it's proposed.
- Otherwise there's a search. The balanced list still stands if it ends within a point of the closest
  list that's found, or gains nine tenths as much. If not, the closer one is proposed.
- The search leaves the same hedges alone, and doesn't sell into cash, apart from rounding. The test on
  later data chooses in the same way.

### Limits on weights and sales

Each limit is a percentage from 0 to 100, with up to four places. A *weight* is a holding's value over
the total after the trades and their fees, cash included.

- No purchase leaves a holding above its maximum, and sales stay within their limit. So
  `--max-sales 0` only invests the cash.
- If the list for no limits keeps them, and leaves nothing tradable over, it's proposed as it is,
  even if it's empty.
- Otherwise there's a search. It prefers a list that sells every tradable holding down to its maximum,
  as far as odd lots allow, so long as that comes closer to the targets. Failing that, holdings may
  stay over. Locked holdings, marked hedges and holdings that never vary are never traded.
- What one holding can't take goes to the others. Apart from rounding, cash is left only when every
  tradable holding with a target above 0 is full.

The targets, the distance and the hedges are as without limits, and the test on later data and
`--csv trades` keep the same ones. The risk tables show each maximum, and the Trades section ends with
the sales and with each holding that stays over.

### Hedges that are left as they are

A holding that hedges what can't be sold may lower the risk even with all the free money in it, so it
can never carry its share. It's left as it is, and marked "(hedge)". The trades and the figures are
those that locking it with a blank target would give. A weaker hedge that can carry its share is still
balanced. The test on later data picks its own hedges, from its earlier returns.

A hedge that can only just carry its share can leave no trades that help. So if the balanced list is
empty, every free holding whose contribution today is negative is left and marked too, provided that the
trades then gain at least a point with those holdings' targets counted. That comes before any search.

If the holdings with targets still carry a negative risk together, their targets and the distance read
"-". Trades may start from there, but never end there.

### How close a search comes

The first table is for made-up portfolios with no fees, and with lots of 1 to 500 units
(src/tighter.tests). Each was run with no limits, with seven limits on sales and with up to three
maximum weights, and each list was compared with every other that would have been allowed in its place.
The last column is the least part of another's gain that any list got, among those that ended over a
point further.

| Beside | Other holdings | Portfolios | Every list within a point | The worst |
|-|-|-:|-:|-:|
| A stake of 17% to 88% | 4 to 12 | 200 | 199 | 96% |
| | 13 to 100 | 400 | 392 | 90% |
| | 101 to 300 | 100 | 98 | 88% |
| A deposit whose rate changed once | 4 to 12 | 100 | 100 | - |
| | 13 to 100 | 200 | 198 | 84% |
| | 101 to 300 | 100 | 99 | 92% |
| A building of 13% to 47% | 4 to 12 | 200 | 187 | 92% |
| | 13 to 100 | 400 | 347 | 85% |
| | 101 to 300 | 100 | 86 | 92% |

The second table shows how much of the best gain the search got on made-up markets, with hedges, locks,
cash and either or both limits, and no fees. It counts the portfolios that needed a search and had
something to gain, and lets the search fall 0.01 points short. With fine lots, "the best" is what a far
slower search found from random starts (src/plain_search.tests).

| Lots | Holdings | Portfolios | On average | The worst |
|-|-|-:|-:|-:|
| Fine | 3 to 20 | 1,315 | 100.0% | 93% |
| Fine | 50 to 200 | 60 | 100.0% | 99% |
| Fine | 1,000 | 3 | 100.0% | 100% |
| Few enough to try every list | 3 to 5 | 1,269 | 100.0% | 92% |

## The estimate

Correlations are steadied against chance, by shrinking them toward their average. The bounds below say
what that keeps, and they're about the returns once any gaps are filled.

The test on later data makes the same estimate from its earlier returns alone, so there it's the returns
before its start that count. To choose its trades, it also fills the earlier gaps with the mean of the
earlier returns alone. Its figures can therefore differ from those for a file with the averages typed
in.

### Close links

A *link* is the correlation of two holdings' own returns, before any steadying.

| Link | Estimate |
|-|-|
| 0.9 or more, or -0.9 or less, in two whole histories of 36 returns or more | Within 0.1 of the link |
| On fewer than 36 returns, or fewer than 100 if either holding starts late | Cautious, since such a link doesn't count as close |
| Neither holding has a link beyond 0.7, either way | Within 0.02 of what shrinking all pairs alike gives, and exactly that if the file has no such link |

In between, a holding is steadied less the closer its closest link is. That goes for all its
correlations, and not only that link.

### Holdings that start late

Take a full file in which the way that holdings move together doesn't change over time, and blank the
start of some columns. These bounds compare the estimate with the one on the full file.

| Returns left | What's kept |
|-|-|
| 100 or more | A correlation that was 0.9 or more, or -0.9 or less, stays within 0.1 of what it was |
| 250 or more | Also, those holdings' correlations with their own sector stay within 0.05 of what they were, on average over many such files. So do their correlations with the other holdings |
| Fewer than 100 | The estimate is cautious, and may miss a close link. Three lucky returns don't make a hedge |

These bounds need one holding that varies to keep its whole history.

## Speed

slow/load.py timed these reports on four cores with AVX-512. Each has ten years of daily returns, and a
tenth of its holdings start late.

| Holdings | Search | Time | Memory |
|-:|-|-:|-:|
| 1,000 | None | 0.05 s | 45 MB |
| 1,000 | Within both kinds of limit | 0.2 s | 45 MB |
| 4,000 | Without limits | 1.3 s | 160 MB |

The longest searches on a thousand holdings take about a second, and test/searching.py times them. A run
also pays for a search if only its test on later data needs one, or if it has limits and the list for no
limits needs one.

Some files take longer. Close links may add half as much again. If nearly all the histories start late,
or most rows have gaps, a run can take two or three times the time and the memory. Returns that come
through a pipe, or have commas inside quoted cells, are read more slowly.

## For programmers

The program is written in Stet. These two commands prove its claims and run its tests, and a change has
to pass both. NOTES.md has the rules that must always hold, and the finer ones that this page leaves
out.

    stet prove --thorough
    stet test --thorough --scripts

A run starts in src/main.stet, which reads the inputs. analysis.stet then makes the test, the estimate
and the trades, in that order, and report.stet lays them out.

1. **Reading.** holdings_file.stet reads the holdings. history_file.stet reads the returns quickly, and
   leaves anything unusual to history_csv.stet. Either's periods then go through history_checks.stet and
   gaps.stet.
2. **The estimate** starts in covariance.stet. Correlations come from a SIMD matrix product. They're
   shrunk by as much as chance would explain, so a short history works even with fewer periods than
   holdings. A holding with a close link is shrunk by as little as 5%, and keeps its own part in the
   market. Before it starts, a late holding is taken to follow the market. With 100 returns or more, it
   also follows up to 20 *peers*, the older holdings that best explain it, and the shrinkage is chosen as
   if such histories were whole.
3. **Choosing a list** starts in choosing.stet, and margins.stet says when one list beats another.
4. **The balanced list** is made in balancing.stet. Its weights come from Newton's method (solver.stet),
   with a SIMD Cholesky factoring at each step. For a large portfolio that works within a few dozen
   directions, and factors the whole matrix only if those aren't enough. The weights, and nine steps on
   the way to them, are rounded to lots that the cash can pay for (rounding.stet), and the closest wins.
5. **The search** starts in search.stet. A gradient method (descent.stet) works on the distance itself,
   within any limits and from many starts, and its best ends are rounded to lots (fitting.stet). If
   rounding loses much, second_look.stet tries tighter limits too, and settles the coarsest lots first.
6. **The test on later data** is in backtest.stet. Unless gaps were filled, the full estimate is built on
   its matrix.

A module's tests are beside it. main.tests and the command_*.tests run the whole command, and the
plain_*.tests hold the slow, plain versions that the fast code is compared with. Those and the spec
functions repeat some of the code on purpose, so don't merge them with it.
