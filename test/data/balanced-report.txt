== Estimate ==
2 holdings, and 4 periods from 2026-09-30 to 2026-12-31, about 12 a year.
Correlations are shrunk 100.00% of the way toward 0.00, to allow for chance.

== Largest bets ==
Led by  Holdings  Weight  Share of risk
Shares         1  27.78%         50.00%
Bonds          1  55.56%         50.00%
A bet is a holding, and those whose correlation with it is 0.5 or more.

== Risk now ==
Holding       Value   Weight  Risk a year    Share  Target
Shares   100,000.00   27.78%        5,636   50.00%  50.00%
Bonds    200,000.00   55.56%        5,636   50.00%  50.00%
Cash      60,000.00   16.67%
Total    360,000.00  100.00%       11,271  100.00%
Volatility: 3.13% a year. Distance from the targets: 0.00 points.
These holdings diversify as well as 2.0 independent bets would.

== Trades ==
None. No trades were found that, in whole lots and after fees, come closer to the targets.

== Test on later data ==
Skipped, since the history is too short to split.
