== Estimate ==
4 holdings, and 24 periods from 2025-01-31 to 2026-12-31, about 12 a year.
Correlations are shrunk 100.00% of the way toward 0.14, to allow for chance.
Deposit has returns that never vary, so it's left out of the balance.
Savings has returns that never vary, so it's left out of the balance.
Gaps filled with average returns: 3, the most in Savings (2).

== Largest bets ==
Led by  Holdings  Weight  Share of risk
Shares         1  60.00%         96.24%
Bonds          1  20.00%          3.76%
A bet is a holding, and those whose correlation with it is 0.5 or more.

== Risk now ==
Holding         Value   Weight  Risk a year    Share  Target
Shares     600,000.00   60.00%       85,215   96.24%  50.00%
Bonds      200,000.00   20.00%        3,329    3.76%  50.00%
Deposit    100,000.00   10.00%            0    0.00%       -
Savings    100,000.00   10.00%            0    0.00%       -
Cash             0.00    0.00%
Total    1,000,000.00  100.00%       88,544  100.00%
Volatility: 8.85% a year. Distance from the targets: 65.39 points.
These holdings diversify as well as 1.2 independent bets would.

== Trades ==
Trade  Holding  Lots  Quantity   Price      Amount   Fee
Sell   Shares      7     3,500  100.00  350,000.00  0.00
Buy    Bonds       7     3,500  100.00  350,000.00  0.00

Cash before         0.00
+ Sales       350,000.00
- Purchases   350,000.00
- Fees              0.00
= Cash after        0.00

== Risk after the trades ==
Holding         Value   Weight  Risk a year    Share  Target
Shares     250,000.00   25.00%       27,597   52.55%  50.00%
Bonds      550,000.00   55.00%       24,922   47.45%  50.00%
Deposit    100,000.00   10.00%            0    0.00%       -
Savings    100,000.00   10.00%            0    0.00%       -
Cash             0.00    0.00%
Total    1,000,000.00  100.00%       52,519  100.00%
Volatility: 5.25% a year. Distance from the targets: 3.60 points.
These holdings diversify as well as 1.8 independent bets would.

== Test on later data ==
Today's portfolio is traded as the 18 periods from 2025-01-31 to 2026-06-30 suggest,
and then held through the 6 periods from 2026-07-31 to 2026-12-31.
                                     Unchanged        Traded
Forecast volatility a year               8.93%         5.63%
Actual volatility a year                 8.75%         4.06%
Actual distance from the targets  69.67 points  42.79 points
Return, after fees                       5.26%         4.24%
Worst fall                               0.89%         0.36%
Not traded, for lack of any risk to measure before the test: 2 holdings.
