== Estimate ==
4 holdings, and 120 periods from 2017-01-31 to 2026-12-31, about 12 a year.
Correlations are shrunk 3.87% of the way toward 0.00, to allow for chance.

== Largest bets ==
Led by        Holdings  Weight  Share of risk
Family Stake         2  66.39%        101.10%
Property             1   9.02%          2.70%
Bonds                1  24.59%         -3.81%
A bet is a holding, and those whose correlation with it is 0.5 or more.

== Risk now ==
Holding                       Value   Weight  Risk a year    Share  Target
Family Stake (locked)  4,000,000.00   65.57%    1,063,979  100.54%       -
Property                 550,000.00    9.02%       28,600    2.70%   1.63%
Shares                    50,000.00    0.82%        5,922    0.56%   1.63%
Bonds (hedge)          1,500,000.00   24.59%      -40,272   -3.81%       -
Cash                           0.00    0.00%
Total                  6,100,000.00  100.00%    1,058,228  100.00%
Volatility: 17.35% a year. Distance from the targets: 46.45 points.
These holdings diversify as well as 1.3 independent bets would.

== Trades ==
Trade  Holding   Lots  Quantity   Price      Amount   Fee
Sell   Property     3     1,500  100.00  150,000.00  0.00
Buy    Shares       3     1,500  100.00  150,000.00  0.00

Cash before         0.00
+ Sales       150,000.00
- Purchases   150,000.00
- Fees              0.00
= Cash after        0.00
No mix was found that meets the targets, even without lots. Holdings that hedge what can't be sold are left as they are, unless balancing them was found to help.

== Risk after the trades ==
Holding                       Value   Weight  Risk a year    Share  Target
Family Stake (locked)  4,000,000.00   65.57%    1,064,461   99.63%       -
Shares                   200,000.00    3.28%       24,111    2.26%   2.08%
Property                 400,000.00    6.56%       20,295    1.90%   2.08%
Bonds (hedge)          1,500,000.00   24.59%      -40,419   -3.78%       -
Cash                           0.00    0.00%
Total                  6,100,000.00  100.00%    1,068,448  100.00%
Volatility: 17.52% a year. Distance from the targets: 6.08 points.
These holdings diversify as well as 1.3 independent bets would.

== Test on later data ==
Today's portfolio is traded as the 90 periods from 2017-01-31 to 2024-06-30 suggest,
and then held through the 30 periods from 2024-07-31 to 2026-12-31.
                                     Unchanged        Traded
Forecast volatility a year              17.06%        17.19%
Actual volatility a year                12.63%        12.69%
Actual distance from the targets  58.73 points  33.57 points
Return, after fees                     -44.98%       -45.49%
Worst fall                              44.98%        45.49%
