== Estimate ==
5 holdings, and 60 periods from 2022-01-31 to 2026-12-31, about 12 a year.
Correlations are shrunk 77.32% of the way toward 0.15, to allow for chance.

== Largest bets ==
Led by        Holdings  Weight  Share of risk
Family Stake         1  30.00%         58.71%
Shares               1  20.00%         19.56%
Property             1  15.00%         11.01%
Bonds                1  35.00%         10.72%
A bet is a holding, and those whose correlation with it is 0.5 or more.

== Risk now ==
Holding                       Value   Weight  Risk a year    Share  Target     Max
Family Stake (locked)    300,000.00   30.00%       54,638   58.71%       -  25.00%
Shares                   200,000.00   20.00%       18,204   19.56%  10.32%       -
Property                 150,000.00   15.00%       10,246   11.01%  10.32%       -
Bonds                    350,000.00   35.00%        9,973   10.72%  10.32%  30.00%
Gold                           0.00    0.00%            0    0.00%  10.32%       -
Cash                           0.00    0.00%
Total                  1,000,000.00  100.00%       93,060  100.00%
Volatility: 9.31% a year. Distance from the targets: 33.61 points.
These holdings diversify as well as 2.3 independent bets would.

== Trades ==
Trade  Holding  Lots  Quantity   Price      Amount   Fee
Sell   Shares      1       500  100.00   50,000.00  0.00
Sell   Bonds       1       500  100.00   50,000.00  0.00
Buy    Gold        2     1,000  100.00  100,000.00  0.00

Cash before         0.00
+ Sales       100,000.00
- Purchases   100,000.00
- Fees              0.00
= Cash after        0.00
Sales are 10.00% of the portfolio, and the limit is 12.50%.
Family Stake is at 30.00%, above its maximum of 25.00%.

== Risk after the trades ==
Holding                       Value   Weight  Risk a year    Share  Target     Max
Family Stake (locked)    300,000.00   30.00%       55,815   61.09%       -  25.00%
Shares                   150,000.00   15.00%       11,925   13.05%   9.73%       -
Property                 150,000.00   15.00%       10,363   11.34%   9.73%       -
Bonds                    300,000.00   30.00%        8,162    8.93%   9.73%  30.00%
Gold                     100,000.00   10.00%        5,097    5.58%   9.73%       -
Cash                           0.00    0.00%
Total                  1,000,000.00  100.00%       91,362  100.00%
Volatility: 9.14% a year. Distance from the targets: 14.43 points.
These holdings diversify as well as 2.5 independent bets would.

== Test on later data ==
Today's portfolio is traded as the 45 periods from 2022-01-31 to 2025-09-30 suggest,
and then held through the 15 periods from 2025-10-31 to 2026-12-31.
                                     Unchanged       Traded
Forecast volatility a year               9.64%        9.30%
Actual volatility a year                 8.57%        9.03%
Actual distance from the targets  28.93 points  9.23 points
Return, after fees                       1.86%        4.55%
Worst fall                               9.24%        7.10%
