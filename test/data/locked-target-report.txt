== Estimate ==
4 holdings, and 24 periods from 2025-01-31 to 2026-12-31, about 12 a year.
Correlations are shrunk 72.75% of the way toward 0.03, to allow for chance.

== Largest bets ==
Led by        Holdings  Weight  Share of risk
Shares               1  58.81%         88.84%
Family Stake         1  17.64%          9.50%
Bonds                1  17.64%          1.31%
Gold                 1   5.88%          0.36%
A bet is a holding, and those whose correlation with it is 0.5 or more.

== Risk now ==
Holding                     Value   Weight  Risk a year    Share  Target
Shares                 500,000.00   58.81%       92,467   88.84%  25.00%
Family Stake (locked)  150,000.00   17.64%        9,884    9.50%  25.00%
Bonds                  150,000.00   17.64%        1,360    1.31%  25.00%
Gold                    50,000.00    5.88%          370    0.36%  25.00%
Cash                       200.00    0.02%
Total                  850,200.00  100.00%      104,080  100.00%
Volatility: 12.24% a year. Distance from the targets: 74.06 points.
These holdings diversify as well as 1.8 independent bets would.

== Trades ==
Trade  Holding  Lots  Quantity   Price      Amount    Fee
Sell   Shares      7     3,500  100.00  350,000.00  20.00
Buy    Bonds       5     2,500  100.00  250,000.00  20.00
Buy    Gold        2     1,000  100.00  100,000.00  20.00

Cash before       200.00
+ Sales       350,000.00
- Purchases   350,000.00
- Fees             60.00
= Cash after      140.00
Trades worth less than 400.00 weren't considered.
A locked holding's target counts toward the balance, and can hold other trades back. Leave it blank to balance the others around that holding.

== Risk after the trades ==
Holding                     Value   Weight  Risk a year    Share  Target
Shares                 150,000.00   17.64%       16,610   29.69%  25.00%
Family Stake (locked)  150,000.00   17.64%       14,706   26.28%  25.00%
Bonds                  400,000.00   47.05%       12,353   22.08%  25.00%
Gold                   150,000.00   17.64%       12,281   21.95%  25.00%
Cash                       140.00    0.02%
Total                  850,140.00  100.00%       55,950  100.00%
Volatility: 6.58% a year. Distance from the targets: 6.44 points.
These holdings diversify as well as 3.6 independent bets would.

== Test on later data ==
Today's portfolio is traded as the 12 periods from 2025-01-31 to 2025-12-31 suggest,
and then held through the 12 periods from 2026-01-31 to 2026-12-31.
                                     Unchanged        Traded
Forecast volatility a year              12.55%         7.47%
Actual volatility a year                12.87%         5.73%
Actual distance from the targets  78.56 points  28.38 points
Return, after fees                      11.78%         8.51%
Worst fall                               5.94%         3.29%
