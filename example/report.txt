== Estimate ==
12 holdings, and 96 periods from 2019-01-31 to 2026-12-31, about 12 a year.
Correlations are shrunk 13.93% of the way toward 0.23, to allow for chance.
They're shrunk less for 5 holdings with a close link.
Cloud Fund has only the last 72 returns, so its estimates are rougher.

== Largest bets ==
Led by           Holdings  Weight  Share of risk
Chip Maker              5  69.53%         93.29%
Bank Shares             2   8.42%          3.80%
Corporate Bonds         2  13.97%          2.33%
Energy Fund             1   2.58%          0.36%
Utilities               1   2.57%          0.27%
A bet is a holding, and those whose correlation with it is 0.5 or more.

== Risk now ==
Holding                          Value   Weight  Risk a year    Share  Target
Chip Maker                  791,490.00   15.73%      175,316   25.08%   3.13%
Family Software (locked)    824,000.00   16.38%      152,498   21.82%       -
Cloud Fund                  657,900.00   13.08%      122,751   17.56%   3.13%
Growth Fund                 774,585.00   15.40%      119,344   17.07%   6.25%
Online Retail               449,820.00    8.94%       82,198   11.76%   3.13%
Bank Shares                 193,200.00    3.84%       13,622    1.95%   7.82%
Health Fund                 230,448.00    4.58%       12,940    1.85%   9.38%
Corporate Bonds             428,600.00    8.52%       10,712    1.53%   7.82%
Long Treasuries             274,110.00    5.45%        5,555    0.79%  12.51%
Energy Fund                 129,870.00    2.58%        2,532    0.36%   6.25%
Utilities                   129,500.00    2.57%        1,878    0.27%   9.38%
Gold                        121,950.00    2.42%         -372   -0.05%   9.38%
Cash                         25,000.00    0.50%
Total                     5,030,473.00  100.00%      698,975  100.00%
Volatility: 13.89% a year. Distance from the targets: 47.11 points.
These holdings diversify as well as 1.9 independent bets would.

== Trades ==
Trade  Holding            Lots  Quantity    Price      Amount     Fee
Sell   Chip Maker           38     3,800   188.45  716,110.00  368.01
Sell   Cloud Fund          795     7,950    73.10  581,145.00  300.52
Sell   Online Retail        26     2,600   142.80  371,280.00  195.59
Sell   Growth Fund      10,929    10,929  55.3275  604,674.25  312.29
Buy    Bank Shares          21     2,100    38.64   81,144.00   50.52
Buy    Health Fund         205     2,050    96.02  196,841.00  108.37
Buy    Utilities            69     6,900    64.75  446,775.00  233.34
Buy    Long Treasuries     606     6,060    91.37  553,702.20  286.80
Buy    Corporate Bonds     241     2,410   107.15  258,231.50  139.07
Buy    Gold                511     2,555   243.90  623,164.50  321.53
Buy    Energy Fund         157     1,570    86.58  135,930.60   77.92

Cash before      25,000.00
+ Sales       2,273,209.25
- Purchases   2,295,788.80
- Fees            2,393.96
= Cash after         26.49
Trades worth less than 199.00 weren't considered.

== Risk after the trades ==
Holding                          Value   Weight  Risk a year    Share  Target
Family Software (locked)    824,000.00   16.39%      132,521   34.65%       -
Long Treasuries             827,812.20   16.46%       39,805   10.41%  10.46%
Health Fund                 427,289.00    8.50%       29,831    7.80%   7.84%
Gold                        745,114.50   14.82%       29,771    7.78%   7.84%
Utilities                   576,275.00   11.46%       29,491    7.71%   7.84%
Corporate Bonds             686,831.50   13.66%       24,864    6.50%   6.54%
Bank Shares                 274,344.00    5.46%       24,813    6.49%   6.54%
Growth Fund                 169,910.75    3.38%       20,008    5.23%   5.23%
Energy Fund                 265,800.60    5.29%       19,828    5.18%   5.23%
Chip Maker                   75,380.00    1.50%       11,470    3.00%   2.61%
Cloud Fund                   76,755.00    1.53%       10,055    2.63%   2.61%
Online Retail                78,540.00    1.56%       10,030    2.62%   2.61%
Cash                             26.49    0.00%
Total                     5,028,079.04  100.00%      382,488  100.00%
Volatility: 7.61% a year. Distance from the targets: 0.65 points.
These holdings diversify as well as 3.8 independent bets would.

== Test on later data ==
Today's portfolio is traded as the 72 periods from 2019-01-31 to 2024-12-31 suggest,
and then held through the 24 periods from 2025-01-31 to 2026-12-31.
                                     Unchanged        Traded
Forecast volatility a year              14.60%         8.20%
Actual volatility a year                12.38%         5.65%
Actual distance from the targets  51.78 points  19.56 points
Return, after fees                      31.03%        24.21%
Worst fall                               9.74%         3.13%
