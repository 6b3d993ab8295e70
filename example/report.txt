== Estimate ==
12 holdings, and 96 periods from 2019-01-31 to 2026-12-31, about 12 a year.
Correlations are shrunk 13.93% of the way toward 0.23, to allow for chance.
Cloud Fund has only the last 72 returns, so its estimates are rougher.

== Largest bets ==
Led by           Holdings  Weight  Share of risk
Chip Maker              5  69.53%         93.20%
Bank Shares             2   8.42%          3.83%
Corporate Bonds         2  13.97%          2.39%
Energy Fund             1   2.58%          0.37%
Utilities               1   2.57%          0.27%
A bet is a holding, and those whose correlation with it is 0.5 or more.

== Risk now ==
Holding                          Value   Weight  Risk a year    Share  Target
Chip Maker                  791,490.00   15.73%      173,925   25.02%   3.12%
Family Software (locked)    824,000.00   16.38%      152,273   21.90%       -
Cloud Fund                  657,900.00   13.08%      122,559   17.63%   3.12%
Growth Fund                 774,585.00   15.40%      117,860   16.95%   6.25%
Online Retail               449,820.00    8.94%       81,281   11.69%   3.12%
Bank Shares                 193,200.00    3.84%       13,660    1.96%   7.81%
Health Fund                 230,448.00    4.58%       12,965    1.86%   9.37%
Corporate Bonds             428,600.00    8.52%       10,643    1.53%   7.81%
Long Treasuries             274,110.00    5.45%        5,978    0.86%  12.50%
Energy Fund                 129,870.00    2.58%        2,557    0.37%   6.25%
Utilities                   129,500.00    2.57%        1,886    0.27%   9.37%
Gold                        121,950.00    2.42%         -384   -0.06%   9.37%
Cash                         25,000.00    0.50%
Total                     5,030,473.00  100.00%      695,203  100.00%
Volatility: 13.82% a year. Distance from the targets: 47.04 points.
These holdings diversify as well as 1.9 independent bets would.

== Trades ==
Trade  Holding            Lots  Quantity    Price      Amount     Fee
Sell   Chip Maker           38     3,800   188.45  716,110.00  368.01
Sell   Cloud Fund          796     7,960    73.10  581,876.00  300.89
Sell   Online Retail        26     2,600   142.80  371,280.00  195.59
Sell   Growth Fund      10,896    10,896  55.3275  602,848.44  311.37
Buy    Bank Shares          20     2,000    38.64   77,280.00   48.59
Buy    Health Fund         203     2,030    96.02  194,920.60  107.41
Buy    Utilities            70     7,000    64.75  453,250.00  236.58
Buy    Long Treasuries     586     5,860    91.37  535,428.20  277.66
Buy    Corporate Bonds     258     2,580   107.15  276,447.00  148.17
Buy    Gold                511     2,555   243.90  623,164.50  321.53
Buy    Energy Fund         155     1,550    86.58  134,199.00   77.05

Cash before      25,000.00
+ Sales       2,272,114.44
- Purchases   2,294,689.30
- Fees            2,392.85
= Cash after         32.29
Trades worth less than 199.00 weren't considered.

== Risk after the trades ==
Holding                          Value   Weight  Risk a year    Share  Target
Family Software (locked)    824,000.00   16.39%      132,956   34.77%       -
Long Treasuries             809,538.20   16.10%       39,626   10.36%  10.44%
Health Fund                 425,368.60    8.46%       29,794    7.79%   7.83%
Utilities                   582,750.00   11.59%       29,723    7.77%   7.83%
Gold                        745,114.50   14.82%       29,683    7.76%   7.83%
Corporate Bonds             705,047.00   14.02%       24,829    6.49%   6.52%
Bank Shares                 270,480.00    5.38%       24,733    6.47%   6.52%
Growth Fund                 171,736.56    3.42%       19,958    5.22%   5.22%
Energy Fund                 264,069.00    5.25%       19,802    5.18%   5.22%
Chip Maker                   75,380.00    1.50%       11,350    2.97%   2.61%
Cloud Fund                   76,024.00    1.51%        9,979    2.61%   2.61%
Online Retail                78,540.00    1.56%        9,926    2.60%   2.61%
Cash                             32.29    0.00%
Total                     5,028,080.15  100.00%      382,360  100.00%
Volatility: 7.60% a year. Distance from the targets: 0.59 points.
These holdings diversify as well as 3.8 independent bets would.

== Test on later data ==
Today's portfolio is traded as the 72 periods from 2019-01-31 to 2024-12-31 suggest,
and then held through the 24 periods from 2025-01-31 to 2026-12-31.
                                     Unchanged        Traded
Forecast volatility a year              14.50%         8.20%
Actual volatility a year                12.38%         5.65%
Actual distance from the targets  51.78 points  19.77 points
Return, after fees                      31.03%        24.25%
Worst fall                               9.74%         3.13%
