== Estimate ==
12 holdings, and 96 periods from 2019-01-31 to 2026-12-31, about 12 a year.
Correlations are shrunk 13.26% of the way toward 0.23, to allow for chance.

== Risk now ==
Holding                          Value   Weight  Risk a year    Share  Target
Chip Maker                  791,490.00   15.73%      175,169   25.11%   3.13%
Family Software (locked)    824,000.00   16.38%      151,852   21.77%       -
Cloud Fund                  657,900.00   13.08%      123,347   17.68%   3.13%
Growth Fund                 774,585.00   15.40%      118,647   17.01%   6.26%
Online Retail               449,820.00    8.94%       81,949   11.75%   3.13%
Bank Shares                 193,200.00    3.84%       13,487    1.93%   7.82%
Health Fund                 230,448.00    4.58%       13,075    1.87%   9.39%
Corporate Bonds             428,600.00    8.52%       10,618    1.52%   7.82%
Long Treasuries             274,110.00    5.45%        5,917    0.85%  12.52%
Energy Fund                 129,870.00    2.58%        2,276    0.33%   6.26%
Utilities                   129,500.00    2.57%        1,834    0.26%   9.39%
Gold                        121,950.00    2.42%         -579   -0.08%   9.39%
Cash                         25,000.00    0.50%
Total                     5,030,473.00  100.00%      697,593  100.00%
Volatility: 13.87% a year. Distance from the targets: 47.14 points.

== Trades ==
Trade  Holding            Lots  Quantity    Price      Amount     Fee
Sell   Chip Maker           39     3,900   188.45  734,955.00  377.43
Sell   Cloud Fund          793     7,930    73.10  579,683.00  299.79
Sell   Online Retail        26     2,600   142.80  371,280.00  195.59
Sell   Growth Fund      10,921    10,921  55.3275  604,231.63  312.07
Buy    Bank Shares          20     2,000    38.64   77,280.00   48.59
Buy    Health Fund         201     2,010    96.02  193,000.20  106.45
Buy    Utilities            70     7,000    64.75  453,250.00  236.58
Buy    Long Treasuries     587     5,870    91.37  536,341.90  278.12
Buy    Corporate Bonds     255     2,550   107.15  273,232.50  146.57
Buy    Gold                514     2,570   243.90  626,823.00  323.36
Buy    Energy Fund         156     1,560    86.58  135,064.80   77.48

Cash before      25,000.00
+ Sales       2,290,149.63
- Purchases   2,294,992.40
- Fees            2,402.03
= Cash after     17,755.20
Trades worth less than 199.00 weren't considered.

== Risk after the trades ==
Holding                          Value   Weight  Risk a year    Share  Target
Family Software (locked)    824,000.00   16.39%      132,384   34.92%       -
Long Treasuries             810,451.90   16.12%       39,740   10.48%  10.41%
Utilities                   582,750.00   11.59%       29,894    7.89%   7.81%
Gold                        748,773.00   14.89%       29,836    7.87%   7.81%
Health Fund                 423,448.20    8.42%       29,758    7.85%   7.81%
Corporate Bonds             701,832.50   13.96%       24,788    6.54%   6.51%
Bank Shares                 270,480.00    5.38%       24,712    6.52%   6.51%
Energy Fund                 264,934.80    5.27%       19,919    5.25%   5.21%
Growth Fund                 170,353.37    3.39%       19,780    5.22%   5.21%
Online Retail                78,540.00    1.56%        9,909    2.61%   2.60%
Cloud Fund                   78,217.00    1.56%        9,886    2.61%   2.60%
Chip Maker                   56,535.00    1.12%        8,448    2.23%   2.60%
Cash                         17,755.20    0.35%
Total                     5,028,070.97  100.00%      379,053  100.00%
Volatility: 7.54% a year. Distance from the targets: 0.62 points.
