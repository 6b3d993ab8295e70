== Estimate ==
12 holdings, and 96 periods from 2019-01-31 to 2026-12-31, about 12 a year.
Correlations are shrunk 13.26% of the way toward 0.23, to allow for chance.

== Risk now ==
Holding                          Value   Weight  Risk a year    Share  Target
Chip Maker                  791,490.00   15.73%      175,169   25.11%   3.13%
Family Software (locked)    824,000.00   16.38%      151,852   21.77%       -
Cloud Fund                  657,900.00   13.08%      123,347   17.68%   3.13%
Growth Fund                 774,585.00   15.40%      118,647   17.01%   6.26%
Online Retail               449,820.00    8.94%       81,949   11.75%   3.13%
Bank Shares                 193,200.00    3.84%       13,487    1.93%   7.82%
Health Fund                 230,448.00    4.58%       13,075    1.87%   9.39%
Corporate Bonds             428,600.00    8.52%       10,618    1.52%   7.82%
Long Treasuries             274,110.00    5.45%        5,917    0.85%  12.52%
Energy Fund                 129,870.00    2.58%        2,276    0.33%   6.26%
Utilities                   129,500.00    2.57%        1,834    0.26%   9.39%
Gold                        121,950.00    2.42%         -579   -0.08%   9.39%
Cash                         25,000.00    0.50%
Total                     5,030,473.00  100.00%      697,593  100.00%
Volatility: 13.87% a year. Distance from the targets: 47.14 points.
