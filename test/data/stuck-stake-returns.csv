date,Family Stake,Shares,Property,Bonds,Gold
2024-01-31,0.0939,0.0567,-0.0136,-0.0208,-0.0127
2024-02-29,0.1020,0.0820,0.0487,0.0072,-0.0307
2024-03-31,0.0050,0.0363,-0.0217,0.0117,0.0266
2024-04-30,0.0051,0.0008,0.0364,-0.0019,-0.0173
2024-05-31,-0.0434,-0.0368,-0.0372,0.0247,-0.0222
2024-06-30,-0.0206,-0.0343,-0.0834,-0.0020,-0.0133
2024-07-31,0.0255,0.0558,0.0539,0.0078,0.0832
2024-08-31,-0.0150,-0.0096,0.0121,0.0034,-0.0075
2024-09-30,-0.0705,-0.0388,-0.0199,0.0082,0.0063
2024-10-31,0.0511,0.0169,-0.0405,0.0011,-0.0035
2024-11-30,-0.0386,-0.0322,-0.0139,-0.0061,0.0607
2024-12-31,0.0076,0.0115,0.0113,0.0009,-0.0275
2025-01-31,0.0062,0.0013,0.0601,0.0093,-0.0428
2025-02-28,-0.0641,0.0071,0.0316,-0.0219,-0.0146
2025-03-31,0.0008,0.0253,-0.0123,0.0137,0.0509
2025-04-30,-0.0084,0.0105,0.0262,-0.0183,-0.0268
2025-05-31,0.0012,0.0133,-0.0041,0.0041,0.0113
2025-06-30,-0.0361,-0.0255,-0.0518,-0.0061,0.0364
2025-07-31,0.0561,0.0198,0.0681,0.0131,-0.0276
2025-08-31,-0.0147,0.0621,0.0379,0.0112,0.0405
2025-09-30,-0.0074,0.0201,-0.0082,0.0085,-0.0119
2025-10-31,-0.1616,-0.1580,-0.1040,0.0214,0.0083
2025-11-30,0.0645,0.0503,0.1121,0.0078,-0.0173
2025-12-31,-0.0974,-0.0220,-0.0291,-0.0002,0.0652
2026-01-31,0.0533,0.0194,0.0482,0.0143,-0.0192
2026-02-28,-0.0128,0.0131,-0.0179,0.0007,0.0573
2026-03-31,-0.0189,-0.0200,0.0036,0.0090,0.0267
2026-04-30,-0.0201,0.0448,0.0001,-0.0152,0.0251
2026-05-31,0.0785,0.1094,0.0191,0.0230,-0.0215
2026-06-30,-0.0290,0.0035,0.0831,0.0076,0.0197
2026-07-31,0.1170,0.0262,0.0154,0.0260,-0.0203
2026-08-31,-0.0173,0.0179,-0.0121,0.0121,-0.0162
2026-09-30,0.1098,-0.0049,-0.0173,0.0164,-0.0292
2026-10-31,-0.0068,-0.0168,-0.0649,-0.0087,-0.0261
2026-11-30,-0.0946,-0.0181,-0.0129,0.0102,0.0345
2026-12-31,0.0649,0.0312,-0.0250,-0.0034,0.0331
