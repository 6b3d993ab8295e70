date,Shares,Property,Bonds,Gold
2025-01-31,-0.0526,-0.0156,0.0061,0.0645
2025-02-28,-0.0622,0.0150,-0.0140,0.0531
2025-03-31,0.0676,-0.0044,-0.0119,-0.0556
2025-04-30,0.0110,0.0402,0.0073,-0.0266
2025-05-31,-0.0384,0.0292,-0.0063,0.0654
2025-06-30,0.0484,-0.0169,0.0142,0.0217
2025-07-31,-0.0374,0.0403,-0.0031,0.0201
2025-08-31,-0.0137,0.0874,0.0220,-0.0177
2025-09-30,-0.0733,0.0225,-0.0365,0.0384
2025-10-31,-0.0183,-0.0113,-0.0012,-0.0047
2025-11-30,-0.0027,0.0557,0.0206,-0.0034
2025-12-31,0.0006,0.0151,0.0127,0.0834
2026-01-31,-0.0035,0.0044,0.0012,-0.0393
2026-02-28,0.0355,0.0117,-0.0029,0.0373
2026-03-31,0.2145,0.0831,0.0152,0.0120
2026-04-30,0.0036,-0.0142,0.0334,-0.0100
2026-05-31,-0.0999,-0.0736,0.0112,0.0148
2026-06-30,-0.0922,-0.0034,-0.0037,0.0097
2026-07-31,-0.0280,-0.0574,0.0060,0.0079
2026-08-31,0.0477,0.0395,-0.0030,0.0281
2026-09-30,-0.0341,-0.0299,0.0150,0.0374
2026-10-31,-0.0295,0.0293,-0.0061,0.0041
2026-11-30,0.0094,0.0052,-0.0097,-0.0552
2026-12-31,-0.0287,-0.0454,-0.0110,-0.0239
