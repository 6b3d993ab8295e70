date,Family Stake,Shares,Bonds,Gold
2025-01-31,-0.0875,-0.0744,0.0086,-0.0057
2025-02-28,0.0694,0.0799,0.0106,0.0174
2025-03-31,0.0158,0.0912,0.0158,0.0035
2025-04-30,0.0187,0.0354,-0.0157,0.0462
2025-05-31,-0.0194,0.0009,-0.0341,-0.0443
2025-06-30,0.0857,-0.0007,0.0219,-0.0308
2025-07-31,-0.0194,-0.0199,-0.0472,0.0140
2025-08-31,0.0207,0.0649,0.0091,-0.0846
2025-09-30,-0.0741,0.0390,-0.0064,-0.0586
2025-10-31,0.0114,-0.0234,0.0099,-0.0359
2025-11-30,-0.0332,0.0253,0.0116,-0.0466
2025-12-31,-0.0715,-0.0768,0.0015,0.0357
2026-01-31,-0.0135,-0.0505,-0.0175,0.0423
2026-02-28,0.0914,0.0447,-0.0059,0.0244
2026-03-31,0.0648,0.0690,-0.0150,-0.0427
2026-04-30,0.0295,0.0525,-0.0196,0.0023
2026-05-31,0.0315,0.0184,0.0263,-0.0055
2026-06-30,0.0219,0.0370,0.0042,-0.0446
2026-07-31,0.0408,0.0536,0.0133,-0.0299
2026-08-31,0.0362,-0.0796,0.0010,0.1550
2026-09-30,-0.0552,0.0466,0.0176,0.0683
2026-10-31,-0.0204,-0.0537,0.0224,-0.0658
2026-11-30,-0.0312,0.0802,0.0081,-0.0042
2026-12-31,-0.0352,-0.0731,0.0019,-0.0052
