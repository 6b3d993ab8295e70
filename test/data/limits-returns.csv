date,Family Stake,Shares,Property,Bonds,Gold
2022-01-31,0.0895,-0.0258,0.0416,-0.0015,-0.0061
2022-02-28,0.0150,0.0429,0.0476,0.0022,0.0281
2022-03-31,-0.0339,-0.0585,-0.0551,-0.0239,-0.0070
2022-04-30,-0.0012,-0.0570,-0.0042,0.0043,0.0328
2022-05-31,-0.1301,-0.0265,-0.0799,-0.0209,0.0465
2022-06-30,0.0680,0.0243,0.0370,0.0131,0.0490
2022-07-31,-0.0547,-0.0528,-0.0084,-0.0122,0.0444
2022-08-31,-0.0997,-0.1151,0.0497,-0.0385,-0.0117
2022-09-30,-0.0296,0.1105,0.0125,0.0063,-0.0162
2022-10-31,-0.0493,-0.0188,0.0467,-0.0386,0.0605
2022-11-30,0.0051,-0.0280,0.0530,0.0032,-0.0066
2022-12-31,-0.0102,-0.0344,0.0730,-0.0275,-0.1410
2023-01-31,0.0253,-0.0055,-0.0031,0.0064,0.0422
2023-02-28,0.1085,0.0158,-0.0369,0.0354,0.0335
2023-03-31,-0.0285,-0.0676,-0.0555,-0.0221,-0.0209
2023-04-30,-0.0978,0.0191,-0.0014,0.0129,0.0503
2023-05-31,0.0003,-0.0426,0.0255,0.0220,0.0104
2023-06-30,-0.0493,-0.0335,-0.0142,-0.0117,-0.0145
2023-07-31,0.0298,-0.0255,-0.0684,0.0033,0.0496
2023-08-31,-0.0473,0.0167,-0.0367,0.0149,-0.0101
2023-09-30,-0.0023,-0.0500,-0.0184,-0.0018,0.0305
2023-10-31,0.0011,0.0224,-0.0141,-0.0074,-0.0145
2023-11-30,-0.0199,0.0424,-0.0010,-0.0071,0.0557
2023-12-31,-0.0200,0.0020,-0.0319,-0.0027,0.0278
2024-01-31,0.0700,0.0400,-0.0354,0.0081,-0.0292
2024-02-29,0.0520,-0.0008,-0.0036,0.0172,-0.0295
2024-03-31,0.0178,0.1222,0.0177,0.0362,-0.0746
2024-04-30,0.0953,0.0309,0.0228,-0.0226,-0.0172
2024-05-31,0.0525,0.0021,0.0136,-0.0094,-0.0143
2024-06-30,0.0723,-0.0372,0.0655,-0.0138,0.0453
2024-07-31,0.0973,0.0833,0.0640,-0.0009,-0.0311
2024-08-31,0.0268,0.0282,0.0283,0.0367,-0.0603
2024-09-30,0.0229,-0.0782,-0.0168,0.0130,0.0648
2024-10-31,-0.0278,-0.0272,-0.0603,-0.0230,0.0309
2024-11-30,0.0761,-0.0372,0.0206,0.0016,0.0011
2024-12-31,0.0345,0.0250,0.0764,-0.0020,0.0452
2025-01-31,0.0410,-0.0389,0.0386,-0.0115,-0.0170
2025-02-28,0.1044,0.0737,0.0144,-0.0090,0.0293
2025-03-31,0.0227,-0.0183,-0.0476,0.0048,-0.0528
2025-04-30,-0.0641,0.0240,-0.0342,0.0147,-0.0235
2025-05-31,-0.0828,-0.0082,-0.0090,-0.0316,0.0350
2025-06-30,0.0770,-0.0479,-0.0055,0.0172,0.0549
2025-07-31,-0.1493,-0.0157,-0.0670,-0.0043,-0.0516
2025-08-31,0.0820,0.0376,0.0227,0.0008,0.0225
2025-09-30,0.0063,0.1005,0.0241,0.0248,0.0591
2025-10-31,0.0045,-0.0682,-0.0259,-0.0086,0.0025
2025-11-30,-0.0228,0.0037,-0.0788,0.0139,0.0169
2025-12-31,-0.0234,0.0067,-0.0097,0.0198,0.0020
2026-01-31,0.0222,-0.0409,0.0209,0.0146,0.0248
2026-02-28,0.0011,-0.0219,-0.0198,-0.0222,-0.0189
2026-03-31,-0.0497,-0.0252,-0.0355,0.0168,0.0359
2026-04-30,-0.1085,0.0086,0.0037,0.0105,0.0183
2026-05-31,0.0362,-0.0382,-0.0816,-0.0058,0.0628
2026-06-30,0.0180,0.0286,0.0269,0.0092,-0.0309
2026-07-31,0.0814,-0.0062,0.0682,0.0324,0.1024
2026-08-31,-0.0932,0.0294,0.0279,-0.0145,-0.0588
2026-09-30,-0.0074,0.0202,-0.0709,-0.0061,0.0124
2026-10-31,0.0175,-0.0251,0.0525,-0.0005,0.0218
2026-11-30,0.1253,0.0837,-0.0413,0.0035,0.0864
2026-12-31,0.0531,0.0260,0.0797,0.0215,-0.0019
