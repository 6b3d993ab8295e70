date,Family Stake,Bonds,Shares,Property,Gold
2017-01-31,0.1353,-0.0147,0.0286,-0.0125,-0.0017
2017-02-28,-0.1188,0.0147,-0.0369,-0.0013,-0.0387
2017-03-31,-0.0023,-0.0181,0.0163,0.0113,0.1075
2017-04-30,0.0064,0.0124,0.0141,0.0359,-0.0169
2017-05-31,0.0541,0.0057,0.0126,-0.0335,0.0195
2017-06-30,0.0334,0.0017,0.0357,-0.0003,0.0089
2017-07-31,-0.0035,-0.0128,0.0117,0.0827,-0.0058
2017-08-31,0.0639,-0.0112,-0.0204,0.0468,-0.0199
2017-09-30,-0.0091,-0.0139,0.0664,0.0644,-0.0603
2017-10-31,-0.0817,0.0247,-0.0485,-0.0160,-0.0413
2017-11-30,0.0799,-0.0123,-0.0195,-0.0148,0.0329
2017-12-31,-0.1077,0.0089,-0.0733,-0.0432,0.0049
2018-01-31,0.1069,-0.0020,0.0558,0.0132,0.0134
2018-02-28,-0.1717,0.0360,-0.1505,-0.0405,-0.0184
2018-03-31,-0.1561,0.0178,-0.1140,-0.0545,0.0622
2018-04-30,0.0050,0.0034,-0.0502,0.0455,-0.0487
2018-05-31,-0.0187,-0.0170,0.0057,0.0751,0.0303
2018-06-30,-0.0476,-0.0066,-0.0252,-0.0321,0.0339
2018-07-31,-0.0948,0.0062,-0.0758,-0.0023,0.0089
2018-08-31,0.0827,0.0068,-0.0177,0.0305,-0.0807
2018-09-30,0.0729,-0.0016,-0.0136,0.0047,0.0010
2018-10-31,-0.0287,0.0127,0.0277,-0.0069,0.0141
2018-11-30,0.0808,-0.0032,0.0472,0.0040,-0.0497
2018-12-31,0.0110,0.0177,-0.0154,-0.0298,0.0150
2019-01-31,0.1540,-0.0282,0.0652,-0.0175,-0.0551
2019-02-28,0.0123,0.0093,0.0456,0.0330,0.0589
2019-03-31,-0.0780,0.0126,0.0585,0.0015,-0.0505
2019-04-30,0.0716,-0.0153,0.0338,-0.0165,0.0567
2019-05-31,0.0593,0.0146,0.0192,-0.0083,0.0816
2019-06-30,0.0354,0.0100,-0.0662,-0.0176,0.0080
2019-07-31,0.0044,0.0106,-0.0616,-0.0154,-0.0123
2019-08-31,0.0295,-0.0259,0.0385,0.0131,0.0245
2019-09-30,0.0823,-0.0121,0.0245,0.0493,0.0397
2019-10-31,0.0250,-0.0071,0.0407,-0.0013,-0.0043
2019-11-30,0.0502,0.0176,0.0066,-0.0074,0.0257
2019-12-31,-0.1201,0.0205,-0.0462,0.0220,-0.0441
2020-01-31,-0.1625,0.0366,-0.0678,-0.0395,0.0209
2020-02-29,0.0205,-0.0061,-0.0171,0.0299,-0.0376
2020-03-31,0.0012,0.0163,-0.0480,0.0612,-0.0256
2020-04-30,0.0882,-0.0073,0.0386,0.0796,0.0381
2020-05-31,-0.0462,-0.0143,0.0527,0.0157,-0.0440
2020-06-30,-0.0508,0.0159,-0.0141,0.0221,-0.0352
2020-07-31,0.0391,-0.0154,0.0914,0.0223,-0.0086
2020-08-31,-0.0280,0.0212,0.0329,0.0209,0.0088
2020-09-30,0.0594,-0.0071,0.0538,0.0240,0.0717
2020-10-31,0.1583,-0.0440,0.1253,0.0597,-0.0245
2020-11-30,0.0441,0.0144,0.0247,0.0044,0.0017
2020-12-31,0.0463,-0.0208,0.0146,0.0118,0.0130
2021-01-31,0.0810,-0.0214,0.0878,0.0558,0.0555
2021-02-28,0.0682,-0.0216,0.0088,0.0223,0.0531
2021-03-31,0.0123,0.0117,0.0013,0.0326,-0.0045
2021-04-30,-0.0967,0.0211,-0.0440,-0.0275,0.0395
2021-05-31,0.0235,0.0175,-0.0474,-0.0380,0.0506
2021-06-30,-0.0967,0.0143,-0.0413,-0.0231,0.0203
2021-07-31,-0.0267,0.0195,0.0048,-0.0230,0.0780
2021-08-31,-0.1161,0.0319,-0.0505,-0.0359,-0.0125
2021-09-30,0.0274,-0.0013,-0.0623,0.0251,-0.0370
2021-10-31,0.0864,-0.0025,0.0255,0.0340,-0.0177
2021-11-30,0.0075,-0.0130,0.0679,0.0296,-0.0931
2021-12-31,-0.0021,-0.0135,0.0183,-0.0008,0.0087
2022-01-31,-0.0775,0.0038,-0.0021,0.0554,-0.0179
2022-02-28,-0.0866,0.0221,-0.0741,-0.0490,0.0278
2022-03-31,0.0082,-0.0074,-0.0252,-0.0116,-0.0069
2022-04-30,-0.0028,0.0106,0.0031,0.0101,-0.0391
2022-05-31,-0.0351,0.0136,-0.0411,-0.0630,-0.0068
2022-06-30,-0.0728,0.0001,-0.0703,-0.0098,0.0540
2022-07-31,-0.0387,-0.0046,-0.0082,0.0511,-0.0538
2022-08-31,0.0433,0.0071,-0.0057,-0.0761,-0.0062
2022-09-30,0.1125,-0.0033,0.0193,-0.0057,-0.0841
2022-10-31,-0.0196,0.0115,-0.0832,0.0247,-0.0727
2022-11-30,0.0627,-0.0111,0.0708,0.0344,0.0542
2022-12-31,-0.0121,-0.0081,-0.0427,-0.0240,0.0442
2023-01-31,0.1052,0.0228,0.0544,0.0340,-0.0612
2023-02-28,0.0733,0.0093,-0.0139,0.0060,-0.0847
2023-03-31,-0.1024,-0.0156,-0.0103,0.0171,-0.0059
2023-04-30,-0.0195,0.0013,0.0367,0.0606,0.0694
2023-05-31,0.0242,-0.0158,0.0013,0.0313,0.0243
2023-06-30,0.0677,0.0076,0.0012,-0.0063,0.0034
2023-07-31,-0.0961,0.0156,-0.0555,-0.0285,0.0572
2023-08-31,0.0410,0.0022,0.0378,0.0124,-0.0787
2023-09-30,0.0660,-0.0384,0.0529,0.0302,-0.0611
2023-10-31,-0.0145,0.0242,0.0099,0.0306,0.0519
2023-11-30,-0.1781,0.0321,-0.1800,-0.0227,0.0461
2023-12-31,-0.0617,-0.0020,-0.0316,-0.0169,0.0015
2024-01-31,-0.0458,0.0082,-0.0124,-0.0095,-0.0643
2024-02-29,-0.0838,0.0115,-0.0436,-0.0006,0.0043
2024-03-31,-0.1489,0.0271,-0.0989,0.0051,-0.0000
2024-04-30,-0.0042,-0.0074,-0.0680,0.0031,0.0246
2024-05-31,-0.0875,0.0101,-0.0339,-0.0462,0.0326
2024-06-30,-0.0542,0.0029,-0.0905,0.0137,-0.0408
2024-07-31,-0.0962,0.0088,-0.0996,-0.0576,-0.0295
2024-08-31,-0.0996,0.0310,-0.0592,0.0145,-0.0609
2024-09-30,-0.0174,-0.0120,0.0408,-0.0077,-0.0897
2024-10-31,-0.0394,0.0135,-0.0520,-0.0215,0.0041
2024-11-30,-0.1032,0.0099,-0.0528,-0.0368,-0.0035
2024-12-31,-0.1492,0.0245,-0.1249,-0.0662,-0.0511
2025-01-31,0.0368,0.0051,-0.0086,0.0623,0.0380
2025-02-28,-0.0625,-0.0082,-0.0415,0.0060,0.0594
2025-03-31,-0.0967,0.0030,0.0241,-0.0033,0.0584
2025-04-30,0.1121,-0.0027,0.0132,0.0322,0.1122
2025-05-31,-0.1053,0.0315,-0.0085,-0.0323,-0.0261
2025-06-30,-0.0642,0.0202,-0.0806,-0.0456,-0.0156
2025-07-31,0.0567,0.0037,0.0176,-0.0001,-0.0243
2025-08-31,-0.0360,0.0188,0.0148,-0.0483,0.0588
2025-09-30,0.0692,-0.0032,-0.0213,0.0295,0.0278
2025-10-31,-0.0266,0.0071,-0.0090,-0.0692,-0.0531
2025-11-30,0.0137,-0.0070,-0.0506,0.0481,-0.0140
2025-12-31,0.0010,0.0261,-0.0107,0.0083,0.0281
2026-01-31,-0.0572,0.0160,-0.0200,-0.0028,-0.0430
2026-02-28,-0.0496,0.0049,-0.0504,-0.0759,-0.0533
2026-03-31,0.0180,0.0033,-0.0443,-0.0084,0.0393
2026-04-30,-0.1610,0.0036,-0.0422,-0.0382,-0.0211
2026-05-31,0.0054,0.0091,0.0411,0.0350,0.0151
2026-06-30,0.0783,0.0048,-0.0246,0.0274,0.0017
2026-07-31,-0.0004,-0.0028,0.0212,0.0102,0.0054
2026-08-31,-0.1146,0.0039,-0.0964,-0.0395,-0.0356
2026-09-30,-0.1853,0.0159,-0.0893,0.0402,0.0432
2026-10-31,-0.0669,-0.0028,-0.0549,-0.0279,-0.0003
2026-11-30,-0.0045,0.0152,0.0338,-0.0583,0.0319
2026-12-31,-0.0867,0.0009,-0.0643,-0.0084,0.1241
