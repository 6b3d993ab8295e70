date,Family Software,Chip Maker,Cloud Fund,Online Retail,Growth Fund,Bank Shares,Health Fund,Utilities,Long Treasuries,Corporate Bonds,Gold,Energy Fund
2019-01-31,-0.0708,-0.0234,,0.0117,-0.0403,-0.1038,0.0044,0.0187,0.0472,0.0205,-0.0071,-0.0522
2019-02-28,0.0890,0.1025,,0.0995,0.1068,0.1395,0.0856,0.0244,-0.0398,0.0040,-0.0689,-0.0009
2019-03-31,0.0888,-0.0515,,-0.0962,-0.0522,-0.0091,-0.0300,-0.0146,-0.0199,-0.0206,0.0164,-0.0356
2019-04-30,0.0891,0.0375,,0.0619,0.0813,0.1020,0.0533,0.0203,0.0240,0.0251,0.0618,0.0342
2019-05-31,0.0578,0.0356,,0.0351,0.0486,0.0751,0.0433,0.0374,0.0139,0.0141,0.0174,0.0421
2019-06-30,0.0654,0.0975,,0.0287,0.0912,0.1549,0.0446,0.0326,-0.0265,-0.0055,0.0469,0.1410
2019-07-31,0.0488,0.1168,,0.0682,0.0570,-0.0037,0.0317,0.0234,0.0075,0.0041,0.0399,0.0977
2019-08-31,-0.0637,-0.1479,,-0.0725,-0.0366,0.0668,0.0219,0.0816,0.0309,0.0260,0.0467,0.1211
2019-09-30,0.0247,0.0841,,0.0690,0.0781,-0.0150,0.0386,0.0114,0.0219,0.0182,0.0304,0.0409
2019-10-31,0.0391,-0.0280,,-0.0615,-0.0146,0.0181,0.0519,-0.0161,-0.0469,-0.0337,0.0738,0.0778
2019-11-30,0.0048,-0.0263,,-0.1239,-0.0519,-0.0978,-0.0184,-0.0980,-0.0526,-0.0241,0.1235,0.0958
2019-12-31,-0.0336,-0.0327,,-0.0454,-0.0204,-0.0440,0.0328,-0.0065,0.0365,0.0071,-0.0213,-0.1163
2020-01-31,0.0307,-0.0184,,-0.0347,-0.0477,-0.1268,-0.0732,-0.0329,0.0583,0.0217,0.0180,0.0459
2020-02-29,-0.0381,0.0716,,0.0824,0.0334,0.0309,0.0341,-0.0317,0.0475,0.0217,-0.0298,-0.0480
2020-03-31,0.0513,0.0008,,0.0917,0.0557,0.0171,0.0285,0.0477,0.0324,0.0197,-0.0515,-0.0132
2020-04-30,0.0490,0.0391,,0.0043,0.0444,0.1127,0.0446,0.0224,0.0063,0.0121,0.0207,0.0126
2020-05-31,-0.0140,-0.0084,,-0.0574,0.0207,-0.0066,-0.0124,-0.0069,-0.0197,-0.0080,-0.0262,-0.0475
2020-06-30,-0.0058,0.0107,,0.0742,0.0295,-0.0201,0.0378,-0.0301,-0.0078,0.0004,-0.0752,-0.1059
2020-07-31,0.0585,0.0038,,-0.0157,-0.0080,-0.1280,-0.0386,-0.0226,0.0527,0.0324,0.0631,-0.0872
2020-08-31,-0.0475,-0.1057,,-0.0553,-0.0830,-0.0557,-0.0378,-0.0251,-0.0246,-0.0209,0.0476,0.0513
2020-09-30,-0.0187,0.0431,,-0.0190,0.0198,-0.0726,-0.0064,-0.0166,0.0187,0.0122,0.0032,0.0380
2020-10-31,-0.0759,-0.0371,,-0.1170,-0.0415,0.0678,0.0320,0.0126,0.0274,0.0111,-0.0538,-0.0531
2020-11-30,-0.0632,0.0310,,-0.0192,-0.0032,-0.0210,-0.0192,0.0189,0.0532,0.0199,0.0025,0.0274
2020-12-31,0.0341,0.0814,,0.1108,0.0616,0.0009,0.0225,0.0143,0.0315,0.0246,-0.0477,-0.1030
2021-01-31,0.0620,0.0588,0.0255,0.0364,-0.0062,-0.0645,-0.0307,0.0269,0.0476,0.0214,0.0487,0.0624
2021-02-28,-0.0436,-0.0896,-0.0652,-0.1193,-0.0404,-0.0289,-0.0262,0.0747,0.0364,0.0319,-0.0072,-0.0575
2021-03-31,0.1050,0.0618,0.0870,0.0520,0.0435,0.0150,0.0186,-0.0090,-0.0023,-0.0065,0.0291,0.0057
2021-04-30,-0.0477,-0.0489,-0.0547,-0.0545,-0.0690,-0.0496,-0.0493,-0.0452,-0.0446,-0.0259,0.0361,-0.1021
2021-05-31,-0.0528,0.0292,0.0072,0.0529,0.0116,-0.0006,0.0227,0.0489,0.0787,0.0347,0.0595,0.0873
2021-06-30,-0.0469,-0.0451,-0.0185,-0.0685,-0.0236,-0.0521,-0.0089,-0.0016,0.0060,0.0033,0.0728,0.0362
2021-07-31,0.1193,0.0815,0.1279,0.0378,0.0547,-0.1033,-0.0048,-0.0461,0.0005,0.0002,-0.0591,-0.0725
2021-08-31,0.0546,0.1332,0.0402,0.0211,0.0424,0.0049,-0.0073,-0.0083,-0.0260,-0.0080,-0.0441,-0.0748
2021-09-30,0.0128,0.0516,0.0250,0.0238,0.0143,0.0413,0.0039,0.0413,-0.0455,-0.0182,0.0048,-0.0470
2021-10-31,0.0009,0.0298,0.0941,0.0870,0.0697,0.0957,0.0514,0.0484,0.0023,0.0107,0.0276,0.0046
2021-11-30,-0.0773,-0.0927,-0.0570,0.0022,-0.0503,-0.0219,-0.0219,-0.0087,-0.0088,-0.0040,-0.0377,0.0529
2021-12-31,0.0715,0.0267,-0.0213,0.0147,0.0067,-0.0145,-0.0457,0.0419,0.0857,0.0388,0.0730,-0.0055
2022-01-31,-0.0152,-0.0108,-0.0273,-0.0204,-0.0253,0.0292,-0.0253,-0.0050,-0.0273,-0.0139,-0.0167,-0.0690
2022-02-28,0.1568,0.1545,0.1054,0.0586,0.1028,0.1208,0.0409,-0.0025,-0.0122,0.0084,-0.0103,-0.0019
2022-03-31,0.1483,0.1524,0.1330,0.1440,0.0769,-0.0777,-0.0092,0.0061,0.0697,0.0377,-0.0487,-0.0874
2022-04-30,0.0146,-0.0489,0.0219,0.0136,0.0016,-0.0903,-0.0106,-0.0255,0.0101,0.0060,0.0363,-0.0052
2022-05-31,-0.1652,-0.2620,-0.1806,-0.1313,-0.1080,0.0503,-0.0085,0.0069,-0.0167,-0.0153,0.0133,0.0319
2022-06-30,0.0225,0.0065,-0.0102,-0.0554,0.0008,0.0367,-0.0173,0.0477,0.0128,0.0114,0.0321,0.0384
2022-07-31,0.0395,0.0054,0.0288,0.0833,0.0782,0.0608,0.0580,0.0780,0.0260,0.0310,-0.0227,0.0500
2022-08-31,0.1046,0.0485,0.0911,0.1218,0.0615,-0.0265,0.0439,0.0077,0.0090,0.0098,0.0198,-0.0638
2022-09-30,0.0113,0.0040,-0.0047,-0.0728,0.0151,0.0650,0.0304,0.0126,-0.0586,-0.0276,-0.0133,0.0392
2022-10-31,-0.0025,-0.0803,-0.0843,-0.0647,-0.0664,-0.1007,-0.0054,-0.0365,-0.0147,-0.0219,0.0411,-0.0400
2022-11-30,-0.0986,-0.0477,-0.0277,-0.0469,0.0019,0.0783,0.0383,-0.0217,0.0460,0.0334,0.0160,0.0598
2022-12-31,0.1424,0.1425,0.0989,0.0490,0.0534,-0.0581,-0.0696,-0.0422,0.0345,0.0150,0.0245,-0.0041
2023-01-31,0.0975,0.1201,0.0973,0.1223,0.0506,0.0343,0.0111,-0.0476,-0.0191,0.0046,0.0125,-0.0427
2023-02-28,-0.0164,-0.0976,-0.1108,-0.1454,-0.1148,-0.0623,-0.0549,0.0534,-0.0165,-0.0210,0.0287,-0.0229
2023-03-31,0.0359,0.0412,0.0147,0.0291,-0.0016,-0.0929,-0.0843,-0.0886,-0.0052,-0.0005,-0.0048,-0.0500
2023-04-30,0.1015,0.0978,0.0785,0.0683,0.0747,0.0679,0.0841,0.0324,0.0361,0.0257,-0.0151,-0.0601
2023-05-31,-0.0354,0.0017,0.0288,0.0718,0.0161,0.0547,0.0375,0.0264,0.0063,0.0121,-0.0377,0.0231
2023-06-30,0.0916,0.0267,0.0810,0.0648,0.0545,0.0203,-0.0225,-0.0507,-0.0762,-0.0353,0.0064,0.0210
2023-07-31,-0.0490,-0.0130,-0.0569,-0.0025,-0.0297,0.0332,-0.0109,-0.0352,-0.0218,-0.0161,0.0124,0.0140
2023-08-31,-0.0297,-0.0517,0.0054,0.0357,0.0130,-0.0254,0.0304,0.0255,0.0129,0.0114,0.0049,0.0360
2023-09-30,0.0258,-0.0437,0.0111,0.0490,0.0322,0.0689,-0.0154,0.0165,-0.0436,-0.0182,-0.0310,-0.0110
2023-10-31,0.0747,0.0709,0.0208,0.0446,0.0522,-0.0037,0.0453,0.0353,-0.0238,-0.0099,0.0078,0.1033
2023-11-30,0.0820,0.0453,0.1136,0.1715,0.0758,-0.0126,0.0439,0.0335,0.0361,0.0244,-0.0205,0.0650
2023-12-31,0.0786,0.0800,0.0013,-0.0019,-0.0042,-0.0647,0.0704,-0.0203,0.0741,0.0272,0.1047,0.1068
2024-01-31,0.0959,0.0724,0.0767,0.0568,0.0452,-0.0468,0.0519,-0.0250,0.0048,-0.0008,0.0122,-0.0129
2024-02-29,0.0286,0.0523,0.0213,0.0284,-0.0122,-0.0554,-0.0397,-0.0159,0.0043,-0.0012,-0.0077,-0.0371
2024-03-31,-0.0636,-0.0195,-0.0399,-0.0564,-0.0133,-0.0710,-0.0805,0.0378,0.0533,0.0164,-0.0222,0.0087
2024-04-30,-0.1796,-0.0829,-0.1083,-0.0905,-0.0950,-0.1166,-0.0397,-0.0632,-0.0336,-0.0291,-0.0248,-0.0348
2024-05-31,0.1282,0.0955,0.0616,0.0625,0.0563,0.0676,0.0135,-0.0038,-0.0261,-0.0173,-0.0340,-0.0423
2024-06-30,-0.0879,-0.0427,0.0084,0.0113,-0.0262,-0.0327,-0.0278,-0.0150,0.0177,0.0064,0.0383,0.0498
2024-07-31,-0.0021,0.0054,0.0448,0.0423,0.0357,0.1331,0.1074,-0.0121,-0.0307,-0.0028,-0.0047,0.1359
2024-08-31,-0.0155,0.0138,0.0466,-0.0627,0.0234,0.0837,0.0417,0.0726,0.0199,0.0148,-0.0156,-0.0416
2024-09-30,-0.0192,-0.0625,0.0119,0.0378,0.0460,0.1242,0.0395,0.0138,-0.0054,0.0114,-0.0346,-0.0198
2024-10-31,0.0244,0.0502,0.0373,-0.0180,-0.0075,-0.0024,0.0527,0.0414,0.0360,0.0187,-0.0219,-0.0671
2024-11-30,-0.0086,-0.0266,-0.0377,-0.0606,-0.0313,0.0443,0.0183,0.0536,0.0052,0.0007,-0.0016,0.0926
2024-12-31,-0.0375,-0.0010,-0.0021,0.0330,-0.0198,-0.1235,-0.0933,-0.0411,-0.0163,-0.0196,0.0125,-0.0492
2025-01-31,-0.0785,0.0060,-0.0076,-0.0675,-0.0005,0.0758,0.0150,0.0350,-0.0188,-0.0056,-0.0515,-0.0331
2025-02-28,-0.0493,-0.1041,-0.1157,-0.0802,-0.0875,0.0313,0.0301,0.0246,0.0120,-0.0022,0.0203,-0.0144
2025-03-31,0.0221,0.0348,0.0576,0.1004,0.0597,0.0436,0.0274,0.0355,0.0336,0.0264,0.0424,-0.0289
2025-04-30,0.0705,0.0645,0.0369,0.0645,0.0612,0.0366,-0.0236,0.0138,-0.0135,0.0005,0.0274,0.0313
2025-05-31,0.1390,0.0338,0.0093,-0.0557,-0.0034,0.0086,-0.0313,-0.0199,-0.0169,-0.0023,-0.0142,0.0163
2025-06-30,0.0406,0.0457,0.0405,0.1029,0.0666,0.0092,0.0626,0.0185,0.0269,0.0318,-0.0182,0.0790
2025-07-31,0.0697,0.0823,0.0606,0.0869,0.0364,0.0327,0.0502,0.0050,0.0216,0.0105,0.0280,0.0582
2025-08-31,-0.0307,-0.0241,-0.0708,0.0138,-0.0282,-0.0166,-0.0069,0.0209,0.0060,-0.0001,0.0119,-0.0291
2025-09-30,0.0809,0.0463,-0.0016,0.0653,0.0103,0.0191,-0.0085,0.0114,-0.0108,-0.0023,0.0160,0.0456
2025-10-31,0.0296,0.0153,0.0338,-0.0243,0.0205,0.0016,-0.0179,0.0217,-0.0177,-0.0041,0.0089,-0.0358
2025-11-30,0.0956,0.0514,0.0145,0.0048,0.0282,-0.0237,-0.0330,-0.0569,0.0067,0.0112,-0.0271,-0.0613
2025-12-31,-0.0345,0.0172,0.0170,0.0227,0.0109,0.0806,0.0141,0.0246,-0.0129,0.0039,0.0161,0.0451
2026-01-31,0.0600,0.0698,0.0239,-0.0168,0.0206,-0.0021,-0.0192,0.0057,-0.0138,-0.0040,0.0538,0.0522
2026-02-28,-0.0150,-0.0538,-0.0389,-0.0783,-0.0449,0.0488,0.0002,0.0213,-0.0142,-0.0144,-0.0100,0.0557
2026-03-31,0.0020,0.0621,0.0378,0.1169,0.0638,0.0595,0.0429,0.0053,-0.0331,-0.0020,-0.0364,0.0234
2026-04-30,0.0119,0.0043,0.0452,0.0289,0.0249,0.0454,-0.0216,0.0171,0.0044,0.0081,-0.0292,0.0261
2026-05-31,0.0067,0.0868,0.0267,-0.0120,0.0545,0.0378,0.0396,0.0242,-0.0469,-0.0127,0.0216,0.1188
2026-06-30,-0.0590,-0.0336,-0.0550,-0.0361,-0.0194,0.0379,0.0473,0.0422,0.0081,0.0082,0.0274,0.0203
2026-07-31,0.1207,0.1781,0.1298,0.0773,0.0924,-0.0213,0.0142,-0.0207,0.0039,0.0189,0.0322,-0.0539
2026-08-31,-0.0094,-0.1055,-0.0365,-0.0200,-0.0426,-0.0381,-0.0109,-0.0035,-0.0158,-0.0126,-0.0194,-0.0698
2026-09-30,0.0605,-0.0978,-0.0272,-0.0240,-0.0293,0.0284,-0.0108,0.0390,-0.0181,-0.0097,-0.0248,-0.0171
2026-10-31,-0.0204,-0.1140,-0.0502,-0.0118,-0.0530,-0.0644,0.0100,-0.0175,-0.0169,-0.0170,0.0169,0.0010
2026-11-30,0.0147,0.0402,0.0347,0.0387,0.0242,-0.0086,-0.0041,0.0002,0.0269,0.0220,-0.0139,0.0080
2026-12-31,0.0479,0.0391,-0.0240,0.0393,0.0305,0.0881,-0.0131,0.0216,0.0264,0.0117,0.0314,-0.0002
