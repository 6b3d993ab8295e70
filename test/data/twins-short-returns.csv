date,Class A,Class B,Utility,Share 1,Share 2,Share 3,Share 4,Share 5,Share 6,Share 7,Share 8,Share 9,Share 10,Share 11,Share 12,Share 13,Share 14,Share 15,Share 16,Share 17,Share 18,Share 19,Share 20,Share 21,Share 22,Share 23,Share 24,Share 25,Share 26,Share 27
2024-01-31,0.1255,0.1283,0.1189,0.0989,0.0094,0.1122,0.0244,0.1318,0.0552,0.0908,0.1012,0.0066,0.0516,0.0081,0.1051,0.0693,0.1398,0.0101,0.0969,0.0642,0.1511,0.0030,0.0324,0.1114,0.0561,0.0455,0.0797,0.0758,0.1005,0.0754
2024-02-29,-0.0688,-0.0768,-0.0152,-0.0271,-0.0284,0.0002,-0.0149,-0.0181,-0.0861,-0.0824,-0.1020,0.0595,0.0549,-0.0493,0.0941,-0.1464,-0.0663,-0.0750,0.0633,-0.0069,-0.0155,-0.0257,0.0714,0.0420,-0.0316,0.0062,-0.0598,-0.0175,-0.0664,0.0570
2024-03-31,0.0001,-0.0110,0.0258,-0.0295,-0.0174,-0.0792,-0.0554,-0.0124,0.0972,-0.0355,-0.0027,0.0558,0.0387,-0.1136,0.0398,0.0187,-0.0400,0.0758,0.0648,-0.0149,0.0983,-0.0833,0.0717,-0.0201,-0.0155,0.0373,0.1196,-0.0420,0.0881,-0.0101
2024-04-30,-0.0978,-0.1036,-0.0268,-0.0276,0.0793,0.0981,0.0361,-0.0074,-0.0544,-0.0904,0.0454,-0.0198,0.0420,-0.0269,-0.0540,0.0723,0.0371,-0.0518,-0.0488,0.0074,0.0039,0.0700,-0.0066,-0.0384,0.0504,0.0812,0.0229,-0.0592,-0.0335,0.0433
2024-05-31,0.0281,0.0200,0.0628,0.0843,0.0541,0.1086,0.0785,0.0099,0.0974,0.0492,-0.0147,-0.0194,0.0456,0.1036,-0.0209,-0.0002,0.0151,0.0120,0.0053,0.0493,0.0390,0.0620,-0.0456,-0.1293,0.1204,0.1138,0.0378,0.0794,0.0056,0.1300
2024-06-30,-0.1184,-0.1224,0.0372,-0.0303,0.0759,0.0006,-0.0688,-0.0295,0.0161,-0.0711,-0.0343,-0.1329,-0.0514,-0.0393,-0.1397,-0.0959,-0.1106,-0.0072,-0.1081,-0.0039,-0.0584,-0.0006,-0.0691,-0.0382,-0.1100,-0.0859,0.0125,-0.1061,-0.0137,0.0744
2024-07-31,-0.0907,-0.0895,-0.0262,-0.0005,0.0756,0.0131,-0.0020,-0.0843,-0.0078,0.0174,-0.0394,-0.0133,0.0105,-0.0532,0.0275,0.0452,-0.0300,0.0119,-0.0089,-0.0766,-0.0848,-0.0603,-0.0097,0.0071,0.0366,-0.0813,0.0371,0.0436,0.0687,0.0935
2024-08-31,0.0857,0.0862,-0.0125,-0.0071,-0.0438,0.0451,-0.0398,-0.0686,-0.0539,0.0259,0.1236,-0.0910,0.0062,-0.0052,0.0259,-0.0075,-0.0502,-0.0634,0.0156,-0.0358,-0.0411,-0.0087,0.0575,-0.0701,-0.0662,-0.0828,0.0279,0.0431,-0.0471,-0.0745
2024-09-30,-0.0005,0.0187,-0.0008,-0.0003,-0.0943,-0.0812,-0.1335,-0.0035,-0.0318,-0.0852,0.0492,0.0443,-0.0316,-0.0389,-0.0133,-0.0174,-0.0492,0.0802,0.0439,-0.0993,-0.0843,0.0363,-0.0919,0.0267,-0.0569,-0.0067,-0.0645,0.0470,0.0511,-0.0198
2024-10-31,-0.0282,-0.0375,-0.0290,-0.0164,0.0013,0.0135,0.1111,0.0271,-0.0897,-0.0168,0.0439,-0.0954,0.0311,-0.0222,-0.0050,0.0074,-0.0731,-0.0168,0.0057,-0.1153,-0.0027,-0.0350,0.0489,-0.0588,-0.0365,0.0027,-0.0163,-0.0331,-0.0032,0.0027
2024-11-30,-0.0112,-0.0155,0.0359,0.0435,-0.0316,-0.0144,0.0170,-0.0563,0.0185,0.0604,-0.0580,-0.0096,-0.0150,0.0991,0.0137,-0.0686,0.0184,-0.0001,0.0347,0.0363,-0.0071,-0.0701,-0.0843,-0.0757,-0.0344,-0.0154,0.0314,-0.0575,-0.0600,0.0245
2024-12-31,-0.0816,-0.0805,0.0030,0.0317,-0.0177,-0.0648,0.0326,-0.0019,0.0767,-0.0044,0.0298,-0.1288,0.0405,0.0832,0.0148,-0.0377,-0.0315,0.0373,0.0509,0.0297,-0.0400,-0.0139,0.0096,0.0337,-0.0255,-0.0109,0.0034,-0.0028,0.0331,0.0225
2025-01-31,-0.0791,-0.0728,-0.1009,-0.1639,-0.0874,-0.0071,-0.0052,-0.0467,0.0199,0.0268,-0.0396,-0.0375,-0.0255,0.0497,0.0087,-0.0736,-0.0667,-0.0459,-0.0742,0.0380,0.0433,-0.1434,-0.0814,-0.0025,-0.0519,0.0527,-0.0195,0.0413,-0.0247,-0.0378
2025-02-28,0.0246,0.0144,-0.0502,0.0040,0.0467,0.0326,0.0196,-0.0892,0.0642,0.0020,0.0356,0.0692,0.0518,0.0844,0.0244,-0.0417,0.0782,0.0521,0.0508,0.0488,0.0330,0.0608,-0.0097,-0.0952,0.0937,0.0578,-0.0175,0.0403,-0.0277,0.0179
2025-03-31,-0.1205,-0.1348,0.0227,0.1298,-0.0063,0.0785,0.1008,-0.0267,-0.0502,-0.0761,-0.0526,-0.0332,-0.0530,-0.0546,-0.0699,-0.0281,-0.0749,-0.0251,0.0382,-0.0393,0.0837,0.0073,-0.1324,-0.0520,-0.0823,-0.0047,-0.0058,0.0094,-0.0257,-0.1033
2025-04-30,-0.0751,-0.0724,-0.0673,-0.1486,-0.0753,-0.0447,-0.1737,-0.1234,-0.0722,-0.1201,-0.0947,-0.1134,-0.1239,-0.1642,-0.0417,-0.1259,-0.0587,-0.1486,-0.1081,-0.0748,-0.1166,-0.1620,-0.0563,-0.1565,-0.1126,-0.0597,-0.0193,-0.0966,-0.0294,-0.0643
2025-05-31,-0.0580,-0.0541,0.1004,0.0376,0.0539,-0.0533,0.0163,0.0663,-0.0189,-0.0755,-0.0076,0.0070,-0.0289,0.0615,0.1074,0.1020,0.0745,-0.0180,-0.0177,0.0051,0.0143,0.0702,0.0335,0.0214,-0.0066,-0.0450,-0.0285,0.0814,0.0582,0.0612
2025-06-30,-0.0105,-0.0045,-0.0002,0.0422,-0.0627,-0.1216,-0.0309,-0.0186,-0.0334,0.0302,0.0049,0.0073,0.0539,0.0081,-0.1009,0.0131,-0.0313,0.0093,-0.0033,0.0562,-0.0521,0.0483,-0.0618,-0.0024,-0.0018,0.0497,-0.0820,-0.1111,-0.0264,-0.0486
2025-07-31,-0.0780,-0.0714,-0.0141,-0.0201,-0.1484,-0.0271,-0.0299,-0.0194,0.0162,-0.0562,0.0822,0.0218,0.0059,-0.0160,-0.0344,0.0194,-0.0115,-0.0174,-0.0140,-0.1354,-0.0092,0.0125,-0.1250,-0.0451,-0.0798,0.0859,-0.0836,-0.0811,0.0232,0.0862
2025-08-31,0.0840,0.0687,-0.0868,0.0725,-0.0070,-0.0035,0.0409,-0.0575,0.1331,0.0910,-0.0742,-0.0043,0.0190,0.0008,-0.0543,-0.0692,-0.0824,-0.0011,0.0472,0.0268,-0.0009,0.0423,0.0037,0.0146,0.0054,0.0147,-0.0728,0.0879,-0.0717,0.0104
2025-09-30,0.0480,0.0588,0.0873,-0.0562,-0.0286,-0.0453,-0.0290,0.0117,0.0098,-0.0676,-0.0723,-0.0863,0.0401,0.0375,0.0342,-0.0045,0.0222,-0.0191,-0.0942,-0.0212,0.0089,0.0868,0.0048,0.0520,0.0105,-0.0165,0.0727,0.0310,0.0451,-0.0318
2025-10-31,-0.0294,-0.0305,-0.0549,-0.0603,-0.0281,-0.0799,-0.0632,-0.0838,0.0032,0.0094,0.0322,0.0148,-0.0440,0.0264,-0.0143,-0.0059,-0.0618,-0.0127,-0.0194,0.0365,0.0977,0.0132,-0.0702,-0.0158,0.0914,0.0656,0.0993,0.0379,0.0785,0.0390
2025-11-30,-0.1179,-0.0968,0.0320,-0.0322,0.0277,-0.0369,-0.0776,-0.0108,-0.1186,-0.0074,0.0202,0.0229,-0.0197,-0.0089,0.0527,-0.0136,-0.0808,0.0187,0.0878,0.0361,0.0183,0.0490,0.0008,-0.0900,0.0076,-0.0507,0.0015,-0.1217,-0.0933,-0.0013
2025-12-31,-0.0386,-0.0424,-0.0633,-0.0313,0.0003,-0.0589,0.0273,0.0646,0.0140,-0.0060,-0.0165,0.1074,-0.0224,0.0264,0.0660,0.0247,0.0218,0.0680,0.0787,-0.0260,-0.0284,-0.0050,-0.0011,-0.0458,0.0014,0.0100,0.0102,-0.0378,-0.0570,0.0475
2026-01-31,-0.0482,-0.0697,-0.0901,-0.0938,0.0377,-0.0855,0.0055,-0.0895,-0.0879,-0.0276,-0.0144,-0.0295,-0.1466,-0.0460,-0.0702,-0.0740,-0.0954,-0.0616,-0.0555,0.0259,-0.0235,-0.0792,-0.0975,-0.0009,-0.0349,-0.0125,0.0280,-0.0654,-0.0979,-0.0575
2026-02-28,-0.0165,-0.0175,0.0530,0.0662,0.0544,0.0922,0.0776,0.0714,-0.0311,0.0016,0.0729,0.0420,0.0271,0.0176,0.0157,-0.0070,0.0548,0.0586,0.0275,0.0917,0.0287,0.0241,-0.0010,0.1282,0.1219,0.0328,0.0959,0.0358,0.0341,0.0974
2026-03-31,-0.0250,-0.0230,-0.0673,-0.0206,-0.0001,-0.0252,0.0441,0.0312,-0.1095,-0.1076,-0.0079,-0.0548,-0.0847,0.0321,-0.0689,0.0125,-0.0166,-0.1445,-0.0538,-0.1111,-0.0544,-0.0901,-0.1553,-0.0451,-0.0381,0.0003,-0.1539,0.0253,-0.0830,-0.0351
2026-04-30,0.0356,0.0389,-0.0497,-0.0051,0.0222,-0.0485,-0.0307,-0.0137,0.0014,-0.0930,0.0769,0.0284,0.0715,-0.0162,0.0252,0.0974,0.0567,-0.0718,-0.0610,0.0841,-0.0178,0.0147,0.0300,0.0129,-0.0380,-0.1072,-0.0093,-0.0346,-0.0073,0.0682
2026-05-31,-0.0083,-0.0061,0.0516,-0.0194,0.0458,-0.0622,0.0488,0.0491,-0.0196,-0.0340,-0.0387,0.0794,-0.0405,0.0896,-0.0505,0.0948,0.0246,-0.0396,-0.0252,-0.0575,0.0043,-0.0359,0.0485,-0.0417,-0.0290,-0.1269,0.1279,0.0073,-0.0564,0.0215
2026-06-30,-0.0212,-0.0264,0.0450,0.0187,-0.0639,-0.0038,0.0391,0.0088,0.0400,-0.0426,0.0471,-0.0397,-0.0278,0.0340,0.0301,-0.0078,0.0701,-0.0452,0.0043,-0.0607,0.0418,0.0253,-0.0041,-0.0245,-0.0121,0.0442,-0.0140,-0.0307,0.0234,-0.0422
2026-07-31,0.0247,0.0081,0.0137,-0.0125,0.0537,0.0894,-0.0146,-0.0275,-0.0186,0.0063,0.0041,-0.0025,0.0460,-0.0032,-0.0836,-0.0420,-0.0542,0.0316,-0.0753,0.0397,0.0483,0.0096,-0.0690,0.0418,0.0341,0.0203,-0.0437,-0.0184,0.0253,-0.0708
2026-08-31,-0.0079,-0.0095,-0.0062,-0.0229,0.0208,-0.0136,-0.0238,-0.0762,0.0130,-0.0066,-0.0261,-0.0353,0.0132,0.0616,0.0709,0.0200,-0.0071,-0.1038,0.0104,-0.0226,0.0166,0.0986,-0.0430,-0.0136,-0.0348,0.0252,-0.0182,0.0331,0.0416,0.0527
2026-09-30,-0.0587,-0.0618,-0.1659,-0.0718,-0.1661,-0.0141,-0.0537,-0.1336,-0.0258,-0.1610,-0.0881,-0.1180,-0.1788,-0.1090,-0.0798,-0.0670,-0.0795,-0.0837,-0.0961,-0.0859,-0.1526,-0.0109,-0.1131,-0.0937,-0.1201,-0.1244,-0.0218,-0.0813,-0.1478,-0.0657
2026-10-31,-0.0273,-0.0338,-0.0371,0.0119,0.0273,-0.0511,-0.0394,-0.0705,0.0340,-0.0527,-0.0866,-0.0141,0.0053,-0.0142,-0.0702,0.0745,0.0640,0.0314,-0.0795,-0.0085,-0.0070,-0.0350,-0.0503,-0.0010,-0.0078,-0.0046,-0.0293,0.0447,0.0408,-0.0975
2026-11-30,0.0634,0.0640,-0.0416,-0.0038,0.0105,-0.0206,-0.0220,0.0969,0.0306,-0.1260,-0.0996,0.0149,-0.0499,-0.0223,-0.0514,-0.0179,0.0176,0.1160,-0.0344,-0.0578,-0.0190,-0.0171,0.0058,0.0507,-0.0512,0.0145,0.0138,-0.0725,-0.0981,0.0286
2026-12-31,-0.0338,-0.0368,-0.0210,0.0190,0.0550,0.0217,-0.0623,-0.0022,0.0587,-0.0412,0.0469,-0.0512,0.0764,-0.0137,-0.0090,-0.0478,-0.0511,-0.0453,-0.1048,0.0635,-0.0314,-0.0245,-0.0586,-0.0044,0.0151,-0.0760,0.0465,0.0243,-0.0552,-0.0228
