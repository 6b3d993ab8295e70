date,Class A,Class B,Utility,Share 1,Share 2,Share 3,Share 4,Share 5,Share 6,Share 7,Share 8,Share 9,Share 10,Share 11,Share 12,Share 13,Share 14,Share 15,Share 16,Share 17,Share 18,Share 19,Share 20,Share 21,Share 22,Share 23,Share 24,Share 25,Share 26,Share 27
2017-01-31,-0.0182,-0.0182,0.0567,0.0197,0.1099,0.0296,-0.0495,-0.0021,-0.0584,-0.0322,0.0289,0.0407,0.0309,-0.0688,-0.0212,0.0178,-0.0002,-0.0384,0.0252,0.0201,0.0382,0.0530,0.0731,0.0152,0.1137,-0.0052,0.0831,0.1333,0.0545,0.0288
2017-02-28,-0.0596,-0.0596,-0.0339,-0.0171,0.0363,-0.0284,-0.1186,-0.0943,0.0305,-0.0975,-0.0779,-0.0645,-0.1023,-0.0583,-0.0436,-0.0393,-0.0273,-0.0107,-0.0658,0.0549,-0.1087,-0.0367,-0.0651,0.0538,0.0146,-0.0821,-0.1108,-0.1116,-0.1071,-0.0830
2017-03-31,-0.1122,-0.1122,-0.0237,-0.0869,0.0204,-0.0199,0.0565,-0.0114,0.0391,0.0411,0.0127,-0.0015,-0.0254,-0.0193,-0.0707,0.0263,0.0646,-0.0770,-0.0670,-0.0660,0.0461,-0.0460,-0.0566,-0.0053,-0.0508,0.0061,0.0717,-0.0365,-0.0440,-0.1040
2017-04-30,0.1099,0.1099,0.1038,0.0445,0.0216,0.0170,0.0711,-0.0295,0.0257,0.0167,0.0020,0.0186,0.0725,0.0001,0.0276,0.0707,-0.0330,-0.0071,-0.0177,-0.0451,0.0938,0.0785,0.0276,0.0028,0.0206,-0.0098,0.1062,-0.0166,-0.0388,0.0193
2017-05-31,-0.0171,-0.0171,0.0091,0.0865,-0.1011,-0.0529,-0.0759,-0.0395,-0.0166,-0.1387,-0.0701,-0.1288,-0.0522,-0.0016,-0.0815,-0.1161,-0.0717,-0.0169,0.0498,0.0187,-0.0184,-0.0580,-0.1463,0.0548,0.0141,0.0152,-0.1506,-0.0144,-0.1045,-0.0358
2017-06-30,0.0004,0.0004,-0.0609,-0.0644,-0.0139,-0.0302,-0.0100,-0.0321,-0.0271,-0.0402,-0.0252,0.0774,-0.0878,0.0834,-0.0127,0.0951,-0.0975,0.0073,0.0816,0.0068,0.0425,0.0250,0.0445,-0.0122,-0.0227,0.0693,0.0156,-0.0481,-0.0082,0.0221
2017-07-31,0.0351,0.0351,-0.0140,-0.0169,-0.0148,0.0271,-0.0028,-0.0384,-0.0066,-0.0175,-0.0248,-0.0331,-0.0256,-0.0743,0.1325,-0.0727,0.0097,-0.0710,0.1216,0.0095,0.0678,-0.0380,0.0609,0.0816,-0.0776,0.0203,0.0622,-0.0011,0.0238,0.0735
2017-08-31,-0.0298,-0.0298,-0.1187,-0.0127,-0.0094,-0.1178,-0.0209,-0.0298,-0.0721,-0.0249,-0.0589,-0.0375,-0.0831,-0.0673,0.0468,-0.0239,-0.0529,0.0705,-0.0690,-0.0602,-0.0866,0.0150,-0.0093,-0.0260,0.0065,0.0378,0.0825,0.0433,-0.0545,-0.0010
2017-09-30,-0.0110,-0.0110,-0.0175,-0.0268,-0.0396,0.0168,-0.0226,0.0930,0.0222,0.0660,-0.1145,-0.0337,-0.0515,-0.0584,-0.0050,0.0025,-0.0246,-0.0189,-0.1471,-0.1272,-0.0928,-0.0920,-0.0170,0.0418,0.0158,0.0027,-0.0003,-0.0912,-0.0709,0.0241
2017-10-31,0.0288,0.0288,0.0147,-0.0857,0.0502,-0.0048,0.0785,-0.0123,0.0152,0.0417,0.0406,0.0303,-0.0069,0.0211,0.0049,0.0486,-0.1009,0.0414,-0.0156,-0.1085,0.0357,-0.0317,-0.0093,0.0095,0.0900,-0.0230,0.1006,0.0262,0.0146,0.0304
2017-11-30,0.0625,0.0625,0.0391,0.0917,0.0334,0.0924,-0.0040,0.0419,0.0138,0.0587,0.0191,0.0878,0.0973,0.1741,0.0315,0.0180,0.0293,-0.0837,0.0446,-0.0311,0.1098,-0.0088,0.0962,0.0517,0.0696,0.0188,0.0148,0.0403,0.0336,0.0463
2017-12-31,-0.1264,-0.1264,-0.0298,-0.0082,-0.1383,-0.0535,-0.0686,0.0431,-0.0215,-0.1275,0.0685,0.0550,-0.0425,-0.0120,0.0375,-0.1138,-0.0848,-0.0060,0.0242,0.0047,-0.0291,0.0219,0.0442,0.1377,-0.0763,-0.1234,0.0781,-0.0200,-0.0052,-0.0070
2018-01-31,0.0421,0.0421,-0.0073,-0.0159,-0.0220,-0.0263,0.0467,-0.0693,-0.0562,-0.0165,-0.0267,0.0571,-0.0192,0.0341,-0.0137,0.0067,-0.0204,-0.0067,0.0517,-0.0082,-0.0258,0.0145,-0.0277,0.0860,-0.0341,-0.0219,0.0419,0.0279,0.0560,-0.0392
2018-02-28,0.0512,0.0512,0.0629,0.0382,0.0406,0.0790,0.0290,0.1543,0.0288,0.1316,0.0732,0.1254,0.1157,0.0893,0.0344,0.0943,0.0268,0.0443,0.0095,0.0541,-0.0276,-0.0183,0.1337,0.0040,-0.0380,0.0278,0.1302,0.0068,0.1089,0.0662
2018-03-31,0.0156,0.0156,0.0858,0.1101,-0.0044,0.0621,-0.0544,0.0422,0.0189,0.0697,-0.0417,-0.0033,-0.0655,-0.0577,0.0222,-0.0696,-0.0133,-0.0375,-0.0124,-0.0112,0.1023,0.0534,-0.0195,-0.0265,0.0826,-0.1088,-0.0289,0.0420,-0.0381,0.0732
2018-04-30,0.0089,0.0089,-0.0051,-0.0868,-0.0601,-0.0903,0.0770,-0.0427,-0.0143,0.0438,-0.0369,-0.0396,-0.0617,-0.0098,-0.0787,-0.0052,-0.0598,-0.0437,0.0133,0.0451,-0.0234,-0.0275,-0.0019,-0.0539,-0.0214,-0.0242,-0.0359,-0.0970,0.0249,0.0567
2018-05-31,0.0770,0.0770,0.0545,0.0708,0.0356,0.0504,0.0630,0.0495,0.1240,0.0035,0.0218,0.0621,0.0175,0.0414,0.0557,0.0246,0.0917,0.0192,0.0808,-0.0105,0.0515,0.0550,0.0855,0.1575,0.0317,0.1264,0.1158,0.0601,0.1131,0.1751
2018-06-30,0.0285,0.0285,-0.0169,-0.0703,0.0111,0.0094,0.0268,-0.1116,-0.0019,0.0743,-0.0224,-0.0454,0.0031,-0.0418,0.0613,-0.0359,-0.1256,-0.1105,0.0179,-0.1064,0.0105,0.0175,-0.0832,-0.0879,0.0048,-0.0444,-0.0629,-0.0970,0.0104,-0.0789
2018-07-31,0.0031,0.0031,0.0692,0.0733,0.0244,0.0199,-0.0052,-0.0439,0.1447,0.0101,0.1005,0.0652,0.0036,0.0711,-0.0015,0.0626,-0.0454,0.0798,-0.0056,0.0113,-0.0026,-0.0775,0.0047,0.0014,-0.0313,0.0681,0.0612,-0.0444,0.0077,0.1225
2018-08-31,-0.0285,-0.0285,0.0044,-0.0393,0.0628,-0.0537,-0.1468,0.0328,-0.0262,-0.0589,-0.0201,-0.1069,-0.0794,-0.0590,-0.0958,-0.1605,-0.0658,-0.1047,0.0244,-0.0122,-0.0859,-0.0394,-0.0509,-0.0820,-0.0190,-0.0403,0.0337,-0.0630,-0.0491,-0.0639
2018-09-30,-0.0298,-0.0298,0.0445,0.0332,0.0114,0.0365,-0.0056,0.0191,0.0563,0.0480,-0.0579,-0.0148,-0.0398,0.0321,-0.1559,-0.0588,-0.0038,0.0342,-0.0209,-0.0318,-0.0848,-0.0252,-0.0718,0.0042,0.0018,-0.1373,-0.0032,-0.0779,-0.0890,-0.0590
2018-10-31,0.0398,0.0398,0.0313,0.0564,0.0929,0.0664,-0.0072,0.0140,-0.0642,0.0035,-0.0413,-0.0176,0.0380,0.0414,-0.0002,0.1006,0.0538,-0.0310,0.0671,-0.0338,-0.0473,-0.0640,-0.0356,0.1084,0.0318,0.0432,0.0461,0.0881,0.1088,0.0192
2018-11-30,0.1500,0.1500,0.0865,0.1918,0.0200,0.0595,0.0474,0.0319,-0.0106,0.0339,-0.0304,-0.0093,0.1148,0.0318,0.1131,-0.0151,0.1350,0.0415,0.1018,0.0114,0.0175,0.0266,0.0558,-0.0099,0.0929,0.1414,0.0318,0.0603,0.0417,0.0283
2018-12-31,0.0623,0.0623,-0.0627,-0.0184,0.0371,0.0422,-0.0199,-0.0301,0.0821,-0.0127,-0.0463,-0.1368,0.0413,-0.0610,-0.0011,0.0206,-0.0187,-0.0120,-0.0755,-0.1329,0.0212,-0.0642,0.0905,-0.0560,-0.0710,0.0206,-0.0466,-0.0597,-0.1707,-0.0801
2019-01-31,0.0023,0.0023,-0.0848,-0.0049,-0.0818,0.0005,-0.0319,0.0132,0.0790,-0.0374,0.0046,-0.1109,0.0599,-0.0135,0.0340,-0.0327,0.0047,-0.0168,0.0208,0.0102,-0.0620,-0.0172,-0.0550,0.0179,0.0684,-0.0352,-0.0130,0.0487,0.0259,-0.0001
2019-02-28,0.0459,0.0459,-0.0335,-0.0173,-0.0319,0.0407,-0.1269,-0.0546,-0.0068,0.0255,0.0351,-0.0362,0.0735,-0.0749,-0.0628,-0.0543,0.0246,-0.0591,-0.0032,0.0169,0.0182,0.0329,-0.0451,-0.0711,0.1098,0.0111,-0.0203,-0.0157,-0.0465,0.0824
2019-03-31,-0.0443,-0.0443,-0.0061,-0.0086,-0.0923,-0.0886,-0.0656,0.0107,-0.0503,-0.0689,-0.0285,-0.0484,-0.0846,-0.0228,0.0090,-0.0740,-0.1558,-0.0043,-0.0307,-0.1101,-0.0464,0.0450,-0.0064,-0.0370,-0.0353,-0.0356,-0.0091,-0.0418,-0.0120,0.0032
2019-04-30,-0.0780,-0.0780,-0.0682,-0.0070,0.0054,-0.0698,0.0614,0.0010,0.0970,0.0075,0.0828,0.0351,0.0244,0.1314,0.0700,-0.0608,0.1201,0.0148,0.0091,0.0178,0.0024,-0.0610,0.1144,0.0290,0.0303,-0.0108,0.0050,0.0432,-0.0742,0.0724
2019-05-31,0.0854,0.0854,0.1526,0.0931,0.0294,0.0281,0.0508,0.0285,0.0205,0.1262,0.0883,0.0999,0.0316,0.1432,0.0757,0.0800,0.1056,0.0300,0.0057,0.0430,0.0706,0.0579,0.0481,0.0272,-0.0040,0.0891,-0.0058,0.0540,0.0202,0.1122
2019-06-30,-0.0508,-0.0508,-0.0446,0.0397,-0.0816,0.0670,-0.1118,-0.0657,-0.0719,0.0712,-0.0873,-0.0370,0.0066,-0.0176,-0.0916,-0.0650,-0.0740,-0.0098,-0.0554,-0.0713,-0.0808,-0.0282,-0.0305,-0.0685,-0.0292,-0.0100,-0.0653,-0.0762,-0.0111,-0.0527
2019-07-31,-0.1124,-0.1124,-0.0275,-0.0345,-0.0417,-0.0678,-0.0601,-0.0387,-0.0657,-0.0876,0.0067,-0.0323,-0.0960,-0.0746,-0.0912,-0.0422,-0.0510,-0.0125,0.0115,0.0213,-0.0959,-0.1461,-0.0113,-0.0274,0.0149,-0.1299,-0.0696,-0.0101,-0.1112,-0.0237
2019-08-31,-0.1050,-0.1050,-0.0118,-0.0021,-0.0858,0.0658,0.0842,-0.0562,0.0266,-0.0235,-0.0519,-0.0298,0.0506,0.0050,-0.0116,0.0678,-0.0127,-0.0320,0.0806,0.0993,-0.0298,0.0228,-0.0138,-0.0163,0.0347,-0.0142,0.0248,-0.1038,-0.0129,0.0424
2019-09-30,0.0654,0.0654,-0.0735,0.0509,-0.0173,-0.0083,-0.0196,-0.0010,0.0171,0.0534,-0.0139,0.0062,-0.0486,-0.0061,-0.0399,-0.0955,-0.0616,0.0643,-0.0189,-0.0028,-0.0552,-0.0260,-0.0081,-0.0369,-0.0728,0.0412,-0.0488,-0.0321,-0.0735,-0.0529
2019-10-31,0.0743,0.0743,0.0365,0.0585,0.1042,0.0423,0.0955,0.0472,0.0746,0.0011,0.0055,0.1106,0.1234,0.1046,0.1391,0.0445,0.1023,0.0088,0.1707,0.0627,0.0078,-0.0234,0.0665,0.0415,0.0283,-0.0022,0.0530,0.0870,-0.0157,0.0428
2019-11-30,0.0210,0.0210,0.0233,0.0717,-0.0267,0.0164,-0.0849,0.0049,-0.0826,0.0560,0.0987,0.0537,-0.0005,-0.0192,-0.0615,-0.1130,0.0129,0.0637,-0.0384,-0.0179,-0.0352,0.0193,0.0102,0.0696,0.0426,-0.0434,0.0219,-0.0164,0.0622,0.0334
2019-12-31,-0.0383,-0.0383,-0.0557,0.0104,-0.0245,-0.0112,-0.0218,0.0098,0.0079,-0.0232,0.0938,-0.0216,0.0346,0.0834,0.0023,-0.0133,-0.0031,-0.0019,-0.1037,0.0616,-0.0048,0.0017,0.0017,-0.0172,0.0250,-0.0470,-0.0229,0.0346,-0.0388,0.0498
2020-01-31,-0.0054,-0.0054,0.0079,0.0173,-0.0231,-0.1017,0.0009,0.0729,-0.0042,0.0588,0.0286,-0.0166,-0.1160,0.0037,0.0308,0.0051,-0.1141,0.0255,0.0594,-0.0641,0.0194,-0.0179,0.0665,-0.0033,0.0385,-0.0825,0.0059,0.0874,-0.0423,0.0865
2020-02-29,0.0395,0.0395,-0.0797,-0.0591,-0.0798,-0.0092,-0.0189,0.0527,-0.0464,-0.0853,-0.0741,-0.0105,-0.0122,0.0192,0.0071,-0.0870,0.0358,-0.0318,-0.1022,-0.0939,-0.0270,-0.1229,-0.0991,-0.1399,0.0164,-0.0303,0.0398,-0.0274,-0.0346,-0.1111
2020-03-31,-0.0104,-0.0104,-0.0694,0.0608,-0.0051,0.1289,0.0109,0.0699,0.0274,0.0608,0.0968,-0.0142,0.0934,-0.0245,-0.0184,0.0453,0.0960,-0.0433,0.0198,0.0584,-0.0110,0.0584,-0.0019,-0.0443,-0.0144,0.0137,-0.0204,0.0259,-0.0111,0.0460
2020-04-30,-0.0246,-0.0246,-0.0920,-0.0072,-0.0555,-0.0115,-0.0451,-0.0522,-0.0541,-0.0292,-0.1286,-0.0539,-0.0231,-0.0343,-0.0426,-0.0880,-0.0276,-0.0127,-0.0447,0.0118,-0.0111,0.0494,-0.0325,-0.0192,-0.0042,0.0057,-0.0221,-0.0444,-0.0161,0.0286
2020-05-31,-0.0183,-0.0183,0.0570,0.0654,0.0096,0.1064,0.0677,0.1145,-0.0502,0.0290,-0.0006,-0.0012,0.0792,0.0445,0.0515,0.0028,-0.0225,0.0966,0.0582,-0.0026,-0.0254,0.1000,0.1107,-0.0362,0.0969,-0.0189,0.0934,0.1193,0.0251,0.0563
2020-06-30,0.0091,0.0091,-0.0740,-0.0074,-0.0441,-0.0087,0.0104,-0.0290,-0.0303,0.0339,0.0543,0.0377,0.0021,-0.0313,-0.0478,0.0457,0.0431,-0.0086,0.0296,0.0778,0.0059,-0.0209,0.0943,0.0231,-0.0547,-0.0506,0.0747,-0.0269,-0.0656,0.0039
2020-07-31,-0.0395,-0.0395,0.0483,0.0685,-0.0406,0.0354,0.0033,0.0275,-0.0758,0.0185,-0.0265,0.0161,0.0178,0.0345,0.0176,-0.0570,-0.0012,0.0608,0.0111,-0.0472,-0.0134,0.0015,-0.0696,-0.0354,0.0815,0.0290,0.1039,0.0637,0.0329,-0.0510
2020-08-31,-0.0393,-0.0393,-0.0160,-0.0285,-0.0068,-0.0014,-0.0310,-0.0930,-0.1147,0.0232,0.0571,-0.0531,-0.0662,0.0003,0.0290,0.0047,-0.0723,-0.0682,-0.0187,0.0592,-0.0184,-0.0199,-0.0487,0.0687,0.0367,0.0155,0.0465,-0.1160,0.0102,-0.0195
2020-09-30,-0.0419,-0.0419,-0.0674,-0.0753,-0.1103,0.0541,0.1007,-0.0010,-0.0681,0.0170,0.1073,0.0524,-0.0570,-0.0631,0.0248,0.0523,0.0815,-0.0753,0.0166,0.0352,-0.1541,-0.0758,-0.0089,-0.0867,0.0262,-0.1206,-0.0005,-0.0416,-0.0010,-0.0225
2020-10-31,0.0906,0.0906,0.0505,0.0638,0.0657,0.1207,0.1025,0.1033,0.1138,0.0118,-0.0292,0.0174,0.0627,0.0027,-0.0497,0.0764,-0.0331,0.0455,0.0994,0.2138,0.0533,0.0808,0.0582,0.1200,0.0558,0.0217,0.0398,0.0589,0.0570,0.1225
2020-11-30,0.0320,0.0320,0.1102,0.1470,-0.0190,-0.1021,-0.0824,-0.0922,0.0748,0.0363,0.0122,-0.0926,-0.0218,0.1424,0.0222,0.0682,0.0333,-0.0157,0.0606,-0.0419,0.0177,0.0667,0.0171,0.0635,0.0258,0.0011,0.0482,-0.0428,-0.0420,0.1088
2020-12-31,0.0005,0.0005,0.0773,-0.0177,0.1078,0.1109,0.0841,0.0858,0.0708,0.0156,-0.0107,0.0467,0.0369,0.0846,0.0321,0.0223,0.0354,0.0641,0.0485,0.0276,0.0425,0.0180,0.0086,0.0401,-0.0461,0.0643,0.0151,0.0067,-0.0166,-0.0471
2021-01-31,-0.0022,-0.0022,0.0477,-0.0181,0.0483,-0.0166,0.0166,0.0184,0.0198,-0.0028,0.1312,-0.0270,-0.0097,-0.0346,0.0069,0.0362,0.0660,0.0361,0.0120,-0.0025,-0.0381,0.0721,0.0558,-0.1075,-0.0525,0.0666,0.0169,0.0223,-0.0872,0.0613
2021-02-28,0.0668,0.0668,0.0599,0.0538,0.0945,0.0961,0.1263,0.0946,0.0441,0.0765,-0.0391,0.1131,0.1363,0.0692,0.0106,0.0867,-0.0187,0.1969,0.1118,0.0246,0.1438,0.0788,-0.0345,0.0897,0.0921,0.0937,0.0287,0.1498,0.0593,0.1101
2021-03-31,0.0072,0.0072,-0.0708,0.0376,0.0101,-0.0801,-0.0101,-0.0059,0.0048,0.0164,-0.0655,0.0718,-0.0801,0.0075,0.0381,0.0411,0.0933,-0.0884,-0.0354,0.0666,0.0263,0.1566,-0.0129,-0.0046,0.0249,-0.0606,-0.0650,0.0876,-0.0289,-0.0627
2021-04-30,-0.0717,-0.0717,0.0231,-0.0332,-0.0484,0.0111,-0.0039,-0.0507,0.0540,-0.0342,0.0790,0.0362,-0.0913,-0.0352,-0.0016,-0.0049,0.0749,-0.0512,0.0728,-0.0173,-0.0486,0.0377,-0.0181,-0.1145,0.0263,-0.0421,-0.0017,-0.0350,-0.0418,-0.0368
2021-05-31,0.0586,0.0586,0.0927,-0.0052,0.0139,0.0340,-0.0500,0.0640,0.0219,-0.0544,-0.1184,-0.0279,0.0771,-0.0421,0.0114,0.0220,0.0506,0.1113,0.0323,0.0039,0.0660,-0.0227,0.0101,-0.0521,0.0173,-0.0515,-0.0598,0.0440,0.0273,0.0549
2021-06-30,0.0226,0.0226,0.0414,-0.0029,0.0041,-0.0010,0.1442,0.0475,0.0550,0.0776,0.0024,0.0474,-0.0002,0.0372,0.0642,0.0096,0.0407,-0.0678,0.0918,0.0887,0.0209,-0.0576,-0.0420,-0.0738,0.0802,-0.0100,-0.0125,-0.0703,-0.0383,-0.0048
2021-07-31,-0.0544,-0.0544,-0.0369,0.0379,-0.1811,-0.0474,-0.0656,-0.0420,0.1124,-0.0601,0.0309,-0.1398,-0.0261,0.0171,-0.1868,0.0200,0.0309,-0.0603,-0.0779,-0.1667,-0.1506,-0.1084,-0.1695,-0.0787,-0.1325,-0.0349,-0.0782,-0.0517,-0.0317,-0.0444
2021-08-31,0.1177,0.1177,0.0280,-0.0860,0.0168,0.0605,-0.0534,-0.0658,-0.0814,-0.0036,-0.0061,0.0104,0.0181,-0.0208,0.0192,-0.0892,-0.0330,0.0424,-0.0855,-0.0202,-0.0848,-0.1188,-0.0041,-0.0771,-0.1098,-0.0366,0.0078,-0.0302,0.0069,-0.0168
2021-09-30,0.0020,0.0020,0.0371,0.0471,0.0956,0.1186,-0.0063,0.0268,0.0951,0.0603,0.0164,-0.0532,-0.0455,0.0411,0.1046,0.0397,-0.0111,-0.0028,0.0486,-0.0024,-0.0160,-0.0069,0.0003,0.1073,0.0958,0.0386,-0.0311,-0.0269,-0.0406,0.1283
2021-10-31,0.0536,0.0536,0.0075,-0.0219,0.0280,0.1160,0.0439,-0.0168,0.1211,-0.0355,-0.0050,0.1045,0.0129,0.0047,0.0523,0.0511,0.0032,-0.0109,0.0713,0.0254,0.1022,0.0462,0.0152,-0.0198,0.1093,-0.0131,0.1093,-0.0201,0.0483,0.0479
2021-11-30,-0.0841,-0.0841,0.0441,-0.0063,0.0899,0.0379,-0.0912,-0.0200,-0.0246,0.0843,0.0636,-0.0540,0.0173,-0.0187,0.0202,0.0376,-0.0114,0.0432,-0.0197,0.0315,0.0423,0.0002,-0.0777,0.0963,-0.0046,-0.0394,0.0278,0.0281,0.0097,-0.0128
2021-12-31,0.0593,0.0593,-0.0228,0.0578,0.0083,-0.0620,-0.0501,0.0179,-0.0412,-0.0141,-0.0340,-0.0140,-0.0409,-0.0249,-0.0735,-0.0439,0.0200,0.0335,0.0314,0.0206,0.0191,-0.0290,0.0372,-0.0251,-0.1200,0.0188,-0.1423,-0.0703,-0.1394,0.0427
2022-01-31,-0.0324,-0.0324,-0.0917,0.0001,-0.0203,-0.0553,-0.0084,0.0893,-0.0526,0.0741,-0.0215,-0.0577,0.1069,0.0060,0.0142,0.0162,0.0954,-0.0458,0.0526,0.0109,0.0140,-0.0707,-0.0071,0.0474,0.0236,-0.0708,-0.0246,0.0093,0.0278,0.0244
2022-02-28,-0.0813,-0.0813,-0.0278,0.0219,-0.1165,-0.0072,-0.0845,-0.0345,-0.0743,0.0149,-0.1574,0.0191,-0.0078,0.0158,0.0043,-0.0381,-0.0308,-0.0509,-0.0418,0.0033,0.0557,-0.0202,-0.0330,0.0483,-0.0154,-0.0432,-0.0554,0.0302,-0.1212,0.0321
2022-03-31,0.0249,0.0249,0.0221,0.0702,0.0363,0.0273,0.1483,0.0912,0.1295,0.0556,-0.0446,0.1410,0.0623,0.0083,0.0286,0.0460,0.1333,0.0303,0.0206,0.0659,0.0857,0.0372,0.0230,-0.0069,0.0754,0.1222,-0.0220,0.0266,0.0089,-0.0065
2022-04-30,-0.0555,-0.0555,-0.0868,-0.0008,-0.0145,0.0643,0.0215,-0.0278,0.0103,-0.0923,-0.0183,-0.0132,-0.0847,0.0287,0.0191,-0.0090,0.0216,-0.0325,-0.0157,-0.0194,-0.0383,-0.0126,-0.0090,0.0185,0.0291,0.0052,-0.0017,-0.0079,-0.0275,0.0556
2022-05-31,-0.0856,-0.0856,0.0640,-0.0060,0.0458,-0.0154,-0.0685,-0.1619,-0.0189,-0.0379,-0.0500,-0.0686,-0.0947,-0.0132,-0.0639,-0.1168,-0.0212,0.0254,-0.1246,0.0303,-0.0451,-0.0988,0.0022,0.0051,-0.0566,-0.0254,-0.0222,0.0055,-0.0682,-0.0270
2022-06-30,0.0212,0.0212,0.1108,-0.0147,0.0025,0.0300,0.0117,-0.0640,-0.0361,-0.0085,-0.0466,-0.0106,-0.0007,-0.0415,-0.0288,-0.0888,-0.0140,-0.0427,0.0792,-0.0498,-0.0612,-0.0815,-0.0418,0.0297,0.0845,-0.0188,0.0864,-0.0057,-0.0875,-0.1157
2022-07-31,0.0103,0.0103,-0.0856,0.0281,0.0865,-0.1049,0.0053,0.0097,-0.0602,-0.1396,-0.1199,-0.0676,-0.0477,0.0055,0.0144,-0.0011,-0.0460,-0.0466,-0.0037,0.0705,0.0082,0.0366,-0.0436,0.0757,-0.0449,-0.0325,0.0199,-0.0941,-0.0294,-0.0039
2022-08-31,-0.0147,-0.0147,0.0225,0.0090,-0.0169,0.0111,-0.0151,0.0634,-0.0652,0.0314,-0.1389,-0.0000,0.0019,-0.0640,-0.0095,-0.0538,0.0777,-0.0791,-0.0302,-0.0557,-0.0595,-0.0817,-0.1773,-0.0165,0.0110,-0.0198,0.0010,-0.0117,0.0347,-0.0628
2022-09-30,-0.0379,-0.0379,-0.0339,-0.1118,-0.0491,-0.0710,0.0212,0.0046,-0.0177,-0.0438,0.0421,-0.0194,-0.0844,-0.0483,0.0023,0.0018,0.0107,-0.0827,0.0303,-0.0396,-0.1532,-0.0914,0.0290,-0.0276,0.0664,0.0473,0.0438,-0.0838,-0.0692,0.0299
2022-10-31,0.0211,0.0211,-0.0002,-0.0411,-0.0946,-0.0234,-0.0556,-0.0997,0.0491,0.0252,0.0425,0.0225,0.0434,0.0391,-0.0598,-0.0562,-0.0701,-0.0590,-0.0811,0.0463,-0.0879,0.0287,-0.0480,-0.0866,-0.0258,0.0700,-0.0193,-0.0187,0.1582,0.0405
2022-11-30,-0.0246,-0.0246,-0.0230,0.0448,0.0204,0.0115,0.0035,0.0063,0.0337,0.0509,-0.0329,0.0652,0.0453,0.0337,0.1000,-0.0417,0.0332,0.0566,0.0603,0.0508,-0.0468,0.0011,-0.0285,0.0111,0.0300,0.1141,0.0119,0.0275,-0.0095,-0.0623
2022-12-31,-0.0203,-0.0203,0.0229,0.0651,0.1076,0.0505,-0.0121,-0.0123,0.0593,0.0696,-0.0172,0.0002,-0.0999,0.0594,-0.0667,0.0166,0.0079,0.0476,-0.0122,0.0434,-0.0033,-0.0011,0.0863,0.0359,-0.0455,0.0556,0.0145,0.0150,-0.0302,0.0427
2023-01-31,0.0153,0.0153,0.0400,-0.0501,-0.0390,-0.0312,-0.0782,-0.0870,-0.0680,-0.0555,-0.0311,0.0079,0.0262,0.0617,-0.0288,-0.0719,-0.0801,-0.0181,-0.1367,-0.0103,0.0734,0.0150,-0.1363,0.0735,0.0282,-0.0758,-0.0038,-0.0731,-0.0157,0.0138
2023-02-28,-0.0701,-0.0701,-0.0127,-0.0477,-0.0033,-0.0591,0.0592,-0.1175,-0.0799,-0.0338,-0.0361,0.0056,-0.0718,-0.0110,0.0398,0.0268,0.0514,0.0223,0.0262,-0.0387,0.0453,-0.0153,-0.0581,-0.0749,0.0140,-0.1045,-0.0916,0.0188,0.0181,-0.0275
2023-03-31,-0.0541,-0.0541,-0.0296,-0.0648,-0.0600,-0.0193,0.0046,-0.0532,-0.0771,-0.0822,0.0660,-0.0596,-0.0873,-0.0308,0.0383,0.0039,-0.0273,-0.0587,-0.1036,-0.0121,-0.0923,-0.0436,-0.0080,0.1040,-0.0614,-0.0521,0.0391,0.0143,-0.0069,-0.0513
2023-04-30,0.0271,0.0271,-0.0164,0.0206,0.0137,-0.0439,-0.0330,-0.0160,-0.0217,0.0472,-0.0614,0.0417,-0.0084,0.0376,-0.0450,-0.0755,0.0303,-0.0017,-0.0191,0.0176,-0.0108,-0.0380,0.0793,0.0035,0.0193,-0.0767,-0.0627,-0.0974,0.1022,0.0165
2023-05-31,-0.0126,-0.0126,-0.0439,0.0217,0.0309,-0.0183,0.0945,0.0613,0.0244,0.0615,-0.0231,0.1434,0.0467,0.0645,0.0222,0.0037,-0.0149,-0.0653,0.0120,0.0548,-0.0189,-0.0510,0.0323,0.0026,0.0463,-0.0098,0.0485,-0.0498,0.0226,-0.0126
2023-06-30,-0.1031,-0.1031,-0.0742,-0.0697,-0.0111,0.0293,-0.0442,-0.0729,-0.1063,-0.0754,-0.0580,-0.0754,0.0456,-0.0521,-0.0239,-0.0653,-0.0726,-0.0110,-0.0427,-0.1217,-0.0899,-0.1271,-0.0142,-0.0831,-0.0383,-0.1684,-0.0563,-0.1044,-0.0113,-0.0208
2023-07-31,0.0375,0.0375,-0.0190,0.0032,0.0971,0.0027,0.0915,-0.0117,0.0594,-0.0062,-0.0185,-0.0176,0.0295,-0.0274,0.0925,0.0008,0.0223,0.1682,0.0055,-0.0010,0.0332,0.0538,0.0551,0.0678,0.0464,0.0159,0.0432,0.1148,0.0100,0.0168
2023-08-31,-0.0366,-0.0366,0.0357,0.0045,-0.0615,-0.1147,0.0537,0.0116,-0.0472,-0.0025,-0.0053,-0.0540,-0.0857,0.0175,-0.0288,-0.0341,0.0035,0.0095,-0.0088,-0.0577,-0.0432,-0.0670,-0.0719,0.0015,0.0258,0.0142,-0.1217,-0.0779,-0.0347,0.0127
2023-09-30,0.0128,0.0128,-0.0569,0.0496,-0.0269,-0.0600,0.0381,0.0592,0.0084,0.0646,0.0528,0.0237,-0.0146,0.0980,0.1145,0.0799,0.0240,0.0260,0.0041,0.0484,0.1454,0.1161,0.0402,0.0477,0.0510,0.0138,0.0188,0.0422,0.1192,-0.0253
2023-10-31,-0.0233,-0.0233,-0.0326,-0.0917,-0.0123,-0.0568,-0.0661,-0.0681,-0.0180,0.0142,0.0228,-0.0927,-0.0080,-0.0091,-0.1072,0.0732,0.0150,-0.0554,-0.0443,0.0314,-0.0032,-0.0498,0.0088,0.0751,-0.0711,-0.0904,-0.1209,-0.0402,0.0794,0.0540
2023-11-30,0.0071,0.0071,-0.0739,-0.0164,-0.0569,0.0314,0.0763,0.0335,-0.1276,-0.0642,-0.0089,-0.0720,-0.1008,-0.1124,-0.0317,-0.0161,-0.0529,-0.0458,0.0294,-0.0558,-0.0631,-0.0783,-0.0310,-0.0857,-0.1016,-0.0492,-0.0096,-0.0421,-0.0178,-0.0309
2023-12-31,0.0434,0.0434,-0.0454,0.0377,-0.0118,0.0526,0.0485,-0.0008,0.0235,-0.0525,-0.1300,-0.0033,-0.0756,-0.0178,-0.0906,0.0237,-0.0130,-0.0142,-0.0757,-0.0979,-0.0333,-0.0601,-0.0024,0.0240,0.0597,-0.0523,-0.0433,0.0031,-0.0144,-0.0002
2024-01-31,-0.0685,-0.0685,-0.0390,-0.1442,0.0433,0.0663,-0.0643,0.0619,-0.1677,-0.1001,-0.1018,-0.0154,-0.0357,-0.0499,0.0188,0.0261,-0.0291,-0.0830,-0.0279,0.0326,-0.0721,-0.0202,0.0455,-0.0589,-0.0490,-0.0518,-0.0168,0.0839,-0.0221,0.0547
2024-02-29,-0.0156,-0.0156,-0.0581,0.0014,-0.0544,0.0419,-0.0626,-0.0464,-0.0356,-0.0760,-0.0619,-0.0425,-0.0344,-0.0457,-0.1201,0.0458,0.0272,-0.0219,-0.0041,0.0413,-0.0332,-0.0484,0.0437,0.0048,0.0820,0.0035,0.0290,-0.0421,-0.0258,-0.0333
2024-03-31,0.0231,0.0231,0.0785,0.0361,0.0350,-0.0335,-0.0076,-0.0267,0.0396,0.1396,0.1173,-0.0238,-0.0141,-0.0599,0.0502,-0.0257,-0.0304,-0.0181,0.0049,-0.0091,0.0205,-0.0044,-0.0056,0.0210,0.0480,0.1037,0.1284,0.0069,-0.0021,-0.0110
2024-04-30,-0.1495,-0.1495,0.0044,-0.0999,-0.1059,0.0109,-0.0426,-0.0969,-0.0748,-0.0568,-0.0031,0.0485,-0.0342,-0.0542,-0.0393,-0.0890,-0.0187,-0.0284,-0.1205,-0.1160,-0.0521,-0.0999,-0.1183,-0.0060,-0.0855,-0.0303,-0.0333,-0.0298,-0.0420,0.0317
2024-05-31,-0.0141,-0.0141,-0.0369,-0.0484,0.0502,0.0093,-0.0018,-0.0502,0.0267,0.0242,0.0608,0.0489,0.1037,-0.0071,-0.0060,-0.0741,0.0127,-0.0254,0.0401,0.0217,0.0442,0.1102,0.0454,0.0298,-0.0155,-0.0687,0.0391,-0.0139,0.0427,0.1183
2024-06-30,-0.0204,-0.0204,-0.0888,-0.0565,-0.0750,-0.1135,-0.0461,-0.0200,-0.0137,-0.0166,-0.0403,0.1110,-0.0732,0.0270,-0.0246,-0.0854,-0.0153,-0.1270,-0.0126,-0.0877,-0.0051,-0.0391,-0.0035,0.0197,-0.0930,-0.0690,-0.0474,-0.0400,-0.0574,-0.0082
2024-07-31,-0.0537,-0.0537,0.1181,0.0564,0.0439,0.0623,0.0635,0.0334,0.0362,-0.0104,0.0874,0.1026,0.0030,-0.0085,-0.0239,0.1059,0.0542,0.0692,-0.0117,0.1107,0.0367,0.1924,-0.0235,0.0272,0.0756,0.0316,0.0533,0.0180,0.0293,0.0397
2024-08-31,0.0075,0.0075,0.0721,-0.0721,0.0232,0.1001,-0.0894,0.0907,-0.0229,-0.0537,-0.1065,-0.0182,-0.0215,-0.1529,-0.0243,-0.0960,0.0672,-0.0466,-0.0566,-0.0337,-0.0689,-0.0374,-0.0074,-0.0190,0.0521,-0.0656,-0.0522,-0.1037,0.0096,-0.0034
2024-09-30,0.0260,0.0260,-0.0044,-0.1218,0.0257,-0.0421,0.0779,-0.0545,-0.0147,-0.0416,0.0060,-0.0173,-0.0118,-0.0742,-0.0244,0.0635,-0.0110,-0.0221,-0.0927,-0.0468,-0.0237,-0.0049,0.0538,0.0183,-0.0870,-0.0369,-0.0843,-0.1124,0.0208,0.0195
2024-10-31,-0.0513,-0.0513,-0.0999,0.0718,-0.0133,0.0888,0.0328,0.1263,-0.0102,0.0299,-0.0323,0.0184,0.0187,-0.0969,0.0286,0.0487,-0.0457,-0.0065,-0.0126,0.0068,0.0607,-0.0468,0.1056,-0.0114,0.0209,-0.0059,-0.0240,-0.0401,0.0006,0.0813
2024-11-30,0.1312,0.1312,0.1207,0.0302,0.1176,0.0541,0.0838,0.0759,0.0497,0.0247,0.0376,0.0770,-0.0089,0.0051,0.1608,0.1339,0.0817,0.1954,0.0131,0.1098,0.0353,0.0160,0.1035,0.0090,0.0423,-0.0157,-0.0036,0.0960,0.0051,0.1557
2024-12-31,0.1733,0.1733,-0.0592,0.0163,0.0151,-0.0415,0.0035,-0.0100,0.0085,0.0891,-0.0251,0.0423,0.0237,0.0353,0.0056,0.0129,0.0157,0.0504,0.0091,0.0553,-0.0523,-0.0360,-0.0948,-0.0023,-0.1219,-0.0927,0.0221,0.0005,0.0302,0.0312
2025-01-31,-0.0107,-0.0107,0.0270,-0.1248,0.0056,-0.0311,-0.0046,-0.0723,-0.0171,0.0295,-0.0112,0.0731,0.0147,0.0015,0.1193,0.0576,0.0345,0.0087,0.0613,0.0064,-0.1147,-0.0337,0.0377,-0.0074,0.0254,0.0386,0.0466,-0.0471,0.0441,-0.0052
2025-02-28,-0.0258,-0.0258,-0.0714,0.0262,0.0109,-0.0497,0.0170,0.0149,0.0384,-0.0182,-0.0659,0.0490,0.0613,-0.0515,0.0541,-0.0364,0.0339,-0.0803,0.0237,-0.0413,-0.0463,0.0281,0.0542,-0.1004,-0.0293,-0.0401,-0.0396,0.0126,0.0745,0.0198
2025-03-31,-0.0454,-0.0454,-0.0178,0.0124,-0.0188,0.0236,-0.0203,-0.0775,0.0623,-0.0141,0.0030,-0.0495,0.0292,-0.0361,0.0610,-0.0642,-0.1036,-0.0644,0.0331,-0.0457,-0.0447,0.0392,-0.0069,-0.0490,-0.0460,-0.0333,0.0730,-0.0118,-0.0494,-0.0421
2025-04-30,-0.1622,-0.1622,-0.0554,0.0262,-0.0051,0.0731,0.0268,-0.0019,0.0077,-0.0354,-0.0186,0.0072,-0.0810,0.1016,-0.0302,0.0013,-0.0564,-0.0362,0.0344,-0.0453,-0.0071,-0.0599,-0.0618,-0.1568,-0.0065,0.0215,-0.0042,-0.0485,0.0786,-0.0482
2025-05-31,-0.0953,-0.0953,-0.0268,-0.0836,-0.0609,-0.0956,-0.0416,-0.0084,-0.0518,-0.0435,-0.1266,0.0116,-0.0960,-0.1447,-0.0776,0.0637,-0.1128,0.0431,-0.0397,-0.0303,0.0279,-0.0304,-0.0139,-0.0573,-0.1254,-0.0014,0.0510,-0.0906,-0.0414,-0.1069
2025-06-30,0.0050,0.0050,-0.0974,-0.0935,-0.0675,-0.0649,-0.0911,-0.1074,-0.0920,-0.0560,0.0316,-0.0260,-0.0057,0.1230,-0.0273,-0.0975,-0.0546,-0.0971,-0.0756,-0.1398,0.0122,-0.0273,-0.0409,-0.0292,-0.0254,-0.0714,-0.0660,-0.0651,-0.0854,-0.0678
2025-07-31,-0.0118,-0.0118,0.0045,0.0032,-0.0554,-0.0095,-0.0054,0.0297,0.0133,-0.0979,-0.1100,0.0277,0.1012,0.0206,-0.0390,-0.0570,-0.0479,-0.0333,0.0144,-0.0125,-0.0078,-0.0498,0.0095,0.0270,-0.0031,-0.0380,0.0311,-0.0030,-0.0423,-0.0185
2025-08-31,0.0742,0.0742,-0.0116,0.0537,0.0000,0.0470,0.1042,0.0350,0.0294,0.1039,-0.0000,0.0464,0.0350,0.0146,0.0713,-0.0099,0.1170,0.0485,0.0875,0.0334,0.0700,0.0666,0.0174,-0.0329,0.0321,0.0704,0.0885,0.0371,0.0510,0.0058
2025-09-30,0.0133,0.0133,0.0204,-0.0087,-0.0027,0.0596,-0.0199,0.1116,0.0639,-0.0841,0.0368,-0.0809,-0.0246,0.0738,-0.0520,-0.0002,0.0078,-0.0218,-0.0301,0.0075,0.0342,0.0488,0.0141,0.0759,0.0789,0.0042,0.0187,0.0348,0.1116,-0.0308
2025-10-31,0.0093,0.0093,-0.0067,-0.0604,-0.0485,0.0605,0.0408,-0.0386,0.0312,0.0942,0.0042,-0.0605,0.0743,-0.1022,0.0645,0.0366,-0.0421,-0.0595,-0.0184,0.0554,-0.0942,0.0283,0.0458,0.0235,0.0686,0.1185,-0.0875,0.0186,-0.0243,-0.0370
2025-11-30,0.0331,0.0331,0.1265,0.0556,-0.0166,0.0806,0.0594,-0.0692,0.0824,-0.0099,-0.0346,0.0336,0.0382,-0.0051,0.0310,0.0807,0.0447,0.0958,0.0602,-0.0838,0.0649,-0.0176,0.0631,0.0544,0.0483,-0.0535,0.0851,-0.0455,-0.0719,0.0581
2025-12-31,-0.0769,-0.0769,0.0093,-0.0245,0.0833,-0.0400,-0.0619,-0.1083,-0.0789,-0.1011,-0.0519,0.0564,0.0297,0.0444,-0.0438,-0.0338,-0.1123,-0.0262,-0.0709,-0.0065,0.0187,0.0195,0.0262,-0.1447,-0.0959,-0.0022,-0.1072,0.0181,-0.0449,-0.0153
2026-01-31,0.0251,0.0251,-0.1086,0.0151,-0.0309,0.0986,0.0923,0.0032,-0.0275,0.0328,-0.0549,0.0061,-0.0270,0.0069,0.0069,-0.0162,0.0581,0.1333,-0.0326,-0.1407,0.0029,-0.0161,0.0091,-0.0297,0.0258,-0.0332,-0.0123,-0.0022,0.0900,-0.0262
2026-02-28,0.0029,0.0029,-0.0023,-0.0928,0.0356,0.0341,-0.0243,0.0883,-0.0747,0.0307,-0.0152,-0.0092,0.0293,-0.0290,0.0238,0.1264,-0.0487,0.0712,-0.0188,-0.0906,-0.0511,-0.0332,0.0788,0.0362,-0.0000,0.0154,-0.0330,-0.0826,0.0326,-0.0449
2026-03-31,-0.0338,-0.0338,0.1013,-0.0027,-0.0165,0.0520,-0.0099,0.0343,0.0467,-0.0350,0.0028,0.1061,-0.0410,0.0393,0.1251,-0.0093,-0.0263,0.0664,0.1333,0.0197,0.0677,0.0530,0.0413,-0.0551,-0.0058,-0.0645,-0.0862,0.1025,0.0007,0.0793
2026-04-30,-0.0474,-0.0474,0.0089,0.0289,-0.0118,-0.0626,0.0172,-0.0330,-0.0165,0.0776,0.0400,-0.0258,0.0585,-0.0048,0.0639,0.0053,0.1189,-0.0189,0.1045,0.0074,-0.0327,-0.0199,-0.0920,0.0651,0.0193,0.0982,0.0953,0.0950,0.0685,0.1191
2026-05-31,0.0081,0.0081,0.0030,0.0215,0.1676,-0.0437,0.0132,0.0429,0.1341,0.0845,0.0693,0.0648,0.0632,0.0009,0.0163,0.0510,0.0928,-0.0054,0.0611,0.0549,0.0062,0.0570,0.0582,0.0189,0.0390,0.0204,0.1135,-0.0379,-0.0160,0.1258
2026-06-30,0.1429,0.1429,-0.0056,-0.0505,-0.0257,-0.0277,-0.0418,0.0160,0.0298,0.0101,-0.0442,0.0235,-0.0347,-0.0972,0.0091,-0.0023,0.0243,0.0815,0.0280,0.0082,0.0211,0.0203,-0.1413,-0.0469,-0.0377,0.0897,0.0967,0.0658,0.1094,0.0158
2026-07-31,0.1054,0.1054,0.1122,-0.0095,0.1458,0.0575,0.0198,0.0638,0.0509,-0.0990,-0.0068,0.0411,0.0757,0.0861,-0.0242,0.0390,0.0834,0.0101,0.0556,-0.0074,0.0249,0.0419,0.0167,0.0580,0.0907,0.0554,-0.0141,0.0511,0.1550,0.0990
2026-08-31,0.0388,0.0388,0.0353,-0.1072,-0.0739,0.0747,-0.0696,-0.0149,0.0307,-0.0233,-0.0688,0.0994,0.0465,-0.0027,0.0001,-0.0466,-0.0278,-0.0311,0.0480,0.0467,0.0792,-0.0233,-0.0228,0.0455,-0.1323,0.0927,0.0338,0.0247,0.0753,0.1084
2026-09-30,-0.0187,-0.0187,0.0679,0.0076,-0.0581,0.0385,-0.0132,0.0011,-0.0205,-0.0477,0.0258,-0.0719,-0.0013,-0.0083,0.0127,0.0280,-0.0458,-0.0121,-0.0405,-0.0116,0.0374,-0.0221,-0.0276,0.0462,-0.0919,-0.0459,0.0059,-0.0360,-0.0758,0.0149
2026-10-31,0.0066,0.0066,-0.0656,0.0894,-0.0370,-0.1016,-0.0056,-0.0530,0.0156,0.0589,0.0558,0.0575,-0.1242,0.0163,-0.0931,0.0188,-0.0098,-0.0097,-0.0511,0.0010,0.0649,-0.0322,0.0382,0.0017,-0.0242,0.0031,-0.0263,-0.0668,0.0109,-0.0164
2026-11-30,-0.0324,-0.0324,-0.0439,-0.0589,-0.0376,-0.0797,-0.0260,-0.0130,-0.0471,-0.0197,0.0307,-0.0721,-0.0656,-0.0519,0.0230,-0.0403,-0.0036,-0.0022,-0.0892,-0.0377,-0.0861,-0.1124,0.0267,-0.0330,-0.0214,-0.1030,0.0189,-0.1354,-0.0454,-0.0154
2026-12-31,0.0257,0.0257,-0.0824,0.1291,-0.0668,0.0310,-0.0420,-0.0935,-0.0030,-0.1104,0.0597,-0.0090,0.0063,-0.1468,0.0257,-0.0963,-0.0188,-0.1191,0.0176,0.0082,-0.0580,-0.1555,-0.0393,-0.0112,-0.1138,0.0080,0.0092,-0.0407,-0.0306,-0.0955
