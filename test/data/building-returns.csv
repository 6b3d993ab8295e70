date,Building,Shares,Property,Bonds,Gold,Utilities,Health,Energy,Banks,Retail,Metals,Media,Transport,Telecom
2025-01-31,0.0017,0.0315,0.0116,-0.0136,0.0127,0.0200,0.0617,0.0300,-0.0038,-0.0358,-0.0074,0.0305,-0.0128,0.0056
2025-02-28,0.0150,-0.0468,0.0101,0.0213,-0.0520,-0.0355,-0.0028,-0.0073,-0.0144,0.0295,-0.0416,-0.0975,-0.0010,-0.0006
2025-03-31,-0.0302,-0.0059,-0.0064,0.0098,-0.0058,0.0023,-0.0241,0.0064,-0.0077,0.0500,-0.0546,0.0828,0.0034,-0.0054
2025-04-30,0.0075,0.0282,-0.0078,0.0427,0.0013,0.0340,-0.0885,0.0704,-0.0093,-0.0055,-0.0014,0.0088,-0.0011,0.0612
2025-05-31,0.0097,0.0100,0.0020,0.0240,0.0464,-0.0021,0.0566,-0.0101,0.0086,-0.0131,0.0309,0.0151,0.0223,0.0140
2025-06-30,0.0500,0.0209,0.0158,-0.0335,0.0226,-0.0334,-0.0144,0.0061,-0.0235,0.0341,0.0458,-0.0287,0.0139,0.0120
2025-07-31,0.0136,-0.0481,-0.0079,-0.0306,-0.0521,-0.0069,-0.0730,0.0462,0.0168,0.0051,0.0090,0.0176,-0.0068,0.0057
2025-08-31,-0.0238,0.0241,-0.0016,0.0245,0.0184,0.0058,-0.0180,0.0563,0.0042,0.0458,0.0034,-0.0084,0.0242,0.0050
2025-09-30,-0.0025,-0.0505,-0.0124,-0.0270,-0.0305,-0.0049,0.0184,-0.0098,-0.0113,-0.0260,-0.0007,0.0183,0.0257,0.0106
2025-10-31,-0.0454,0.0068,-0.1003,-0.0443,0.0117,-0.0286,0.0272,-0.0449,-0.0039,0.0322,0.0283,0.0315,0.0030,-0.0095
2025-11-30,-0.0214,-0.0169,0.0155,0.0093,0.0008,-0.0119,0.0142,-0.0215,0.0110,-0.0629,-0.0149,-0.0074,-0.0018,-0.0034
2025-12-31,-0.0465,-0.0615,-0.0710,-0.0193,-0.0193,0.0128,-0.0470,-0.0435,-0.0115,0.0349,0.0211,0.0403,0.0145,-0.0008
2026-01-31,-0.0030,0.0184,0.0510,0.0731,0.0223,0.0259,-0.0236,0.0227,-0.0144,0.0221,-0.0422,0.0112,0.0020,0.0502
2026-02-28,-0.0457,0.0079,0.0434,-0.0122,0.0376,0.0836,-0.0291,0.0208,-0.0043,-0.0119,0.0180,0.0501,0.0052,-0.0021
2026-03-31,-0.0397,0.0363,0.0563,0.0537,0.0080,0.0159,0.0124,0.0363,0.0081,0.0399,0.0138,-0.0036,0.0202,0.0322
2026-04-30,-0.0734,-0.0213,-0.0382,0.0017,0.0579,0.0173,-0.0148,0.0128,0.0062,-0.0198,-0.0251,0.0094,-0.0126,-0.0027
2026-05-31,0.0154,0.0082,0.0548,0.0046,-0.0569,0.0181,0.0387,-0.0387,0.0392,-0.0088,0.0374,-0.0063,-0.0013,0.0201
2026-06-30,0.0073,-0.0136,-0.0236,-0.0079,-0.0354,0.0171,-0.0034,-0.0524,-0.0185,-0.0374,-0.0454,0.0401,0.0000,-0.0003
2026-07-31,0.0590,0.0548,-0.0033,0.0209,0.0294,0.0580,0.0857,-0.0040,-0.0109,0.0283,0.0177,0.0168,0.0309,0.0421
2026-08-31,0.0369,0.0677,0.0204,0.0503,0.0374,-0.0281,0.0830,-0.0446,0.0067,0.0348,-0.0331,0.0266,-0.0045,0.0238
2026-09-30,0.0069,0.0471,0.0986,0.0225,0.0282,-0.0246,0.0330,0.0143,0.0162,-0.0131,0.0124,0.0357,-0.0035,0.0348
2026-10-31,-0.0041,-0.0149,0.0391,-0.0142,-0.0145,0.0210,0.1006,0.0398,0.0100,-0.0180,-0.0012,-0.0123,0.0165,0.0021
2026-11-30,0.0041,-0.0549,-0.0138,-0.0702,-0.0102,0.0351,0.0068,-0.0251,-0.0064,0.1026,0.0248,-0.0334,-0.0084,-0.0217
2026-12-31,-0.0018,-0.0313,0.1340,0.0511,0.0026,0.0535,0.0832,0.0496,0.0174,0.0157,-0.0171,0.0188,-0.0135,-0.0001
