date,Family Stake,Shares,Property,Bonds,Deposit
2025-01-31,-0.0573,-0.0241,0.0461,0.0238,0.0030
2025-02-28,-0.1242,-0.0347,0.0170,-0.0263,0.0030
2025-03-31,-0.0587,-0.0443,-0.0435,0.0074,0.0030
2025-04-30,-0.0065,-0.0198,-0.0463,-0.0086,0.0030
2025-05-31,0.0456,-0.0059,0.0179,0.0147,0.0030
2025-06-30,-0.0020,0.0009,-0.0323,0.0003,0.0030
2025-07-31,0.0024,-0.0044,0.0512,0.0288,0.0030
2025-08-31,-0.0179,0.0170,0.0136,-0.0149,0.0030
2025-09-30,0.1311,0.0055,0.0058,0.0101,0.0030
2025-10-31,-0.0342,-0.0303,0.0017,0.0686,0.0030
2025-11-30,-0.0959,-0.0206,0.0018,-0.0068,0.0030
2025-12-31,-0.0249,-0.0228,-0.0010,0.0082,0.0030
2026-01-31,0.0021,0.0268,-0.0084,0.0031,0.0031
2026-02-28,-0.0072,-0.0599,0.0376,-0.0220,0.0031
2026-03-31,-0.0193,0.0161,-0.0401,0.0343,0.0031
2026-04-30,0.0110,-0.0111,-0.0466,0.0043,0.0031
2026-05-31,0.1006,0.1100,0.0343,-0.0119,0.0031
2026-06-30,-0.0498,-0.0306,-0.0301,0.0274,0.0031
2026-07-31,0.0460,0.0779,0.0637,-0.0088,0.0031
2026-08-31,-0.1731,-0.1152,-0.0186,-0.0255,0.0031
2026-09-30,0.0992,0.0232,-0.0004,0.0076,0.0031
2026-10-31,-0.0494,0.0006,0.0207,0.0198,0.0031
2026-11-30,0.0330,-0.0196,-0.0079,-0.0020,0.0031
2026-12-31,0.0428,0.0323,0.0069,-0.0207,0.0031
