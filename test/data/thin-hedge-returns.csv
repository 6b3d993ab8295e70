date,Family Stake,Bonds,Shares,Property
2022-01-31,-0.0227,0.0026,-0.0251,-0.0433
2022-02-28,-0.0390,0.0006,-0.0471,-0.0008
2022-03-31,-0.0208,-0.0101,0.0585,-0.0194
2022-04-30,-0.0581,0.0044,-0.0038,-0.0429
2022-05-31,0.0246,-0.0268,0.0493,-0.0309
2022-06-30,-0.0788,0.0232,-0.0523,-0.0377
2022-07-31,0.0034,-0.0264,-0.0710,0.0196
2022-08-31,0.0388,-0.0254,0.0232,0.0527
2022-09-30,-0.0452,0.0294,-0.0228,0.0062
2022-10-31,0.0241,0.0067,-0.0290,0.0052
2022-11-30,0.0310,0.0031,0.0340,0.0195
2022-12-31,0.0844,-0.0096,0.0378,0.0030
2023-01-31,0.0222,0.0068,-0.0670,0.0245
2023-02-28,-0.0758,-0.0099,-0.0225,0.0071
2023-03-31,0.0244,-0.0191,0.0227,0.1108
2023-04-30,0.0287,-0.0034,-0.0087,0.0198
2023-05-31,0.1636,0.0027,0.0171,-0.0052
2023-06-30,0.0108,-0.0137,-0.0359,0.0147
2023-07-31,-0.0671,0.0127,-0.0961,0.0118
2023-08-31,-0.0828,-0.0289,-0.0493,-0.0062
2023-09-30,0.0359,0.0025,0.0433,-0.0341
2023-10-31,0.0440,0.0112,0.0437,0.0222
2023-11-30,0.0452,-0.0148,0.0245,0.0066
2023-12-31,0.0366,0.0038,-0.0098,-0.0088
2024-01-31,0.0480,-0.0082,0.0004,-0.0769
2024-02-29,-0.0096,-0.0158,-0.0030,-0.0120
2024-03-31,-0.0586,-0.0076,-0.0604,0.0134
2024-04-30,-0.0419,0.0320,-0.0407,0.0230
2024-05-31,-0.0274,0.0050,-0.0887,-0.0333
2024-06-30,0.0516,-0.0117,0.0290,0.0164
2024-07-31,-0.0650,-0.0006,0.0407,-0.0224
2024-08-31,0.0348,0.0041,-0.0104,-0.0370
2024-09-30,0.1666,-0.0037,0.0124,0.0494
2024-10-31,-0.0454,-0.0106,-0.0772,-0.0276
2024-11-30,0.0208,0.0108,0.0059,0.0096
2024-12-31,-0.0529,0.0108,0.0172,-0.0006
2025-01-31,0.0103,-0.0200,-0.0089,-0.0023
2025-02-28,0.0098,0.0038,-0.0277,0.0095
2025-03-31,-0.0640,0.0027,-0.0459,0.0073
2025-04-30,0.0949,-0.0223,0.0202,0.0215
2025-05-31,-0.0623,0.0023,-0.0180,-0.0600
2025-06-30,-0.0604,0.0116,-0.0286,-0.0822
2025-07-31,-0.0072,-0.0401,0.0430,0.0682
2025-08-31,-0.0314,-0.0002,-0.0058,-0.0007
2025-09-30,0.0301,0.0364,-0.0657,0.0903
2025-10-31,-0.0441,-0.0097,-0.0091,0.0136
2025-11-30,-0.0945,0.0042,-0.0304,-0.0320
2025-12-31,-0.0153,0.0019,0.0448,0.0446
2026-01-31,0.0344,0.0025,-0.0107,0.0311
2026-02-28,-0.1418,0.0019,-0.0616,-0.0211
2026-03-31,-0.0462,0.0258,-0.0520,-0.0234
2026-04-30,-0.0660,0.0175,-0.0735,-0.0085
2026-05-31,-0.0138,-0.0083,0.0163,-0.0150
2026-06-30,0.0314,-0.0045,0.0214,0.0265
2026-07-31,-0.1504,0.0003,-0.0005,0.0218
2026-08-31,0.0389,0.0039,0.0067,-0.0267
2026-09-30,-0.0615,0.0023,-0.0315,-0.0264
2026-10-31,-0.0037,0.0156,-0.0147,-0.0285
2026-11-30,0.0186,-0.0009,0.0132,-0.0299
2026-12-31,0.0661,0.0161,-0.0655,-0.0243
