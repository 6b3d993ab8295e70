date,Old Fund,"Smith, Jones & Co",Bonds,Gold
2026-12-31,0.0488,0.1214,-0.0020,0.0098
2026-11-30,0.0003,0.0901,-0.0011,0.0571
2026-10-31,-0.0116,-0.0154,0.0074,-0.0224
2026-09-30,0.0173,-0.0344,0.0179,0.0042
2026-08-31,-0.0308,0.0295,0.0122,0.0064
2026-07-31,0.0205,0.0586,0.0160,-0.0413
2026-06-30,-0.0148,0.0417,-0.0045,-0.0104
2026-05-31,-0.0308,0.0314,0.0182,0.0090
2026-04-30,-0.0221,0.0390,-0.0014,0.0032
2026-03-31,-0.0020,-0.0103,0.0104,-0.0509
2026-02-28,0.0009,0.0575,-0.0162,0.0572
2026-01-31,-0.0300,-0.0200,0.0119,0.0359
2025-12-31,-0.0322,0.0041,0.0343,0.0431
2025-11-30,-0.1040,0.0223,-0.0122,0.0092
2025-10-31,0.0811,0.0999,0.0260,0.0441
2025-09-30,-0.0552,0.0056,-0.0072,-0.0512
2025-08-31,0.0534,-0.0096,0.0171,0.0956
2025-07-31,-0.0241,0.0288,-0.0104,0.0088
2025-06-30,-0.0274,0.0660,-0.0071,0.0577
2025-05-31,0.0104,-0.0112,0.0496,0.0543
2025-04-30,0.0431,0.0167,-0.0223,0.0524
2025-03-31,-0.0048,0.0151,0.0282,0.0254
2025-02-28,0.0391,0.0115,-0.0057,-0.0293
2025-01-31,0.1128,0.0662,0.0215,0.0311
