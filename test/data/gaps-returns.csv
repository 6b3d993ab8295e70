date,Shares,Credit Fund
2025-05-31,0.0058,0.0159
2025-06-30,0.0143,0.0304
2025-07-31,-0.0042,0.0182
2025-08-31,0.0121,0.0044
2025-09-30,0.0235,0.0225
2025-10-31,0.0132,0.0177
2025-11-30,0.0362,
2025-12-31,-0.0127,0.0126
2026-01-31,0.0063,0.0150
2026-02-28,-0.0091,0.0198
2026-03-31,-0.0107,0.0166
2026-04-30,0.0013,0.0206
2026-05-31,0.0094,0.0347
2026-06-30,0.0134,
2026-07-31,0.0152,0.0135
2026-08-31,0.0497,0.0180
2026-09-30,0.0223,0.0288
2026-10-31,-0.0269,0.0144
2026-11-30,0.0091,0.0315
2026-12-31,-0.0075,0.0095
