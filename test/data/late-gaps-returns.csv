date,Shares,New Fund
2026-12-31,-0.0119,
2026-11-30,-0.0037,0.0381
2026-10-31,-0.0020,0.0145
2026-09-30,-0.1040,0.0288
2026-08-31,0.0195,0.0148
2026-07-31,-0.0024,0.0279
2026-06-30,0.0116,0.0131
2026-05-31,0.0056,0.0177
2026-04-30,-0.0012,0.0305
2026-03-31,-0.0330,0.0219
2026-02-28,0.0483,0.0063
2026-01-31,,
2025-12-31,0.0107,0.0089
2025-11-30,-0.0206,-0.0046
2025-10-31,0.0066,0.0121
2025-09-30,0.0119,0.0308
2025-08-31,0.0131,0.0397
2025-07-31,-0.0173,0.0049
2025-06-30,-0.0068,0.0199
2025-05-31,0.0407,-0.0026
2025-04-30,-0.0909,
2025-03-31,-0.0114,
2025-02-28,0.0177,
2025-01-31,-0.0222,
2024-12-31,-0.0036,
2024-11-30,-0.0104,
2024-10-31,-0.0203,
2024-09-30,-0.0272,
2024-08-31,-0.0175,
2024-07-31,-0.0074,
2024-06-30,-0.0371,
2024-05-31,0.0301,
2024-04-30,0.0094,
2024-03-31,0.0168,
2024-02-29,-0.0149,
2024-01-31,0.0751,
