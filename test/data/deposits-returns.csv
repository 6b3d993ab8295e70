date,Shares,Bonds,Deposit,Savings
2025-01-31,-0.0412,-0.0028,0.0030,0.0020
2025-02-28,-0.0399,-0.0023,0.0030,0.0020
2025-03-31,0.0328,0.0334,0.0030,0.0020
2025-04-30,-0.0858,0.0033,0.0030,0.0020
2025-05-31,0.0003,0.0056,,0.0020
2025-06-30,-0.0842,0.0131,0.0030,0.0020
2025-07-31,0.0500,0.0333,0.0030,0.0020
2025-08-31,0.0141,-0.0004,0.0030,0.0020
2025-09-30,0.0603,-0.0064,0.0030,0.0020
2025-10-31,-0.0142,0.0401,0.0030,0.0020
2025-11-30,0.0219,-0.0189,0.0030,
2025-12-31,-0.0054,-0.0025,0.0030,0.0020
2026-01-31,-0.0235,0.0130,0.0030,0.0020
2026-02-28,0.0118,0.0373,0.0030,0.0020
2026-03-31,-0.0443,-0.0112,0.0030,0.0020
2026-04-30,-0.0082,-0.0334,0.0030,0.0020
2026-05-31,0.0339,0.0129,0.0030,0.0020
2026-06-30,0.0083,-0.0048,0.0030,0.0020
2026-07-31,-0.0104,-0.0028,0.0030,0.0020
2026-08-31,0.0936,0.0099,0.0030,0.0020
2026-09-30,0.0083,0.0064,0.0030,0.0020
2026-10-31,-0.0175,0.0074,0.0030,
2026-11-30,0.0124,-0.0035,0.0030,0.0020
2026-12-31,-0.0149,0.0223,0.0030,0.0020
