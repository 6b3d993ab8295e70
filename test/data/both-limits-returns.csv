date,Shares,Property,Bonds,Gold
2025-01-31,0.0033,-0.0219,-0.0040,-0.0158
2025-02-28,0.0165,0.0380,0.0068,0.0470
2025-03-31,0.0192,0.0012,-0.0104,-0.0597
2025-04-30,-0.0086,0.0114,0.0079,-0.0486
2025-05-31,-0.0655,0.0252,-0.0001,0.0041
2025-06-30,-0.0776,-0.0329,-0.0004,0.0167
2025-07-31,-0.0328,-0.0517,-0.0079,-0.0166
2025-08-31,0.0045,0.0245,0.0070,-0.0216
2025-09-30,0.0263,0.0364,0.0076,-0.0615
2025-10-31,-0.0393,0.0211,-0.0007,0.0347
2025-11-30,-0.0392,0.0064,0.0116,0.0179
2025-12-31,-0.0280,-0.0417,-0.0313,-0.0259
2026-01-31,-0.1095,0.0210,0.0353,0.0369
2026-02-28,0.0868,0.0187,-0.0108,-0.0946
2026-03-31,-0.0630,-0.0849,-0.0051,0.0062
2026-04-30,0.0148,-0.0153,0.0042,0.0161
2026-05-31,-0.0098,0.0727,-0.0122,0.0060
2026-06-30,-0.0063,0.0070,-0.0215,-0.0145
2026-07-31,0.0453,0.0345,-0.0055,-0.0425
2026-08-31,0.0900,-0.0380,0.0016,-0.0289
2026-09-30,-0.0863,-0.0224,-0.0058,-0.0095
2026-10-31,0.0405,-0.0255,-0.0207,-0.0162
2026-11-30,0.0725,-0.0017,0.0229,0.0227
2026-12-31,-0.0000,-0.0100,-0.0146,-0.0169
