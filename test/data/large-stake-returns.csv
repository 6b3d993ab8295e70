date,Family Stake,Shares,Property,Bonds,Gold
2024-01-31,-0.0079,0.0279,-0.0094,-0.0093,0.0020
2024-02-29,0.0294,0.0583,0.0333,0.0131,-0.0284
2024-03-31,0.0611,0.0041,0.0349,0.0100,0.0192
2024-04-30,-0.0277,-0.0174,-0.0129,0.0019,-0.0126
2024-05-31,-0.0028,-0.0347,-0.0130,0.0079,0.0239
2024-06-30,-0.0706,-0.0376,-0.0136,-0.0074,-0.0446
2024-07-31,-0.0199,0.0079,0.0073,0.0171,0.0048
2024-08-31,0.0265,0.0051,-0.0699,0.0060,0.0287
2024-09-30,0.0423,0.0068,-0.0078,0.0107,-0.0026
2024-10-31,-0.0032,0.0155,0.0327,-0.0150,-0.0771
2024-11-30,-0.0260,-0.0214,-0.0250,-0.0210,-0.0273
2024-12-31,0.0914,0.0171,0.0288,0.0246,-0.0219
2025-01-31,-0.0576,-0.0290,-0.0485,-0.0113,0.0430
2025-02-28,-0.0917,-0.0713,-0.0074,0.0118,0.0339
2025-03-31,-0.0067,-0.0078,0.0200,0.0171,0.0838
2025-04-30,-0.0604,-0.0575,0.0010,0.0166,0.0140
2025-05-31,0.0437,0.0662,0.0122,0.0296,-0.0164
2025-06-30,0.0616,0.0355,0.0107,0.0087,-0.0120
2025-07-31,-0.0038,-0.0243,0.0438,0.0166,0.0377
2025-08-31,-0.0601,-0.0223,0.0198,0.0085,-0.0222
2025-09-30,0.0079,-0.0021,0.0271,0.0127,0.0200
2025-10-31,-0.0438,-0.1042,-0.0526,-0.0033,0.0603
2025-11-30,0.0482,0.0635,0.0638,-0.0129,-0.0244
2025-12-31,0.1072,0.0468,0.0015,-0.0028,-0.0393
2026-01-31,-0.0111,0.0284,-0.0734,0.0038,-0.0213
2026-02-28,0.0821,0.0405,-0.0158,0.0061,-0.0242
2026-03-31,-0.0224,-0.0239,-0.0229,0.0067,0.0529
2026-04-30,-0.0093,0.0150,0.0343,0.0073,0.0273
2026-05-31,0.0088,0.0320,-0.0312,-0.0200,-0.0313
2026-06-30,0.1080,0.0453,0.0607,-0.0095,-0.0184
2026-07-31,-0.0602,-0.0417,-0.0550,-0.0150,0.0472
2026-08-31,-0.0994,-0.0314,-0.0346,0.0150,-0.0043
2026-09-30,0.0268,0.0335,0.0534,-0.0265,0.0522
2026-10-31,-0.0130,-0.0523,-0.0203,0.0136,-0.0428
2026-11-30,-0.0519,-0.0599,-0.0036,-0.0187,0.0123
2026-12-31,-0.0492,-0.0285,-0.0198,-0.0000,-0.0025
