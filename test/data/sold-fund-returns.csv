date,Shares,Property,Bonds,Sold Fund
2023-09-30,0.0098,0.0364,0.0236,-0.0156
2023-10-31,0.0560,-0.0019,-0.0161,-0.0161
2023-11-30,-0.0313,-0.0128,-0.0331,-0.0080
2023-12-31,0.0457,-0.0131,0.0018,-0.0168
2024-01-31,-0.0044,-0.0246,0.0015,-0.0087
2024-02-29,,0.0037,0.0067,-0.0315
2024-03-31,0.0820,-0.0186,0.0010,0.0070
2024-04-30,0.0123,0.0371,0.0015,0.0010
2024-05-31,0.0043,-0.0511,,-0.0231
2024-06-30,0.0352,-0.0278,,-0.0460
2024-07-31,0.0511,-0.0236,,-0.0002
2024-08-31,0.0048,-0.0578,-0.0007,0.0221
2024-09-30,0.0295,0.0621,0.0224,-0.0147
2024-10-31,-0.0329,-0.0673,0.0083,-0.0097
2024-11-30,-0.0087,-0.0035,-0.0069,-0.0114
2024-12-31,-0.0115,-0.0108,0.0262,0.0131
2025-01-31,-0.0473,0.0547,0.0108,-0.0183
2025-02-28,,-0.0546,-0.0029,0.0197
2025-03-31,-0.0591,0.0372,-0.0087,-0.0061
2025-04-30,-0.0035,-0.0169,0.0060,0.0185
2025-05-31,-0.0009,0.0003,-0.0053,
2025-06-30,-0.0068,-0.0151,-0.0076,
2025-07-31,0.0088,0.0242,-0.0100,
2025-08-31,-0.0474,-0.0291,-0.0021,
2025-09-30,0.0028,0.0026,0.0141,
2025-10-31,0.0155,0.0156,-0.0013,
2025-11-30,0.0360,0.0602,-0.0115,
2025-12-31,-0.0278,-0.0672,0.0097,
2026-01-31,-0.0100,0.0508,0.0037,
2026-02-28,-0.0746,0.0334,0.0114,
2026-03-31,-0.0141,-0.0095,0.0150,
2026-04-30,-0.0819,0.0141,,
2026-05-31,-0.0508,-0.0090,0.0016,
2026-06-30,0.0501,0.0544,0.0025,
2026-07-31,-0.0821,0.0113,-0.0083,
2026-08-31,0.0379,-0.0015,0.0097,
2026-09-30,0.0191,-0.0018,0.0167,
2026-10-31,-0.0065,-0.0010,0.0047,
2026-11-30,0.0244,-0.0003,0.0006,
2026-12-31,0.0271,-0.0214,0.0004,
