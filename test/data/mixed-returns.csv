date,Shares,Bonds
2021-01-31,0.0044,0.0217
2021-02-28,-0.0430,0.0172
2021-03-31,-0.0120,-0.0045
2021-04-30,0.0877,0.0027
2021-05-31,-0.0020,0.0126
2021-06-30,0.0520,-0.0005
2021-07-31,0.0272,-0.0169
2021-08-31,-0.0169,-0.0076
2021-09-30,-0.0615,-0.0261
2021-10-31,-0.0751,-0.0041
2021-11-30,-0.0080,-0.0055
2021-12-31,0.0032,-0.0231
2022-01-31,-0.0037,0.0041
2022-02-28,0.0347,-0.0147
2022-03-31,-0.0185,-0.0349
2022-04-30,-0.0233,-0.0380
2022-05-31,-0.0656,0.0191
2022-06-30,-0.1017,0.0138
2022-07-31,0.0151,-0.0054
2022-08-31,0.0212,0.0091
2022-09-30,0.0483,-0.0040
2022-10-31,-0.0274,-0.0105
2022-11-30,-0.0456,-0.0008
2022-12-31,-0.0363,0.0185
2023-01-31,-0.0863,-0.0189
2023-02-28,-0.0440,-0.0362
2023-03-31,0.0879,-0.0417
2023-04-30,-0.0131,-0.0091
2023-05-31,0.0765,-0.0344
2023-06-30,0.0495,-0.0127
2023-07-31,-0.0072,-0.0116
2023-08-31,0.0296,-0.0197
2023-09-30,-0.0036,0.0061
2023-10-31,0.0850,-0.0417
2023-11-30,0.0704,0.0164
2023-12-31,-0.0223,0.0053
2024-01-31,-0.0215,0.0285
2024-02-29,0.0097,-0.0037
2024-03-31,-0.0105,-0.0035
2024-04-30,-0.0082,-0.0152
2024-05-31,0.0951,-0.0331
2024-06-30,-0.1665,-0.0021
2024-07-31,-0.0068,0.0065
2024-08-31,-0.0094,-0.0026
2024-09-30,0.0154,0.0168
2024-10-31,-0.0207,-0.0065
2024-11-30,0.0896,0.0092
2024-12-31,-0.0455,0.0403
2025-01-31,0.0358,-0.0102
2025-02-28,-0.0542,0.0052
2025-03-31,-0.0384,-0.0183
2025-04-30,-0.0599,-0.0088
2025-05-31,0.0512,-0.0075
2025-06-30,-0.0669,0.0116
2025-07-31,0.0030,0.0146
2025-08-31,0.0555,-0.0029
2025-09-30,-0.0067,-0.0008
2025-10-31,-0.0524,0.0116
2025-11-30,0.0634,0.0030
2025-12-31,-0.0110,-0.0045
2026-01-01,-0.0077,-0.0030
2026-01-02,-0.0040,-0.0031
2026-01-05,-0.0043,-0.0059
2026-01-06,0.0035,0.0002
2026-01-07,-0.0114,-0.0085
2026-01-08,-0.0001,0.0041
2026-01-09,-0.0073,-0.0018
2026-01-12,-0.0056,0.0024
2026-01-13,-0.0091,0.0037
2026-01-14,-0.0030,0.0034
2026-01-15,0.0003,-0.0009
2026-01-16,-0.0146,-0.0026
2026-01-19,-0.0026,0.0024
2026-01-20,0.0024,-0.0026
2026-01-21,0.0041,0.0037
2026-01-22,-0.0015,-0.0016
2026-01-23,-0.0039,0.0030
2026-01-26,0.0053,-0.0035
2026-01-27,0.0037,-0.0018
2026-01-28,-0.0074,0.0046
2026-01-29,0.0081,-0.0027
2026-01-30,0.0008,0.0019
2026-02-02,-0.0063,-0.0004
2026-02-03,0.0066,-0.0066
2026-02-04,0.0032,0.0027
2026-02-05,0.0050,-0.0050
2026-02-06,0.0032,-0.0032
2026-02-09,0.0056,0.0022
2026-02-10,0.0021,-0.0028
2026-02-11,-0.0059,0.0032
2026-02-12,-0.0089,0.0018
2026-02-13,0.0051,-0.0010
2026-02-16,0.0237,0.0003
2026-02-17,0.0213,-0.0075
2026-02-18,-0.0222,0.0036
2026-02-19,0.0063,-0.0012
2026-02-20,-0.0005,-0.0071
2026-02-23,-0.0062,-0.0038
2026-02-24,-0.0022,0.0033
2026-02-25,0.0005,0.0014
2026-02-26,-0.0069,-0.0016
2026-02-27,0.0011,-0.0010
2026-03-02,0.0125,-0.0033
2026-03-03,0.0187,-0.0036
2026-03-04,0.0105,-0.0029
2026-03-05,0.0163,0.0005
2026-03-06,0.0039,0.0028
2026-03-09,-0.0063,-0.0039
2026-03-10,-0.0201,0.0045
2026-03-11,-0.0069,-0.0022
2026-03-12,-0.0003,0.0074
2026-03-13,-0.0171,0.0009
2026-03-16,-0.0039,0.0020
2026-03-17,-0.0178,-0.0015
2026-03-18,0.0083,0.0058
2026-03-19,0.0158,-0.0032
2026-03-20,0.0005,-0.0004
2026-03-23,-0.0136,-0.0053
2026-03-24,0.0075,0.0009
2026-03-25,-0.0014,0.0045
2026-03-26,-0.0099,0.0020
2026-03-27,0.0001,-0.0002
2026-03-30,0.0049,0.0007
2026-03-31,0.0026,0.0010
2026-04-01,0.0192,-0.0012
2026-04-02,0.0100,0.0023
2026-04-03,-0.0035,0.0030
2026-04-06,-0.0085,0.0043
2026-04-07,-0.0080,-0.0018
2026-04-08,0.0032,0.0031
2026-04-09,0.0090,0.0033
2026-04-10,-0.0021,-0.0036
2026-04-13,0.0054,0.0011
2026-04-14,-0.0094,0.0036
2026-04-15,0.0020,-0.0036
2026-04-16,0.0044,-0.0049
2026-04-17,-0.0087,0.0015
2026-04-20,-0.0154,0.0001
2026-04-21,-0.0134,0.0027
2026-04-22,-0.0072,0.0007
2026-04-23,-0.0149,-0.0013
2026-04-24,0.0094,0.0017
2026-04-27,-0.0182,0.0034
2026-04-28,0.0088,-0.0014
2026-04-29,0.0140,-0.0039
2026-04-30,-0.0008,0.0041
2026-05-01,0.0130,0.0048
2026-05-04,-0.0108,-0.0066
2026-05-05,0.0039,-0.0053
2026-05-06,-0.0013,-0.0048
2026-05-07,0.0105,0.0030
2026-05-08,0.0055,0.0001
2026-05-11,0.0005,-0.0011
2026-05-12,0.0038,0.0009
2026-05-13,0.0045,-0.0016
2026-05-14,0.0188,0.0010
2026-05-15,0.0138,0.0049
2026-05-18,-0.0087,-0.0063
2026-05-19,0.0125,-0.0014
2026-05-20,0.0008,-0.0010
2026-05-21,0.0013,-0.0044
2026-05-22,-0.0010,-0.0017
2026-05-25,-0.0002,-0.0087
2026-05-26,0.0081,0.0012
2026-05-27,-0.0171,-0.0027
2026-05-28,0.0003,0.0023
2026-05-29,0.0000,0.0051
2026-06-01,0.0002,-0.0037
2026-06-02,-0.0067,0.0028
2026-06-03,-0.0061,0.0031
2026-06-04,0.0101,0.0022
2026-06-05,0.0101,-0.0006
2026-06-08,-0.0001,-0.0022
2026-06-09,-0.0060,-0.0058
2026-06-10,-0.0055,-0.0040
2026-06-11,-0.0141,0.0005
2026-06-12,0.0045,-0.0013
2026-06-15,0.0136,0.0035
2026-06-16,0.0103,-0.0022
2026-06-17,-0.0148,0.0021
2026-06-18,0.0031,0.0027
2026-06-19,0.0041,0.0047
2026-06-22,-0.0029,0.0025
2026-06-23,-0.0089,-0.0086
2026-06-24,-0.0044,0.0056
2026-06-25,-0.0166,0.0038
2026-06-26,-0.0067,-0.0015
2026-06-29,0.0004,0.0008
2026-06-30,-0.0096,0.0005
2026-07-01,0.0044,0.0031
2026-07-02,-0.0075,0.0058
2026-07-03,0.0189,0.0090
2026-07-06,-0.0133,0.0006
2026-07-07,-0.0184,0.0014
2026-07-08,0.0055,-0.0043
2026-07-09,-0.0157,0.0007
2026-07-10,0.0062,-0.0029
2026-07-13,-0.0026,-0.0094
2026-07-14,-0.0070,0.0005
2026-07-15,0.0015,0.0059
2026-07-16,-0.0113,-0.0084
2026-07-17,0.0045,-0.0022
2026-07-20,0.0028,0.0027
2026-07-21,0.0059,0.0054
2026-07-22,0.0134,-0.0062
2026-07-23,-0.0006,0.0074
2026-07-24,-0.0040,0.0036
2026-07-27,-0.0006,-0.0016
2026-07-28,0.0157,0.0039
2026-07-29,-0.0024,0.0034
2026-07-30,-0.0130,-0.0027
2026-07-31,0.0089,0.0001
2026-08-03,-0.0105,0.0017
2026-08-04,0.0033,0.0048
2026-08-05,0.0095,-0.0010
2026-08-06,-0.0048,-0.0005
2026-08-07,-0.0023,0.0054
2026-08-10,0.0157,0.0050
2026-08-11,0.0038,-0.0009
2026-08-12,0.0089,-0.0013
2026-08-13,0.0023,-0.0062
2026-08-14,-0.0042,0.0053
2026-08-17,-0.0102,-0.0055
2026-08-18,-0.0016,0.0062
2026-08-19,0.0144,-0.0013
2026-08-20,-0.0047,-0.0004
2026-08-21,-0.0092,0.0001
2026-08-24,-0.0030,-0.0055
2026-08-25,-0.0057,-0.0010
2026-08-26,-0.0085,-0.0042
2026-08-27,0.0090,0.0070
2026-08-28,-0.0028,-0.0016
2026-08-31,0.0050,-0.0009
2026-09-01,-0.0078,0.0052
2026-09-02,-0.0103,-0.0027
2026-09-03,-0.0066,-0.0033
2026-09-04,-0.0024,0.0021
2026-09-07,0.0143,0.0025
2026-09-08,0.0003,-0.0046
2026-09-09,-0.0006,-0.0035
2026-09-10,-0.0010,0.0036
2026-09-11,0.0020,-0.0008
2026-09-14,-0.0075,-0.0001
2026-09-15,0.0011,-0.0034
2026-09-16,-0.0050,0.0033
2026-09-17,-0.0164,-0.0016
2026-09-18,-0.0116,0.0057
2026-09-21,0.0060,0.0019
2026-09-22,0.0039,0.0011
2026-09-23,0.0029,-0.0059
2026-09-24,0.0026,0.0022
2026-09-25,-0.0141,0.0031
2026-09-28,0.0066,-0.0057
2026-09-29,-0.0047,-0.0011
2026-09-30,-0.0052,0.0015
2026-10-01,-0.0126,-0.0008
2026-10-02,0.0022,0.0027
2026-10-05,0.0005,-0.0009
2026-10-06,0.0068,-0.0074
2026-10-07,0.0092,-0.0011
2026-10-08,-0.0124,-0.0016
2026-10-09,-0.0182,-0.0076
2026-10-12,-0.0032,-0.0029
2026-10-13,0.0073,-0.0033
2026-10-14,-0.0128,-0.0036
2026-10-15,0.0170,0.0001
2026-10-16,-0.0061,-0.0037
2026-10-19,-0.0109,-0.0006
2026-10-20,0.0042,0.0043
2026-10-21,0.0114,0.0010
2026-10-22,-0.0065,-0.0032
2026-10-23,-0.0229,-0.0038
2026-10-26,0.0042,-0.0013
2026-10-27,0.0036,-0.0050
2026-10-28,0.0089,0.0011
2026-10-29,0.0004,0.0015
2026-10-30,-0.0222,-0.0021
2026-11-02,-0.0089,0.0067
2026-11-03,-0.0018,-0.0019
2026-11-04,0.0084,-0.0039
2026-11-05,0.0141,-0.0026
2026-11-06,-0.0006,-0.0034
2026-11-09,0.0080,-0.0081
2026-11-10,0.0068,-0.0030
2026-11-11,0.0005,-0.0043
2026-11-12,0.0023,0.0007
2026-11-13,0.0058,0.0012
2026-11-16,0.0062,0.0037
2026-11-17,-0.0039,-0.0044
2026-11-18,-0.0127,0.0025
2026-11-19,-0.0037,0.0039
2026-11-20,0.0004,-0.0038
2026-11-23,0.0090,0.0072
2026-11-24,-0.0018,-0.0035
2026-11-25,-0.0084,0.0033
2026-11-26,-0.0058,-0.0015
2026-11-27,0.0068,0.0000
2026-11-30,0.0011,-0.0020
2026-12-01,-0.0063,0.0006
2026-12-02,0.0015,0.0022
2026-12-03,-0.0049,0.0013
2026-12-04,0.0047,0.0003
2026-12-07,0.0057,0.0038
2026-12-08,0.0020,0.0003
2026-12-09,-0.0096,0.0012
2026-12-10,-0.0009,-0.0012
2026-12-11,-0.0082,0.0021
2026-12-14,0.0253,0.0016
2026-12-15,0.0009,0.0016
2026-12-16,-0.0059,0.0004
2026-12-17,-0.0066,-0.0024
2026-12-18,0.0023,0.0009
2026-12-21,-0.0011,-0.0029
2026-12-22,0.0026,-0.0040
2026-12-23,0.0076,-0.0013
2026-12-24,0.0000,0.0029
2026-12-25,0.0055,-0.0048
2026-12-28,-0.0025,0.0014
2026-12-29,-0.0108,-0.0089
2026-12-30,-0.0007,-0.0002
2026-12-31,0.0042,0.0003
