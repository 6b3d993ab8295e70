date,Shares,Bonds
2026-10-09,0.0013,0.0010
2026-10-12,0.0137,0.0019
2026-10-13,0.0054,-0.0016
2026-10-14,0.0112,-0.0007
2026-10-15,0.0074,-0.0084
2026-10-16,0.0025,-0.0004
2026-10-19,-0.0046,0.0051
2026-10-20,0.0040,-0.0006
2026-10-21,-0.0052,0.0075
2026-10-22,0.0075,0.0026
2026-10-23,-0.0076,0.0052
2026-10-26,0.0056,-0.0011
2026-10-27,-0.0010,-0.0065
2026-10-28,0.0065,-0.0044
2026-10-29,0.0084,-0.0018
2026-10-30,-0.0062,0.0015
2026-11-02,0.0021,-0.0045
2026-11-03,-0.0007,0.0024
2026-11-04,-0.0025,-0.0054
2026-11-05,-0.0024,-0.0038
2026-11-27,-0.0058,0.0002
2026-11-30,-0.0005,-0.0008
2026-12-01,-0.0165,0.0014
2026-12-02,-0.0020,-0.0016
2026-12-03,0.0016,0.0077
2026-12-04,-0.0129,-0.0064
2026-12-07,0.0076,-0.0031
2026-12-08,0.0130,-0.0039
2026-12-09,-0.0048,0.0033
2026-12-10,0.0091,0.0018
2026-12-11,0.0045,-0.0005
2026-12-14,-0.0044,-0.0008
2026-12-15,0.0126,0.0028
2026-12-16,0.0002,0.0013
2026-12-17,0.0083,0.0047
2026-12-18,-0.0013,-0.0003
2026-12-21,0.0033,0.0104
2026-12-22,0.0024,0.0051
2026-12-23,-0.0153,0.0034
2026-12-24,-0.0140,-0.0043
2026-12-25,-0.0063,-0.0006
2026-12-28,0.0018,0.0015
2026-12-29,0.0022,-0.0017
2026-12-30,0.0258,0.0016
2026-12-31,0.0066,0.0080
