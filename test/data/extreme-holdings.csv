name,quantity,price,lot,target,locked
H0,0,1,1,0,
H1,7,0.0001,100,1000000000.0,
H2,1000000,0.004,100,1e-06,
H3,1000000,33.333333,100,1,
H4,1000,33.333333,1,0,
H5,7,0.0001,100,1000000000.0,yes
H6,1,33.333333,1,0,yes
H7,0,0.0001,9999,1,
H8,0,700000,1,,yes
