name,quantity,price,lot,target,locked
Family Software,20000,41.20,1,,yes
Chip Maker,4200,188.45,100,4,no
Cloud Fund,9000,73.10,10,4,no
Online Retail,3150,142.80,100,4,no
Growth Fund,14000,55.3275,1,8,no
Bank Shares,5000,38.64,100,10,no
Health Fund,2400,96.02,10,12,no
Utilities,2000,64.75,100,12,no
Long Treasuries,3000,91.37,10,16,no
Corporate Bonds,4000,107.15,10,10,no
Gold,500,243.90,5,12,no
Energy Fund,1500,86.58,10,8,no
