# Notes

## Rules that must always hold
1. Every trade is a whole number of lots, and never sells more than we hold.
2. The cash adds up to the cent, fees included, and we never spend cash that we don't have.
3. A locked holding is never bought or sold.
4. The holdings' contributions to risk add up to the total risk.
5. Trades are proposed only if, once rounded to lots, they bring us closer to our targets.
6. The test on later data chooses its trades without seeing any of the returns that it's judged on.
