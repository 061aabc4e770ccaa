# Three orders, with tax and a running total.
name Rate = Setup!B1

sheet Orders
A1 "Item"
B1 "Price"
A2 "bolts"
B2 4
A3 "nuts"
B3 2.5
A4 "washers"
B4 10
C2:C4 =B2*(1+Rate)
D1 0
D2:D4 =D1+C2
C5 =SUM(C2:C4)

sheet Setup
A1 "Tax"
B1 0.2
