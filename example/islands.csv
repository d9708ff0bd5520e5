island,travel_cost
Jawa,1500000
Bali,3000000
Flores,9000000
Ambon,12000000
