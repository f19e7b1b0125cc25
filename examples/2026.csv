product,units,price
Espresso beans,91300,19.75
House blend,116900,12.40
Decaf,24100,13.95
Single origin,23900,24.50
Green tea,41750,7.20
Hot chocolate,26900,6.79
Cold brew,21400,8.90
Oat latte pods,9650,6.49
