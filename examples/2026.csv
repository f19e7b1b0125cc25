product,category,units,price
Espresso beans,Coffee,91300,19.75
House blend,Coffee,116900,12.40
Decaf,Coffee,24100,13.95
Single origin,Coffee,23900,24.50
Green tea,Other drinks,41750,7.20
Hot chocolate,Other drinks,26900,6.79
Cold brew,Coffee,21400,8.90
Oat latte pods,Other drinks,9650,6.49
