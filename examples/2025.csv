product,category,units,price
Espresso beans,Coffee,84200,18.50
House blend,Coffee,121500,12.90
Decaf,Coffee,23800,13.75
Single origin,Coffee,18400,24.00
Green tea,Other drinks,40100,7.20
Hot chocolate,Other drinks,27600,6.45
Instant coffee,Coffee,19800,5.95
Paper filters,Supplies,12500,2.80
