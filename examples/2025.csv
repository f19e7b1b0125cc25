product,units,price
Espresso beans,84200,18.50
House blend,121500,12.90
Decaf,23800,13.75
Single origin,18400,24.00
Green tea,40100,7.20
Hot chocolate,27600,6.45
Instant coffee,19800,5.95
Paper filters,12500,2.80
