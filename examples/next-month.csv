size,count
95,3
110,4
125,3
240,4
300,1
