size,count
90,3
100,2
120,4
130,1
200,2
250,3
