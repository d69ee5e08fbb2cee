temperature_c,ph,ct,credit
5,7,40,1
5,7,80,2
5,7,120,3
5,8,60,1
5,8,120,2
5,8,180,3
10,7,30,1
10,7,60,2
10,7,90,3
10,8,45,1
10,8,90,2
10,8,135,3
15,7,20,1
15,7,40,2
15,7,60,3
15,8,30,1
15,8,60,2
15,8,90,3
