time,sensor,value
2027-01-04 00:00,FT-1,500
2027-01-04 00:00,LT-1,4.2
2027-01-04 00:00,LT-2,6.5
2027-01-04 04:00,FT-1,550
2027-01-04 04:00,LT-1,4.2
2027-01-04 04:00,LT-2,6.8
2027-01-04 08:00,FT-1,900
2027-01-04 08:00,LT-1,4
2027-01-04 08:00,LT-2,6
2027-01-04 12:00,FT-1,700
2027-01-04 12:00,LT-1,4.1
2027-01-04 12:00,LT-2,5.8
2027-01-04 16:00,FT-1,750
2027-01-04 16:00,LT-1,4.1
2027-01-04 16:00,LT-2,6
2027-01-04 20:00,FT-1,600
2027-01-04 20:00,LT-1,4.2
2027-01-04 20:00,LT-2,6.2
2027-01-05 00:00,FT-1,500
2027-01-05 00:00,LT-1,4.2
2027-01-05 00:00,LT-2,6.5
2027-01-05 04:00,FT-1,550
2027-01-05 04:00,LT-1,4.2
2027-01-05 04:00,LT-2,6.8
2027-01-05 08:00,FT-1,800
2027-01-05 08:00,LT-1,4
2027-01-05 08:00,LT-2,6
2027-01-05 12:00,FT-1,700
2027-01-05 12:00,LT-1,4.1
2027-01-05 12:00,LT-2,5.8
2027-01-05 16:00,FT-1,750
2027-01-05 16:00,LT-1,4.1
2027-01-05 16:00,LT-2,6
2027-01-05 20:00,FT-1,600
2027-01-05 20:00,LT-1,4.2
2027-01-05 20:00,LT-2,6.2
