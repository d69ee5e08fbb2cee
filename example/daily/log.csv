time,sensor,value
2027-01-04 00:00,FT-1,800
2027-01-04 00:00,LT-1,4
2027-01-04 00:00,TT-1,10
2027-01-04 00:00,PH-1,7
2027-01-04 00:00,CL-1,2
2027-01-04 08:00,CL-1,1
2027-01-04 11:00,CL-1,2
2027-01-04 22:00,CL-1,1
2027-01-05 00:00,FT-1,800
2027-01-05 00:00,LT-1,4
2027-01-05 00:00,TT-1,10
2027-01-05 00:00,PH-1,7
2027-01-05 00:00,CL-1,1
2027-01-05 02:30,FT-1,0
2027-01-05 03:00,FT-1,800
2027-01-05 04:00,CL-1,2
2027-01-05 20:00,FT-1,0
2027-01-06 00:00,FT-1,0
2027-01-06 00:00,LT-1,4
2027-01-06 00:00,TT-1,10
2027-01-06 00:00,PH-1,7
2027-01-06 00:00,CL-1,2
2027-01-07 00:00,FT-1,0
2027-01-07 00:00,LT-1,4
2027-01-07 00:00,TT-1,10
2027-01-07 00:00,PH-1,7
2027-01-07 00:00,CL-1,2
2027-01-07 06:00,FT-1,800
