time,sensor,value
2027-01-04 00:00,TT-1,11.2
2027-01-04 00:00,PH-1,7.4
2027-01-04 00:00,CL-1,2
2027-01-04 00:00,CL-2,1.6
2027-01-04 03:50,CL-1,2
2027-01-04 03:50,CL-2,1.6
2027-01-04 07:50,CL-1,1.8
2027-01-04 07:50,CL-2,1.5
2027-01-04 11:50,TT-1,11.8
2027-01-04 11:50,PH-1,7.3
2027-01-04 11:50,CL-1,1.9
2027-01-04 11:50,CL-2,1.5
2027-01-04 15:50,CL-1,1.9
2027-01-04 15:50,CL-2,1.6
2027-01-04 19:50,CL-1,2
2027-01-04 19:50,CL-2,1.6
2027-01-04 23:50,TT-1,11.5
2027-01-04 23:50,PH-1,7.4
2027-01-04 23:50,CL-1,2
2027-01-04 23:50,CL-2,1.6
2027-01-05 03:50,CL-1,2
2027-01-05 03:50,CL-2,1.6
2027-01-05 07:50,CL-1,1.8
2027-01-05 07:50,CL-2,1.5
2027-01-05 11:50,TT-1,12.1
2027-01-05 11:50,PH-1,7.5
2027-01-05 11:50,CL-1,1.9
2027-01-05 15:50,CL-1,1.9
2027-01-05 15:50,CL-2,1.6
2027-01-05 19:50,CL-1,2
2027-01-05 19:50,CL-2,1.6
2027-01-05 23:50,TT-1,11.9
2027-01-05 23:50,PH-1,7.4
2027-01-05 23:50,CL-1,2
2027-01-05 23:50,CL-2,1.6
