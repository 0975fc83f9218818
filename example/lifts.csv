lift_id,time,x_cm,y_cm,tag
T7-101,2027-01-07T06:00:00Z,30,10,E201
T7-102,2027-01-07T06:01:00Z,150,0,E202
T7-103,2027-01-07T06:02:00Z,200,0,
T7-104,2027-01-07T06:20:00Z,5000,5000,
T7-105,2027-01-07T06:30:00Z,9010,1990,E203
