bin_id,customer,tag,x_cm,y_cm,paid_lifts
1,bakery,E201,0,0,1
2,florist,E202,400,0,1
3,garage,E203,9000,2000,0
