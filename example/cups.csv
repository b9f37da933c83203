date,green,x,y
2027-04-28,1,9.0,7.5
2027-04-28,2,12.5,22.0
2027-04-29,1,13.5,15.0
2027-04-29,2,7.0,8.0
2027-04-30,1,8.5,20.5
2027-04-30,2,13.0,9.5
