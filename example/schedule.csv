series,episode,channel,start,end
Jäätie,1,TV2,2027-06-22 14:00,2027-06-22 14:50
Jäätie,1,TV2,2027-06-23 14:00,2027-06-23 14:50
Jäätie,2,TV1,2027-06-27 21:00,2027-06-27 21:50
Jäätie,3,TV1,2027-06-30 23:30,2027-07-01 00:20
