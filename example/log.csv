series,episode,channel,start,end,interrupted
Jäätie,1,TV1,2027-01-04 21:00,2027-01-04 21:20,yes
Jäätie,1,TV1,2027-01-04 21:45,2027-01-04 22:15,
Jäätie,1,TV2,2027-01-06 14:00,2027-01-06 14:50,
Jäätie,2,TV1,2027-01-11 21:00,2027-01-11 21:50,
Jäätie,2,TV2,2027-01-11 21:00,2027-01-11 21:50,
Jäätie,3,Teema,2027-01-18 21:00,2027-01-18 21:50,
Jäätie,1,TV1,2027-06-20 21:00,2027-06-20 21:50,
