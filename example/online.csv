series,episode,opens,closes
Jäätie,1,2027-01-04 21:00,2027-02-05 14:00
Jäätie,2,2027-01-11 06:00,2027-02-15 00:00
Jäätie,2,2027-06-27 21:00,
