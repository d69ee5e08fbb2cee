from,until
2027-01-05 02:00,2027-01-05 03:30
2027-01-05 20:00,2027-01-07 06:00
