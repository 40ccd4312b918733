time,height_mm
2027-01-09T06:00:00Z,1232
2027-01-09T06:10:00Z,1288
2027-01-09T06:20:00Z,1343
2027-01-09T06:30:00Z,1397
2027-01-09T06:40:00Z,1449
2027-01-09T06:50:00Z,1499
2027-01-09T07:00:00Z,1546
2027-01-09T07:10:00Z,1590
2027-01-09T07:20:00Z,1631
2027-01-09T07:30:00Z,1668
2027-01-09T07:40:00Z,1701
2027-01-09T07:50:00Z,1730
2027-01-09T08:00:00Z,1754
