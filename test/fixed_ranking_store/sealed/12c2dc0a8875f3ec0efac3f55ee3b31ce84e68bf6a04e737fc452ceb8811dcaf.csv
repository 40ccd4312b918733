time,height_mm
2027-01-08T06:00:00Z,1510
2027-01-08T06:10:00Z,1562
2027-01-08T06:20:00Z,4095
2027-01-08T06:30:00Z,1657
2027-01-08T06:40:00Z,1700
2027-01-08T06:50:00Z,1739
2027-01-08T07:00:00Z,1774
2027-01-08T07:10:00Z,1805
2027-01-08T07:20:00Z,1831
2027-01-08T07:30:00Z,1852
