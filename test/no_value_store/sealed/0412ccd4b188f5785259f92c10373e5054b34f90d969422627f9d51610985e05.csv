time,height_mm
2027-01-08T06:00:00Z,1501
2027-01-08T06:10:00Z,1552
2027-01-08T06:20:00Z,1600
2027-01-08T06:30:00Z,1645
2027-01-08T06:40:00Z,1688
