time,height_mm
2027-01-08T06:00:00Z,1498
2027-01-08T06:10:00Z,1551
2027-01-08T06:20:00Z,1600
2027-01-08T06:30:00Z,1644
2027-01-08T06:40:00Z,1644
2027-01-08T06:50:00Z,1644
2027-01-08T07:00:00Z,1644
2027-01-08T07:10:00Z,1644
2027-01-08T07:20:00Z,1644
2027-01-08T07:30:00Z,1644
