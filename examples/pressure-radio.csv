time,height_mm
2027-01-08T06:00:00Z,1552
2027-01-08T06:10:00Z,1604
2027-01-08T06:20:00Z,1653
2027-01-08T06:30:00Z,1699
2027-01-08T06:40:00Z,1742
2027-01-08T06:50:00Z,1781
2027-01-08T07:00:00Z,1816
