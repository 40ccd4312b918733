time,height_mm
2027-01-08T06:00:00Z,-9999
2027-01-08T06:10:00Z,-9999
2027-01-08T06:20:00Z,-9999
2027-01-08T06:30:00Z,-9999
