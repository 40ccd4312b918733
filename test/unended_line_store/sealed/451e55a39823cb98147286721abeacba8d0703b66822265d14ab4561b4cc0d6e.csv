time,height_mm
2027-01-08T06:00:00Z,262
2027-01-08T06:01:00Z,259
2027-01-08T06:02:00Z,256
2027-01-08T06:03:00Z,253
