time,height_mm
2027-01-08T06:00:00Z,1040
2027-01-08T06:01:00Z,1012
2027-01-08T06:02:00Z,1022
2027-01-08T06:03:00Z,1050
2027-01-08T06:04:00Z,1042
2027-01-08T06:05:00Z,1140
2027-01-08T06:06:00Z,1062
2027-01-08T06:07:00Z,
2027-01-08T06:08:00Z,1200
