time,height_mm
2027-01-08T06:00:00Z,1000
2027-01-08T06:01:00Z,1110
2027-01-08T06:02:00Z,1020
2027-01-08T06:03:00Z,1071
2027-01-08T06:04:00Z,1040
2027-01-08T06:05:00Z,1050
2027-01-08T06:06:00Z,1165
2027-01-08T06:07:00Z,1170
2027-01-08T06:08:00Z,1080
