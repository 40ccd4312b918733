time,height_mm
2027-01-08T06:00:00Z,1060
2027-01-08T06:01:00Z,1050
2027-01-08T06:02:00Z,1060
2027-01-08T06:03:00Z,1070
2027-01-08T06:04:00Z,1080
2027-01-08T06:05:00Z,1090
2027-01-08T06:06:00Z,1100
2027-01-08T06:07:00Z,1110
2027-01-08T06:08:00Z,1170
