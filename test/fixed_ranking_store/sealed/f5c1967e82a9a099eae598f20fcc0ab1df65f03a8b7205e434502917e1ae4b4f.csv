time,height_mm
2027-01-09T06:00:00Z,1179
2027-01-09T06:10:00Z,1235
2027-01-09T06:20:00Z,1290
2027-01-09T06:30:00Z,1344
2027-01-09T06:40:00Z,1396
2027-01-09T06:50:00Z,1446
2027-01-09T07:00:00Z,1493
2027-01-09T07:10:00Z,1537
2027-01-09T07:20:00Z,1578
2027-01-09T07:30:00Z,1615
2027-01-09T07:40:00Z,1648
2027-01-09T07:50:00Z,1677
2027-01-09T08:00:00Z,1701
