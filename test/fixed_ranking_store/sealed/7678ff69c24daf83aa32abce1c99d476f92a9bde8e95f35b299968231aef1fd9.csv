time,height_mm
2027-01-09T06:00:00Z,1190
2027-01-09T06:10:00Z,1246
2027-01-09T06:20:00Z,1301
2027-01-09T06:30:00Z,1355
2027-01-09T06:40:00Z,2307
2027-01-09T06:50:00Z,2357
2027-01-09T07:00:00Z,2404
2027-01-09T07:10:00Z,2448
2027-01-09T07:20:00Z,2489
2027-01-09T07:30:00Z,1626
2027-01-09T07:40:00Z,1659
2027-01-09T07:50:00Z,1688
2027-01-09T08:00:00Z,1712
