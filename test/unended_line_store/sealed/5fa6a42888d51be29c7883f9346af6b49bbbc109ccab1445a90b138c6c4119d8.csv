# logger2027-01-08T06:00:00Z,2632027-01-08T06:01:00Z,260