2027-01-09T12:00:00Z,700