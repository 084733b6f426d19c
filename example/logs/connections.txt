2027-01-04T22:01:02Z gate connect session=41 from=10.0.0.1:40000 to=10.0.0.2:22
2027-01-04T22:21:01Z gate connect session=42 from=10.0.0.1:40001 to=10.0.0.2:22
2027-01-04T22:30:20Z gate disconnect from=10.0.0.1:40001 to=10.0.0.2:22
2027-01-04T22:40:10Z gate disconnect from=10.0.0.1:40000 to=10.0.0.2:22
# Bob gets the port that Alice had.
2027-01-04T23:10:00Z gate connect session=42 from=10.0.0.1:40000 to=10.0.0.2:22
2027-01-04T23:15:10Z gate disconnect from=10.0.0.1:40000 to=10.0.0.2:22
