2027-01-04T21:58:10Z gate login session=41 account=alice from=198.51.100.7:50100 to=10.0.0.1:22
2027-01-04T22:01:03Z core login session=7 account=alice from=10.0.0.1:40000 to=10.0.0.2:22
2027-01-04T22:20:45Z gate login session=42 account=bob from=203.0.113.9:61234 to=10.0.0.1:22
2027-01-04T22:21:02Z core login session=9 account=admin from=10.0.0.1:40001 to=10.0.0.2:22
2027-01-04T22:30:20Z core end session=9
2027-01-04T22:40:10Z core end session=7
2027-01-04T22:40:15Z gate end session=41
2027-01-04T23:00:00Z core scheduled session=10 job=nightly-backup
2027-01-04T23:04:30Z core end session=10
2027-01-04T23:10:01Z core login session=7 account=admin from=10.0.0.1:40000 to=10.0.0.2:22
2027-01-04T23:15:10Z core end session=7
2027-01-04T23:15:30Z gate end session=42
