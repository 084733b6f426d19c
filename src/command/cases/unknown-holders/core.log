2027-01-04T22:00:00Z core action session=1 account=admin command=before
2027-01-04T22:01:00Z core console session=1 account=alice
2027-01-04T22:01:00Z core action session=1 account=admin command=tie
2027-01-04T22:02:00Z core action session=1 account=admin command=hers
2027-01-04T22:03:00Z core boot
2027-01-04T22:04:00Z core action session=1 account=admin command=rebooted
2027-01-04T22:05:00Z core action session=2 account=admin command=unstarted
2027-01-04T22:06:00Z core end session=2
2027-01-04T22:07:00Z core switch session=3 parent=9 account=admin
2027-01-04T22:08:00Z core action session=3 account=admin command=orphan
