2027-01-04T22:01:30Z core switch session=8 parent=7 account=admin
2027-01-04T22:40:05Z core end session=8
