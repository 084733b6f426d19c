2027-01-04T22:00:00Z gate console session=1 account=alice
2027-01-04T22:00:00Z gate console session=2 account=bob
2027-01-04T22:01:00Z gate connect session=1 from=10.0.0.1:40000 to=10.0.0.2:22
2027-01-04T22:01:00Z core login session=7 account=admin from=10.0.0.1:40000 to=10.0.0.2:22
2027-01-04T22:02:00Z core action session=7 account=admin command="apt-get upgrade ledger"
2027-01-04T22:03:00Z core end session=7
2027-01-04T22:03:00Z gate disconnect from=10.0.0.1:40000 to=10.0.0.2:22
2027-01-04T22:04:00Z gate connect session=2 from=10.0.0.1:40000 to=10.0.0.2:22
2027-01-04T22:04:00Z core login session=7 account=admin from=10.0.0.1:40000 to=10.0.0.2:22
2027-01-04T22:05:00Z core action session=7 account=admin command=reboot
2027-01-04T22:05:00Z gate action session=2 account=bob command=ls
2027-01-04T22:06:00Z core login session=8 account=alice from=10.0.0.1:40000 to=10.0.0.2:22
2027-01-04T22:07:00Z core action session=8 account=root command=id
