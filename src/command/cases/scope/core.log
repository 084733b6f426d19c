2027-01-04T22:01:00Z core console session=a account=alice
2027-01-04T22:01:00Z core scheduled session=j job=backup
2027-01-04T22:02:00Z core action session=a account=admin command="apt-get upgrade ledger"
2027-01-04T22:03:00Z core action session=a account=admin command=reboot
2027-01-04T22:04:00Z core action session=j account=root command=pg_dump
