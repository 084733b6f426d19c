2027-01-04T21:59:00Z gate action session=41 account=alice command="cat runbook.txt"
2027-01-04T22:05:00Z core action session=maint account=admin command="apt-get upgrade ledger"
2027-01-04T22:25:00Z core action session=maint account=admin command="vi /etc/ledger/limits.conf"
2027-01-04T22:35:00Z core action session=maint account=admin command="systemctl restart ledger"
2027-01-04T22:50:00Z core action session=maint account=admin command="rm /var/log/ledger/audit.1"
2027-01-04T23:00:01Z core action session=10 account=root command="pg_dump ledger"
2027-01-04T23:12:00Z core action session=maint account=admin command="ledger-admin set-limit 4417 50000"
