2027-01-04T22:04:00Z core attach session=b terminal=t
2027-01-04T22:05:00Z core action session=t account=admin command=sync
2027-01-04T22:05:00Z core action session=t account=admin command=sync
2027-01-04T22:06:00Z core detach session=b terminal=t
2027-01-04T22:07:00Z core action session=t account=admin command=reboot
