2027-01-04T22:01:00Z core console session=a account=alice
2027-01-04T22:01:00Z core console session=b account=bob
2027-01-04T22:02:00Z core terminal session=t
2027-01-04T22:02:00Z core attach session=a terminal=t
2027-01-04T22:03:00Z core attach session=own terminal=t
2027-01-04T22:05:00Z core attach session=b terminal=own
2027-01-04T22:06:00Z core attach session=own terminal=t
2027-01-04T22:07:00Z core detach session=own terminal=t
2027-01-04T22:08:00Z core action session=t account=admin command=sync
2027-01-04T22:09:00Z core detach session=own terminal=t
2027-01-04T22:10:00Z core action session=t account=admin command=reboot
