2027-01-04T22:01:00Z core console session=a account=alice
2027-01-04T22:01:00Z core console session=b account=bob
2027-01-04T22:02:00Z core attach session=a terminal=t
2027-01-04T22:05:00Z core end session=t
2027-01-04T22:05:00Z core terminal session=t
2027-01-04T22:05:00Z core attach session=b terminal=t
2027-01-04T22:05:00Z core detach session=b terminal=t
2027-01-04T22:06:00Z core attach session=a terminal=t
2027-01-04T22:09:00Z core action session=t account=admin command=reboot
