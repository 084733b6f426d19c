2027-01-04T22:02:00Z core terminal session=maint
2027-01-04T22:02:00Z core attach session=8 terminal=maint
# Bob joins Alice for a while.
2027-01-04T22:21:20Z core attach session=9 terminal=maint
2027-01-04T22:30:00Z core detach session=9 terminal=maint
# Alice leaves the terminal running, and Bob comes back to it.
2027-01-04T22:40:00Z core detach session=8 terminal=maint
2027-01-04T23:10:20Z core attach session=7 terminal=maint
2027-01-04T23:15:00Z core detach session=7 terminal=maint
2027-01-04T23:15:00Z core end session=maint
