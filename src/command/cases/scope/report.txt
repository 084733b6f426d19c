3 actions under shared accounts
  Outside an approved window:  0
  Outside its job's scope:     1
  More than one candidate:     0
  Author unknown:              0
  Approved:                    1
  Scheduled jobs:              1

Maintenance sessions
====================

#1 Alice
  core session a: sign-in as alice at the console
  2027-01-04T22:01:00Z, end not logged  [core.log:1]
  Actions on core (outside its job's scope: 1; approved: 1)

Outside its job's scope
=======================

By Alice (#1)
  Alice had CHG-1 on core, 2027-01-04T22:00:00Z to 23:00:00Z
  Tried against change CHG-1
  * 2027-01-04T22:03:00Z admin@core "reboot"  [core.log:4]
  Chain:
    <- core session a: sign-in as alice at the console
       2027-01-04T22:01:00Z, end not logged  [core.log:1]

Approved
========

By Alice (#1)
  Alice had CHG-1 on core, 2027-01-04T22:00:00Z to 23:00:00Z
  * 2027-01-04T22:02:00Z admin@core "apt-get upgrade ledger"  [core.log:3]
    Allowed by change CHG-1  [scope.csv:2]
  Chain:
    <- core session a: sign-in as alice at the console
       2027-01-04T22:01:00Z, end not logged  [core.log:1]

Scheduled jobs
==============

By the scheduled job backup
  * 2027-01-04T22:04:00Z root@core "pg_dump"  [core.log:5]
    Allowed by scheduled job backup  [scope.csv:4]
  Chain:
    <- core session j: scheduled job backup
       2027-01-04T22:01:00Z, end not logged  [core.log:2]

Jobs
====

The change CHG-1
  Allowed 1 action
  First at 2027-01-04T22:02:00Z
  Last at 2027-01-04T22:02:00Z
  Run by Alice
  Rows that allowed nothing:
    root@core "reboot"  [scope.csv:3]

The scheduled job backup
  Allowed 1 action
  First at 2027-01-04T22:04:00Z
  Last at 2027-01-04T22:04:00Z
  Run by the scheduled job backup
