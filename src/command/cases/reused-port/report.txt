3 actions under shared accounts
  Outside an approved window:  1
  More than one candidate:     0
  Author unknown:              1
  Approved:                    1
  Scheduled jobs:              0
Left out: 1 action under other accounts

Maintenance sessions
====================

#1 Alice
  gate session 1: sign-in as alice at the console
  2027-01-04T22:00:00Z, end not logged  [all.log:1]
  Actions on core (approved: 1)

#2 Bob
  gate session 2: sign-in as bob at the console
  2027-01-04T22:00:00Z, end not logged  [all.log:2]
  Actions on core (outside an approved window: 1)

Outside an approved window
==========================

By Bob (#2)
  Bob had no window open on core
  * 2027-01-04T22:05:00Z admin@core "reboot"  [all.log:10]
  Chain:
    <- core session 7: sign-in as admin from 10.0.0.1:40000
       2027-01-04T22:04:00Z, end not logged  [all.log:9]
    <- gate session 2 connected from 10.0.0.1:40000 to 10.0.0.2:22
       2027-01-04T22:04:00Z, end not logged  [all.log:8]
    <- gate session 2: sign-in as bob at the console
       2027-01-04T22:00:00Z, end not logged  [all.log:2]

Author unknown
==============

By Alice, or someone unknown
  Alice had CHG-1 on core, 2027-01-04T22:00:00Z to 23:00:00Z
  * 2027-01-04T22:07:00Z root@core "id"  [all.log:13]
  Chain:
    <- core session 8: sign-in as alice from 10.0.0.1:40000
       2027-01-04T22:06:00Z, end not logged  [all.log:12]
       Gap: it came from one of our servers, which logged no connection for it

Approved
========

By Alice (#1)
  Alice had CHG-1 on core, 2027-01-04T22:00:00Z to 23:00:00Z
  * 2027-01-04T22:02:00Z admin@core "apt-get upgrade ledger"  [all.log:5]
  Chain:
    <- core session 7: sign-in as admin from 10.0.0.1:40000
       2027-01-04T22:01:00Z to 22:03:00Z  [all.log:4, all.log:6]
    <- gate session 1 connected from 10.0.0.1:40000 to 10.0.0.2:22
       2027-01-04T22:01:00Z to 22:03:00Z  [all.log:3, all.log:7]
    <- gate session 1: sign-in as alice at the console
       2027-01-04T22:00:00Z, end not logged  [all.log:1]
