6 actions under shared accounts
  Outside an approved window:  1
  Outside its job's scope:     1
  More than one candidate:     1
  Author unknown:              1
  Approved:                    1
  Scheduled jobs:              1
Left out: 1 action under other accounts

Maintenance sessions
====================

#1 Alice Ng
  gate session 41: sign-in as alice from 198.51.100.7:50100
  2027-01-04T21:58:10Z to 22:40:15Z  [logs/signins.txt:1, logs/signins.txt:7]
  Actions on core (outside its job's scope: 1; more than one candidate: 1; approved: 1)

#2 Bob Ruiz
  gate session 42: sign-in as bob from 203.0.113.9:61234
  2027-01-04T22:20:45Z to 23:15:30Z  [logs/signins.txt:3, logs/signins.txt:12]
  Actions on core (outside an approved window: 1; more than one candidate: 1)

Outside an approved window
==========================

By Bob Ruiz (#2)
  Bob Ruiz had no window open on core
  * 2027-01-04T23:12:00Z admin@core "ledger-admin set-limit 4417 50000"  [logs/actions.txt:7]
  Chain:
    <- core session maint: terminal
       2027-01-04T22:02:00Z to 23:15:00Z  [logs/terminals.txt:1, logs/terminals.txt:10]
    <- core session 7 attached to terminal maint
       2027-01-04T23:10:20Z to 23:15:00Z  [logs/terminals.txt:8, logs/terminals.txt:9]
    <- core session 7: sign-in as admin from 10.0.0.1:40000
       2027-01-04T23:10:01Z to 23:15:10Z  [logs/signins.txt:10, logs/signins.txt:11]
    <- gate session 42 connected from 10.0.0.1:40000 to 10.0.0.2:22
       2027-01-04T23:10:00Z to 23:15:10Z  [logs/connections.txt:6, logs/connections.txt:7]
    <- gate session 42: sign-in as bob from 203.0.113.9:61234
       2027-01-04T22:20:45Z to 23:15:30Z  [logs/signins.txt:3, logs/signins.txt:12]

Outside its job's scope
=======================

By Alice Ng (#1)
  Alice Ng had CHG-1042 on core, 2027-01-04T22:00:00Z to 23:00:00Z
  Tried against change CHG-1042
  * 2027-01-04T22:35:00Z admin@core "systemctl restart ledger"  [logs/actions.txt:4]
  Chain:
    <- core session maint: terminal
       2027-01-04T22:02:00Z to 23:15:00Z  [logs/terminals.txt:1, logs/terminals.txt:10]
    <- core session 8 attached to terminal maint
       2027-01-04T22:02:00Z to 22:40:00Z  [logs/terminals.txt:2, logs/terminals.txt:7]
    <- core session 8: switch to admin from session 7
       2027-01-04T22:01:30Z to 22:40:05Z  [logs/switches.txt:1, logs/switches.txt:2]
    <- core session 7: sign-in as alice from 10.0.0.1:40000
       2027-01-04T22:01:03Z to 22:40:10Z  [logs/signins.txt:2, logs/signins.txt:6]
    <- gate session 41 connected from 10.0.0.1:40000 to 10.0.0.2:22
       2027-01-04T22:01:02Z to 22:40:10Z  [logs/connections.txt:1, logs/connections.txt:4]
    <- gate session 41: sign-in as alice from 198.51.100.7:50100
       2027-01-04T21:58:10Z to 22:40:15Z  [logs/signins.txt:1, logs/signins.txt:7]

More than one candidate
=======================

By Alice Ng or Bob Ruiz (#1, #2)
  Alice Ng had CHG-1042 on core, 2027-01-04T22:00:00Z to 23:00:00Z
  Bob Ruiz had no window open on core
  * 2027-01-04T22:25:00Z admin@core "vi /etc/ledger/limits.conf"  [logs/actions.txt:3]
  Chain:
    <- core session maint: terminal
       2027-01-04T22:02:00Z to 23:15:00Z  [logs/terminals.txt:1, logs/terminals.txt:10]
    + <- core session 8 attached to terminal maint
         2027-01-04T22:02:00Z to 22:40:00Z  [logs/terminals.txt:2, logs/terminals.txt:7]
      <- core session 8: switch to admin from session 7
         2027-01-04T22:01:30Z to 22:40:05Z  [logs/switches.txt:1, logs/switches.txt:2]
      <- core session 7: sign-in as alice from 10.0.0.1:40000
         2027-01-04T22:01:03Z to 22:40:10Z  [logs/signins.txt:2, logs/signins.txt:6]
      <- gate session 41 connected from 10.0.0.1:40000 to 10.0.0.2:22
         2027-01-04T22:01:02Z to 22:40:10Z  [logs/connections.txt:1, logs/connections.txt:4]
      <- gate session 41: sign-in as alice from 198.51.100.7:50100
         2027-01-04T21:58:10Z to 22:40:15Z  [logs/signins.txt:1, logs/signins.txt:7]
    + <- core session 9 attached to terminal maint
         2027-01-04T22:21:20Z to 22:30:00Z  [logs/terminals.txt:4, logs/terminals.txt:5]
      <- core session 9: sign-in as admin from 10.0.0.1:40001
         2027-01-04T22:21:02Z to 22:30:20Z  [logs/signins.txt:4, logs/signins.txt:5]
      <- gate session 42 connected from 10.0.0.1:40001 to 10.0.0.2:22
         2027-01-04T22:21:01Z to 22:30:20Z  [logs/connections.txt:2, logs/connections.txt:3]
      <- gate session 42: sign-in as bob from 203.0.113.9:61234
         2027-01-04T22:20:45Z to 23:15:30Z  [logs/signins.txt:3, logs/signins.txt:12]

Author unknown
==============

By someone unknown
  * 2027-01-04T22:50:00Z admin@core "rm /var/log/ledger/audit.1"  [logs/actions.txt:5]
  Chain:
    <- core session maint: terminal
       2027-01-04T22:02:00Z to 23:15:00Z  [logs/terminals.txt:1, logs/terminals.txt:10]
       Gap: nobody was attached to the terminal

Approved
========

By Alice Ng (#1)
  Alice Ng had CHG-1042 on core, 2027-01-04T22:00:00Z to 23:00:00Z
  * 2027-01-04T22:05:00Z admin@core "apt-get upgrade ledger"  [logs/actions.txt:2]
    Allowed by change CHG-1042  [scope.csv:2]
  Chain:
    <- core session maint: terminal
       2027-01-04T22:02:00Z to 23:15:00Z  [logs/terminals.txt:1, logs/terminals.txt:10]
    <- core session 8 attached to terminal maint
       2027-01-04T22:02:00Z to 22:40:00Z  [logs/terminals.txt:2, logs/terminals.txt:7]
    <- core session 8: switch to admin from session 7
       2027-01-04T22:01:30Z to 22:40:05Z  [logs/switches.txt:1, logs/switches.txt:2]
    <- core session 7: sign-in as alice from 10.0.0.1:40000
       2027-01-04T22:01:03Z to 22:40:10Z  [logs/signins.txt:2, logs/signins.txt:6]
    <- gate session 41 connected from 10.0.0.1:40000 to 10.0.0.2:22
       2027-01-04T22:01:02Z to 22:40:10Z  [logs/connections.txt:1, logs/connections.txt:4]
    <- gate session 41: sign-in as alice from 198.51.100.7:50100
       2027-01-04T21:58:10Z to 22:40:15Z  [logs/signins.txt:1, logs/signins.txt:7]

Scheduled jobs
==============

By the scheduled job nightly-backup
  * 2027-01-04T23:00:01Z root@core "pg_dump ledger"  [logs/actions.txt:6]
    Allowed by scheduled job nightly-backup  [scope.csv:4]
  Chain:
    <- core session 10: scheduled job nightly-backup
       2027-01-04T23:00:00Z to 23:04:30Z  [logs/signins.txt:8, logs/signins.txt:9]

Jobs
====

The change CHG-1042
  Allowed 1 action
  First at 2027-01-04T22:05:00Z
  Last at 2027-01-04T22:05:00Z
  Run by Alice Ng
  Rows that allowed nothing:
    root@core "systemctl restart ledger"  [scope.csv:3]

The scheduled job nightly-backup
  Allowed 1 action
  First at 2027-01-04T23:00:01Z
  Last at 2027-01-04T23:00:01Z
  Run by the scheduled job nightly-backup
