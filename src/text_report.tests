import ./sample { evidence_of, minute, scope_of }
import ./windows { Window }

fn report_of(log: Str) -> Text { render(Audit.of(evidence_of(log), [], none)) }

test "a shared terminal's chain has a branch for each attachment" {
  log = """
    1 db console session=a account=ann
    1 db console session=x account=admin
    2 db terminal session=t
    3 db attach session=a terminal=t
    3 db attach session=x terminal=t
    4 db action session=t account=admin command=first
    5 db action session=t account=root command=second
    """
  expect report_of(log).cut_text("Author unknown\n").1 == """
    ==============

    By Ann (#1), or someone unknown
      Ann had no window open on db
      * 2027-01-04T22:04:00Z admin@db "first"  [log:6]
      * 2027-01-04T22:05:00Z root@db "second"  [log:7]
      Chain:
        <- db session t: terminal
           2027-01-04T22:02:00Z, end not logged  [log:3]
        + <- db session a attached to terminal t
             2027-01-04T22:03:00Z, end not logged  [log:4]
          <- db session a: sign-in as ann at the console
             2027-01-04T22:01:00Z, end not logged  [log:1]
        + <- db session x attached to terminal t
             2027-01-04T22:03:00Z, end not logged  [log:5]
          <- db session x: sign-in as admin at the console
             2027-01-04T22:01:00Z, end not logged  [log:2]
             Gap: neither the account nor the key belongs to a person

    """
}

test "a log can't forge a line of the report or send the terminal an escape" {
  report = report_of("""
    1 db console session=1 account="x\\nBy Bob\\u001b[2J"
    2 db action session=1 account=admin command="ls\\nBy Bob\\u202e"
    """)
  expect report.contains(`"ls\nBy Bob`)
  expect not report.lines().any(line => line.starts_with("By Bob"))
  expect not report.char_list().any(char => char != '\n' and char.is_unsafe_to_print())
}

// Ann has two windows for CHG-2, which overlap.
fn scoped_report_of(log: Str, rows: Str) -> Text {
  window = Window { job: "CHG-2", person: "Ann", host: "db", start: minute(10), end: minute(20) }
  approved = [
    window,
    Window { ..window, job: "CHG-10" },
    Window { ..window, start: minute(11) },
    Window { ..window, person: "Bob" },
  ]

  render(Audit.of(evidence_of(log), approved, scope_of(rows, approved)))
}

test "with a scope, an action says which rows allowed it, or which jobs it was tried against" {
  log = """
    1 db console session=a account=ann
    1 db scheduled session=j job=backup
    2 db action session=a account=admin command=early
    12 db action session=a account=admin command=ls
    13 db action session=a account=admin command=pwd
    14 db action session=a account=admin command="rm *"
    15 db action session=j account=root command=dump
    16 db action session=j account=root command=ls
    """
  rows = """
    change,CHG-10,db,admin,ls
    change,CHG-2,db,admin,<word>
    scheduled,backup,db,root,dump
    """
  expect scoped_report_of(log, rows).starts_with("""
    6 actions under shared accounts
      Outside an approved window:  1
      Outside its job's scope:     2
      More than one candidate:     0
      Author unknown:              0
      Approved:                    2
      Scheduled jobs:              1

    Maintenance sessions
    ====================

    #1 Ann
      db session a: sign-in as ann at the console
      2027-01-04T22:01:00Z, end not logged  [log:1]
      Actions on db (outside an approved window: 1; outside its job's scope: 1; approved: 2)

    Outside an approved window
    ==========================

    By Ann (#1)
      Ann had no window open on db
      * 2027-01-04T22:02:00Z admin@db "early"  [log:3]
      Chain:
        <- db session a: sign-in as ann at the console
           2027-01-04T22:01:00Z, end not logged  [log:1]

    Outside its job's scope
    =======================

    By Ann (#1)
      Ann had CHG-2 on db, 2027-01-04T22:10:00Z to 22:20:00Z
      Ann had CHG-10 on db, 2027-01-04T22:10:00Z to 22:20:00Z
      Ann had CHG-2 on db, 2027-01-04T22:11:00Z to 22:20:00Z
      Tried against change CHG-2, change CHG-10
      * 2027-01-04T22:14:00Z admin@db "rm *"  [log:6]
      Chain:
        <- db session a: sign-in as ann at the console
           2027-01-04T22:01:00Z, end not logged  [log:1]

    By the scheduled job backup
      Tried against scheduled job backup
      * 2027-01-04T22:16:00Z root@db "ls"  [log:8]
      Chain:
        <- db session j: scheduled job backup
           2027-01-04T22:01:00Z, end not logged  [log:2]

    Approved
    ========

    By Ann (#1)
      Ann had CHG-2 on db, 2027-01-04T22:10:00Z to 22:20:00Z
      Ann had CHG-10 on db, 2027-01-04T22:10:00Z to 22:20:00Z
      Ann had CHG-2 on db, 2027-01-04T22:11:00Z to 22:20:00Z
      * 2027-01-04T22:12:00Z admin@db "ls"  [log:4]
        Allowed by change CHG-10  [scope:2]
        Allowed by change CHG-2  [scope:3]
      * 2027-01-04T22:13:00Z admin@db "pwd"  [log:5]
        Allowed by change CHG-2  [scope:3]
      Chain:
        <- db session a: sign-in as ann at the console
           2027-01-04T22:01:00Z, end not logged  [log:1]

    Scheduled jobs
    ==============

    By the scheduled job backup
      * 2027-01-04T22:15:00Z root@db "dump"  [log:7]
        Allowed by scheduled job backup  [scope:4]
      Chain:
        <- db session j: scheduled job backup
           2027-01-04T22:01:00Z, end not logged  [log:2]

    """)
}

test "the last section has each job in either file, with what it allowed and what it didn't need" {
  log = """
    1 db console session=a account=ann
    1 db console session=b account=bob
    1 db scheduled session=j job=CHG-2
    1 db scheduled session=k job=unlisted
    2 db action session=a account=admin command=early
    12 db action session=b account=admin command=ls
    13 db action session=a account=admin command=ls
    14 db action session=b account=admin command=pwd
    15 db action session=j account=root command=dump
    16 db action session=k account=root command=dump
    17 db action session=a account=root command=dump
    """
  rows = """
    scheduled,CHG-2,db,root,dump
    scheduled,Backup,app,root,<any>
    change,CHG-2,db,admin,early
    change,CHG-2,db,admin,ls
    change,CHG-10,db,admin,ls
    change,CHG-2,db,admin,<word>
    change,CHG-2,app,admin,ls
    """
  expect scoped_report_of(log, rows).cut_text("\nJobs\n").1 == """
    ====

    The change CHG-10
      Allowed 1 action
      First at 2027-01-04T22:13:00Z
      Last at 2027-01-04T22:13:00Z
      Run by Ann

    The change CHG-2
      Allowed 3 actions
      First at 2027-01-04T22:12:00Z
      Last at 2027-01-04T22:14:00Z
      Run by Bob, Ann
      Rows that allowed nothing:
        admin@db "early"  [scope:4]
        admin@app "ls"  [scope:8]

    The scheduled job Backup
      Allowed 0 actions
      Rows that allowed nothing:
        root@app "<any>"  [scope:3]

    The scheduled job CHG-2
      Allowed 1 action
      First at 2027-01-04T22:15:00Z
      Last at 2027-01-04T22:15:00Z
      Run by the scheduled job CHG-2

    """
}

test "a change with no rows is among the jobs" {
  expect scoped_report_of("", "").cut_text("\nJobs\n").1
    == "====\n\nThe change CHG-10\n  Allowed 0 actions\n\nThe change CHG-2\n  Allowed 0 actions\n"
}

test "a scope can't forge a line of the report or send the terminal an escape" {
  report = scoped_report_of("", "scheduled,\"x\nBy Bob\u{1b}[2J\",db,root,\"ls\nBy Bob\u{202e}\"")
  expect report.count("By Bob") == 2 and not report.contains("\nBy Bob")
  expect not report.char_list().any(char => char != '\n' and char.is_unsafe_to_print())
}
