import ./sample { evidence_of, minute, scope_of }
import ./windows { Window }

test "an action is written with its verdict, its windows and its chain" {
  log = """
    1 db console session=a account=ann
    2 db switch session=s parent=a account=admin
    3 db action session=s account=admin command=ls
    4 db end session=s
    """
  window = Window { job: "CHG-1", person: "Ann", host: "db", start: minute(0), end: minute(9) }
  audit = Audit.of(evidence_of(log), [window], none)
  expect line(audit, audit.findings[0])
    == [
      `{"time":"2027-01-04T22:03:00.000Z","host":"db","account":"admin","command":"ls",`,
      `"record":"log:3","verdict":"approved","person":"Ann","candidate_people":["Ann"],`,
      `"candidate_scheduled_jobs":[],"gap":null,"windows":[{"job":"CHG-1","person":"Ann",`,
      `"start":"2027-01-04T22:00:00.000Z","end":"2027-01-04T22:09:00.000Z"}],`,
      `"maintenance_sessions":[1],"chain":[{"link":"db session s: switch to admin from session a",`,
      `"supports":null,"start":"2027-01-04T22:02:00.000Z","end":"2027-01-04T22:04:00.000Z",`,
      `"is_end_logged":true,"records":["log:2","log:4"],"gap":null},`,
      `{"link":"db session a: sign-in as ann at the console","supports":0,`,
      `"start":"2027-01-04T22:01:00.000Z","end":null,"is_end_logged":false,"records":["log:1"],`,
      `"gap":null}]}`,
    ].join("")
}

test "candidates aren't written as the author, and jobs are kept apart from people" {
  log = """
    1 db console session=a account=ann
    1 db scheduled session=j job=backup
    2 db attach session=a terminal=t
    3 db action session=t account=admin command=x
    4 db attach session=j terminal=t
    5 db action session=t account=admin command=x
    """
  audit = Audit.of(evidence_of(log), [], none)
  for index, jobs in ["", `"backup"`] {
    expect line(audit, audit.findings[index]).contains(
      `"person":null,"candidate_people":["Ann"],"candidate_scheduled_jobs":[`
        + jobs
        + `],"gap":"start_not_logged"`
    )
  }
}

test "with a scope, a line ends with the rows that allowed its action" {
  log = """
    1 db scheduled session=j job=backup
    2 db action session=j account=admin command=x
    3 db action session=j account=admin command=y
    """
  audit = Audit.of(evidence_of(log), [], scope_of("scheduled,backup,db,admin,x", []))
  expect line(audit, audit.findings[0])
    .ends_with(`}],"allowed_by":[{"job":"backup","record":"scope:2"}]}`)
  expect line(audit, audit.findings[1]).ends_with(`}],"allowed_by":[]}`)
}
