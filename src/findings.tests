import ./sample { evidence_of, minute, scope_of }

fn window_for(person: Str, host: Str) -> Window {
  Window { job: "CHG-{person}", person, host, start: minute(10), end: minute(20) }
}

// Each action's verdict, with the jobs whose windows its candidates had.
fn verdicts(log: Str, approved: [Window]) -> List<Text> {
  evidence = evidence_of(log)
  evidence.actions.map(action => {
    finding = judge(evidence.links, action, approved, none)
    finding.verdict.name + finding.windows.map(window => " {window.job}").join("")
  })
}

test "a window includes its start, and not its end" {
  log = """
    1 db console session=1 account=ann
    9 db action session=1 account=admin command=x
    10 db action session=1 account=admin command=x
    19 db action session=1 account=admin command=x
    20 db action session=1 account=admin command=x
    """
  expect verdicts(log, [window_for("Ann", "db")])
    == ["outside_window", "approved CHG-Ann", "approved CHG-Ann", "outside_window"]
}

test "a window for another person or another host approves nothing" {
  log = "1 db console session=1 account=ann\n15 db action session=1 account=admin command=x"
  expect verdicts(log, [window_for("Bob", "db"), window_for("Ann", "app")]) == ["outside_window"]
  expect verdicts(log, []) == ["outside_window"]
}

test "a window doesn't pick a candidate, mend a chain or cover a job" {
  log = """
    1 db console session=a account=ann
    1 db console session=b account=bob
    1 db terminal session=t
    1 db attach session=a terminal=t
    1 db attach session=b terminal=t
    1 db login session=hop account=ann from=10.0.0.1:4000 to=10.0.0.3:22
    1 db scheduled session=j job=Ann
    15 db action session=t account=admin command=x
    15 db action session=hop account=admin command=x
    15 db action session=lost account=admin command=x
    15 db action session=j account=admin command=x
    """
  expect verdicts(log, [window_for("Ann", "db")])
    == ["several_candidates CHG-Ann", "unknown_author CHG-Ann", "unknown_author", "scheduled"]
}

// Each action's verdict, with the lines of the rows that allowed it.
fn scoped_verdicts(log: Str, approved: [Window], rows: Str) -> List<Text> {
  evidence = evidence_of(log)
  scope = scope_of(rows, approved)
  evidence.actions.map(action => {
    finding = judge(evidence.links, action, approved, scope)
    lines = finding.allowed_by.map(position => " {scope.rows[position].source.line}")
    finding.verdict.name + lines.join("")
  })
}

test "rows can't be put together to allow an action" {
  log = "1 db console session=1 account=ann\n15 db action session=1 account=admin command=x"
  rows = """
    change,CHG-Ann,app,admin,x
    change,CHG-Ann,db,root,x
    change,CHG-Ann,db,admin,y
    change,CHG-Bob,db,admin,x
    scheduled,CHG-Ann,db,admin,x
    scheduled,Ann,db,admin,x
    """
  approved = [window_for("Ann", "db"), window_for("Ann", "app"), window_for("Bob", "db")]
  expect scoped_verdicts(log, approved, rows) == ["outside_scope"]
  expect scoped_verdicts(log, approved, "{rows}\nchange,CHG-Ann,db,admin,x") == ["approved 8"]
}

test "each row that allows an action is listed once, in the file's order" {
  log = "1 db console session=1 account=ann\n15 db action session=1 account=admin command=x"
  rows = """
    change,CHG-2,db,admin,x
    change,CHG-Ann,db,admin,<any>
    change,CHG-2,db,admin,x
    """
  window = window_for("Ann", "db")
  approved = [window, Window { ..window, job: "CHG-2" }, Window { ..window, start: minute(0) }]
  expect scoped_verdicts(log, approved, rows) == ["approved 2 3 4"]
}

test "a row doesn't open a window, pick a candidate or mend a chain" {
  log = """
    1 db console session=a account=ann
    1 db scheduled session=j job=backup
    1 db terminal session=t
    1 db attach session=a terminal=t
    1 db attach session=j terminal=t
    1 db login session=hop account=ann from=10.0.0.1:4000 to=10.0.0.3:22
    15 db action session=t account=admin command=x
    15 db action session=hop account=admin command=x
    20 db action session=a account=admin command=x
    """
  rows = each("", "change,CHG-Ann,db,admin,<any>\nscheduled,backup,db,admin,<any>")
  expect scoped_verdicts(log, [window_for("Ann", "db")], rows)
    == ["several_candidates", "unknown_author", "outside_window"]
}
