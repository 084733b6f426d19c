import ./sample { evidence_of, minute }

fn window_for(person: Str, host: Str) -> Window {
  Window { job: "CHG-{person}", person, host, start: minute(10), end: minute(20) }
}

// Each action's verdict, with the jobs whose windows its candidates had.
fn verdicts(log: Str, approved: [Window]) -> List<Text> {
  evidence = evidence_of(log)
  evidence.actions.map(action => {
    finding = judge(evidence.links, action, approved)
    finding.verdict.name + finding.windows.map(window => " {window.job}").join("")
  })
}

test "a window includes its start, and not its end" {
  log = """
    1 db console session=1 account=ann
    9 db action session=1 account=admin command=x
    10 db action session=1 account=admin command=x
    19 db action session=1 account=admin command=x
    20 db action session=1 account=admin command=x
    """
  expect verdicts(log, [window_for("Ann", "db")])
    == ["outside_window", "approved CHG-Ann", "approved CHG-Ann", "outside_window"]
}

test "a window for another person or another host approves nothing" {
  log = "1 db console session=1 account=ann\n15 db action session=1 account=admin command=x"
  expect verdicts(log, [window_for("Bob", "db"), window_for("Ann", "app")]) == ["outside_window"]
  expect verdicts(log, []) == ["outside_window"]
}

test "a window doesn't pick a candidate, mend a chain or cover a job" {
  log = """
    1 db console session=a account=ann
    1 db console session=b account=bob
    1 db terminal session=t
    1 db attach session=a terminal=t
    1 db attach session=b terminal=t
    1 db login session=hop account=ann from=10.0.0.1:4000 to=10.0.0.3:22
    1 db scheduled session=j job=Ann
    15 db action session=t account=admin command=x
    15 db action session=hop account=admin command=x
    15 db action session=lost account=admin command=x
    15 db action session=j account=admin command=x
    """
  expect verdicts(log, [window_for("Ann", "db")])
    == ["several_candidates CHG-Ann", "unknown_author CHG-Ann", "unknown_author", "scheduled"]
}
