// Holding each job to its scope.
import json
import server/scenarios { run_command, write_file }
import ./setup { TestSite, one_change, options, refused, run_on, with_site }

// `actions` has each action's verdict, and then the rows that allowed it.
data Outcome { exit_code: Int, actions: List<Text> }

// Runs the command with the scope, and checks it against a run without one.
fn run_with_scope(
  scope: Str,
  log: Str,
  windows: Str = one_change,
  site: TestSite = TestSite {},
) -> Outcome {
  var outcome = Outcome { exit_code: 0, actions: [] }
  with_site(site, () => {
    write_file("windows.csv", windows)
    write_file("scope.csv", scope)
    unscoped = run_on([log]).stdout.lines().map(line => "{line}")
    result = run_on([log], "--json --scope scope.csv")
    expect result.stderr == "" and result.stdout.lines().size == unscoped.size

    outcome.exit_code = result.exit_code
    for index, line in result.stdout.lines() {
      expect_same_but_for_scope(line, unscoped[index])
      outcome.actions.push(verdict_and_rows(line))
    }
  })

  outcome
}

// A scope may change a line's verdict, and adds a last field.
fn expect_same_but_for_scope(scoped: Str, unscoped: Str) {
  verdict = "{json.parse(scoped).at("verdict").text()}"
  old_verdict = "{json.parse(unscoped).at("verdict").text()}"
  expect scoped.cut_text(`,"allowed_by":[`).0 + "}"
    == unscoped.replace("\"verdict\":\"{old_verdict}", "\"verdict\":\"{verdict}")
}

fn verdict_and_rows(line: Str) -> Text {
  action = json.parse(line)
  rows = action.at("allowed_by")
    .items()
    .map(row => { " {row.at("job").text()}@{row.at("record").text()}" })

  "{action.at("verdict").text()}{rows.join("")}"
}

test "a window doesn't allow another command, or the same one under another account"
    with scenarios {
  scope = """
    kind,job,host,account,command
    change,CHG-1,core,admin,apt-get upgrade ledger
    change,CHG-1,core,root,systemctl restart ledger
    """
  log = """
    21:50:00Z core console session=1 account=alice
    22:00:00Z core action session=1 account=admin command="apt-get upgrade ledger"
    22:10:00Z core action session=1 account=admin command="ledger-admin set-limit 4417 50000"
    22:20:00Z core action session=1 account=admin command="systemctl restart ledger"
    22:30:00Z core action session=1 account=root command="systemctl restart ledger"
    23:00:00Z core action session=1 account=admin command="apt-get upgrade ledger"
    """
  expect run_with_scope(scope, log) == Outcome {
    exit_code: 1,
    actions: [
      "approved CHG-1@scope.csv:2",
      "outside_scope",
      "outside_scope",
      "approved CHG-1@scope.csv:3",
      "outside_window",
    ],
  }
}

test "every row that allows an action is cited, whichever of the open jobs it's for"
    with scenarios {
  changes = """
    {one_change}
    CHG-2,Alice Ng,core,2027-01-04T22:30:00Z,2027-01-04T23:30:00Z
    """
  scope = """
    job,note,command,account,host,kind
    CHG-2,outage,<any>,admin,core,change
    CHG-1,,"chown ledger:ledger /srv/\{a,b}",admin,core,change
    CHG-1,,apt-get upgrade <word>,admin,core,change
    CHG-1,,apt-get <words>,admin,core,change
    nightly-backup,,pg_dump ledger > /backup/<word>.sql,root,core,scheduled
    """
  log = """
    21:50:00Z core console session=1 account=alice
    22:05:00Z core action session=1 account=admin command="chown ledger:ledger /srv/\{a,b}"
    22:35:00Z core action session=1 account=admin command="apt-get upgrade ledger"
    23:10:00Z core action session=1 account=admin command="dmesg | tail; uptime"
    23:40:00Z core scheduled session=2 job=nightly-backup
    23:41:00Z core action session=2 account=root command="pg_dump ledger > /backup/2027-01-04.sql"
    """
  expect run_with_scope(scope, log, windows: changes) == Outcome {
    exit_code: 0,
    actions: [
      "approved CHG-1@scope.csv:3",
      "approved CHG-2@scope.csv:2 CHG-1@scope.csv:4 CHG-1@scope.csv:5",
      "approved CHG-2@scope.csv:2",
      "scheduled nightly-backup@scope.csv:6",
    ],
  }
}

test "a placeholder takes only its own characters, and nothing else is one" with scenarios {
  scope = """
    kind,job,host,account,command
    change,CHG-1,core,admin,dpkg -i ledger-<word>.deb
    change,CHG-1,core,admin,tail <words>
    change,CHG-1,core,admin,rm /tmp/ledger/*
    change,CHG-1,core,admin,echo <any>
    """
  log = """
    21:50:00Z core console session=1 account=alice
    22:01:00Z core action session=1 account=admin command="dpkg -i ledger-2.deb.1.deb"
    22:02:00Z core action session=1 account=admin command="dpkg -i ledger-.deb"
    22:03:00Z core action session=1 account=admin command="dpkg -i ledger-2.deb other.deb"
    22:04:00Z core action session=1 account=admin command="dpkg -i ledger-x/y.deb"
    22:05:00Z core action session=1 account=admin command="tail -n 50 /var/log/ledger.log"
    22:06:00Z core action session=1 account=admin command="tail x; reboot"
    22:07:00Z core action session=1 account=admin command="tail x\\nreboot"
    22:08:00Z core action session=1 account=admin command="tail café"
    22:09:00Z core action session=1 account=admin command="Tail x"
    22:10:00Z core action session=1 account=admin command="rm /tmp/ledger/*"
    22:11:00Z core action session=1 account=admin command="rm /tmp/ledger/a"
    22:12:00Z core action session=1 account=admin command="echo hello"
    """
  expect run_with_scope(scope, log) == Outcome {
    exit_code: 1,
    actions: [
      "approved CHG-1@scope.csv:2",
      "outside_scope",
      "outside_scope",
      "outside_scope",
      "approved CHG-1@scope.csv:3",
      "outside_scope",
      "outside_scope",
      "outside_scope",
      "outside_scope",
      "approved CHG-1@scope.csv:4",
      "outside_scope",
      "outside_scope",
    ],
  }
}

test "a scheduled job needs a row of its own, and a change's won't do" with scenarios {
  scope = """
    kind,job,host,account,command
    change,CHG-1,core,root,apt-get upgrade ledger
    scheduled,CHG-1,core,root,logrotate
    scheduled,nightly-backup,core,root,pg_dump ledger
    """
  log = """
    21:50:00Z core console session=1 account=alice
    22:00:00Z core scheduled session=2 job=nightly-backup
    22:00:00Z core scheduled session=3 job=CHG-1
    22:00:00Z core scheduled session=4 job=at-17
    22:00:00Z gate scheduled session=2 job=nightly-backup
    22:01:00Z core action session=2 account=root command="pg_dump ledger"
    22:02:00Z gate action session=2 account=root command="pg_dump ledger"
    22:03:00Z core action session=4 account=root command="pg_dump ledger"
    22:04:00Z core action session=3 account=root command="apt-get upgrade ledger"
    22:05:00Z core action session=3 account=root command="logrotate"
    22:06:00Z core action session=1 account=root command="logrotate"
    """
  expect run_with_scope(scope, log) == Outcome {
    exit_code: 1,
    actions: [
      "scheduled nightly-backup@scope.csv:4",
      "outside_scope",
      "outside_scope",
      "outside_scope",
      "scheduled CHG-1@scope.csv:3",
      "outside_scope",
    ],
  }
}

test "another person's, time's or host's job allows nothing, and a row picks no author"
    with scenarios {
  changes = """
    {one_change}
    CHG-2,Bob Ruiz,core,2027-01-04T22:00:00Z,2027-01-04T23:00:00Z
    CHG-3,Alice Ng,core,2027-01-04T21:00:00Z,2027-01-04T22:00:00Z
    CHG-4,Alice Ng,gate,2027-01-04T22:00:00Z,2027-01-04T23:00:00Z
    """
  scope = """
    kind,job,host,account,command
    change,CHG-1,core,admin,one
    change,CHG-2,core,admin,two
    change,CHG-3,core,admin,three
    change,CHG-4,core,admin,four
    """
  log = """
    21:50:00Z core console session=1 account=alice
    21:55:00Z core console session=2 account=bob
    22:02:00Z core action session=1 account=admin command="two"
    22:03:00Z core action session=1 account=admin command="three"
    22:04:00Z core action session=1 account=admin command="four"
    22:10:00Z core terminal session=t
    22:11:00Z core attach session=1 terminal=t
    22:12:00Z core attach session=2 terminal=t
    22:13:00Z core action session=t account=admin command="one"
    22:14:00Z core detach session=2 terminal=t
    22:15:00Z core action session=t account=admin command="one"
    22:16:00Z core detach session=1 terminal=t
    22:17:00Z core action session=t account=admin command="one"
    """
  expect run_with_scope(scope, log, windows: changes) == Outcome {
    exit_code: 1,
    actions: [
      "outside_scope",
      "outside_scope",
      "outside_scope",
      "several_candidates",
      "approved CHG-1@scope.csv:2",
      "unknown_author",
    ],
  }
}

test "an empty scope allows nothing" with scenarios {
  log = """
    21:50:00Z core console session=1 account=alice
    22:05:00Z core action session=1 account=admin command="apt-get upgrade ledger"
    22:10:00Z core scheduled session=2 job=nightly-backup
    22:11:00Z core action session=2 account=root command="pg_dump ledger"
    """
  expect run_with_scope("", log)
    == Outcome { exit_code: 1, actions: ["outside_scope", "outside_scope"] }
}

test "a scope's command is trimmed, even in quotes, and a logged command never is" with scenarios {
  scope = """
    kind,job,host,account,command
    change,CHG-1,core,admin," ls "
    change,CHG-1,core,admin,id<words>
    """
  log = """
    21:50:00Z core console session=1 account=alice
    22:01:00Z core action session=1 account=admin command="ls"
    22:02:00Z core action session=1 account=admin command=" ls "
    22:03:00Z core action session=1 account=admin command=" ls"
    22:04:00Z core action session=1 account=admin command="ls "
    22:05:00Z core action session=1 account=admin command="id "
    """
  expect run_with_scope(scope, log) == Outcome {
    exit_code: 1,
    actions: [
      "approved CHG-1@scope.csv:2",
      "outside_scope",
      "outside_scope",
      "outside_scope",
      "approved CHG-1@scope.csv:3",
    ],
  }
}

test "a scope applies to a person who's known by their address" with scenarios {
  scope = "kind,job,host,account,command\nchange,CHG-1,core,admin,apt-get upgrade <word>\n"
  log = """
    22:01:00Z core login session=1 account=admin from=198.51.100.7:50100 to=10.0.0.2:22
    22:05:00Z core action session=1 account=admin command="apt-get upgrade ledger"
    22:06:00Z core action session=1 account=admin command="ledger-admin set-limit 4417 50000"
    """
  expect run_with_scope(scope, log, site: TestSite { alices: ["198.51.100.7"] })
    == Outcome { exit_code: 1, actions: ["approved CHG-1@scope.csv:2", "outside_scope"] }
}

test "a scope that can't be used gives its place and no report" with scenarios {
  start = "kind,job,host,account,command\nchange,CHG-1,core,admin,apt-get upgrade ledger\n"
  with_site(TestSite {}, () => {
    write_file("job.csv", "{start}change,CHG-7,core,admin,reboot\n")
    write_file("account.csv", "{start}scheduled,nightly-backup,core,alice,pg_dump ledger\n")
    write_file("short.csv", "kind,job,host,account\n")
    write_file("latin.csv", concat([start, [0xe9]]))
    for (file, problem) in [
      ("job.csv", "line 3: no window has the job CHG-7"),
      ("account.csv", "line 3: alice isn't a shared account"),
      ("short.csv", "the header has no column command"),
      ("latin.csv", "it isn't UTF-8 text"),
      ("gone.csv", "no such file or folder"),
    ] {
      expect run_command("--json {options} --scope {file} logs/actions.txt")
        == refused("{file}: {problem}")
    }
  })
}
