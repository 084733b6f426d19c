// These tests run the real main on a simulated machine, which holds the files in example/.
import json
import server/scenarios { CommandResult, run_command, start_command, write_file }

const example_logs = embed "../example/logs/"
const example_site: [u8] = embed "../example/site.json"
const example_windows: [u8] = embed "../example/windows.csv"
const example_report: [u8] = embed "../example/report.txt"
const example_scope: [u8] = embed "../example/scope.csv"
const example_scoped_report: [u8] = embed "../example/scoped-report.txt"

const options = "--site site.json --windows windows.csv"

fn with_example(scene: fn()) {
  scenarios.run(main, autostart: false, () => {
    write_file("site.json", example_site)
    write_file("windows.csv", example_windows)
    for (name, contents) in example_logs { write_file("logs/{name}", contents) }
    scene()
  })
}

fn log_names() -> List<Text> { example_logs.map(((name, _)) => "logs/{name}") }

fn refused(message: Str) -> CommandResult {
  CommandResult { exit_code: 2, stderr: "admin-trace: {message}\n" }
}

test "the example gives its report, in any order of its logs, and with each given twice"
    with scenarios {
  names = log_names()
  given = each(names, names.reversed(), names.flat_map(name => [name, name]))
  with_example(() => {
    expect run_command("{options} {given.join(" ")}")
      == CommandResult { exit_code: 1, stdout: example_report.utf8_lossy() }
  })
}

test "the example gives its other report with its scope" with scenarios {
  with_example(() => {
    write_file("scope.csv", example_scope)
    expect run_command("{options} --scope scope.csv {log_names().join(" ")}")
      == CommandResult { exit_code: 1, stdout: example_scoped_report.utf8_lossy() }
  })
}

test "--json gives a line for each action, in order of time" with scenarios {
  with_example(() => {
    result = run_command("--json {options} {log_names().join(" ")}")
    expect result.exit_code == 1
    expect result.stdout.lines().map(line => "{json.parse(line).at("verdict").text()}") == [
      "approved", "several_candidates", "approved", "unknown_author", "scheduled", "outside_window",
    ]
  })
}

test "it exits with 0 when all work is approved" with scenarios {
  with_example(() => {
    write_file("one", "2027-01-04T22:05:00Z core action session=8 account=admin command=ls\n")
    result = run_command("{options} logs/signins.txt logs/connections.txt logs/switches.txt one")
    expect result.exit_code == 0 and result.stdout.contains("By Alice Ng (#1)")
  })
}

test "an input that can't be used gives its place and no report" with scenarios {
  with_example(() => {
    write_file("bad", "\n2027-01-04T22:05:00Z mail boot\n")
    write_file(
      "bad.csv",
      "job,person,host,start,end\nJ,Eve,core,2027-01-04T22:00:00Z,2027-01-04T23:00:00Z",
    )
    write_file("bad.json", `{"shared_accounts": [], "hosts": {}, "people": {}}`)
    expect run_command("{options} missing") == refused("missing: no such file or folder")
    expect run_command("{options} logs/actions.txt bad")
      == refused("bad:2: the site file has no host mail")
    expect run_command("--site site.json --windows bad.csv bad")
      == refused("bad.csv: line 2: the site file has no person Eve")
    expect run_command("--site bad.json --windows windows.csv bad")
      == refused("bad.json: shared_accounts is empty")
    expect run_command("--site gone --windows windows.csv bad")
      == refused("gone: no such file or folder")
    expect run_command(options).exit_code == 2
  })
}

test "a reader that goes away ends the tool with 141" with scenarios {
  with_example(() => {
    process = start_command("{options} logs/actions.txt")
    process.close_output()
    expect process.wait_for_exit(1m) == 141
  })
}

// Runs the command on logs named a, b and so on, whose times leave out the date.
fn run_on(logs: [Str], flags: Str = "--json") -> CommandResult {
  names = ["a", "b", "c"][..logs.size]
  for index, log in logs {
    lines =
      log.lines().map(line => if line.starts_with("#") { "{line}" } else { "2027-01-04T{line}" })
    write_file("{names[index]}", lines.join("\n"))
  }

  run_command("{flags} {options} {names.join(" ")}")
}

// Each action's verdict and candidates, and then its gap if it has one.
fn verdicts(result: CommandResult) -> List<Text> {
  result.stdout.lines().map(line => {
    action = json.parse(line)
    names = action.at("candidate_people").items().list()
      + action.at("candidate_scheduled_jobs").items().list()
    gap = if action.at("gap").opt_text() is some(name) { " ({name})" } else { "" }
    "{action.at("verdict").text()}: {names.map(name => "{name.text()}").join(", ")}{gap}"
  })
}

const alice_and_bob_share_t = """
  22:00:00Z core console session=1 account=alice
  22:00:01Z core console session=2 account=bob
  22:00:02Z core terminal session=t
  22:00:02Z core attach session=1 terminal=t
  22:00:03Z core attach session=2 terminal=t
  """

fn mixed_precision(odd: Str, first: Str) -> CommandResult {
  refused("{odd}: the time's precision differs from that of {first}; cut the finer times to match")
}

test "a detach in whole seconds isn't compared with an action in milliseconds" with scenarios {
  terminals = "{alice_and_bob_share_t}\n22:00:05Z core detach session=2 terminal=t"
  actions = "22:00:05.300Z core action session=t account=admin command=wipe"
  with_example(() => {
    expect run_on([terminals, actions]) == mixed_precision("b:1", "a:1")
  })
}

test "precision is counted as written, in records of any kind and not in comments" with scenarios {
  log = """
    # exported 22:10:00.5
    22:00:00.120Z core console session=1 account=alice
    22:00:01.250Z core action session=1 account=admin command=ls
    22:00:02.25Z core action session=1 account=alice command=ls
    22:00:03Z core end session=1
    """
  with_example(() => { expect run_on([log]) == mixed_precision("a:4", "a:2") })
}

test "logs that all have milliseconds are compared exactly, whatever the windows have"
    with scenarios {
  terminals = """
    {alice_and_bob_share_t.replace("Z", ".000Z")}
    22:00:05.700Z core detach session=2 terminal=t
    """
  actions = """
    22:00:05.300Z core action session=t account=admin command=wipe
    22:00:05.701+00:00 core action session=t account=admin command=restart
    """
  with_example(() => {
    result = run_on([terminals, actions])
    expect result.exit_code == 1
    expect verdicts(result) == ["several_candidates: Alice Ng, Bob Ruiz", "approved: Alice Ng"]
  })
}

type Precision = Int where 0 <= it <= 12
type LogNumber = Int where 0 <= it <= 2

data DrawnLine {
  log: LogNumber,
  is_odd: Bool,
  is_comment: Bool,
  is_earlier: Bool,
  has_offset: Bool,
}

type DrawnLines = List<DrawnLine> where it.size <= 8

// Many of the records are repeats, and the order of their times isn't the order that they're read
// in.
test "logs get a report just if all their records have the first one's precision" (
  usual: Precision,
  odd: Precision,
  drawn: DrawnLines,
) with scenarios {
  var logs: List<Text> = ["", "", ""], records_read = List<(Text, Precision)>()
  for line in drawn.sorted_by(line => line.log) {
    precision = if line.is_odd { odd } else { usual }
    seconds = if line.is_earlier { "04" } else { "05" }
    fraction = if precision == 0 { "" } else { ".{"0".repeat(precision)}" }
    offset = if line.has_offset { "+00:00" } else { "Z" }
    if line.is_comment { logs[line.log].add("# ") }
    logs[line.log].add("22:00:{seconds}{fraction}{offset} core end session=1.5\n")
    place = "{["a", "b", "c"][line.log]}:{logs[line.log].count("\n")}"
    if not line.is_comment { records_read.push((place, precision)) }
  }

  with_example(() => {
    result = run_on(logs.map(log => log[..]), flags: "")
    if records_read.first_where(record => record.1 != records_read[0].1) is some((place, _)) {
      expect result == mixed_precision(place, records_read[0].0)
    } else {
      expect result.exit_code == 0 and result.stdout.starts_with("0 actions")
    }
  })
}

const alice_in_t = """
  22:00:00Z core console session=1 account=alice
  22:00:01Z core terminal session=t
  22:00:01Z core attach session=1 terminal=t
  22:00:02Z core terminal session=u
  """

test "a client that's only attached to itself leaves the author unknown" with scenarios {
  log = """
    {alice_in_t}
    22:00:03Z core attach session=u terminal=t
    22:00:05Z core attach session=u terminal=u
    22:00:06Z core action session=t account=admin command=wipe
    """
  with_example(() => {
    result = run_on([log])
    expect result.exit_code == 1 and verdicts(result) == ["unknown_author: Alice Ng (circular)"]

    // The gap is the whole chain's, and not that of any of its six steps.
    expect result.stdout.count(`"gap":null`) == 6
    report = run_on([log], flags: "").stdout
    expect report.contains("By Alice Ng (#1), or someone unknown")
    expect report.count("Gap:") == 1
      and report.ends_with("  Gap: a branch only leads back to itself\n")
  })
}

test "a loop that leads out to a person is no gap" with scenarios {
  log = """
    {alice_in_t}
    22:00:03Z core attach session=t terminal=u
    22:00:05Z core attach session=u terminal=t
    22:00:06Z core action session=t account=admin command=restart
    """
  with_example(() => {
    result = run_on([log])
    expect result.exit_code == 0 and verdicts(result) == ["approved: Alice Ng"]
  })
}

fn write_site_with(hosts: Str) {
  site_text = `{"shared_accounts": ["admin"], "hosts": $hosts, "people": $people}`
  people = `{"Alice Ng": {"accounts": ["alice"]}, "Bob Ruiz": {"accounts": ["bob"]}}`
  write_file("site.json", site_text.replace("$hosts", hosts).replace("$people", people))
}

test "two servers that use one address at once both have a candidate" with scenarios {
  log = """
    21:59:58Z core console session=1 account=bob
    21:59:59Z gate console session=1 account=alice
    22:00:01Z core connect session=1 from=172.17.0.1:40000 to=172.17.0.1:22
    22:00:02Z gate connect session=1 from=172.17.0.1:40000 to=172.17.0.1:22
    22:00:03Z core login session=2 account=admin from=172.17.0.1:40000 to=172.17.0.1:22
    22:00:04Z gate login session=2 account=admin from=172.17.0.1:40000 to=172.17.0.1:22
    22:00:05Z core action session=2 account=admin command=wipe
    """
  with_example(() => {
    write_site_with(`{"gate": ["10.0.0.1", "172.17.0.1"], "core": ["10.0.0.2", "172.17.0.1"]}`)
    result = run_on([log])
    expect verdicts(result) == ["several_candidates: Bob Ruiz, Alice Ng"] and result.exit_code == 1

    // None of the chain's five links has ended.
    expect result.stdout.count(`"end":null`) == 5
  })
}

test "an address that moves to another server is still followed" with scenarios {
  log = """
    21:00:00Z gate console session=1 account=bob
    21:00:01Z gate connect session=1 from=10.0.0.1:40000 to=10.0.0.2:22
    21:00:02Z core login session=2 account=admin from=10.0.0.1:40000 to=10.0.0.2:22
    21:30:00Z core end session=2
    22:00:00Z newgate console session=1 account=alice
    22:00:01Z newgate connect session=1 from=10.0.0.1:40000 to=10.0.0.2:22
    22:00:02Z core login session=3 account=admin from=10.0.0.1:40000 to=10.0.0.2:22
    22:00:05Z core action session=3 account=admin command=restart
    """
  with_example(() => {
    write_site_with(`{"gate": ["10.0.0.1"], "newgate": ["10.0.0.1"], "core": ["10.0.0.2"]}`)
    result = run_on([log])
    expect verdicts(result) == ["approved: Alice Ng"] and result.exit_code == 0
  })
}

test "a job, a switch or a terminal isn't given the work of whoever had its id before"
    with scenarios {
  log = """
    22:00:00Z core console session=1 account=alice
    22:00:01Z core action session=7 account=guest command=ls
    22:00:02Z core action session=8 account=guest command=ls
    22:00:03Z core action session=9 account=guest command=ls
    22:01:00Z core action session=7 account=admin command=first
    22:01:00Z core scheduled session=7 job=backup
    22:02:00Z core action session=8 account=admin command=second
    22:02:00Z core switch session=8 parent=1 account=admin
    22:03:00Z core action session=9 account=admin command=third
    22:03:00Z core terminal session=9
    22:03:00Z core attach session=1 terminal=9
    """
  with_example(() => {
    result = run_on([log])
    expect result.exit_code == 1
    expect verdicts(result) == [
      "unknown_author: backup (start_not_logged)",
      "unknown_author: Alice Ng (start_not_logged)",
      "unknown_author: Alice Ng (start_not_logged)",
    ]
  })
}

// Runs the command with a scope, which has to leave each line as it was without one, but for its
// verdict and a last field. Returns the exit code, and each action's verdict and rows.
fn run_with_scope(scope: Str, log: Str) -> (Int, List<Text>) {
  write_file("scope.csv", scope)
  unscoped = run_on([log]).stdout.lines().map(line => "{line}")
  result = run_on([log], "--json --scope scope.csv")
  expect result.stderr == "" and result.stdout.lines().size == unscoped.size

  var actions = List<Text>()
  for index, line in result.stdout.lines() {
    action = json.parse(line)
    verdict = action.at("verdict").text()
    old_verdict = json.parse(unscoped[index]).at("verdict").text()
    expect line.cut_text(`,"allowed_by":[`).0 + "}"
      == unscoped[index].replace("\"verdict\":\"{old_verdict}", "\"verdict\":\"{verdict}")

    rows = action.at("allowed_by")
      .items()
      .map(row => { " {row.at("job").text()}@{row.at("record").text()}" })

    actions.push("{verdict}{rows.join("")}")
  }

  (result.exit_code, actions)
}

const one_change = """
  job,person,host,start,end
  CHG-1,Alice Ng,core,2027-01-04T22:00:00Z,2027-01-04T23:00:00Z
  """

test "a window doesn't allow another command, or the same one under another account"
    with scenarios {
  scope = """
    kind,job,host,account,command
    change,CHG-1,core,admin,apt-get upgrade ledger
    change,CHG-1,core,root,systemctl restart ledger
    """
  log = """
    21:50:00Z core console session=1 account=alice
    22:00:00Z core action session=1 account=admin command="apt-get upgrade ledger"
    22:10:00Z core action session=1 account=admin command="ledger-admin set-limit 4417 50000"
    22:20:00Z core action session=1 account=admin command="systemctl restart ledger"
    22:30:00Z core action session=1 account=root command="systemctl restart ledger"
    23:00:00Z core action session=1 account=admin command="apt-get upgrade ledger"
    """
  with_example(() => {
    write_file("windows.csv", one_change)
    (exit_code, actions) = run_with_scope(scope, log)
    expect exit_code == 1
    expect actions == [
      "approved CHG-1@scope.csv:2",
      "outside_scope",
      "outside_scope",
      "approved CHG-1@scope.csv:3",
      "outside_window",
    ]
  })
}

test "every row that allows an action is cited, whichever of the open jobs it's for"
    with scenarios {
  changes = """
    {one_change}
    CHG-2,Alice Ng,core,2027-01-04T22:30:00Z,2027-01-04T23:30:00Z
    """
  scope = """
    job,note,command,account,host,kind
    CHG-2,outage,<any>,admin,core,change
    CHG-1,,"chown ledger:ledger /srv/\{a,b}",admin,core,change
    CHG-1,,apt-get upgrade <word>,admin,core,change
    CHG-1,,apt-get <words>,admin,core,change
    nightly-backup,,pg_dump ledger > /backup/<word>.sql,root,core,scheduled
    """
  log = """
    21:50:00Z core console session=1 account=alice
    22:05:00Z core action session=1 account=admin command="chown ledger:ledger /srv/\{a,b}"
    22:35:00Z core action session=1 account=admin command="apt-get upgrade ledger"
    23:10:00Z core action session=1 account=admin command="dmesg | tail; uptime"
    23:40:00Z core scheduled session=2 job=nightly-backup
    23:41:00Z core action session=2 account=root command="pg_dump ledger > /backup/2027-01-04.sql"
    """
  with_example(() => {
    write_file("windows.csv", changes)
    (exit_code, actions) = run_with_scope(scope, log)
    expect exit_code == 0
    expect actions == [
      "approved CHG-1@scope.csv:3",
      "approved CHG-2@scope.csv:2 CHG-1@scope.csv:4 CHG-1@scope.csv:5",
      "approved CHG-2@scope.csv:2",
      "scheduled nightly-backup@scope.csv:6",
    ]
  })
}

test "a placeholder takes only its own characters, and nothing else is one" with scenarios {
  scope = """
    kind,job,host,account,command
    change,CHG-1,core,admin,dpkg -i ledger-<word>.deb
    change,CHG-1,core,admin,tail <words>
    change,CHG-1,core,admin,rm /tmp/ledger/*
    change,CHG-1,core,admin,echo <any>
    """
  log = """
    21:50:00Z core console session=1 account=alice
    22:01:00Z core action session=1 account=admin command="dpkg -i ledger-2.deb.1.deb"
    22:02:00Z core action session=1 account=admin command="dpkg -i ledger-.deb"
    22:03:00Z core action session=1 account=admin command="dpkg -i ledger-2.deb other.deb"
    22:04:00Z core action session=1 account=admin command="dpkg -i ledger-x/y.deb"
    22:05:00Z core action session=1 account=admin command="tail -n 50 /var/log/ledger.log"
    22:06:00Z core action session=1 account=admin command="tail x; reboot"
    22:07:00Z core action session=1 account=admin command="tail x\\nreboot"
    22:08:00Z core action session=1 account=admin command="tail café"
    22:09:00Z core action session=1 account=admin command="Tail x"
    22:10:00Z core action session=1 account=admin command="rm /tmp/ledger/*"
    22:11:00Z core action session=1 account=admin command="rm /tmp/ledger/a"
    22:12:00Z core action session=1 account=admin command="echo hello"
    """
  with_example(() => {
    write_file("windows.csv", one_change)
    (exit_code, actions) = run_with_scope(scope, log)
    expect exit_code == 1
    expect actions == [
      "approved CHG-1@scope.csv:2",
      "outside_scope",
      "outside_scope",
      "outside_scope",
      "approved CHG-1@scope.csv:3",
      "outside_scope",
      "outside_scope",
      "outside_scope",
      "outside_scope",
      "approved CHG-1@scope.csv:4",
      "outside_scope",
      "outside_scope",
    ]
  })
}

test "a scheduled job needs a row of its own, and a change's won't do" with scenarios {
  scope = """
    kind,job,host,account,command
    change,CHG-1,core,root,apt-get upgrade ledger
    scheduled,CHG-1,core,root,logrotate
    scheduled,nightly-backup,core,root,pg_dump ledger
    """
  log = """
    21:50:00Z core console session=1 account=alice
    22:00:00Z core scheduled session=2 job=nightly-backup
    22:00:00Z core scheduled session=3 job=CHG-1
    22:00:00Z core scheduled session=4 job=at-17
    22:00:00Z gate scheduled session=2 job=nightly-backup
    22:01:00Z core action session=2 account=root command="pg_dump ledger"
    22:02:00Z gate action session=2 account=root command="pg_dump ledger"
    22:03:00Z core action session=4 account=root command="pg_dump ledger"
    22:04:00Z core action session=3 account=root command="apt-get upgrade ledger"
    22:05:00Z core action session=3 account=root command="logrotate"
    22:06:00Z core action session=1 account=root command="logrotate"
    """
  with_example(() => {
    write_file("windows.csv", one_change)
    (exit_code, actions) = run_with_scope(scope, log)
    expect exit_code == 1
    expect actions == [
      "scheduled nightly-backup@scope.csv:4",
      "outside_scope",
      "outside_scope",
      "outside_scope",
      "scheduled CHG-1@scope.csv:3",
      "outside_scope",
    ]
  })
}

test "another person's, time's or host's job allows nothing, and a row picks no author"
    with scenarios {
  changes = """
    {one_change}
    CHG-2,Bob Ruiz,core,2027-01-04T22:00:00Z,2027-01-04T23:00:00Z
    CHG-3,Alice Ng,core,2027-01-04T21:00:00Z,2027-01-04T22:00:00Z
    CHG-4,Alice Ng,gate,2027-01-04T22:00:00Z,2027-01-04T23:00:00Z
    """
  scope = """
    kind,job,host,account,command
    change,CHG-1,core,admin,one
    change,CHG-2,core,admin,two
    change,CHG-3,core,admin,three
    change,CHG-4,core,admin,four
    """
  log = """
    21:50:00Z core console session=1 account=alice
    21:55:00Z core console session=2 account=bob
    22:02:00Z core action session=1 account=admin command="two"
    22:03:00Z core action session=1 account=admin command="three"
    22:04:00Z core action session=1 account=admin command="four"
    22:10:00Z core terminal session=t
    22:11:00Z core attach session=1 terminal=t
    22:12:00Z core attach session=2 terminal=t
    22:13:00Z core action session=t account=admin command="one"
    22:14:00Z core detach session=2 terminal=t
    22:15:00Z core action session=t account=admin command="one"
    22:16:00Z core detach session=1 terminal=t
    22:17:00Z core action session=t account=admin command="one"
    """
  with_example(() => {
    write_file("windows.csv", changes)
    (exit_code, actions) = run_with_scope(scope, log)
    expect exit_code == 1
    expect actions == [
      "outside_scope",
      "outside_scope",
      "outside_scope",
      "several_candidates",
      "approved CHG-1@scope.csv:2",
      "unknown_author",
    ]
  })
}

test "an empty scope allows nothing" with scenarios {
  log = """
    21:50:00Z core console session=1 account=alice
    22:05:00Z core action session=1 account=admin command="apt-get upgrade ledger"
    22:10:00Z core scheduled session=2 job=nightly-backup
    22:11:00Z core action session=2 account=root command="pg_dump ledger"
    """
  with_example(() => {
    write_file("windows.csv", one_change)
    (exit_code, actions) = run_with_scope("", log)
    expect exit_code == 1
    expect actions == ["outside_scope", "outside_scope"]
  })
}

test "a scope that can't be used gives its place and no report" with scenarios {
  start = "kind,job,host,account,command\nchange,CHG-1,core,admin,apt-get upgrade ledger\n"
  with_example(() => {
    write_file("windows.csv", one_change)
    write_file("job.csv", "{start}change,CHG-7,core,admin,reboot\n")
    write_file("account.csv", "{start}scheduled,nightly-backup,core,alice,pg_dump ledger\n")
    write_file("short.csv", "kind,job,host,account\n")
    write_file("latin.csv", concat([start, [0xe9]]))
    for (file, problem) in [
      ("job.csv", "line 3: no window has the job CHG-7"),
      ("account.csv", "line 3: alice isn't a shared account"),
      ("short.csv", "the header has no column command"),
      ("latin.csv", "it isn't UTF-8 text"),
      ("gone.csv", "no such file or folder"),
    ] {
      expect run_command("--json {options} --scope {file} logs/actions.txt")
        == refused("{file}: {problem}")
    }
  })
}

test "a scope's command is trimmed, even in quotes, and a logged command never is" with scenarios {
  scope = """
    kind,job,host,account,command
    change,CHG-1,core,admin," ls "
    change,CHG-1,core,admin,id<words>
    """
  log = """
    21:50:00Z core console session=1 account=alice
    22:01:00Z core action session=1 account=admin command="ls"
    22:02:00Z core action session=1 account=admin command=" ls "
    22:03:00Z core action session=1 account=admin command=" ls"
    22:04:00Z core action session=1 account=admin command="ls "
    22:05:00Z core action session=1 account=admin command="id "
    """
  with_example(() => {
    write_file("windows.csv", one_change)
    (exit_code, actions) = run_with_scope(scope, log)
    expect exit_code == 1
    expect actions == [
      "approved CHG-1@scope.csv:2",
      "outside_scope",
      "outside_scope",
      "outside_scope",
      "approved CHG-1@scope.csv:3",
    ]
  })
}

// Alice and Bob have these addresses, and only Alice has a window.
fn with_addresses(alices: [Str], bobs: [Str], scene: fn()) {
  site_text = """
    \{
      "shared_accounts": ["admin", "root"],
      "hosts": \{ "gate": ["10.0.0.1"], "core": ["10.0.0.2", "2001:db8:1::2"] },
      "people": \{
        "Alice Ng": \{ "accounts": ["alice"], "addresses": [{alices.map(json.quote).join(", ")}] },
        "Bob Ruiz": \{ "accounts": ["bob"], "addresses": [{bobs.map(json.quote).join(", ")}] },
        "Cy Tran": \{ "keys": ["SHA256:cy"] }
      }
    }
    """
  with_example(() => {
    write_file("site.json", site_text)
    write_file("windows.csv", one_change)
    scene()
  })
}

test "a sign-in from a person's address is theirs, whatever its port and account" with scenarios {
  log = """
    22:01:00Z core login session=1 account=admin from=198.51.100.7:50100 to=10.0.0.2:22
    22:05:00Z core action session=1 account=admin command="apt-get upgrade ledger"
    22:06:00Z core end session=1
    22:10:00Z core login session=1 account=root from=198.51.100.7:50222 to=10.0.0.2:22
    22:11:00Z core action session=1 account=root command="systemctl restart ledger"
    """
  with_addresses(["198.51.100.7"], [], () => {
    result = run_on([log])
    expect result.exit_code == 0
      and verdicts(result) == ["approved: Alice Ng", "approved: Alice Ng"]

    report = run_on([log], flags: "").stdout
    expect report.contains(
      "#1 Alice Ng\n  core session 1: sign-in as admin from 198.51.100.7:50100\n"
    )
    expect report.contains(
      "#2 Alice Ng\n  core session 1: sign-in as root from 198.51.100.7:50222\n"
    )
  })
}

test "an address is followed through a gateway, and names nobody at another address or a console"
    with scenarios {
  log = """
    22:01:00Z gate login session=41 account=admin from=198.51.100.7:50100 to=10.0.0.1:22
    22:02:00Z gate connect session=41 from=10.0.0.1:40000 to=10.0.0.2:22
    22:02:01Z core login session=1 account=admin from=10.0.0.1:40000 to=10.0.0.2:22
    22:03:00Z core login session=2 account=admin from=198.51.100.8:50100 to=10.0.0.2:22
    22:04:00Z core login session=3 account=admin from=198.51.100.70:50100 to=10.0.0.2:22
    22:04:30Z core console session=4 account=admin
    22:05:00Z core action session=1 account=admin command="apt-get upgrade ledger"
    22:06:00Z core action session=2 account=admin command="ledger-admin set-limit 4417 50000"
    22:07:00Z core action session=3 account=admin command=id
    22:08:00Z core action session=4 account=admin command=uptime
    """
  with_addresses(["198.51.100.7"], ["198.51.100.8"], () => {
    result = run_on([log])
    expect result.exit_code == 1
    expect verdicts(result) == [
      "approved: Alice Ng",
      "outside_window: Bob Ruiz",
      "unknown_author:  (unknown_credential)",
      "unknown_author:  (unknown_credential)",
    ]
  })
}

test "an address doesn't push aside the owner of the account or the key" with scenarios {
  log = """
    22:01:00Z core login session=1 account=alice from=198.51.100.7:50100 to=10.0.0.2:22
    22:02:00Z core login session=2 account=bob from=198.51.100.7:50101 to=10.0.0.2:22
    22:03:00Z core login session=3 account=bob from=198.51.100.7:50102 to=10.0.0.2:22 key=SHA256:cy
    22:04:00Z core login session=4 account=alice from=203.0.113.9:50103 to=10.0.0.2:22
    22:05:00Z core action session=1 account=admin command=id
    22:06:00Z core action session=2 account=admin command=id
    22:07:00Z core action session=3 account=admin command=id
    22:08:00Z core action session=4 account=admin command=id
    """
  with_addresses(["198.51.100.7"], [], () => {
    result = run_on([log])
    expect result.exit_code == 1
    expect verdicts(result) == [
      "approved: Alice Ng",
      "several_candidates: Bob Ruiz, Alice Ng",
      "several_candidates: Bob Ruiz, Cy Tran, Alice Ng",
      "approved: Alice Ng",
    ]
  })
}

test "a person's address matches however it's written" with scenarios {
  log = """
    22:01:00Z core login session=1 account=admin from=[2001:db8::7]:50100 to=[2001:db8:1::2]:22
    22:02:00Z core login session=2 account=admin from=198.51.100.7:50101 to=10.0.0.2:22
    22:03:00Z core login session=3 account=admin from=[::ffff:198.51.100.17]:50102 to=10.0.0.2:22
    22:05:00Z core action session=1 account=admin command=id
    22:06:00Z core action session=2 account=admin command=id
    22:07:00Z core action session=3 account=admin command=id
    """
  alices = ["2001:DB8:0:0:0:0:0:7", "::ffff:198.51.100.7", "198.51.100.17", "198.51.100.17"]
  with_addresses(alices, [], () => {
    result = run_on([log])
    expect result.exit_code == 0
    expect verdicts(result) == ["approved: Alice Ng", "approved: Alice Ng", "approved: Alice Ng"]
  })
}

test "two people who are known by their addresses can share a terminal" with scenarios {
  log = """
    22:01:00Z core login session=1 account=admin from=198.51.100.7:50100 to=10.0.0.2:22
    22:02:00Z core terminal session=maint
    22:02:00Z core attach session=1 terminal=maint
    22:03:00Z core login session=2 account=admin from=198.51.100.8:50100 to=10.0.0.2:22
    22:05:00Z core action session=maint account=admin command="apt-get upgrade ledger"
    22:06:00Z core attach session=2 terminal=maint
    22:07:00Z core action session=maint account=admin command="vi /etc/ledger/limits.conf"
    """
  with_addresses(["198.51.100.7"], ["198.51.100.8"], () => {
    result = run_on([log])
    expect result.exit_code == 1
    expect verdicts(result) == ["approved: Alice Ng", "several_candidates: Alice Ng, Bob Ruiz"]
  })
}

test "a scope applies to a person who's known by their address" with scenarios {
  scope = "kind,job,host,account,command\nchange,CHG-1,core,admin,apt-get upgrade <word>\n"
  log = """
    22:01:00Z core login session=1 account=admin from=198.51.100.7:50100 to=10.0.0.2:22
    22:05:00Z core action session=1 account=admin command="apt-get upgrade ledger"
    22:06:00Z core action session=1 account=admin command="ledger-admin set-limit 4417 50000"
    """
  with_addresses(["198.51.100.7"], [], () => {
    (exit_code, actions) = run_with_scope(scope, log)
    expect exit_code == 1 and actions == ["approved CHG-1@scope.csv:2", "outside_scope"]
  })
}

test "an address that two people have gives no report" with scenarios {
  with_addresses(["198.51.100.7"], ["::ffff:198.51.100.7"], () => {
    expect run_on([alice_in_t])
      == refused("site.json: 198.51.100.7 belongs to both Alice Ng and Bob Ruiz")
  })
}

test "a range of addresses gives no report" with scenarios {
  with_addresses(["198.51.100.0/24"], [], () => {
    expect run_on([alice_in_t]) == refused(
      `site.json: "people.*.addresses[0], line 5": must be an IP address, such as 192.0.2.1`
    )
  })
}

test "a hop stays a hop, even if its server's address is listed as a person's" with scenarios {
  (host, route) = each(
    ("gate", "from=10.0.0.1:40000 to=10.0.0.2:22"),
    ("core", "from=127.0.0.1:40000 to=127.0.0.1:22"),
  )
  (start, expected) = each(
    ("scheduled session=1 job=backup", "scheduled: backup"),
    ("console session=1 account=bob", "outside_window: Bob Ruiz"),
    ("console session=1 account=admin", "unknown_author:  (unknown_credential)"),
  )
  log = """
    22:01:00Z {host} {start}
    22:02:00Z {host} connect session=1 {route}
    22:03:00Z core login session=2 account=admin {route}
    22:04:00Z core action session=2 account=admin command=wipe
    """
  with_addresses(["10.0.0.1", "127.0.0.1"], [], () => {
    expect verdicts(run_on([log])) == [expected]
  })
}

test "a server's address makes its person only a candidate if the connection wasn't logged"
    with scenarios {
  log = """
    22:01:00Z core login session=1 account=admin from=10.0.0.1:40000 to=10.0.0.2:22
    22:02:00Z core login session=2 account=bob from=10.0.0.1:40001 to=10.0.0.2:22
    22:03:00Z core action session=1 account=admin command=wipe
    22:04:00Z core action session=2 account=admin command=wipe
    """
  with_addresses(["10.0.0.1"], [], () => {
    expect verdicts(run_on([log])) == [
      "unknown_author: Alice Ng (no_connection)",
      "unknown_author: Bob Ruiz, Alice Ng (no_connection)",
    ]
  })
}

test "an address counts only as a sign-in's from" with scenarios {
  log = """
    22:01:00Z core login session=1 account=admin from=203.0.113.9:50100 to=10.0.0.2:22
    22:02:00Z core connect session=1 from=10.0.0.2:40000 to=198.51.100.7:22
    22:03:00Z core action session=1 account=admin command=wipe
    """
  with_addresses(["10.0.0.2", "198.51.100.7"], [], () => {
    expect verdicts(run_on([log])) == ["unknown_author:  (unknown_credential)"]
  })
}

const alice_reboots = """
  22:01:00Z core console session=a account=alice
  22:05:00Z core action session=a account=admin command=reboot
  """

test "an option that's given twice gives no report" with scenarios {
  (flags, repeated) = each(
    ("--scope strict.csv --scope loose.csv", "--scope"),
    ("--scope loose.csv --scope=loose.csv", "--scope"),
    ("--windows windows.csv", "--windows"),
    ("--site site.json", "--site"),
  )
  with_example(() => {
    write_file("strict.csv", "kind,job,host,account,command\nchange,CHG-1042,core,admin,df\n")
    write_file("loose.csv", "kind,job,host,account,command\nchange,CHG-1042,core,admin,<any>\n")
    result = run_on([alice_reboots], "--json {flags}")
    expect result.exit_code == 2 and result.stdout == ""
    expect result.stderr.contains("{repeated} was given twice")
  })
}

test "--json and a log may be repeated" with scenarios {
  with_example(() => {
    result = run_on([alice_reboots], "--json a --json")
    expect result.exit_code == 0 and verdicts(result) == ["approved: Alice Ng"]
  })
}

table Argument | option: Str  | file: Str {
  site         | "--site "    | "site.json"
  windows      | "--windows=" | "windows.csv"
  scope        | "--scope "   | "scope.csv"
  log          | ""           | "logs/actions.txt"
}

type Arguments = List<Argument> where it.size <= 3

// A run that doesn't notice a missing file can't have read it.
test "every file that the command line names is read, or the run is refused" (
  before: Arguments,
  lost: Argument,
  after: Arguments,
) with scenarios {
  needed = [Argument.site, :windows, :log].filter(one => not (before + [lost] + after).has(one))
  words = before.map(one => "{one.option}{one.file}")
    + ["{lost.option}missing"]
    + (after + needed).map(one => "{one.option}{one.file}")
  with_example(() => {
    write_file("scope.csv", example_scope)
    result = run_command(words.join(" "))
    expect result.exit_code == 2 and result.stdout == ""
  })
}

fn alice_runs(commands: [Str]) -> Text {
  actions =
    commands.map(command => "22:05:00Z core action session=a account=admin command={command}")
  "22:01:00Z core console session=a account=alice\n{actions.join("\n")}"
}

test "a command with half of a surrogate pair gives its place and no report" with scenarios {
  second = `22:05:00Z core action session=a account=admin command="rm caf\udce8"`
  with_example(() => {
    expect run_on([alice_runs([`"rm caf\udce9"`]), second])
      == refused("a:2: command= escapes half of a surrogate pair")
  })
}

test "a whole pair, U+FFFD, an escaped backslash and an unquoted value are all read"
    with scenarios {
  log = alice_runs([`"rm \ud83d\ude00"`, `"rm caf\\udce9"`, `"rm caf\ufffd"`, `caf\udce9`])
  with_example(() => {
    result = run_on([log])
    expect result.exit_code == 0
    expect result.stdout.lines().map(line => "{json.parse(line).at("command").text()}")
      == ["rm \u{1f600}", `rm caf\udce9`, "rm caf\u{fffd}", `caf\udce9`]
  })
}

const alices_terminal = """
  22:01:00Z core console session=a account=alice
  22:02:00Z core terminal session=t
  22:02:00Z core attach session=a terminal=t
  """

// For each attachment in the chain of a line of JSON, the records that it cites, and any gap.
fn attachments_in(line: Str) -> List<Text> {
  action = json.parse(line)
  steps = action.at("chain").items().filter(step => step.at("link").text().contains(" attached "))
  steps.map(step => {
    gap = if step.at("gap").opt_text() is some(name) { " ({name})" } else { "" }
    "{step.at("records").items().map(record => record.text()).join(" ")}{gap}"
  })
}

test "someone with a terminal open in two panes is still there when they close one" with scenarios {
  log = """
    {alices_terminal}
    22:03:00Z core console session=b account=bob
    22:03:00Z core terminal session=own
    22:03:00Z core attach session=b terminal=own
    22:04:00Z core attach session=own terminal=t
    22:05:00Z core attach session=own terminal=t
    22:06:00Z core detach session=own terminal=t
    22:09:00Z core action session=t account=admin command=reboot
    """
  with_example(() => {
    result = run_on([log])
    expect result.exit_code == 1 and verdicts(result) == ["several_candidates: Alice Ng, Bob Ruiz"]
    expect attachments_in(result.stdout) == ["a:3", "a:8", "a:6"]
  })
}

test "each attach makes an attachment of its own, and a detach ends the oldest" with scenarios {
  log = """
    {alices_terminal}
    22:03:00Z core console session=b account=bob
    22:04:00Z core attach session=b terminal=t
    22:05:00Z core attach session=b terminal=t
    22:06:00Z core action session=t account=admin command=df
    22:07:00Z core detach session=b terminal=t
    22:08:00Z core action session=t account=admin command=sync
    22:09:00Z core detach session=b terminal=t
    22:10:00Z core action session=t account=admin command=reboot
    """
  with_example(() => {
    result = run_on([log])
    both = "several_candidates: Alice Ng, Bob Ruiz"
    expect result.exit_code == 1 and verdicts(result) == [both, both, "approved: Alice Ng"]
    expect result.stdout.lines().map(line => attachments_in(line).join(", "))
      == ["a:3, a:5 a:8, a:6 a:10", "a:3, a:6 a:10", "a:3"]
  })
}

test "a job's late detach doesn't remove the next holder of its id" with scenarios {
  log = """
    {alices_terminal}
    22:03:00Z core scheduled session=7 job=check
    22:03:00Z core attach session=7 terminal=t
    22:05:00Z core end session=7
    22:05:00Z core console session=7 account=bob
    22:05:00Z core attach session=7 terminal=t
    22:05:00Z core detach session=7 terminal=t
    22:09:00Z core action session=t account=admin command=reboot
    """
  with_example(() => {
    result = run_on([log])
    expect result.exit_code == 1
    expect verdicts(result) == ["unknown_author: Alice Ng, Bob Ruiz (upstream_ended)"]
    expect attachments_in(result.stdout) == ["a:3", "a:8 (upstream_ended)"]
  })
}

test "a late detach from a terminal doesn't remove its client from the next with that id"
    with scenarios {
  log = """
    22:01:00Z core console session=a account=alice
    22:03:00Z core console session=b account=bob
    22:03:00Z core terminal session=t
    22:03:00Z core attach session=b terminal=t
    22:05:00Z core end session=t
    22:05:00Z core terminal session=t
    22:05:00Z core attach session=b terminal=t
    22:05:00Z core detach session=b terminal=t
    22:06:00Z core attach session=a terminal=t
    22:09:00Z core action session=t account=admin command=reboot
    """
  with_example(() => {
    result = run_on([log])
    expect result.exit_code == 1
    expect verdicts(result) == ["unknown_author: Bob Ruiz, Alice Ng (maybe_detached)"]
    expect attachments_in(result.stdout) == ["a:7 (maybe_detached)", "a:9"]
    expect run_on([log], flags: "").stdout
      .contains("Gap: a detach at the same time may have ended it")
  })
}

test "a stray line that reverses a rotated log neither drops a client nor keeps one"
    with scenarios {
  older = """
    {alices_terminal}
    22:03:00Z core console session=b account=bob
    22:03:00Z core attach session=b terminal=t
    22:04:00Z core terminal session=u
    22:05:00Z core detach session=b terminal=t
    22:05:00Z core attach session=a terminal=u
    """
  newer = """
    22:05:00Z core attach session=b terminal=t
    22:05:00Z core detach session=a terminal=u
    22:09:00Z core action session=t account=admin command=reboot
    22:10:00Z core action session=u account=admin command=sync
    21:00:00Z gate boot
    """
  with_example(() => {
    result = run_on([older, newer])
    expect result.exit_code == 1
    expect verdicts(result)
      == ["several_candidates: Alice Ng, Bob Ruiz", "unknown_author: Alice Ng (maybe_detached)"]
    expect result.stdout.lines().map(line => attachments_in(line).join(", "))
      == ["a:3, b:1", "a:8 (maybe_detached)"]
  })
}
