// Tests the example, the command line and the exit codes. The command's other tests are in
// command/, by subject.
import json
import server/scenarios { CommandResult, run_command, start_command, write_file }
import ./command/setup { example_logs, options, refused, run_on, verdicts, with_example }

const example_report: [u8] = embed "../example/report.txt"
const example_scope: [u8] = embed "../example/scope.csv"
const example_scoped_report: [u8] = embed "../example/scoped-report.txt"

fn log_names() -> List<Text> { example_logs.map(((name, _)) => "logs/{name}") }

fn alice_runs(commands: [Str]) -> Text {
  actions =
    commands.map(command => "22:05:00Z core action session=a account=admin command={command}")
  "22:01:00Z core console session=a account=alice\n{actions.join("\n")}"
}

test "the example gives its report, in any order of its logs, and with each given twice"
    with scenarios {
  names = log_names()
  given = each(names, names.reversed(), names.flat_map(name => [name, name]))
  with_example(() => {
    expect run_command("{options} {given.join(" ")}")
      == CommandResult { exit_code: 1, stdout: example_report.utf8_lossy() }
  })
}

test "the example gives its other report with its scope" with scenarios {
  with_example(() => {
    write_file("scope.csv", example_scope)
    expect run_command("{options} --scope scope.csv {log_names().join(" ")}")
      == CommandResult { exit_code: 1, stdout: example_scoped_report.utf8_lossy() }
  })
}

test "--json gives a line for each action, in order of time" with scenarios {
  with_example(() => {
    result = run_command("--json {options} {log_names().join(" ")}")
    expect result.exit_code == 1
    expect result.stdout.lines().map(line => "{json.parse(line).at("verdict").text()}") == [
      "approved", "several_candidates", "approved", "unknown_author", "scheduled", "outside_window",
    ]
  })
}

test "it exits with 0 when all work is approved" with scenarios {
  with_example(() => {
    write_file("one", "2027-01-04T22:05:00Z core action session=8 account=admin command=ls\n")
    result = run_command("{options} logs/signins.txt logs/connections.txt logs/switches.txt one")
    expect result.exit_code == 0 and result.stdout.contains("By Alice Ng (#1)")
  })
}

test "an input that can't be used gives its place and no report" with scenarios {
  with_example(() => {
    write_file("bad", "\n2027-01-04T22:05:00Z mail boot\n")
    write_file(
      "bad.csv",
      "job,person,host,start,end\nJ,Eve,core,2027-01-04T22:00:00Z,2027-01-04T23:00:00Z",
    )
    write_file("bad.json", `{"shared_accounts": [], "hosts": {}, "people": {}}`)
    expect run_command("{options} missing") == refused("missing: no such file or folder")
    expect run_command("{options} logs/actions.txt bad")
      == refused("bad:2: the site file has no host mail")
    expect run_command("--site site.json --windows bad.csv bad")
      == refused("bad.csv: line 2: the site file has no person Eve")
    expect run_command("--site bad.json --windows windows.csv bad")
      == refused("bad.json: shared_accounts is empty")
    expect run_command("--site gone --windows windows.csv bad")
      == refused("gone: no such file or folder")
    expect run_command(options).exit_code == 2
  })
}

test "a reader that goes away ends the tool with 141" with scenarios {
  with_example(() => {
    process = start_command("{options} logs/actions.txt")
    process.close_output()
    expect process.wait_for_exit(1m) == 141
  })
}

test "an option that's given twice gives no report" with scenarios {
  (flags, repeated) = each(
    ("--scope strict.csv --scope loose.csv", "--scope"),
    ("--scope loose.csv --scope=loose.csv", "--scope"),
    ("--windows windows.csv", "--windows"),
    ("--site site.json", "--site"),
  )
  with_example(() => {
    write_file("strict.csv", "kind,job,host,account,command\nchange,CHG-1042,core,admin,df\n")
    write_file("loose.csv", "kind,job,host,account,command\nchange,CHG-1042,core,admin,<any>\n")
    result = run_on([alice_runs(["reboot"])], "--json {flags}")
    expect result.exit_code == 2 and result.stdout == ""
    expect result.stderr.contains("{repeated} was given twice")
  })
}

test "--json and a log may be repeated" with scenarios {
  with_example(() => {
    result = run_on([alice_runs(["reboot"])], "--json a --json")
    expect result.exit_code == 0 and verdicts(result) == ["approved: Alice Ng"]
  })
}

table Argument | option: Str  | file: Str {
  site         | "--site "    | "site.json"
  windows      | "--windows=" | "windows.csv"
  scope        | "--scope "   | "scope.csv"
  log          | ""           | "logs/actions.txt"
}

type Arguments = List<Argument> where it.size <= 3

// A run that doesn't notice a missing file can't have read it.
test "every file that the command line names is read, or the run is refused" (
  before: Arguments,
  lost: Argument,
  after: Arguments,
) with scenarios {
  needed = [Argument.site, :windows, :log].filter(one => not (before + [lost] + after).has(one))
  words = before.map(one => "{one.option}{one.file}")
    + ["{lost.option}missing"]
    + (after + needed).map(one => "{one.option}{one.file}")
  with_example(() => {
    write_file("scope.csv", example_scope)
    result = run_command(words.join(" "))
    expect result.exit_code == 2 and result.stdout == ""
  })
}

test "a command with half of a surrogate pair gives its place and no report" with scenarios {
  second = `22:05:00Z core action session=a account=admin command="rm caf\udce8"`
  with_example(() => {
    expect run_on([alice_runs([`"rm caf\udce9"`]), second])
      == refused("a:2: command= escapes half of a surrogate pair")
  })
}

test "a whole pair, U+FFFD, an escaped backslash and an unquoted value are all read"
    with scenarios {
  log = alice_runs([`"rm \ud83d\ude00"`, `"rm caf\\udce9"`, `"rm caf\ufffd"`, `caf\udce9`])
  with_example(() => {
    result = run_on([log])
    expect result.exit_code == 0
    expect result.stdout.lines().map(line => "{json.parse(line).at("command").text()}")
      == ["rm \u{1f600}", `rm caf\udce9`, "rm caf\u{fffd}", `caf\udce9`]
  })
}
