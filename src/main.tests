// These tests run the real main on a simulated machine, which holds the files in example/.
import json
import server/scenarios { CommandResult, run_command, start_command, write_file }

const example_logs = embed "../example/logs/"
const example_site: [u8] = embed "../example/site.json"
const example_windows: [u8] = embed "../example/windows.csv"
const example_report: [u8] = embed "../example/report.txt"

const options = "--site site.json --windows windows.csv"

fn with_example(scene: fn()) {
  scenarios.run(main, autostart: false, () => {
    write_file("site.json", example_site)
    write_file("windows.csv", example_windows)
    for (name, contents) in example_logs { write_file("logs/{name}", contents) }
    scene()
  })
}

fn log_names() -> List<Text> { example_logs.map(((name, _)) => "logs/{name}") }

fn refused(message: Str) -> CommandResult {
  CommandResult { exit_code: 2, stderr: "admin-trace: {message}\n" }
}

test "the example gives its report, in any order of its logs, and with each given twice"
    with scenarios {
  names = log_names()
  given = each(names, names.reversed(), names.flat_map(name => [name, name]))
  with_example(() => {
    expect run_command("{options} {given.join(" ")}")
      == CommandResult { exit_code: 1, stdout: example_report.utf8_lossy() }
  })
}

test "--json gives a line for each action, in order of time" with scenarios {
  with_example(() => {
    result = run_command("--json {options} {log_names().join(" ")}")
    expect result.exit_code == 1
    expect result.stdout.lines().map(line => "{json.parse(line).at("verdict").text()}") == [
      "approved", "several_candidates", "approved", "unknown_author", "scheduled", "outside_window",
    ]
  })
}

test "it exits with 0 when all work is approved" with scenarios {
  with_example(() => {
    write_file("one", "2027-01-04T22:05:00Z core action session=8 account=admin command=ls\n")
    result = run_command("{options} logs/signins.txt logs/connections.txt logs/switches.txt one")
    expect result.exit_code == 0 and result.stdout.contains("By Alice Ng (#1)")
  })
}

test "an input that can't be used gives its place and no report" with scenarios {
  with_example(() => {
    write_file("bad", "\n2027-01-04T22:05:00Z mail boot\n")
    write_file(
      "bad.csv",
      "job,person,host,start,end\nJ,Eve,core,2027-01-04T22:00:00Z,2027-01-04T23:00:00Z",
    )
    write_file("bad.json", `{"shared_accounts": [], "hosts": {}, "people": {}}`)
    expect run_command("{options} missing") == refused("missing: no such file or folder")
    expect run_command("{options} logs/actions.txt bad")
      == refused("bad:2: the site file has no host mail")
    expect run_command("--site site.json --windows bad.csv bad")
      == refused("bad.csv: line 2: the site file has no person Eve")
    expect run_command("--site bad.json --windows windows.csv bad")
      == refused("bad.json: shared_accounts is empty")
    expect run_command("--site gone --windows windows.csv bad")
      == refused("gone: no such file or folder")
    expect run_command(options).exit_code == 2
  })
}

test "a reader that goes away ends the tool with 141" with scenarios {
  with_example(() => {
    process = start_command("{options} logs/actions.txt")
    process.close_output()
    expect process.wait_for_exit(1m) == 141
  })
}
