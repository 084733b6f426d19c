// What the tests in this folder and in main.tests share. They run the real main on a simulated
// machine, which holds the files in example/.
import json
import server/scenarios { CommandResult, run_command, write_file }
import ../main

pub const example_logs = embed "../../example/logs/"
const example_site: [u8] = embed "../../example/site.json"
const example_windows: [u8] = embed "../../example/windows.csv"

pub const options = "--site site.json --windows windows.csv"

pub fn with_example(scene: fn()) {
  scenarios.run(main.main, autostart: false, () => {
    write_file("site.json", example_site)
    write_file("windows.csv", example_windows)
    for (name, contents) in example_logs { write_file("logs/{name}", contents) }
    scene()
  })
}

pub const one_change = """
  job,person,host,start,end
  CHG-1,Alice Ng,core,2027-01-04T22:00:00Z,2027-01-04T23:00:00Z
  """

const gate_and_core = `{"gate": ["10.0.0.1"], "core": ["10.0.0.2", "2001:db8:1::2"]}`

// How a test's site differs from the usual: its hosts, as JSON, and Alice's and Bob's addresses.
pub data TestSite { hosts: Text = gate_and_core, alices: List<Text> = [], bobs: List<Text> = [] }

// Only Alice has a window there.
pub fn with_site(site: TestSite, scene: fn()) {
  (alices, bobs) = (json.encode(site.alices), json.encode(site.bobs))
  site_text = """
    \{
      "shared_accounts": ["admin", "root"],
      "hosts": {site.hosts},
      "people": \{
        "Alice Ng": \{ "accounts": ["alice"], "addresses": {alices} },
        "Bob Ruiz": \{ "accounts": ["bob"], "addresses": {bobs} },
        "Cy Tran": \{ "keys": ["SHA256:cy"] }
      }
    }
    """
  with_example(() => {
    write_file("site.json", site_text)
    write_file("windows.csv", one_change)
    scene()
  })
}

// Runs the command on logs named a, b and so on, whose times leave out the date.
pub fn run_on(logs: [Str], flags: Str = "--json") -> CommandResult {
  names = ["a", "b", "c"][..logs.size]
  for index, log in logs {
    lines =
      log.lines().map(line => if line.starts_with("#") { "{line}" } else { "2027-01-04T{line}" })
    write_file("{names[index]}", lines.join("\n"))
  }

  run_command("{flags} {options} {names.join(" ")}")
}

pub fn refused(message: Str) -> CommandResult {
  CommandResult { exit_code: 2, stderr: "admin-trace: {message}\n" }
}

// Each action's verdict and candidates, and then its gap if it has one.
pub fn verdicts(result: CommandResult) -> List<Text> {
  result.stdout.lines().map(line => {
    action = json.parse(line)
    names = action.at("candidate_people").items().list()
      + action.at("candidate_scheduled_jobs").items().list()
    gap = if action.at("gap").opt_text() is some(name) { " ({name})" } else { "" }
    "{action.at("verdict").text()}: {names.map(name => "{name.text()}").join(", ")}{gap}"
  })
}

// Alice, in her session a, is attached to the terminal t.
pub const alices_terminal = """
  22:01:00Z core console session=a account=alice
  22:02:00Z core terminal session=t
  22:02:00Z core attach session=a terminal=t
  """
