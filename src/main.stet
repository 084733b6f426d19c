// admin-trace [--json] --site FILE --windows FILE LOG...
//
// Only this module touches files and streams. The others take bytes and return values.
import cli
import io
import system
import ./audit { Audit }
import ./json_report
import ./linking
import ./logs
import ./promises
import ./record_promises
import ./records { Record }
import ./site { Site }
import ./text_report
import ./windows

// Shows who was behind each action under a shared account, and whether it was approved. Exits with
// 1 if any action needs attention, and with 2 if an input can't be used.
data Options {
  site: cli.File,     // the hosts, people and shared accounts, as JSON
  windows: cli.File,  // the approved maintenance windows, as CSV
  json: Bool,         // print a line of JSON for each action, in place of the report
  logs: LogFiles,     // the logs, oldest first
}

type LogFiles = List<cli.File> where it.size > 0

Options is cli.Cli { logs as "LOG" }

data BadInput { message: Text }

fn read_text(file: cli.File) -> Text {
  io.read_text(file.path()) catch e { fail BadInput { message: "{e.unquoted()}" } }
}

fn read_history(files: [cli.File], known: Site) -> List<Record> {
  var parsed = List<List<Record>>(), names = Set<Text>()
  for file in files {
    if names.has(file.text()) { continue }
    names.add(file.text())

    contents = io.reader(file.path()).read_all() catch e {
      fail BadInput { message: "{e.unquoted()}" }
    }

    log = logs.parse(file.text(), contents, known) catch e {
      fail BadInput { message: "{e.source}: {e.reason}" }
    }

    parsed.push(log)
  }

  logs.merge(parsed)
}

fn run_audit(options: Options) -> Audit {
  site_text = read_text(options.site)
  known = site.parse(site_text) catch e {
    fail BadInput { message: "{options.site.text()}: {e.reason}" }
  }

  windows_text = read_text(options.windows)
  approved = windows.parse(windows_text, known) catch e {
    fail BadInput { message: "{options.windows.text()}: {e.reason}" }
  }

  evidence = linking.link(read_history(options.logs, known), known)
  Audit.of(evidence, approved)
}

fn print_report(audit: Audit, as_json: Bool) {
  io.with_stdout(add => {
    if not as_json { return add(text_report.render(audit)) }
    for finding in audit.findings { add("{json_report.line(audit, finding)}\n") }
  })
}

fn main() -> u8 {
  options = cli.read<Options>("admin-trace") catch e { return cli.report(e) }
  audit = run_audit(options) catch e {
    return io.report(2, "admin-trace: {system.unquoted_line(e.message)}")
  }

  print_report(audit, options.json) catch e {
    return io.report(3, "admin-trace: the report is incomplete: {e}")
  }

  if audit.needs_attention() { 1 } else { 0 }
}
