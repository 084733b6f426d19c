// admin-trace [--json] --site FILE --windows FILE [--scope FILE] LOG...
//
// Only this module touches files and streams. The others take bytes and return values.
import cli
import io
import system
import ./audit { Audit }
import ./evidence_terms { are_links_of, is_action_of, is_privileged }
import ./finding_promises
import ./findings
import ./json_report
import ./linking
import ./log_terms { are_equally_precise }
import ./logs
import ./record_promises
import ./records { Record }
import ./scopes { Scope }
import ./site { Site }
import ./text_report
import ./windows { Window }

// Shows who was behind each action under a shared account, and whether it was approved. Exits with
// 1 if any action needs attention, and with 2 if an input can't be used.
data Options {
  site: cli.File,        // the hosts, people and shared accounts, as JSON
  windows: cli.File,     // the approved maintenance windows, as CSV
  scope: cli.File?,      // what each job may run, as CSV
  json: RepeatableFlag,  // print a line of JSON for each action, in place of the report
  logs: LogFiles,        // the logs, in any order
}

// Options that are given twice are refused, unless they're lists. Repeating a flag does no harm.
type RepeatableFlag = List<Bool>

type LogFiles = List<cli.File> where it.size > 0

Options is cli.Cli { logs as "LOG" }

data BadInput { message: Text }

fn read_text(file: cli.File) -> Text {
  io.read_text(file.path()) catch e { fail BadInput { message: "{e.unquoted()}" } }
}

fn read_scope(file: cli.File, known: Site, approved: [Window]) -> Scope {
  text = read_text(file)
  scopes.parse(file.text(), text, known, approved) catch e {
    fail BadInput { message: "{file.text()}: {e.reason}" }
  }
}

fn read_history(files: [cli.File], known: Site) -> List<Record> {
  // Every file is read, and all that was parsed from it is merged.
  claim if succeeds {
    every file in files {
      any logs.parse(name, _, _) returned log {
        name == file.text()
          and any logs.merge(given) returned merged { given.has(log) and merged == result }
      }
    }
  }

  // Logs of mixed precision are never accepted, even if the odd record is only a repeat.
  claim if succeeds {
    every logs.parse returned one {
      every logs.parse returned other { are_equally_precise(one, other) }
    }
  }

  var parsed = List<List<Record>>(), names = Set<Text>()
  for file in files {
    invariant every name in names {
      any logs.parse(file: given) returned log { given == name and parsed.has(log) }
    }

    invariant every logs.parse returned log { parsed.has(log) }

    if names.has(file.text()) { continue }
    names.add(file.text())

    contents = io.reader(file.path()).read_all() catch e {
      fail BadInput { message: "{e.unquoted()}" }
    }

    log = logs.parse(file.text(), contents, known) catch e {
      fail BadInput { message: "{e.source}: {e.reason}" }
    }

    parsed.push(log)
  }

  logs.check_precision(parsed) catch e { fail BadInput { message: "{e.source}: {e.reason}" } }
  logs.merge(parsed)
}

spec fn is_audit_of(history: [Record], known: Site, audit: Audit) -> Bool {
  privileged = history.filter(record => is_privileged(known, record))
  are_links_of(history, known, audit.links)
    and audit.findings.size == privileged.size
    and every position, finding in audit.findings {
      is_action_of(audit.links, privileged[position], finding.action)
    }
}

fn run_audit(options: Options) -> Audit {
  // The findings are those of the history, the site and the windows that were read.
  claim if succeeds {
    any site.parse returned known {
      any read_history returned history { is_audit_of(history, known, result) }
    }
  }

  claim if succeeds {
    any windows.parse returned approved {
      every finding in result.findings {
        finding == findings.judge(result.links, finding.action, approved, result.scope)
      }
    }
  }

  // A scope that's given is never ignored.
  claim if succeeds { (result.scope is none) == (options.scope is none) }
  claim if succeeds and result.scope is some(scope) {
    any scopes.parse returned parsed { identical(parsed, scope) }
  }

  site_text = read_text(options.site)
  known = site.parse(site_text) catch e {
    fail BadInput { message: "{options.site.text()}: {e.reason}" }
  }

  windows_text = read_text(options.windows)
  approved = windows.parse(windows_text, known) catch e {
    fail BadInput { message: "{options.windows.text()}: {e.reason}" }
  }

  scope = options.scope.map(file => read_scope(file, known, approved))
  evidence = linking.link(read_history(options.logs, known), known)
  Audit.of(evidence, approved, scope)
}

fn print_report(audit: Audit, as_json: Bool) {
  claim if succeeds and as_json {
    io.printed() == audit.findings.flat_map(finding => "{json_report.line(audit, finding)}\n".bytes)
  }

  io.with_stdout(add => {
    if not as_json { return add(text_report.render(audit)) }
    for finding in audit.findings { add("{json_report.line(audit, finding)}\n") }
  })
}

fn main() -> u8 {
  claim if cli.read<Options> returned _ { run_audit.calls.size == 1 }
  claim if run_audit failed _ { result == 2 and print_report never called }
  claim before print_report(printed, _) {
    any run_audit returned audit { identical(printed, audit) }
  }

  claim every run_audit returned audit {
    result == if not print_report returned _ { 3 } else if audit.is_all_clear() { 0 } else { 1 }
  }

  // A second --scope would otherwise replace the first.
  options = cli.read<Options>("admin-trace", reject_repeats: true) catch e { return cli.report(e) }
  audit = run_audit(options) catch e {
    return io.report(2, "admin-trace: {system.unquoted_line(e.message)}")
  }

  print_report(audit, as_json: not options.json.is_empty()) catch e {
    return io.report(3, "admin-trace: the report is incomplete: {e}")
  }

  if audit.needs_attention() { 1 } else { 0 }
}
