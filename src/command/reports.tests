// Whole reports, compared exactly. Each folder in cases/ has a case's inputs and its report.
import server/scenarios { CommandResult, read_file, run_command, write_file }
import ./setup { options, with_example }

const case_files = embed "cases/"

// Every case has an action that needs attention.
fn expect_report(folder: Str, arguments: Str) {
  with_example(() => {
    for (path, contents) in case_files {
      name = path.trim_prefix("{folder}/")
      if not name.has('/') { write_file("{name}", contents) }
    }

    report = read_file(if arguments.contains("--json") { "report.jsonl" } else { "report.txt" })
      else panic("each case has a report")
    expect run_command("{options} {arguments}") == CommandResult { exit_code: 1, stdout: report }
  })
}

test "the text report follows each use of a port back to its own connection" with scenarios {
  expect_report("reused-port", "all.log")
}

test "the text report says what each job's rows allowed" with scenarios {
  expect_report("scope", "--scope scope.csv core.log")
}

test "an attachment that's in doubt is ended last" with scenarios {
  expect_report("attachment-in-doubt", "--json core.log")
}

test "a detach may be from the terminal that had the id before, if its start wasn't logged"
    with scenarios {
  expect_report("unseen-terminal", "--json core.log")
}

test "a client that turns out to be a terminal needs a detach for each attach" with scenarios {
  expect_report("untraced-client", "--json core.log")
}

test "someone unknown holds an id that's used or ended with no start" with scenarios {
  expect_report("unknown-holders", "--json core.log")
}

test "identical attaches in two files count once" with scenarios {
  expect_report("overlapping-files", "--json newer.log older.log")
}

test "a detach with no attach leaves a gap only in the work before it" with scenarios {
  expect_report("detach-without-attach", "--json core.log")
}
