import ./sample { minute, sample_site }

const sample_csv = """
  kind,job,host,account,command
  change,CHG-1,db,admin,ls
  """

fn scope_of(text: Str) -> Scope {
  window = Window { job: "CHG-1", person: "Ann", host: "db", start: minute(0), end: minute(9) }
  parse("scope.csv", text, sample_site(), [window])
}

fn described(scope: Scope) -> List<Text> {
  scope.rows.map(row => {
    "{row.source} {row.job.kind.name} {row.job.name} {row.account}@{row.host} [{row.command}]"
  })
}

fn refusal(old_text: Str, new_text: Str) -> Text {
  _ = scope_of(sample_csv.replace(old_text, new_text)) catch e { return e.reason }
  "accepted"
}

test "a scope is read as the windows are, and each row has the line where it begins" {
  lines = [
    "\u{feff}job, note ,command, account,host,kind",
    `CHG-1,"two`,
    `lines"," echo ""a,  b"" ", admin ,app, change`,
    "",
    "backup,,pg_dump,root,db,scheduled",
  ]

  expect described(scope_of(lines.join(each("\n", "\r\n")))) == [
    `scope.csv:2 change CHG-1 admin@app [echo "a,  b"]`,
    "scope.csv:5 scheduled backup root@db [pg_dump]",
  ]
}

test "an empty file has no rows" {
  expect scope_of(each("", "\n", "kind,job,host,account,command")).rows.is_empty()
}

test "a row that can't be right is refused" {
  expect refusal("change", "Change") == "line 2: the kind is Change, and not change or scheduled"
  expect refusal("db", "db2") == "line 2: the site file has no host db2"
  expect refusal("admin", "ann") == "line 2: ann isn't a shared account"
  expect refusal("CHG-1", "CHG-7") == "line 2: no window has the job CHG-7"
  expect refusal("change,CHG-1", "scheduled,CHG-7") == "accepted"
  expect refusal("ls", `"ls`) == "a quote isn't closed, on line 2"
  expect refusal("ls", each("ls a,b", "ls\"")).contains(", on line 2")
}

test "a blank cell is refused" {
  (column, cell) = each(
    ("kind", "change"),
    ("job", "CHG-1"),
    ("host", "db"),
    ("account", "admin"),
    ("command", "ls"),
  )
  expect refusal(cell, each("", " \t", "\"\"", "\"\n\"")) == "line 2: the {column} is blank"
}

test "a header that lacks any column is refused, with or without rows" {
  column = each("kind", "job", "host", "account", "command")
  lines = sample_csv.replace(column, "other").lines()
  expect scope_of(lines[..each(1, 2)].join("\n")) fails csv_files.BadCsv {
    reason: "the header has no column {column}",
  }
}
