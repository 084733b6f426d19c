import ./sample { minute, sample_site }

const sample_csv = """
  job,person,host,start,end,approved by
  CHG-1, Ann ,db,2027-01-04T17:10:00-05:00,2027-01-04T22:20:00Z,"Lee, J."
  """

fn refusal(old_text: Str, new_text: Str) -> Text {
  _ = parse(sample_csv.replace(old_text, new_text), sample_site()) catch e { return e.reason }
  "accepted"
}

test "windows are read by their columns' names, and other columns are ignored" {
  expect parse(sample_csv, sample_site())
    == [Window { job: "CHG-1", person: "Ann", host: "db", start: minute(10), end: minute(20) }]
  expect parse(each("job, person, host, start, end\n", ""), sample_site()).is_empty()
}

test "a window that can't be right is refused" {
  expect refusal("CHG-1", "") == "line 2: the job is blank"
  expect refusal("Ann", "Anne") == "line 2: the site file has no person Anne"
  expect refusal("db", "db2") == "line 2: the site file has no host db2"
  expect refusal("22:20", "22:10") == "line 2: the window doesn't end after it starts"
  expect refusal("00Z", "00")
    == "end: must be a date and time, such as 2026-01-02T03:04:05Z, on line 2"
  expect refusal("person", "who") == "the header has no column person"
  expect refusal(`J."`, "J.") == "a quote isn't closed, on line 2"
}

test "a window isn't taken for the header" {
  expect refusal("job,person,host,start,end,approved by\n", "") == "the header has no column job"
}

test "a header that lacks any column is refused, with or without rows" {
  column = each("job", "person", "host", "start", "end")
  lines = sample_csv.replace(column, "other").lines()
  expect parse(lines[..each(1, 2)].join("\n"), sample_site()) fails csv_files.BadCsv { .. }
}
