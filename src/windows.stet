// The approved maintenance windows.
import csv
import ./site { Site }

// `person` may work on `host` from `start` until just before `end`, for the approved job `job`.
pub data Window { job: Text, person: Text, host: Text, start: Moment, end: Moment }

Window is csv.Csv

pub data BadWindows { reason: Text }

pub fn Window.is_open(self, host: Str, at: Moment) -> Bool { @start <= at < @end and @host == host }

// A misspelled name is refused, or it would show approved work as unapproved.
pub fn parse(text: Str, known: Site) -> List<Window> {
  var approved = List<Window>()
  {
    var rows = csv.named_reader(text, ',')
    check_header(rows.names)
    while rows.next() {
      window = rows.decode<Window>(csv.RecordOptions { trim_cells: true })
      if problem_with(window, known) is some(problem) {
        fail BadWindows { reason: "line {rows.line}: {problem}" }
      }

      approved.push(window)
    }
  } catch e {
    match e {
      csv.ParseError(error) => fail BadWindows { reason: "{error}" }
      csv.RecordError(error) => fail BadWindows { reason: "{error}" }
      BadWindows(error) => fail error
    }
  }

  approved
}

// Rows would show a wrong header too, but a lone window with no header leaves none. An empty file
// has no names, and approves nothing.
fn check_header(names: [Text]) {
  for column in csv.column_names<Window>() {
    if not names.is_empty() and not names.any(name => name.trim() == column) {
      fail BadWindows { reason: "the header has no column {column}" }
    }
  }
}

fn problem_with(window: Window, known: Site) -> Text? {
  if window.job.is_empty() { return "the job is blank" }
  if not known.has_person(window.person) { return "the site file has no person {window.person}" }
  if not known.has_host(window.host) { return "the site file has no host {window.host}" }
  if window.end <= window.start { return "the window doesn't end after it starts" }
  none
}
