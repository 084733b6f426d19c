// The approved maintenance windows.
import csv
import ./csv_files
import ./site { Site }

// `person` may work on `host` from `start` until just before `end`, for the approved job `job`.
pub data Window { job: Text, person: Text, host: Text, start: Moment, end: Moment }

Window is csv.Csv

pub fn Window.is_open(self, host: Str, at: Moment) -> Bool { @start <= at < @end and @host == host }

// A misspelled name is refused, or it would show approved work as unapproved.
pub fn parse(text: Str, known: Site) -> List<Window> {
  var approved = List<Window>()
  csv_files.each_row<Window>(text, (window, line) => {
    if problem_with(window, known) is some(problem) { fail csv_files.bad_row(line, problem) }
    approved.push(window)
  })

  approved
}

fn problem_with(window: Window, known: Site) -> Text? {
  if window.job.is_empty() { return "the job is blank" }
  if not known.has_person(window.person) { return "the site file has no person {window.person}" }
  if not known.has_host(window.host) { return "the site file has no host {window.host}" }
  if window.end <= window.start { return "the window doesn't end after it starts" }
  none
}
