// What each job was approved to run.
import csv
import ./csv_files
import ./records { Source }
import ./site { Site }
import ./windows { Window }

// In the order that a report shows them.
pub type JobKind = change | scheduled

// A change and a scheduled job are different jobs, even under one name.
pub data Job { kind: JobKind, name: Text }

// `job` may run what `command` matches, on `host` and under `account`.
pub data Row { job: Job, host: Text, account: Text, command: Text, source: Source }

pub type Scope { pub readonly rows: List<Row> }

pub fn Scope.of(take rows: List<Row>) -> Scope { Scope { rows } }

data Cells { kind: Text, job: Text, host: Text, account: Text, command: Text }

Cells is csv.Csv

pub fn parse(file: Str, text: Str, known: Site, approved: [Window]) -> Scope {
  changes = Set.of(approved.map(window => window.job[..]))
  var rows = List<Row>()
  csv_files.each_row<Cells>(text, (cells, line) => {
    if blank_column(cells) is some(column) { fail csv_files.bad_row(line, "the {column} is blank") }

    kind = JobKind.from_name(cells.kind)
      else fail csv_files.bad_row(line, "the kind is {cells.kind}, and not change or scheduled")
    row = Row {
      job: Job { kind, name: cells.job },
      host: cells.host,
      account: cells.account,
      command: cells.command,
      source: Source { file, line },
    }

    if problem_with(row, known, changes) is some(problem) { fail csv_files.bad_row(line, problem) }
    rows.push(row)
  })

  Scope.of(rows)
}

fn blank_column(cells: Cells) -> Text? {
  if cells.kind.is_blank() { return "kind" }
  if cells.job.is_blank() { return "job" }
  if cells.host.is_blank() { return "host" }
  if cells.account.is_blank() { return "account" }
  if cells.command.is_blank() { return "command" }
  none
}

fn problem_with(row: Row, known: Site, changes: Set<Str>) -> Text? {
  if not known.has_host(row.host) { return "the site file has no host {row.host}" }
  if not known.shared_accounts.has(row.account) { return "{row.account} isn't a shared account" }
  if row.job.kind == :change and not changes.has(row.job.name) {
    return "no window has the job {row.job.name}"
  }

  none
}
