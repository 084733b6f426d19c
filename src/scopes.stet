// What each job was approved to run.
import csv
import ./csv_files
import ./finding_terms { describes }
import ./links { Action }
import ./patterns
import ./records { Source }
import ./site { Site }
import ./windows { Window }

// In the order that a report shows them.
pub type JobKind = change | scheduled

// A change and a scheduled job are different jobs, even under one name.
pub data Job { kind: JobKind, name: Text }

pub fn Job.of(window: Window) -> Job { Job { kind: :change, name: window.job } }

// `job` may run what `command` matches, on `host` and under `account`.
pub data Row { job: Job, host: Text, account: Text, command: Text, source: Source }

// `by_job` has the positions of each job's rows, so that an action needn't be compared with them
// all.
pub type Scope { pub readonly rows: List<Row>, by_job: Map<Job, List<Size>> }
  claim is_index_of(@rows, @by_job)

spec fn is_index_of(rows: [Row], by_job: Map<Job, List<Size>>) -> Bool {
  (every job, positions in by_job {
    every position in positions { position < rows.size and rows[position].job == job }
  })
    and every position, row in rows {
      by_job.get(row.job) is some(positions) and positions.has(position)
    }
}

pub fn Scope.of(take rows: List<Row>) -> Scope {
  claim result.rows == old rows

  var by_job = Map<Job, List<Size>>()
  for position, row in rows { by_job.get_or_insert(row.job, []).push(position) }
  Scope { rows, by_job }
}

// The positions of those jobs' rows that allow the action, in the file's order.
pub fn Scope.rows_allowing(self, action: Action, jobs: [Job]) -> List<Size> {
  claim every position in result { position < @rows.size }
  claim every position, row in @rows {
    result.has(position) == (jobs.has(row.job) and describes(row, action))
  }

  var allowing = List<Size>()
  for done, job in jobs {
    invariant every position in allowing { position < @rows.size }
    invariant every position, row in @rows {
      allowing.has(position) == (jobs[..done].has(row.job) and describes(row, action))
    }

    positions = @by_job.get(job) else continue
    spec earlier = allowing
    for tried, position in positions {
      invariant every found, row in @rows {
        allowing.has(found)
          == (earlier.has(found) or (positions[..tried].has(found) and describes(row, action)))
      }

      if @rows[position].allows(action) { allowing.push(position) }
    }
  }

  allowing.sort()
  allowing
}

fn Row.allows(self, action: Action) -> Bool {
  claim result == describes(self, action)

  @host == action.host and @account == action.account and patterns.matches(@command, action.command)
}

data Cells { kind: Text, job: Text, host: Text, account: Text, command: Text }

Cells is csv.Csv

pub fn parse(file: Str, text: Str, known: Site, approved: [Window]) -> Scope {
  changes = Set.of(approved.map(window => window.job[..]))
  var rows = List<Row>()
  csv_files.each_row<Cells>(text, (cells, line) => {
    if blank_column(cells) is some(column) { fail csv_files.bad_row(line, "the {column} is blank") }

    kind = JobKind.from_name(cells.kind)
      else fail csv_files.bad_row(line, "the kind is {cells.kind}, and not change or scheduled")
    row = Row {
      job: Job { kind, name: cells.job },
      host: cells.host,
      account: cells.account,
      command: cells.command,
      source: Source { file, line },
    }

    if problem_with(row, known, changes) is some(problem) { fail csv_files.bad_row(line, problem) }
    rows.push(row)
  })

  Scope.of(rows)
}

fn blank_column(cells: Cells) -> Text? {
  if cells.kind.is_blank() { return "kind" }
  if cells.job.is_blank() { return "job" }
  if cells.host.is_blank() { return "host" }
  if cells.account.is_blank() { return "account" }
  if cells.command.is_blank() { return "command" }
  none
}

fn problem_with(row: Row, known: Site, changes: Set<Str>) -> Text? {
  if not known.has_host(row.host) { return "the site file has no host {row.host}" }
  if not known.shared_accounts.has(row.account) { return "{row.account} isn't a shared account" }
  if row.job.kind == :change and not changes.has(row.job.name) {
    return "no window has the job {row.job.name}"
  }

  none
}
