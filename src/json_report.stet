// The report for programs: one JSON object for each action.
import json { Json }
import ./audit { Audit }
import ./chains { Step }
import ./finding_terms { is_only_by }
import ./findings { Finding, Verdict }
import ./links { Gap }
import ./scopes { Scope }
import ./wording

data ActionJson {
  time: Moment,
  host: Text,
  account: Text,
  command: Text,
  record: Text,
  verdict: Verdict,
  person: Text?,  // only if they're established as the author
  candidate_people: List<Text>,
  candidate_scheduled_jobs: List<Text>,
  gap: Gap?,
  windows: List<WindowJson>,
  maintenance_sessions: List<Int>,
  chain: List<StepJson>,
  allowed_by: List<RowJson>??,  // doubly optional, so that with no scope it's left out and not null
}

data RowJson { job: Text, record: Text }

data WindowJson { job: Text, person: Text, start: Moment, end: Moment }

data StepJson {
  link: Text,
  supports: Size?,
  start: Moment?,
  end: Moment?,
  is_end_logged: Bool,
  records: List<Text>,
  gap: Gap?,
}

ActionJson is Json { writes_null = true }
StepJson is Json { writes_null = true }

// It's the finding's action and verdict. It names a person just if they're the only one whom a
// whole chain leads to, and it never lists a job among the people.
spec fn tells(written: ActionJson, finding: Finding) -> Bool {
  action = finding.action
  found = finding.attribution
  written.time == action.at
    and written.host == action.host
    and written.account == action.account
    and written.command == action.command
    and written.verdict == finding.verdict
    and written.gap == found.gap
    and every name: Text {
      (written.person == name) == is_only_by(found, :person(name))
        and written.candidate_people.has(name) == found.candidates.has(:person(name))
        and written.candidate_scheduled_jobs.has(name) == found.candidates.has(:scheduled_job(name))
    }
}

pub fn line(audit: Audit, finding: Finding) -> Text {
  claim any written: ActionJson { json.spells(result, written) and tells(written, finding) }

  json.encode(action_json(audit, finding))
}

fn action_json(audit: Audit, finding: Finding) -> ActionJson {
  claim tells(result, finding)

  action = finding.action
  candidates = finding.attribution.candidates
  ActionJson {
    time: action.at,
    host: action.host,
    account: action.account,
    command: action.command,
    record: "{action.source}",
    verdict: finding.verdict,
    person: if finding.attribution.author() is some(:person(name)) { name } else { none },
    candidate_people: candidates.filter_map(who => if who is :person(name) { name } else { none }),
    candidate_scheduled_jobs: candidates.filter_map(who => if who is :scheduled_job(name) {
      name
    } else {
      none
    }),
    gap: finding.attribution.gap,
    windows: finding.windows.map(open => WindowJson {
      job: open.job,
      person: open.person,
      start: open.start,
      end: open.end,
    }),
    maintenance_sessions: audit.session_numbers(finding),
    chain: finding.attribution.chain.map(step => step_json(audit, step, action.at)),
    allowed_by: audit.scope.map(scope => some(rows_json(scope, finding))),
  }
}

fn rows_json(scope: Scope, finding: Finding) -> List<RowJson> {
  finding.allowed_by.map(position => {
    row = scope.rows[position]
    RowJson { job: row.job.name, record: "{row.source}" }
  })
}

fn step_json(audit: Audit, step: Step, at: Moment) -> StepJson {
  link = audit.links[step.link]
  var records: List<Text> = ["{link.source}"]
  if link.end is some(end) { records.push_unique("{end.source}") }

  StepJson {
    link: wording.what(link),
    supports: step.supports,
    start: if link.gap == :start_not_logged { none } else { link.start },
    end: link.end?.at,
    is_end_logged: link.end is some(end) and end.is_logged,
    records,
    gap: chains.gap_behind(audit.links, step.link, at),
  }
}
