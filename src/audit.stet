// The whole result: a finding for each action, the maintenance sessions behind them, and the jobs
// that allowed them.
import ./findings { Finding, Verdict }
import ./links { Evidence, Link, LinkId }
import ./scopes { Job, Row, Scope }
import ./windows { Window }

// A member of staff's sign-in from outside, with all that leads back to it. `findings` has the
// positions of the actions that it was, or may have been, behind.
pub data MaintenanceSession { sign_in: LinkId, findings: List<Size> }

// `findings` has the positions of the actions that the job allowed, in order of time.
pub data JobWork { job: Job, findings: List<Size> = [], unused_rows: List<Row> = [] }

pub data Audit {
  links: List<Link>,
  findings: List<Finding>,
  sessions: List<MaintenanceSession>,
  left_out: Int,
  scope: Scope?,
  jobs: List<JobWork>,  // empty if there's no scope
}

pub fn Audit.of(take evidence: Evidence, approved: [Window], take scope: Scope?) -> Audit {
  claim result.links == (old evidence).links and result.left_out == (old evidence).left_out
  claim identical(result.scope, old scope)

  // Each action is judged once, in order.
  claim result.findings.size == (old evidence).actions.size
  claim every position, action in (old evidence).actions {
    result.findings[position] == findings.judge((old evidence).links, action, approved, old scope)
  }

  judged = evidence.actions.map(action => findings.judge(evidence.links, action, approved, scope))
  sessions = maintenance_sessions(evidence.links, judged)
  jobs = scope.map(given => work_by_job(given, approved, judged)) else []
  Audit {
    links: take evidence.links,
    findings: judged,
    sessions,
    left_out: evidence.left_out,
    scope,
    jobs,
  }
}

// In the order that they began.
fn maintenance_sessions(all: [Link], judged: [Finding]) -> List<MaintenanceSession> {
  var behind = Map<LinkId, List<Size>>()
  for position, finding in judged {
    for step in finding.attribution.chain {
      if is_staff_entry(all[step.link]) { behind.get_or_insert(step.link, []).push(position) }
    }
  }

  var sessions =
    behind.map((sign_in, positions) => MaintenanceSession { sign_in, findings: positions })
  sessions.sort_by(session => session.sign_in)
  sessions
}

fn is_staff_entry(link: Link) -> Bool {
  link.kind is :sign_in(_) and link.gap is none and not link.authors.is_empty()
}

// Each job in the windows or the scope, changes first, in order of name.
fn work_by_job(scope: Scope, approved: [Window], judged: [Finding]) -> List<JobWork> {
  listed = approved.map(window => Job.of(window)) + scope.rows.map(row => row.job)
  var work = Map.of(listed, job => (job, JobWork { job }))
  var is_used = List.filled(scope.rows.size, false)
  for position, finding in judged {
    for row in finding.allowed_by {
      is_used[row] = true
      edit allowed = work[scope.rows[row].job].findings
      if allowed.last() != position { allowed.push(position) }
    }
  }

  for position, row in scope.rows {
    if not is_used[position] { work[row.job].unused_rows.push(row) }
  }

  work.values().sorted_by(done => (Int(done.job.kind), done.job.name[..]))
}

// Sessions are numbered from 1. Returns the numbers of those that a finding's chain reaches.
pub fn Audit.session_numbers(self, finding: Finding) -> List<Int> {
  finding.attribution.chain.filter_map(step => {
    position = @sessions.partition_point(session => session.sign_in < step.link)
    if (try @sessions.get(position)).sign_in == step.link { position + 1 } else { none }
  })
}

pub fn Audit.count(self, verdict: Verdict) -> Int {
  @findings.count(finding => finding.verdict == verdict)
}

pub spec fn Audit.is_all_clear(self) -> Bool {
  every finding in @findings { finding.verdict is :approved | :scheduled }
}

pub fn Audit.needs_attention(self) -> Bool {
  claim result == not @is_all_clear()

  @findings.any(finding => finding.verdict.needs_attention)
}
