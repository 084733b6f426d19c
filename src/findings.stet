// Decides what each action amounts to, given who was behind it and what was approved.
import ./chains { Attribution }
import ./finding_terms { allows, approves, is_authors_job, is_faithful, is_in_scope, is_only_by }
import ./links { Action, Link }
import ./scopes { Job, Scope }
import ./windows { Window }

// In the order that a report shows them.
pub table Verdict    | title: Str                   | needs_attention: Bool {
  outside_window     | "Outside an approved window" | true
  outside_scope      | "Outside its job's scope"    | true
  several_candidates | "More than one candidate"    | true
  unknown_author     | "Author unknown"             | true
  approved           | "Approved"                   | false
  scheduled          | "Scheduled jobs"             | false
}

pub data Finding {
  action: Action,
  attribution: Attribution,
  verdict: Verdict,
  windows: List<Window>,   // those that a candidate had open on the action's host when it ran
  allowed_by: List<Size>,  // the positions of the scope's rows that allowed it
}

// The author is settled before any window or row is looked at, so an approval can't tip the
// balance.
pub fn judge(all: [Link], action: Action, approved: [Window], scope: Scope?) -> Finding {
  claim result.action == action and is_faithful(all, action, result.attribution)
  claim is_verdict_for(result.verdict, action, result.attribution, approved, scope)
  claim result.allowed_by.is_empty() == (scope is none or result.verdict.needs_attention)
  claim every position in result.allowed_by { scope is some(given) and position < given.rows.size }
  claim if scope is some(given) {
    every position, row in given.rows {
      result.allowed_by.has(position) == allows(row, action, result.attribution, approved)
    }
  }

  attribution = chains.attribute(all, action)
  open = approved.filter(window => {
    window.is_open(action.host, action.at) and attribution.candidates.has(:person(window.person))
  })

  allowed_by: List<Size> = match scope {
    some(given) => given.rows_allowing(action, authors_jobs(attribution, open))
    none => []
  }

  prove if not allowed_by.is_empty() { allowed_by.has(allowed_by[0]) }

  verdict: Verdict = match attribution.author() {
    none => if attribution.gap is none { :several_candidates } else { :unknown_author }
    some(:person(_)) if open.is_empty() => :outside_window
    some(_) if scope is not none and allowed_by.is_empty() => :outside_scope
    some(:person(_)) => :approved
    some(:scheduled_job(_)) => :scheduled
  }

  Finding { action, attribution, verdict, windows: open, allowed_by }
}

// The jobs whose rows could allow an action, each once.
pub fn authors_jobs(attribution: Attribution, open: [Window]) -> List<Job> {
  claim every job: Job { result.has(job) == is_tried(job, attribution, open) }

  match attribution.author() {
    some(:person(_)) => Set.of(open.map(window => Job.of(window))).keys()
    some(:scheduled_job(name)) => [Job { kind: :scheduled, name }]
    none => []
  }
}

// As is_authors_job, but from the windows that were found to be open.
pub spec fn is_tried(job: Job, found: Attribution, open: [Window]) -> Bool {
  match job.kind {
    :change => found.gap is none
      and found.candidates is [:person(_)]
      and any window in open { window.job == job.name }
    :scheduled => is_only_by(found, :scheduled_job(job.name))
  }
}

spec fn is_verdict_for(
  verdict: Verdict,
  action: Action,
  found: Attribution,
  approved: [Window],
  scope: Scope?,
) -> Bool {
  is_by_person = found.gap is none and found.candidates is [:person(_)]
  is_by_job = found.gap is none and found.candidates is [:scheduled_job(_)]
  has_window = any window in approved { approves(window, action, found) }
  is_allowed = is_in_scope(scope, action, found, approved)
  (verdict == :approved) == (has_window and is_allowed)
    and (verdict == :scheduled) == (is_by_job and is_allowed)
    and (verdict == :outside_scope) == ((has_window or is_by_job) and not is_allowed)
    and (verdict == :outside_window) == (is_by_person and not has_window)
    and (verdict == :unknown_author) == (found.gap is not none)
}
