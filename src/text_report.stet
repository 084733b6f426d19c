// The report for people to read.
import printf
import ./audit { Audit, JobWork, MaintenanceSession }
import ./chains { Step }
import ./findings { Finding, Verdict }
import ./scopes { Scope }
import ./wording

pub fn render(audit: Audit) -> Text {
  var out = ""
  add_line(
    edit out,
    0,
    "{audit.findings.size.with_noun("action", "actions")} under shared accounts",
  )
  for verdict in Verdict.all {
    if verdict == :outside_scope and audit.scope is none { continue }
    add_line(edit out, 1, "{"{verdict.title}:".pad_end(28)} {audit.count(verdict).with_commas()}")
  }

  // Without this, a shared account that's missing from the site file would go unnoticed.
  if audit.left_out > 0 {
    add_line(
      edit out,
      0,
      "Left out: {audit.left_out.with_noun("action", "actions")} under other accounts",
    )
  }

  if not audit.sessions.is_empty() { add_heading(edit out, "Maintenance sessions") }
  for position, session in audit.sessions { add_session(edit out, audit, position + 1, session) }
  for verdict in Verdict.all { add_section(edit out, audit, verdict) }
  if audit.scope is not none { add_heading(edit out, "Jobs") }
  for work in audit.jobs { add_job(edit out, audit, work) }
  out
}

// Every line goes through here, so that nothing in a log can forge a line or move the cursor.
fn add_line(edit out: Text, depth: Int, line: Str) {
  out.add("{"  ".repeat(depth)}{printf.replace_control_chars(line)}\n")
}

fn add_heading(edit out: Text, title: Str) {
  out.add("\n")
  add_line(edit out, 0, title)
  add_line(edit out, 0, "=".repeat(title.size))
}

fn add_session(edit out: Text, audit: Audit, number: Int, session: MaintenanceSession) {
  entry = audit.links[session.sign_in]
  hosts = Set.of(session.findings.map(position => audit.findings[position].action.host[..]))
  counts = Verdict.all.filter_map(verdict => {
    count = session.findings.count(position => audit.findings[position].verdict == verdict)
    if count > 0 { "{verdict.title.lower_ascii()}: {count.with_commas()}" } else { none }
  })

  out.add("\n")
  add_line(edit out, 0, "#{number} {entry.authors.map(who => wording.author(who)).join(" or ")}")
  add_line(edit out, 1, wording.what(entry))
  add_line(edit out, 1, wording.when(entry))
  add_line(edit out, 1, "Actions on {hosts.keys().join(", ")} ({counts.join("; ")})")
}

// Actions with the same chain and the same windows are listed together, above one copy of the
// chain.
fn add_section(edit out: Text, audit: Audit, verdict: Verdict) {
  var groups = Map<(List<Step>, List<Text>), List<Size>>()
  for position, finding in audit.findings {
    if finding.verdict != verdict { continue }
    key = (copy finding.attribution.chain, window_lines(finding))
    groups.get_or_insert(key, []).push(position)
  }

  if not groups.is_empty() { add_heading(edit out, verdict.title) }
  for (_, windows), positions in groups {
    first = audit.findings[positions[0]]
    out.add("\n")
    add_line(edit out, 0, headline(audit, first))
    for line in windows { add_line(edit out, 1, line) }
    if verdict == :outside_scope {
      jobs = findings.authors_jobs(first.attribution, first.windows)
      add_line(edit out, 1, "Tried against {jobs.map(job => wording.job(job)).join(", ")}")
    }

    for position in positions { add_action(edit out, audit.findings[position], audit.scope) }
    add_chain(edit out, audit, first)
  }
}

fn add_action(edit out: Text, finding: Finding, scope: Scope?) {
  action = finding.action
  run = wording.command(action.account, action.host, action.command)
  add_line(edit out, 1, "* {wording.moment(action.at)} {run}  [{action.source}]")

  given = scope else return
  for position in finding.allowed_by {
    row = given.rows[position]
    add_line(edit out, 2, "Allowed by {wording.job(row.job)}  [{row.source}]")
  }
}

fn headline(audit: Audit, finding: Finding) -> Text {
  names = finding.attribution.candidates.map(who => wording.author(who))
  numbers = audit.session_numbers(finding).map(number => "#{number}")
  sessions = if numbers.is_empty() { "" } else { " ({numbers.join(", ")})" }
  match finding.verdict {
    :approved | :outside_window | :outside_scope | :scheduled => "By {names[0]}{sessions}"
    :several_candidates => "By {names.join(" or ")}{sessions}"
    :unknown_author if names.is_empty() => "By someone unknown"
    :unknown_author => "By {names.join(" or ")}{sessions}, or someone unknown"
  }
}

fn window_lines(finding: Finding) -> List<Text> {
  var lines = List<Text>()
  for candidate in finding.attribution.candidates {
    :person(name) = candidate else continue
    open = finding.windows.filter(window => window.person == name)
    if open.is_empty() {
      lines.push("{name} had no window open on {finding.action.host}")
    }

    for window in open {
      lines.push(
        "{name} had {window.job} on {window.host}, {wording.period(window.start, window.end)}"
      )
    }
  }

  lines
}

// Each step is behind the one above it. Where a step has several behind it, as a shared terminal
// does, each starts an indented branch.
fn add_chain(edit out: Text, audit: Audit, finding: Finding) {
  chain = finding.attribution.chain
  var branch_counts = Map<Size?, Int>(), depths = List<Int>()
  for step in chain { branch_counts.increment(step.supports) }

  if not chain.is_empty() { add_line(edit out, 1, "Chain:") }
  for step in chain {
    is_branch = branch_counts[step.supports] > 1
    depth = (if step.supports is some(above) { depths[above] } else { 2 })
      + (if is_branch { 1 } else { 0 })
    depths.push(depth)

    link = audit.links[step.link]
    if is_branch {
      add_line(edit out, depth - 1, "+ <- {wording.what(link)}")
    } else {
      add_line(edit out, depth, "<- {wording.what(link)}")
    }

    add_line(edit out, depth, "   {wording.when(link)}")
    if chains.gap_behind(audit.links, step.link, finding.action.at) is some(gap) {
      add_line(edit out, depth, "   Gap: {gap.explanation}")
    }
  }

  // These two belong to the whole chain, and not to one of its links.
  if finding.attribution.gap is some(gap) and gap is :no_session | :circular {
    add_line(edit out, 1, "Gap: {gap.explanation}")
  }
}

fn add_job(edit out: Text, audit: Audit, work: JobWork) {
  out.add("\n")
  add_line(edit out, 0, "The {wording.job(work.job)}")
  add_line(edit out, 1, "Allowed {work.findings.size.with_noun("action", "actions")}")
  if work.findings.first() is some(first) and work.findings.last() is some(last) {
    authors =
      Set.of(work.findings.map(position => audit.findings[position].attribution.candidates[0]))
    add_line(edit out, 1, "First at {wording.moment(audit.findings[first].action.at)}")
    add_line(edit out, 1, "Last at {wording.moment(audit.findings[last].action.at)}")
    add_line(edit out, 1, "Run by {authors.map(who => wording.author(who)).join(", ")}")
  }

  if not work.unused_rows.is_empty() { add_line(edit out, 1, "Rows that allowed nothing:") }
  for row in work.unused_rows {
    add_line(edit out, 2, "{wording.command(row.account, row.host, row.command)}  [{row.source}]")
  }
}
