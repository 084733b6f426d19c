// The harms that must never happen to a finding, whatever the links are. They're stated about any
// way that keystrokes could have taken, and not about the chain that the program builds.
import ./chains { Step, chain_names_whom_it_leads_to, way_is_in_chain }
import ./finding_terms {
  is_authors_job, is_only_by, is_sound, is_way, is_whole, leads_on_to, names,
}
import ./findings { judge }
import ./links { Action, Author, Link, LinkId }
import ./pattern_terms { covers, fills }
import ./scopes { Scope }
import ./windows { Window }

// A way back from the action's session.
pub spec fn is_way_back(all: [Link], action: Action, way: [LinkId]) -> Bool {
  is_way(all, way, action.at) and action.sessions.has(way[0])
}

pub spec fn leads_to(all: [Link], action: Action, way: [LinkId], who: Author) -> Bool {
  is_way_back(all, action, way) and names(all, way[way.size - 1], who)
}

// Nobody is named, even as a candidate, unless a way of live links leads to them.
pub proof fn nobody_is_named_by_coincidence(
  all: [Link],
  action: Action,
  approved: [Window],
  scope: Scope?,
  who: Author,
) {
  claim if judge(all, action, approved, scope) returns finding {
    if finding.attribution.candidates.has(who) {
      any way: [LinkId] { leads_to(all, action, way, who) }
    }
  }

  if judge(all, action, approved, scope) returns finding {
    chain = finding.attribution.chain
    if chain.find_where(step => names(all, step.link, who)) is some(position) {
      way_to_is_a_way_back(all, action, chain, position)
    }
  }
}

// Whoever could have acted stays a candidate. The action is never put down to someone else, so a
// job's work is never a person's, and neither of two people at a terminal is singled out.
pub proof fn nobody_takes_the_blame_for_another(
  all: [Link],
  action: Action,
  approved: [Window],
  scope: Scope?,
  way: [LinkId],
  who: Author,
) {
  require leads_to(all, action, way, who)

  claim if judge(all, action, approved, scope) returns finding {
    finding.attribution.candidates.has(who)
      and (finding.verdict is :several_candidates | :unknown_author
        or finding.attribution.candidates == [who])
      and not (who is :scheduled_job(_) and finding.verdict is :approved | :outside_window)
  }

  if judge(all, action, approved, scope) returns finding {
    way_is_in_chain(all, action, finding.attribution.chain, way, way.size - 1)
  }
}

// If any way back breaks off, the author is unknown, whoever the other ways lead to.
pub proof fn a_broken_way_is_never_overlooked(
  all: [Link],
  action: Action,
  approved: [Window],
  scope: Scope?,
  way: [LinkId],
) {
  require is_way_back(all, action, way) and not is_whole(all, way[way.size - 1], action.at)

  claim if judge(all, action, approved, scope) returns finding {
    finding.verdict == :unknown_author
  }

  if judge(all, action, approved, scope) returns finding {
    way_is_in_chain(all, action, finding.attribution.chain, way, way.size - 1)
  }
}

// Nobody is the author unless every way back, wherever it has got to, can go on to them.
pub proof fn every_branch_leads_to_the_author(
  all: [Link],
  action: Action,
  approved: [Window],
  scope: Scope?,
  way: [LinkId],
  who: Author,
) {
  require is_way_back(all, action, way)

  claim if judge(all, action, approved, scope) returns finding {
    if is_only_by(finding.attribution, who) { leads_on_to(all, way[way.size - 1], who, action.at) }
  }

  if judge(all, action, approved, scope) returns finding {
    chain = finding.attribution.chain
    way_is_in_chain(all, action, chain, way, way.size - 1)
    if finding.attribution.gap is none {
      chain_names_whom_it_leads_to(all, action, chain, way[way.size - 1])
    }
  }
}

// No approval changes who is named, or settles an action that had no single author.
pub proof fn windows_never_choose_the_author(
  all: [Link],
  action: Action,
  approved: [Window],
  scope: Scope?,
) {
  claim if judge(all, action, approved, scope) returns finding {
    if judge(all, action, [], scope) returns unapproved {
      finding.attribution == unapproved.attribution
        and (finding.verdict == unapproved.verdict or unapproved.verdict == :outside_window)
    }
  }
}

// With a scope, nothing passes unless a single row of its author's own job allows all of it.
pub proof fn nothing_passes_without_a_row(
  all: [Link],
  action: Action,
  approved: [Window],
  scope: Scope,
) {
  claim if judge(all, action, approved, scope) returns finding {
    finding.verdict.needs_attention or any row in scope.rows {
      is_authors_job(row.job, action, finding.attribution, approved)
        and row.host == action.host
        and row.account == action.account
        and covers(row.command, action.command)
    }
  }
}

// All that a scope can do is to object to an action that would have passed.
pub proof fn a_scope_never_names_or_clears_anyone(
  all: [Link],
  action: Action,
  approved: [Window],
  scope: Scope,
) {
  claim if judge(all, action, approved, scope) returns finding {
    if judge(all, action, approved, none) returns unscoped {
      finding.attribution == unscoped.attribution
        and finding.windows == unscoped.windows
        and (finding.verdict == unscoped.verdict
          or (finding.verdict == :outside_scope and not unscoped.verdict.needs_attention))
    }
  }
}

// Nobody can slip a second command or an expansion in through a placeholder. For < and > this says
// less, since the placeholders' own brackets are counted.
pub proof fn a_placeholder_never_hides_shell_syntax(pattern: [u8], command: [u8], c: u8) {
  require fills(pattern, command)
  require c is ';' | '&' | '|' | '\n' | '<' | '>' | '$' | '`' | '(' | '*' | '\\' | '"' | '\''

  claim command.count_of(c) <= pattern.count_of(c)
  decreases pattern.size

  if pattern.starts_with("<word>") or pattern.starts_with("<words>") {
    rest = pattern[if pattern.starts_with("<word>") { 6 } else { 7 }..]
    prove every size in 1..=command.size {
      if fills(rest, command[size..]) and every filler in command[..size] { filler != c } {
        command.count_of(c) <= rest.count_of(c)
      }
    } by {
      a_placeholder_never_hides_shell_syntax(rest, command[size..], c)
    }
  } else if pattern.size > 0 {
    a_placeholder_never_hides_shell_syntax(pattern[1..], command[1..], c)
  }
}

spec fn way_to(chain: [Step], position: Int) -> [LinkId] {
  decreases position

  step = chain.get(position) else return []
  if step.supports is some(above) and above < position {
    way_to(chain, above) + [step.link]
  } else {
    [step.link]
  }
}

proof fn way_to_is_a_way_back(all: [Link], action: Action, chain: [Step], position: Int) {
  require is_sound(all, action, chain), 0 <= position < chain.size

  claim is_way_back(all, action, way_to(chain, position))
  claim way_to(chain, position).last() == chain[position].link
  claim way_to(chain, position).size <= position + 1
  decreases position

  if chain[position].supports is some(above) { way_to_is_a_way_back(all, action, chain, above) }
}
