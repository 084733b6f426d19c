// The harms that must never happen. They're stated about any way that keystrokes could have taken,
// and not about the chain that the program builds.
import ./chains { Step, chain_names_whom_it_leads_to, way_is_in_chain }
import ./findings { judge }
import ./links { Action, Author, Link, LinkId }
import ./scopes { Scope }
import ./terms { is_only_by, is_sound, is_way, is_whole, leads_on_to, names }
import ./windows { Window }

// A way back from the action's session.
pub spec fn is_way_back(all: [Link], action: Action, way: [LinkId]) -> Bool {
  is_way(all, way, action.at) and action.sessions.has(way[0])
}

pub spec fn leads_to(all: [Link], action: Action, way: [LinkId], who: Author) -> Bool {
  is_way_back(all, action, way) and names(all, way[way.size - 1], who)
}

// Nobody is named, even as a candidate, unless a way of live links leads to them.
pub proof fn nobody_is_named_by_coincidence(
  all: [Link],
  action: Action,
  approved: [Window],
  scope: Scope?,
  who: Author,
) {
  claim if judge(all, action, approved, scope) returns finding {
    if finding.attribution.candidates.has(who) {
      any way: [LinkId] { leads_to(all, action, way, who) }
    }
  }

  if judge(all, action, approved, scope) returns finding {
    chain = finding.attribution.chain
    if chain.find_where(step => names(all, step.link, who)) is some(position) {
      way_to_is_a_way_back(all, action, chain, position)
    }
  }
}

// Whoever could have acted stays a candidate. The action is never put down to someone else, so a
// job's work is never a person's, and neither of two people at a terminal is singled out.
pub proof fn nobody_takes_the_blame_for_another(
  all: [Link],
  action: Action,
  approved: [Window],
  scope: Scope?,
  way: [LinkId],
  who: Author,
) {
  require leads_to(all, action, way, who)

  claim if judge(all, action, approved, scope) returns finding {
    finding.attribution.candidates.has(who)
      and (finding.verdict is :several_candidates | :unknown_author
        or finding.attribution.candidates == [who])
      and not (who is :scheduled_job(_) and finding.verdict is :approved | :outside_window)
  }

  if judge(all, action, approved, scope) returns finding {
    way_is_in_chain(all, action, finding.attribution.chain, way, way.size - 1)
  }
}

// If any way back breaks off, the author is unknown, whoever the other ways lead to.
pub proof fn a_broken_way_is_never_overlooked(
  all: [Link],
  action: Action,
  approved: [Window],
  scope: Scope?,
  way: [LinkId],
) {
  require is_way_back(all, action, way) and not is_whole(all, way[way.size - 1], action.at)

  claim if judge(all, action, approved, scope) returns finding {
    finding.verdict == :unknown_author
  }

  if judge(all, action, approved, scope) returns finding {
    way_is_in_chain(all, action, finding.attribution.chain, way, way.size - 1)
  }
}

// Nobody is the author unless every way back, wherever it has got to, can go on to them.
pub proof fn every_branch_leads_to_the_author(
  all: [Link],
  action: Action,
  approved: [Window],
  scope: Scope?,
  way: [LinkId],
  who: Author,
) {
  require is_way_back(all, action, way)

  claim if judge(all, action, approved, scope) returns finding {
    if is_only_by(finding.attribution, who) { leads_on_to(all, way[way.size - 1], who, action.at) }
  }

  if judge(all, action, approved, scope) returns finding {
    chain = finding.attribution.chain
    way_is_in_chain(all, action, chain, way, way.size - 1)
    if finding.attribution.gap is none {
      chain_names_whom_it_leads_to(all, action, chain, way[way.size - 1])
    }
  }
}

// No approval changes who is named, or settles an action that had no single author.
pub proof fn windows_never_choose_the_author(
  all: [Link],
  action: Action,
  approved: [Window],
  scope: Scope?,
) {
  claim if judge(all, action, approved, scope) returns finding {
    if judge(all, action, [], scope) returns unapproved {
      finding.attribution == unapproved.attribution
        and (finding.verdict == unapproved.verdict or unapproved.verdict == :outside_window)
    }
  }
}

spec fn way_to(chain: [Step], position: Int) -> [LinkId] {
  decreases position

  step = chain.get(position) else return []
  if step.supports is some(above) and above < position {
    way_to(chain, above) + [step.link]
  } else {
    [step.link]
  }
}

proof fn way_to_is_a_way_back(all: [Link], action: Action, chain: [Step], position: Int) {
  require is_sound(all, action, chain), 0 <= position < chain.size

  claim is_way_back(all, action, way_to(chain, position))
  claim way_to(chain, position).last() == chain[position].link
  claim way_to(chain, position).size <= position + 1
  decreases position

  if chain[position].supports is some(above) { way_to_is_a_way_back(all, action, chain, above) }
}
