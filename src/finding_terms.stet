// The terms that the claims about a finding are stated in: its chain, its verdict and the scope's
// rows that allowed it. They call none of the code that the claims are about.
import ./chains { Attribution, Step }
import ./link_terms { was_live }
import ./links { Action, Author, Link, LinkId }
import ./pattern_terms { covers }
import ./scopes { Job, Row, Scope }
import ./windows { Window }

pub spec fn is_in(chain: [Step], id: LinkId) -> Bool {
  any step in chain { step.link == id }
}

// The step's link was live, and is either the action's session or right behind a step of the chain.
pub spec fn is_supported(all: [Link], action: Action, chain: [Step], step: Step) -> Bool {
  was_live(all, step.link, action.at) and match step.supports {
    none => action.sessions.has(step.link)
    some(above) => above < chain.size
      and chain[above].link < all.size
      and all[chain[above].link].upstream.has(step.link)
  }
}

// Each step leads, by earlier steps and so without a loop, to the action's own session.
pub spec fn is_sound(all: [Link], action: Action, chain: [Step]) -> Bool {
  every position, step in chain {
    is_supported(all, action, chain, step)
      and (step.supports is not some(above) or above < position)
  }
}

// No live link is left out, either at the action's session or behind any step.
pub spec fn is_complete(all: [Link], action: Action, chain: [Step]) -> Bool {
  (every id in action.sessions {
    if was_live(all, id, action.at) { is_in(chain, id) }
  })
    and every step in chain {
      step.link < all.size and every id in all[step.link].upstream {
        if was_live(all, id, action.at) { is_in(chain, id) }
      }
    }
}

// Nothing is missing behind the link: a terminal had someone attached, and anything else still had
// what it was opened from.
pub spec fn is_whole(all: [Link], id: LinkId, at: Moment) -> Bool {
  id < all.size
    and all[id].gap is none
    and if all[id].kind is :terminal {
      any behind in all[id].upstream { was_live(all, behind, at) }
    } else {
      every behind in all[id].upstream { was_live(all, behind, at) }
    }
}

pub spec fn names(all: [Link], id: LinkId, who: Author) -> Bool {
  id < all.size and all[id].authors.has(who)
}

// Each link on the way was live, and is right behind the last.
pub spec fn is_way(all: [Link], way: [LinkId], at: Moment) -> Bool {
  way.size > 0
    and (every id in way { was_live(all, id, at) })
    and every i in 1..way.size { all[way[i - 1]].upstream.has(way[i]) }
}

// This lets `any` cover ways of every length.
pub spec data Way { links: List<LinkId> }

pub spec fn goes_to(all: [Link], way: [LinkId], from: LinkId, who: Author, at: Moment) -> Bool {
  is_way(all, way, at) and way[0] == from and names(all, way[way.size - 1], who)
}

// Live links lead from this one to that person or job.
pub spec fn leads_on_to(all: [Link], id: LinkId, who: Author, at: Moment) -> Bool {
  opaque
  any way: Way { goes_to(all, way.links, id, who, at) }
}

pub spec fn leads_to_someone(all: [Link], id: LinkId, at: Moment) -> Bool {
  opaque
  any who: Author { leads_on_to(all, id, who, at) }
}

// The candidates are just those whom the chain names, and there's no gap just if each of its links
// is whole and leads to someone.
pub spec fn is_faithful(all: [Link], action: Action, found: Attribution) -> Bool {
  is_sound(all, action, found.chain)
    and is_complete(all, action, found.chain)
    and (every who: Author {
      found.candidates.has(who) == any step in found.chain { names(all, step.link, who) }
    })
    and (every i in 0..found.candidates.size {
      every j in 0..i { found.candidates[i] != found.candidates[j] }
    })
    and (found.gap is none)
      == (found.candidates.size > 0 and every step in found.chain {
        is_whole(all, step.link, action.at) and leads_to_someone(all, step.link, action.at)
      })
}

pub spec fn is_only_by(found: Attribution, who: Author) -> Bool {
  found.gap is none and found.candidates == [who]
}

pub spec fn approves(window: Window, action: Action, found: Attribution) -> Bool {
  is_only_by(found, :person(window.person))
    and window.host == action.host
    and window.start <= action.at
    and action.at < window.end
}

// The job is the author's own: a change that they had a window open for, or else the author itself.
pub spec fn is_authors_job(
  job: Job,
  action: Action,
  found: Attribution,
  approved: [Window],
) -> Bool {
  match job.kind {
    :change => any window in approved { window.job == job.name and approves(window, action, found) }
    :scheduled => is_only_by(found, :scheduled_job(job.name))
  }
}

pub spec fn describes(row: Row, action: Action) -> Bool {
  opaque
  row.host == action.host and row.account == action.account and covers(row.command, action.command)
}

pub spec fn allows(row: Row, action: Action, found: Attribution, approved: [Window]) -> Bool {
  is_authors_job(row.job, action, found, approved) and describes(row, action)
}

// With no scope, anything is.
pub spec fn is_in_scope(
  scope: Scope?,
  action: Action,
  found: Attribution,
  approved: [Window],
) -> Bool {
  scope is not some(given) or any row in given.rows { allows(row, action, found, approved) }
}
