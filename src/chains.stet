// Follows an action back through the links that were live when it ran.
part lemmas/chains

import ./finding_terms {
  Way, goes_to, is_complete, is_faithful, is_in, is_sound, is_supported, is_way, is_whole,
  leads_on_to, leads_to_someone, names,
}
import ./link_terms { was_live }
import ./links { Action, Author, Gap, Link, LinkId }
import ./loops

// `supports` is the position of the earlier step that leads back to this one. It's none for the
// action's own session.
pub data Step { link: LinkId, supports: Size? }

// Returns each link that the action could have been driven through, once, depth first.
pub fn follow(all: [Link], action: Action) -> List<Step> {
  claim is_sound(all, action, result)
  claim is_complete(all, action, result)

  var chain = List<Step>(), seen = Set<LinkId>(), waiting = List<Step>()
  push_live(edit waiting, all, action.sessions, action.at, none)
  while waiting.pop() is some(step) {
    invariant is_sound(all, action, chain)
    invariant every next in waiting { is_supported(all, action, chain, next) }
    invariant every id in seen { is_in(chain, id) }
    invariant every id in action.sessions {
      if was_live(all, id, action.at) { seen.has(id) or is_in(waiting, id) }
    }

    invariant every done in chain {
      every id in all[done.link].upstream {
        if was_live(all, id, action.at) { seen.has(id) or is_in(waiting, id) }
      }
    }

    // A terminal can be attached from a session that was opened inside it, which makes a loop.
    if seen.has(step.link) { continue }
    seen.add(step.link)
    push_live(edit waiting, all, all[step.link].upstream, action.at, chain.size)
    chain.push(step)
  }

  chain
}

// Pushes them in reverse, so that the first is popped first.
fn push_live(edit waiting: List<Step>, all: [Link], ids: [LinkId], at: Moment, supports: Size?) {
  claim every id: LinkId {
    if is_in(old waiting, id) { is_in(waiting, id) }
  }

  claim every id in ids {
    if was_live(all, id, at) { is_in(waiting, id) }
  }

  claim every step in waiting {
    (old waiting).has(step)
      or (step.supports == supports and ids.has(step.link) and was_live(all, step.link, at))
  }

  for id in reverse ids {
    if all[id].is_live(at) { waiting.push(Step { link: id, supports }) }
  }
}

// Why this link can't be followed all the way back at that time, if it can't.
pub fn gap_behind(all: [Link], id: LinkId, at: Moment) -> Gap? {
  claim (result is none) == is_whole(all, id, at)

  link = all[id]
  if link.gap is some(gap) { return gap }

  // A terminal's attachments come and go, but any other link depends on what it was opened from.
  if link.kind is :terminal {
    return if link.upstream.any(behind => all[behind].is_live(at)) { none } else { :unattended }
  }

  if link.upstream.all(behind => all[behind].is_live(at)) { none } else { :upstream_ended }
}

// Everyone who may have been behind an action. If there's a gap, someone else may have been too.
pub data Attribution { chain: List<Step>, candidates: List<Author>, gap: Gap? }

pub fn attribute(all: [Link], action: Action) -> Attribution {
  claim is_faithful(all, action, result)

  chain = follow(all, action)
  var candidates = List<Author>(), gap: Gap? = none
  for position, step in chain {
    invariant every who: Author {
      candidates.has(who) == any done in chain[..position] { names(all, done.link, who) }
    }

    invariant every i in 0..candidates.size {
      every j in 0..i { candidates[i] != candidates[j] }
    }

    invariant (gap is none)
      == every done in chain[..position] { is_whole(all, done.link, action.at) }

    for author in all[step.link].authors { candidates.push_unique(author) }
    if gap is none { gap = gap_behind(all, step.link, action.at) }
  }

  if chain.is_empty() { gap = :no_session }
  if gap is none and not loops.all_lead_to_someone(all, action, chain) { gap = :circular }
  prove if gap is none { candidates.size > 0 } by {
    chain_names_whom_it_leads_to(all, action, chain, chain[0].link)
  }

  Attribution { chain, candidates, gap }
}

// The author is established only if the chain is whole and leads to nobody else.
pub fn Attribution.author(self) -> Author? {
  if @gap is none and @candidates.size == 1 { @candidates[0] } else { none }
}
