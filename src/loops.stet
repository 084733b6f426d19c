// Finds out whether a chain has a branch that only leads back to itself.
part lemmas/loops

import ./chains { Step }
import ./finding_terms {
  Way, goes_to, is_complete, is_in, is_sound, is_way, leads_on_to, leads_to_someone,
}
import ./link_terms { was_live }
import ./links { Action, Author, Link, LinkId }

// Works forward from the links that are known to lead to someone, and sees whether any are left.
pub fn all_lead_to_someone(all: [Link], action: Action, chain: [Step]) -> Bool {
  proved require is_sound(all, action, chain) and is_complete(all, action, chain)

  claim result == every step in chain { leads_to_someone(all, step.link, action.at) }

  var uncleared = uncleared_links(all, action, chain)
  var ahead = links_ahead(all, uncleared, action.at)
  var waiting = ahead.keys().filter(id => not uncleared.has(id))
  while waiting.pop() is some(cleared) {
    invariant every id in uncleared {
      is_in(chain, id) and id < all.size and all[id].authors.is_empty()
    }

    invariant every step in chain {
      uncleared.has(step.link) or leads_to_someone(all, step.link, action.at)
    }

    invariant every id in waiting { leads_to_someone(all, id, action.at) }
    invariant every behind, ids in ahead {
      every id in ids {
        was_live(all, id, action.at) and all[id].upstream.has(behind)
      }
    }

    invariant every id in uncleared {
      waiting.has(id) or every behind in all[id].upstream {
        if was_live(all, behind, action.at) {
          (uncleared.has(behind) or waiting.has(behind))
            and ahead.get(behind) is some(ids)
            and ids.has(id)
        }
      }
    }

    uncleared.swap_remove(cleared)
    ids = ahead.swap_remove(cleared) else continue
    prove every id in ids { leads_to_someone(all, id, action.at) } by {
      leads_on(all, id, cleared, action.at)
    }

    waiting.append(ids)
  }

  prove every id in uncleared { not leads_to_someone(all, id, action.at) } by {
    closed_loop_leads_nowhere(all, uncleared, id, action.at)
  }

  uncleared.is_empty()
}

// The links that the chain's own branches don't take to anyone. A whole chain has none unless a
// branch joins an earlier one, so this usually saves a second look at a terminal's attachments.
fn uncleared_links(all: [Link], action: Action, chain: [Step]) -> Set<LinkId> {
  proved require is_sound(all, action, chain)

  claim every id in result {
    is_in(chain, id) and id < all.size and all[id].authors.is_empty()
  }

  claim every step in chain {
    result.has(step.link) or leads_to_someone(all, step.link, action.at)
  }

  var is_settled = chain.map(step => not all[step.link].authors.is_empty())
  var uncleared = Set<LinkId>()
  prove every step in chain {
    all[step.link].authors.is_empty() or leads_to_someone(all, step.link, action.at)
  } by {
    leads_to_its_own_author(all, step.link, action.at)
  }

  for position, step in reverse chain {
    invariant every i in 0..chain.size {
      if is_settled[i] {
        leads_to_someone(all, chain[i].link, action.at)
      } else {
        all[chain[i].link].authors.is_empty()
      }
    }

    invariant every i in position..chain.size {
      uncleared.has(chain[i].link) or leads_to_someone(all, chain[i].link, action.at)
    }

    if not is_settled[position] {
      uncleared.add(step.link)
    } else if step.supports is some(above) {
      proof leads_on(all, chain[above].link, step.link, action.at)
      is_settled[above] = true
    }
  }

  uncleared
}

// For each live link, those of `ids` that it's right behind.
fn links_ahead(all: [Link], ids: Set<LinkId>, at: Moment) -> Map<LinkId, List<LinkId>> {
  proved require every id in ids { id < all.size }

  claim every behind, listed in result {
    was_live(all, behind, at)
      and listed.size > 0
      and every id in listed { ids.has(id) and all[id].upstream.has(behind) }
  }

  claim every id in ids {
    every behind in all[id].upstream {
      if was_live(all, behind, at) { result.get(behind) is some(listed) and listed.has(id) }
    }
  }

  var ahead = Map<LinkId, List<LinkId>>()
  for id in ids {
    for behind in all[id].upstream {
      if all[behind].is_live(at) { ahead.get_or_insert(behind, []).push(id) }
    }
  }

  ahead
}
