// The terms that the claims are stated in. They call none of the code that the claims are about.
import ./chains { Step }
import ./links { Action, Link, LinkId }

pub spec fn was_live(all: [Link], id: LinkId, at: Moment) -> Bool {
  id < all.size and not (at < all[id].start) and not (all[id].end is some(end) and end.at < at)
}

pub spec fn is_in(chain: [Step], id: LinkId) -> Bool {
  any step in chain { step.link == id }
}

// The step's link was live, and is either the action's session or right behind a step of the chain.
pub spec fn is_supported(all: [Link], action: Action, chain: [Step], step: Step) -> Bool {
  was_live(all, step.link, action.at) and match step.supports {
    none => action.sessions.has(step.link)
    some(above) => above < chain.size
      and chain[above].link < all.size
      and all[chain[above].link].upstream.has(step.link)
  }
}

// Each step leads, by earlier steps and so without a loop, to the action's own session.
pub spec fn is_sound(all: [Link], action: Action, chain: [Step]) -> Bool {
  every position, step in chain {
    is_supported(all, action, chain, step)
      and (step.supports is not some(above) or above < position)
  }
}

// No live link is left out, either at the action's session or behind any step.
pub spec fn is_complete(all: [Link], action: Action, chain: [Step]) -> Bool {
  (every id in action.sessions {
    if was_live(all, id, action.at) { is_in(chain, id) }
  })
    and every step in chain {
      step.link < all.size and every id in all[step.link].upstream {
        if was_live(all, id, action.at) { is_in(chain, id) }
      }
    }
}
