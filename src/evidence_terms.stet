// What it means for the links and the actions to be those that the records give. These terms call
// none of the code that the claims are about.
import ./attachment_terms {
  Stay, attach_count, begins_in, detach_count, holds_through, is_at_terminal, is_attachment,
  begins_and_detaches_in, may_be_taken, outlives, stands_for, takes_detach,
}
import ./link_terms {
  are_holders, comes_from, ends_after_start, held_at, is_assumed, shows, take_turns,
}
import ./links { Action, Author, Evidence, Link, LinkId, Name }
import ./records { Record, Route, SignIn }
import ./site { Site }

// A switch or a connection leads to just those who held its parent's id when it began.
pub spec fn leads_to_parent(all: [Link], id: LinkId, link: Link, parent: Text) -> Bool {
  name = Name.session(link.host, parent)
  link.authors.is_empty()
    and (link.gap is none) == not link.upstream.is_empty()
    and (every behind in link.upstream { held_at(all, behind, name, link.start) })
    and every other in 0..all.size {
      if other != id and held_at(all, other, name, link.start) { link.upstream.has(other) }
    }
}

pub spec fn is_by(known: Site, sign_in: SignIn, person: Text) -> Bool {
  known.is_owner(person, sign_in.account, sign_in.key)
    or (sign_in.route is some(route) and known.is_at(person, route.from.address))
}

// The sign-in names just those who own its account, its key or the address that it came from.
pub spec fn names_owners(known: Site, sign_in: SignIn, authors: [Author]) -> Bool {
  every who: Author {
    authors.has(who) == (who is :person(name) and is_by(known, sign_in, name))
  }
}

// The route that a sign-in came by, if it came from one of the site's own servers.
pub spec fn hop_route(known: Site, link: Link) -> Route? {
  if link.kind is :sign_in(sign_in)
      and sign_in.route is some(route)
      and known.is_inside(route.from.address) {
    route
  } else {
    none
  }
}

pub spec fn stays_on_its_host(route: Route) -> Bool {
  route.from.address.scope() is :loopback or route.to.address.scope() is :loopback
}

// The link is a connection that was open on the hop's route when the hop began. It may be any
// server's, unless the route can't leave the hop's own.
pub spec fn could_carry(all: [Link], id: LinkId, hop: Link, route: Route) -> Bool {
  id < all.size
    and held_at(all, id, Name.port(all[id].host, route), hop.start)
    and (all[id].host == hop.host or not stays_on_its_host(route))
}

// A hop leads only to connections that could have carried it. Its credentials count only if no such
// connection was logged, and then there's a gap.
pub spec fn leads_to_source(all: [Link], known: Site, link: Link, sign_in: SignIn) -> Bool {
  if hop_route(known, link) is some(route) {
    (every behind in link.upstream { could_carry(all, behind, link, route) })
      and if any behind in link.upstream { all[behind].kind is :connection(_) } {
        link.authors.is_empty() and link.gap is none
      } else {
        names_owners(known, sign_in, link.authors) and link.gap is not none
      }
  } else {
    link.upstream.is_empty()
      and names_owners(known, sign_in, link.authors)
      and (link.gap is none) == not link.authors.is_empty()
  }
}

// What the link at `id` leads to and whom it names, apart from a terminal's attachments.
pub spec fn has_origin(all: [Link], known: Site, id: LinkId, link: Link) -> Bool {
  match link.kind {
    :sign_in(sign_in) => leads_to_source(all, known, link, sign_in)
    :switch(parent, _) => leads_to_parent(all, id, link, parent)
    :connection(_) => leads_to_parent(all, id, link, link.session)
    :scheduled(job) =>
      link.upstream.is_empty() and link.authors == [Author.scheduled_job(job)] and link.gap is none
    :terminal | :attachment(_) => link.authors.is_empty()
    :unknown_session | :unknown_connection(_) =>
      link.upstream.is_empty() and link.authors.is_empty() and is_assumed(link)
  }
}

// A hop passes over a connection on its route only if an earlier sign-in leads to that one, and
// always does if it's that sign-in's only one. `all` gives the holders, and `traced` the hops.
pub spec fn carry_once(all: [Link], known: Site, traced: [Link]) -> Bool {
  every id, link in traced {
    if hop_route(known, link) is some(route) {
      (every connection in link.upstream { not is_sole_carrier(traced, id, connection) })
        and every connection in 0..all.size {
          if could_carry(all, connection, link, route) {
            link.upstream.has(connection) or is_carrier(traced, id, connection)
          }
        }
    }
  }
}

pub spec fn is_carrier(all: [Link], before: Int, connection: LinkId) -> Bool {
  any id in 0..min(before, all.size) {
    all[id].kind is :sign_in(_) and all[id].upstream.has(connection)
  }
}

pub spec fn is_sole_carrier(all: [Link], before: Int, connection: LinkId) -> Bool {
  any id in 0..min(before, all.size) {
    all[id].kind is :sign_in(_) and all[id].upstream == [connection]
  }
}

// One of the terminal's attachments stands for the record. One outlives a detach only if that ends
// another.
pub spec fn terminal_shows_record(all: [Link], terminal: LinkId, record: Record) -> Bool {
  terminal < all.size
    and (may_be_taken(all, record, terminal)
      or any id in all[terminal].upstream { id < all.size and stands_for(all, record, all[id]) })
    and ((any id in all[terminal].upstream { id < all.size and takes_detach(all, record, all[id]) })
      or every id in all[terminal].upstream {
        id < all.size and not outlives(all, all[id], record)
      })
}

// With more attaches than detaches, an attachment remains. It takes two attaches to make two.
pub spec fn terminal_matches_counts(
  all: [Link],
  history: [Record],
  terminal: LinkId,
  stay: Stay,
) -> Bool {
  terminal < all.size
    and (if holds_through(all, terminal, stay.terminal, stay)
        and attach_count(history, stay) > detach_count(history, stay) {
          any id in all[terminal].upstream {
            id < all.size and begins_in(stay, all[id]) and not begins_and_detaches_in(stay, all[id])
          }
        })
    and every one in all[terminal].upstream {
      every other in all[terminal].upstream {
        if one < other < all.size and begins_in(stay, all[one]) and begins_in(stay, all[other]) {
          attach_count(history, stay) > 1
        }
      }
    }
}

// The terminal leads only to its own attachments, and they show each attach and each detach.
pub spec fn leads_to_attachments(all: [Link], history: [Record], terminal: LinkId) -> Bool {
  terminal < all.size
    and (every id in all[terminal].upstream {
      id < all.size and is_attachment(all, history, terminal, all[id])
    })
    and (every record in history {
      if is_at_terminal(all, record, terminal) { terminal_shows_record(all, terminal, record) }
    })
    and every stay: Stay { terminal_matches_counts(all, history, terminal, stay) }
}

pub spec fn are_links_of(history: [Record], known: Site, all: [Link]) -> Bool {
  take_turns(all)
    and carry_once(all, known, all)
    and (every record in history { shows(all, record) })
    and every id, link in all {
      has_origin(all, known, id, link)
        and (link.kind is :attachment(_)
          or (comes_from(history, all, id) and ends_after_start(link)))
        and (link.kind is not :terminal or leads_to_attachments(all, history, id))
    }
}

pub spec fn is_privileged(known: Site, record: Record) -> Bool {
  record.event is :action(_, account, _) and known.shared_accounts.has(account)
}

// The action says what the record does, and starts from just those who held its session's id.
pub spec fn is_action_of(all: [Link], record: Record, action: Action) -> Bool {
  record.event is :action(session, account, command)
    and action.at == record.at
    and action.host == record.host
    and action.account == account
    and action.command == command
    and action.source == record.source
    and are_holders(all, action.sessions, Name.session(record.host, session), record.at)
}

// There's an action for each record of one under a shared account, in order, and no other.
pub spec fn are_actions_of(history: [Record], known: Site, all: [Link], actions: [Action]) -> Bool {
  privileged = history.filter(record => is_privileged(known, record))
  actions.size == privileged.size
    and every position, action in actions { is_action_of(all, privileged[position], action) }
}

pub spec fn is_evidence_of(history: [Record], known: Site, evidence: Evidence) -> Bool {
  are_links_of(history, known, evidence.links)
    and are_actions_of(history, known, evidence.links, evidence.actions)
    and evidence.left_out
      == history.count(record => record.event is :action(..) and not is_privileged(known, record))
}
