// Turns a history of records into links, in three passes. The first finds when each session and
// connection began and ended, the second what each was opened from, and the third who was attached
// to each terminal. The first has to finish before the others, because records with equal times
// come in any order, so a link may be listed before the one that it leads back to.
part lemmas/linking

import ./attachment_terms { is_attachment }
import ./attachments { Attachment }
import ./evidence_terms {
  are_actions_of, are_links_of, carry_once, could_carry, has_origin, hop_route, is_carrier,
  is_evidence_of, is_sole_carrier, leads_to_attachments, leads_to_parent, leads_to_source,
}
import ./holders { Holders, ServersByRoute, lists_servers }
import ./lifetimes
import ./link_terms {
  comes_from, ends_after_start, held_at, is_assumed, name_of, shows, take_turns,
}
import ./links { Action, Author, Evidence, Gap, Link, LinkId, Name }
import ./log_terms { is_in_order }
import ./records { Record, Route, SignIn }
import ./site { Site }

pub fn link(history: [Record], known: Site) -> Evidence {
  proved require is_in_order(history)

  claim is_evidence_of(history, known, result)

  held = lifetimes.find(history)
  actions = privileged_actions(held, history, known)
  left_out = history.count(record => record.event is :action(_, _, _)) - actions.size
  origins = find_origins(held, known)
  attached = attachments.find(held, history)

  spec untraced = held.links
  spec traced = traced_by(untraced, origins)
  spec terminal_links = attached
  all = with_attachments(with_origins(held.into_links(), origins), attached)
  proof joining_keeps_all(untraced, traced, terminal_links, all, history, known)
  proof actions_stay(untraced, all, history, known, actions)
  Evidence { links: all, actions, left_out }
}

fn privileged_actions(held: Holders, history: [Record], known: Site) -> List<Action> {
  claim are_actions_of(history, known, held.links, result)

  var actions = List<Action>()
  for record in history {
    :action(session, account, command) = record.event else continue
    if not known.shared_accounts.has(account) { continue }

    sessions = held.live_at(:session(record.host, session), record.at)
    actions.push(Action {
      at: record.at,
      host: record.host,
      account,
      command,
      source: record.source,
      sessions,
    })
  }

  actions
}

fn with_origins(take all: List<Link>, take origins: List<Origin>) -> List<Link> {
  proved require all.size == origins.size

  claim identical(result, traced_by(old all, old origins))

  for id, origin in take origins {
    all[id].upstream = origin.upstream
    all[id].authors = origin.authors
    all[id].gap = origin.gap
  }

  all
}

fn with_attachments(take all: List<Link>, take attached: List<Attachment>) -> List<Link> {
  proved require every link in all { link.kind is not :terminal or link.upstream.is_empty() }
  proved require every each in attached {
    each.terminal < all.size and all[each.terminal].kind is :terminal
  }

  claim is_joined(old all, old attached, result)

  for position, attachment in take attached {
    invariant is_joined(old all, (old attached)[..position], all)

    all[attachment.terminal].upstream.push(all.size)
    all.push(attachment.link)
  }

  all
}

// What's behind a session or a connection. The fields are those of a Link.
data Origin { upstream: List<LinkId> = [], authors: List<Author> = [], gap: Gap? = none }

// A link is tied to what it was opened from at its start, so a later holder of the same id or port
// never inherits it.
fn find_origins(held: Holders, known: Site) -> List<Origin> {
  proved require every link in held.links {
    link.kind is not :unknown_session | :unknown_connection(_) or is_assumed(link)
  }

  claim result.size == held.links.size
    and is_traced(held.links, known, traced_by(held.links, result))

  servers = held.servers_by_route()
  var origins = List<Origin>(), carriers = Carriers {}
  for id, link in held.links {
    invariant origins.size == id
    invariant every done in 0..id { fits(held.links, known, done, origins[done]) }
    invariant carry_once(held.links, known, traced_by(held.links, origins))
    invariant lists_carriers(carriers.used, traced_by(held.links, origins))

    spec earlier = origins
    spec used = carriers.used
    origin = match link.kind {
      :sign_in(sign_in) => sign_in_origin(held, servers, link, sign_in, known, edit carriers)
      :switch(parent, _) => parent_origin(held, id, parent)
      :connection(_) => parent_origin(held, id, link.session)
      :scheduled(job) => Origin { authors: [:scheduled_job(job)] }
      :terminal | :attachment(_) | :unknown_session | :unknown_connection(_) => Origin {
        gap: link.gap,
      }
    }

    spec next = with_origin(link, origin)
    origins.push(origin)
    proof one_more_carries_once(
      held.links,
      known,
      traced_by(held.links, earlier),
      next,
      used,
      carriers.used,
    )
  }

  origins
}

fn parent_origin(held: Holders, id: LinkId, parent: Str) -> Origin {
  proved require id < held.links.size

  claim leads_to_parent(held.links, id, with_origin(held.links[id], result), parent)

  link = held.links[id]
  parents = held.live_at(:session(link.host, parent), link.start).filter(found => found != id)
  if parents.is_empty() { Origin { gap: :no_parent } } else { Origin { upstream: parents } }
}

// A hop belongs to whoever is behind its connection, whatever credentials it used: a job may hold
// a person's key, and a terminal may have passed to someone else since. That's so even if its
// address is listed as a person's too, since anyone on that server can connect from it.
fn sign_in_origin(
  held: Holders,
  servers: ServersByRoute,
  link: Link,
  sign_in: SignIn,
  known: Site,
  edit carriers: Carriers,
) -> Origin {
  proved require link.kind == :sign_in(sign_in) and lists_servers(servers, held.links)

  claim leads_to_source(held.links, known, with_origin(link, result), sign_in)
  claim takes_unused(
    held.links,
    known,
    with_origin(link, result),
    (old carriers).used,
    carriers.used,
  )

  var origin = Origin {}
  if sign_in.route is some(route) and known.is_inside(route.from.address) {
    origin.upstream = carriers.use(open_connections(held, servers, link, route))
    if origin.upstream.any(found => held.links[found].kind is :connection(_)) { return origin }
    origin.gap = :no_connection
  }

  owners = known.owners(sign_in.account, sign_in.key, sign_in.route?.from.address)
  origin.authors = owners.map(name => :person(name))
  if origin.gap is none and origin.authors.is_empty() { origin.gap = :unknown_credential }
  origin
}

// Those that the hop could have come by, oldest first. Servers may share an address, so several may
// have one open on the same route.
fn open_connections(
  held: Holders,
  servers: ServersByRoute,
  hop: Link,
  route: Route,
) -> List<LinkId> {
  proved require lists_servers(servers, held.links)

  claim every id: LinkId { result.has(id) == could_carry(held.links, id, hop, route) }

  if site.is_loopback(route.from.address) or site.is_loopback(route.to.address) {
    return held.live_at(:port(hop.host, route), hop.start)
  }

  hosts = servers.get(route) else return []
  var open = List<LinkId>()
  for index, host in hosts {
    invariant every id: LinkId {
      open.has(id)
        == (could_carry(held.links, id, hop, route) and hosts[..index].has(held.links[id].host))
    }

    open.append(held.live_at(:port(host, route), hop.start))
  }

  open.sort_by(id => (held.links[id].start, id))
  open
}

// The connections that have carried a sign-in.
type Carriers {
  used: Set<LinkId> = Set(),
  sign_in_counts: Map<List<LinkId>, Int> = Map(),  // by the connections that each could have used
}

// A connection carries one sign-in. A second one on the same port came by another connection, even
// if the first was never seen to close. If several match, it's unknown which was used, so none is
// ruled out until that same set has had as many sign-ins as it has connections.
fn Carriers.use(edit self, matching: [LinkId]) -> List<LinkId> {
  claim every id: LinkId {
    result.has(id) == (matching.has(id) and not (old @used).has(id))
  }

  claim every id: LinkId {
    if (old @used).has(id) or result == [id] {
      @used.has(id)
    } else {
      result.has(id) or not @used.has(id)
    }
  }

  unused = matching.filter(id => not @used.has(id))
  if unused.size > 1 { @sign_in_counts.increment(unused) }
  if unused.size == 1 or @sign_in_counts.get(unused) == unused.size { @used.extend(unused) }
  unused
}
