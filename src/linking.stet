// Turns a history of records into links. The first pass finds when each one began and ended, and
// the second finds what each was opened from. They're separate because records with equal times
// come in any order, so a link may be listed before the one that it leads back to.
import ./attachments
import ./holders { Holders }
import ./lifetimes
import ./links { Action, Author, Evidence, Gap, Link, LinkId, port_name }
import ./log_terms { is_in_order }
import ./records { Record, SignIn }
import ./site { Site }

pub fn link(history: [Record], known: Site) -> Evidence {
  proved require is_in_order(history)

  held = lifetimes.find(history)
  actions = history.filter_map(record => privileged_action(held, record, known))
  left_out = history.count(record => record.event is :action(_, _, _)) - actions.size
  origins = find_origins(held, known)
  attached = attachments.find(held, history)

  var all = held.into_links()
  for id, origin in take origins {
    all[id].upstream = origin.upstream
    all[id].authors = origin.authors
    all[id].gap = origin.gap
  }

  for attachment in take attached {
    all[attachment.terminal].upstream.push(all.size)
    all.push(attachment.link)
  }

  Evidence { links: all, actions, left_out }
}

fn privileged_action(held: Holders, record: Record, known: Site) -> Action? {
  :action(session, account, command) = record.event else return none
  if not known.shared_accounts.has(account) { return none }

  sessions = held.live_at(:session(record.host, session), record.at)
  Action { at: record.at, host: record.host, account, command, source: record.source, sessions }
}

// What's behind a session or a connection. The fields are those of a Link.
data Origin { upstream: List<LinkId> = [], authors: List<Author> = [], gap: Gap? = none }

// A link is tied to what it was opened from at its start, so a later holder of the same id or port
// never inherits it.
fn find_origins(held: Holders, known: Site) -> List<Origin> {
  var origins = List<Origin>(), carriers = Carriers {}
  for id, link in held.links {
    origins.push(match link.kind {
      :sign_in(sign_in) => sign_in_origin(held, link, sign_in, known, edit carriers)
      :switch(parent, _) => parent_origin(held, id, parent)
      :connection(_) => parent_origin(held, id, link.session)
      :scheduled(job) => Origin { authors: [:scheduled_job(job)] }
      :terminal | :attachment(_) | :unknown_session | :unknown_connection(_) => Origin {
        gap: link.gap,
      }
    })
  }

  origins
}

fn parent_origin(held: Holders, id: LinkId, parent: Str) -> Origin {
  link = held.links[id]
  parents = held.live_at(:session(link.host, parent), link.start).filter(found => found != id)
  if parents.is_empty() { Origin { gap: :no_parent } } else { Origin { upstream: parents } }
}

// A hop belongs to whoever is behind its connection, whatever credentials it used: a job may hold
// a person's key, and a terminal may have passed to someone else since.
fn sign_in_origin(
  held: Holders,
  link: Link,
  sign_in: SignIn,
  known: Site,
  edit carriers: Carriers,
) -> Origin {
  var origin = Origin {}
  if sign_in.route is some(route) and known.is_inside(route.from.address) {
    origin.upstream = carriers.use(held.live_at(port_name(link.host, route), link.start))
    if origin.upstream.any(found => held.links[found].kind is :connection(_)) { return origin }
    origin.gap = :no_connection
  }

  origin.authors = known.owners(sign_in.account, sign_in.key).map(name => :person(name))
  if origin.gap is none and origin.authors.is_empty() { origin.gap = :unknown_credential }
  origin
}

// The connections that have carried a sign-in.
type Carriers {
  used: Set<LinkId> = Set(),
  sign_in_counts: Map<List<LinkId>, Int> = Map(),  // by the connections that each could have used
}

// A connection carries one sign-in. A second one on the same port came by another connection, even
// if the first was never seen to close. If two match, it's unknown which was used, so neither is
// ruled out until they've had two sign-ins.
fn Carriers.use(edit self, matching: [LinkId]) -> List<LinkId> {
  unused = matching.filter(id => not @used.has(id))
  if unused.size > 1 { @sign_in_counts.increment(unused) }
  if unused.size == 1 or @sign_in_counts.get(unused) == unused.size { @used.extend(unused) }
  unused
}
