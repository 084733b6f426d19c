// Turns a history of records into links. The first pass finds when each one began and ended, and
// the second finds what each was opened from. They're separate because records with equal times
// come in any order, so a link may be listed before the one that it leads back to.
import ./attachments
import ./holders { Holders }
import ./links { Action, Ending, Evidence, Link, LinkId, SessionName }
import ./records { Event, Record, Route, SignIn }
import ./site { Site }

// Every host has the same loopback addresses, so a route between those is named with its host.
data RouteName { route: Route, loopback_host: Text? }

fn route_name(host: Str, route: Route) -> RouteName {
  is_local = site.is_loopback(route.from.address) or site.is_loopback(route.to.address)
  RouteName { route, loopback_host: if is_local { host } else { none } }
}

type Linker {
  links: List<Link> = [],
  sessions: Holders<SessionName> = Holders.new(),
  connections: Holders<RouteName> = Holders.new(),
  used_connections: Set<LinkId> = Set(),
  sign_in_counts: Map<List<LinkId>, Int> = Map(),  // by the connections that each could have used
  since_boot: Map<Text, List<LinkId>> = Map(),
}

// `history` has to be in order of time.
pub fn link(history: [Record], known: Site) -> Evidence {
  var linker = Linker {}
  for instant in history.chunks_by(record => record.at) { linker.add_instant(instant) }
  for id in 0..linker.links.size { linker.find_upstream(id, known) }
  attachments.add(edit linker.links, linker.sessions, history)

  actions = history.filter_map(record => linker.privileged_action(record, known))
  left_out = history.count(record => record.event is :action(_, _, _)) - actions.size
  Evidence { links: take linker.links, actions, left_out }
}

// A boot goes first, so that it doesn't end a job that starts with the host.
fn Linker.add_instant(edit self, instant: [Record]) {
  for record in instant {
    if record.event is :boot { @end_all_on_host(record) }
  }

  for record in instant { @add(record) }
  for record in instant {
    if session_used_by(record.event) is some(id) { @assume_holder(record, id) }
    if record.event is :attach(_, terminal) { @assume_terminal(record, terminal) }
  }
}

fn Linker.add(edit self, record: Record) {
  match record.event {
    :sign_in(id, sign_in) => @open_session(Link.new(record, id, :sign_in(sign_in)))
    :switch(id, parent, account) => @open_session(Link.new(record, id, :switch(parent, account)))
    :scheduled(id, job) => @open_session(Link.new(record, id, :scheduled(job)))
    :terminal(id) => @open_session(Link.new(record, id, :terminal))
    :end(id) => {
      name = SessionName { host: record.host, id }
      end_holder(edit @sessions, edit @links, name, Link.new(record, id, :unknown_session), record)
    }
    :connect(id, route) => @open_connection(route, Link.new(record, id, :connection(route)))
    :disconnect(route) => {
      unknown = Link.new(record, "", :unknown_connection(route))
      end_holder(edit @connections, edit @links, route_name(record.host, route), unknown, record)
    }
    :attach(_, _) | :detach(_, _) | :action(_, _, _) | :boot => {}
  }
}

// An end with no start shows that someone unknown held the name. Without a link for them, their
// work could pass to a holder who came just before or after, at a time that's logged as the same.
fn end_holder<K: Key + Copy + Owned>(
  edit names: Holders<K>,
  edit all: List<Link>,
  name: K,
  take unknown: Link,
  record: Record,
) {
  if names.close(edit all, name, Ending.logged(record)) { return }

  unknown.start = names.free_since(all, name)
  unknown.end = Ending.logged(record)
  unknown.gap = :start_not_logged
  names.open(edit all, name, unknown)
}

// A detach isn't a use, since it's often logged after its client's end.
fn session_used_by(event: Event) -> Str? {
  match event {
    :switch(_, id, _) | :connect(id, _) | :attach(id, _) | :action(id, _, _) => id[..]
    :sign_in(..) | :scheduled(..) | :terminal(_) | :end(_) | :disconnect(_) | :detach(..) | :boot =>
      none
  }
}

// An id that's used after its end shows an unknown holder too, even if the logs stop before theirs.
fn Linker.assume_holder(edit self, use: Record, id: Str) {
  end = @sessions.last_ending(@links, SessionName { host: use.host, id }) else return
  if end.at < use.at or use.is_written_after(end.source) {
    unknown = Link.new(use, id, :unknown_session)
    @open_session(Link { ..unknown, start: end.at, gap: :start_not_logged })
  }
}

// A terminal may have been left running since before the logs begin. Those who attach to it are
// candidates, but there's no telling who else was still there.
fn Linker.assume_terminal(edit self, attach: Record, id: Str) {
  if not attachments.terminals_at(@links, @sessions, attach, id).is_empty() { return }
  @open_session(Link { ..Link.new(attach, id, :terminal), gap: :start_not_logged })
}

fn Linker.open_session(edit self, take session: Link) {
  name = SessionName { host: session.host, id: session.session }
  @since_boot.get_or_insert(session.host, []).push(@links.size)
  @sessions.open(edit @links, name, session)
}

fn Linker.open_connection(edit self, route: Route, take connection: Link) {
  name = route_name(connection.host, route)
  @since_boot.get_or_insert(connection.host, []).push(@links.size)
  @connections.open(edit @links, name, connection)
}

fn Linker.end_all_on_host(edit self, boot: Record) {
  for id in @since_boot.swap_remove(boot.host) else [] {
    if @links[id].end is none {
      @links[id].end = Ending { at: boot.at, source: boot.source, is_logged: false }
    }
  }
}

fn Linker.sessions_at(self, host: Str, id: Str, at: Moment) -> List<LinkId> {
  @sessions.live_at(@links, SessionName { host, id }, at)
}

// A link is tied to what it was opened from at its start, so a later holder of the same id or port
// never inherits it.
fn Linker.find_upstream(edit self, id: LinkId, known: Site) {
  match @links[id].kind {
    :sign_in(sign_in) => @find_origin(id, sign_in, known)
    :switch(parent, _) => @find_parent(id, parent)
    :connection(_) => @find_parent(id, @links[id].session)
    :scheduled(job) => @links[id].authors = [:scheduled_job(job)]
    :terminal | :attachment(_) | :unknown_session | :unknown_connection(_) => {}
  }
}

fn Linker.find_parent(edit self, id: LinkId, parent: Str) {
  parents = @sessions_at(@links[id].host, parent, @links[id].start).filter(found => found != id)
  if parents.is_empty() { @links[id].gap = :no_parent }
  @links[id].upstream = parents
}

// A hop belongs to whoever is behind its connection, whatever credentials it used: a job may hold
// a person's key, and a terminal may have passed to someone else since.
fn Linker.find_origin(edit self, id: LinkId, sign_in: SignIn, known: Site) {
  if sign_in.route is some(route) and known.is_inside(route.from.address) {
    @links[id].upstream = @use_connection(route_name(@links[id].host, route), @links[id].start)
    if @links[id].upstream.any(found => @links[found].kind is :connection(_)) { return }
    @links[id].gap = :no_connection
  }

  edit signed_in = @links[id]
  signed_in.authors = known.owners(sign_in.account, sign_in.key).map(name => :person(name))
  if signed_in.gap is none and signed_in.authors.is_empty() { signed_in.gap = :unknown_credential }
}

// A connection carries one sign-in. A second one on the same port came by another connection, even
// if the first was never seen to close. If two match, it's unknown which was used, so neither is
// ruled out until they've had two sign-ins.
fn Linker.use_connection(edit self, name: RouteName, at: Moment) -> List<LinkId> {
  unused = @connections.live_at(@links, name, at).filter(id => not @used_connections.has(id))
  if unused.size > 1 { @sign_in_counts.increment(unused) }
  if unused.size == 1 or @sign_in_counts.get(unused) == unused.size {
    @used_connections.extend(unused)
  }

  unused
}

fn Linker.privileged_action(self, record: Record, known: Site) -> Action? {
  :action(session, account, command) = record.event else return none
  if not known.shared_accounts.has(account) { return none }

  sessions = @sessions_at(record.host, session, record.at)
  Action { at: record.at, host: record.host, account, command, source: record.source, sessions }
}
