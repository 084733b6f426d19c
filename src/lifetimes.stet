// Finds when each session and connection began and ended.
import time
import ./holders { Holders }
import ./links { Ending, Kind, Link, Name, port_name }
import ./records { Event, Record }

// `history` has to be in order of time.
pub fn find(history: [Record]) -> Holders {
  var held = Holders.new()
  for instant in history.chunks_by(record => record.at) { add_instant(edit held, instant) }
  held
}

// A boot goes first, so that it doesn't end a job that starts with the host. What's missing is
// assumed last, since a record may be listed before the start that it needs.
fn add_instant(edit held: Holders, instant: [Record]) {
  for record in instant {
    if record.event is :boot {
      held.close_all_on(record.host, Ending {
        at: record.at,
        source: record.source,
        is_logged: false,
      })
    }
  }

  for record in instant { add(edit held, record) }
  for record in instant {
    assume_holder(edit held, record)
    assume_terminal(edit held, record)
  }
}

fn add(edit held: Holders, record: Record) {
  match record.event {
    :sign_in(id, sign_in) => open_session(edit held, record, id, :sign_in(sign_in))
    :switch(id, parent, account) => open_session(edit held, record, id, :switch(parent, account))
    :scheduled(id, job) => open_session(edit held, record, id, :scheduled(job))
    :terminal(id) => open_session(edit held, record, id, :terminal)
    :end(id) => {
      unknown = Link.new(record, id, :unknown_session)
      end_holder(edit held, record, :session(record.host, id), unknown)
    }
    :connect(id, route) =>
      held.open(port_name(record.host, route), Link.new(record, id, :connection(route)))
    :disconnect(route) => {
      unknown = Link.new(record, "", :unknown_connection(route))
      end_holder(edit held, record, port_name(record.host, route), unknown)
    }
    :attach(_, _) | :detach(_, _) | :action(_, _, _) | :boot => {}
  }
}

fn open_session(edit held: Holders, record: Record, id: Str, take kind: Kind) {
  held.open(:session(record.host, id), Link.new(record, id, kind))
}

// An end with no start shows that someone unknown held the name. Without a link for them, their
// work could pass to a holder who came just before or after, at a time that's logged as the same.
fn end_holder(edit held: Holders, record: Record, name: Name, take unknown: Link) {
  if held.close(name, Ending.logged(record)) { return }

  unknown.start = held.last_ending(name)?.at else min(Moment.from_ms(time.min_millis), record.at)
  unknown.end = Ending.logged(record)
  unknown.gap = :start_not_logged
  held.open(name, unknown)
}

// An id that's used after its end shows an unknown holder too, even if the logs stop before theirs.
fn assume_holder(edit held: Holders, use: Record) {
  id = session_used_by(use.event) else return
  name: Name = :session(use.host, id)
  end = held.last_ending(name) else return
  if end.at < use.at or use.is_written_after(end.source) {
    unknown = Link.new(use, id, :unknown_session)
    held.open(name, Link { ..unknown, start: end.at, gap: :start_not_logged })
  }
}

// A detach isn't a use, since it's often logged after its client's end.
fn session_used_by(event: Event) -> Str? {
  match event {
    :switch(_, id, _) | :connect(id, _) | :attach(id, _) | :action(id, _, _) => id[..]
    :sign_in(..) | :scheduled(..) | :terminal(_) | :end(_) | :disconnect(_) | :detach(..) | :boot =>
      none
  }
}

// A terminal may have been left running since before the logs begin. Those who attach to it are
// candidates, but there's no telling who else was still there.
fn assume_terminal(edit held: Holders, record: Record) {
  :attach(_, id) = record.event else return
  name: Name = :session(record.host, id)
  if held.terminals_at(name, record.at).is_empty() {
    held.open(name, Link { ..Link.new(record, id, :terminal), gap: :start_not_logged })
  }
}
