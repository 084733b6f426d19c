// Finds when each session and connection began and ended. Where the records show a holder whose
// start wasn't logged, one of the functions with `assume` in its name adds a stand-in for them.
part lemmas/lifetimes

import time
import ./holders { Holders }
import ./link_terms {
  comes_from, ends, is_assumed, is_ended_by, is_up_to, name_freed_by, name_taken_by, shows, starts,
}
import ./log_terms { is_in_order }
import ./links { Ending, Kind, Link, Name }
import ./records { Event, Record, Source }
import ./early_uses { EarlyUses }

pub fn find(history: [Record]) -> Holders {
  proved require is_in_order(history)

  claim every id in 0..result.links.size { comes_from(history, result.links, id) }
  claim every record in history { shows(result.links, record) }

  var held = Holders.new(), early_uses = EarlyUses.new()
  instants = history.chunks_by(record => record.at)
  proof chunks_are_instants(history)
  for index, instant in instants {
    invariant every id in 0..held.links.size { comes_from(history, held.links, id) }
    invariant if index == 0 {
      held.links.is_empty()
    } else {
      are_up_to(held.links, instants[index - 1][0].at)
    }

    invariant every done in instants[..index] {
      every record in done {
        record.at <= instants[index - 1][0].at and shows(held.links, record)
      }
    }

    add_instant(edit held, instant, early_uses, proof_only(history))
    note_early_uses(edit early_uses, held, instant)
  }

  held
}

// A boot goes first, so that it doesn't end a job that starts with the host. What this instant
// shows to be missing is assumed last, since a record may be listed before the start that it needs.
fn add_instant(
  edit held: Holders,
  instant: [Record],
  early_uses: EarlyUses,
  history: ProofOnly<List<Record>>,
) {
  proved require instant.size > 0
  proved require every record in instant { history.has(record) and record.at == instant[0].at }
  proved require is_progress(history, instant[0].at, held.links, held.links)

  claim is_progress(history, instant[0].at, (old held).links, held.links)
  claim every record in instant { shows(held.links, record) }

  spec earlier = held.links
  for index, record in instant {
    invariant is_progress(history, instant[0].at, earlier, held.links)
    invariant every done in instant[..index] { done.event is not :boot or shows(held.links, done) }

    spec before = held.links
    if record.event is :boot { boot(edit held, record) }
    proof step_makes_progress(history, record, earlier, before, held.links)
  }

  for index, record in instant {
    invariant is_progress(history, instant[0].at, earlier, held.links)
    invariant every done in instant { done.event is not :boot or shows(held.links, done) }
    invariant every done in instant[..index] { shows(held.links, done) }

    spec before = held.links
    assume_holder_if_used_before_start(edit held, record, early_uses)
    proof step_makes_progress(history, record, earlier, before, held.links)
    spec between = held.links
    add(edit held, record)
    proof step_makes_progress(history, record, earlier, between, held.links)
  }

  for record in instant {
    spec before = held.links
    if record.event is :end(id) {
      assume_holder_after_unclear_end(edit held, record, id)
    } else {
      assume_holder_if_used_after_end(edit held, record)
    }

    proof step_makes_progress(history, record, earlier, before, held.links)
    spec between = held.links
    assume_terminal_if_attach_finds_none(edit held, record)
    proof step_makes_progress(history, record, earlier, between, held.links)
  }
}

fn boot(edit held: Holders, record: Record) {
  proved require are_up_to(held.links, record.at) and record.event is :boot

  claim is_step(record, (old held).links, held.links) and shows(held.links, record)

  held.close_all_on(record.host, Ending { at: record.at, source: record.source, is_logged: false })
}

fn add(edit held: Holders, record: Record) {
  proved require are_up_to(held.links, record.at)

  claim is_step(record, (old held).links, held.links)
  claim record.event is :boot or shows(held.links, record)

  match record.event {
    :sign_in(id, sign_in) => open_session(edit held, record, id, :sign_in(sign_in))
    :switch(id, parent, account) => open_session(edit held, record, id, :switch(parent, account))
    :scheduled(id, job) => open_session(edit held, record, id, :scheduled(job))
    :terminal(id) => open_session(edit held, record, id, :terminal)
    :end(id) => end_or_assume_holder(edit held, record, :session(record.host, id))
    :connect(id, route) =>
      held.open(:port(record.host, route), Link.new(record, id, :connection(route)))
    :disconnect(route) => end_or_assume_holder(edit held, record, :port(record.host, route))
    :attach(_, _) | :detach(_, _) | :action(_, _, _) | :boot => {}
  }
}

fn open_session(edit held: Holders, record: Record, id: Str, take kind: Kind) {
  proved require are_up_to(held.links, record.at)
  proved require name_taken_by(record) == Name.session(record.host, id)
  proved require starts(record, Link.new(record, id, kind))

  claim is_step(record, (old held).links, held.links) and shows(held.links, record)

  held.open(:session(record.host, id), Link.new(record, id, kind))
}

// Someone unknown, who held the name from `since` on. The report cites `shown_by` for them.
fn stand_in(name: Name, since: Moment, take shown_by: Source) -> Link {
  (:session(host, _) | :port(host, _)) = name
  (session, kind) = match name {
    :session(_, id) => (id[..], Kind.unknown_session)
    :port(_, route) => ("", Kind.unknown_connection(route))
  }

  Link { host, session, kind, start: since, source: shown_by, gap: :start_not_logged }
}

// An end with no start shows that someone unknown held the name. Without a link for them, their
// work could pass to a holder who came just before or after, at a time that's logged as the same.
fn end_or_assume_holder(edit held: Holders, record: Record, name: Name) {
  proved require are_up_to(held.links, record.at)
  proved require name_freed_by(record) == name

  claim is_step(record, (old held).links, held.links) and shows(held.links, record)

  if held.close(name, Ending.logged(record)) { return }

  since = held.last_ending(name)?.at else min(Moment.from_ms(time.min_millis), record.at)
  held.open(name, Link { ..stand_in(name, since, record.source), end: Ending.logged(record) })
}

// Separate logs don't show what came first within one time. So if a holder got no end of its own,
// the id's last end may have been meant for it, and then one that has just begun is still live.
fn assume_holder_after_unclear_end(edit held: Holders, end: Record, id: Str) {
  proved require are_up_to(held.links, end.at)

  claim is_step(end, (old held).links, held.links)

  name: Name = :session(end.host, id)
  if held.last_ending(name) != Ending.logged(end) { return }

  holders = held.live_at(name, end.at)
  lacks_an_end = holders.any(holder => held.links[holder].end?.is_logged == false)
  is_order_unknown = holders.any(holder => {
    held.links[holder].start == end.at and not end.is_written_after(held.links[holder].source)
  })

  if lacks_an_end and is_order_unknown { held.open(name, stand_in(name, end.at, end.source)) }
}

// An id that's used after its end shows an unknown holder too, even if the logs stop before theirs.
fn assume_holder_if_used_after_end(edit held: Holders, use: Record) {
  proved require are_up_to(held.links, use.at)

  claim is_step(use, (old held).links, held.links)

  id = session_used_by(use.event) else return
  name: Name = :session(use.host, id)
  end = held.last_ending(name) else return
  if end.at < use.at or use.is_written_after(end.source) {
    held.open(name, stand_in(name, end.at, use.source))
  }
}

// Whoever used an id before its first start may have held it until that very moment.
fn assume_holder_if_used_before_start(edit held: Holders, start: Record, early_uses: EarlyUses) {
  proved require are_up_to(held.links, start.at)

  claim is_step(start, (old held).links, held.links)

  (:sign_in(id, _) | :switch(id, _, _) | :scheduled(id, _) | :terminal(id)) =
    start.event else return
  first_use = early_uses.first_use(start.host, id) else return
  name: Name = :session(start.host, id)
  if held.last_begun(name, start.at) is none {
    held.open(name, stand_in(name, start.at, first_use))
  }
}

// A terminal may have been left running since before the logs begin. Those who attach to it are
// candidates, but there's no telling who else was still there.
fn assume_terminal_if_attach_finds_none(edit held: Holders, record: Record) {
  proved require are_up_to(held.links, record.at)

  claim is_step(record, (old held).links, held.links)

  :attach(_, id) = record.event else return
  name: Name = :session(record.host, id)
  if held.terminals_at(name, record.at).is_empty() {
    held.open(name, Link { ..stand_in(name, record.at, record.source), kind: :terminal })
  }
}

fn note_early_uses(edit early_uses: EarlyUses, held: Holders, instant: [Record]) {
  for record in instant {
    if record.event is :boot { early_uses.forget(record.host) }
  }

  for use in instant {
    id = session_used_by(use.event) else continue
    if held.last_begun(:session(use.host, id), use.at) is none { early_uses.add(use, id) }
  }
}

// A detach isn't a use, since it's often logged after its client's end.
fn session_used_by(event: Event) -> Str? {
  match event {
    :switch(_, id, _) | :connect(id, _) | :attach(id, _) | :action(id, _, _) => id[..]
    :sign_in(..) | :scheduled(..) | :terminal(_) | :end(_) | :disconnect(_) | :detach(..) | :boot =>
      none
  }
}
