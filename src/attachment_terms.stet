// The terms that the claims about attachments are stated in. They call none of the code that the
// claims are about.
import ./link_terms {
  are_holders, has_begun_terminal, has_ended_by, held_at, is_assumed, is_last_terminal, name_of,
}
import ./links { Link, LinkId, Name }
import ./records { Record }

// The record is an attach or a detach, with the attachment's client id and terminal id.
pub spec fn is_about(record: Record, link: Link) -> Bool {
  record.event is :attach(client, id) | :detach(client, id)
    and link.host == record.host
    and link.session == client
    and link.kind == :attachment(id)
}

// The record is an attach or a detach, and that terminal had the id that it names at the time. A
// detach may be logged late, so for that it's enough to be the last terminal that had the id.
pub spec fn is_at_terminal(all: [Link], record: Record, terminal: LinkId) -> Bool {
  record.event is :attach(_, id) | :detach(_, id)
    and has_begun_terminal(all, terminal, Name.session(record.host, id), record.at)
    and (held_at(all, terminal, Name.session(record.host, id), record.at)
      or (record.event is :detach(..)
        and is_last_terminal(all, terminal, Name.session(record.host, id), record.at)))
}

// No earlier terminal can have had the id at the attach's time, or else the attach is written after
// this one's start.
pub spec fn is_sure_of(all: [Link], attach: Record, terminal: LinkId) -> Bool {
  terminal < all.size
    and (attach.is_written_after(all[terminal].source) or every id in 0..terminal {
      if held_at(all, id, Name.session(attach.host, all[terminal].session), attach.at) {
        all[id].kind is not :terminal | :unknown_session
      }
    })
}

// An attach leads to just those who held the client's id at that time. A detach with no attach
// leads only to holders of that id, and always leaves a gap.
pub spec fn is_made_by(all: [Link], record: Record, terminal: LinkId, link: Link) -> Bool {
  client = Name.session(link.host, link.session)
  is_about(record, link)
    and is_at_terminal(all, record, terminal)
    and link.source == record.source
    and link.authors.is_empty()
    and (every id in link.upstream { id < all.size and name_of(all[id]) == client })
    and if record.event is :attach(..) {
      link.start == record.at
        and are_holders(all, link.upstream, client, record.at)
        and (link.gap == :maybe_detached
          or if link.upstream.is_empty() {
            link.gap == :no_parent
          } else if is_sure_of(all, record, terminal) {
            link.gap is none
          } else {
            link.gap == :terminal_reused
          })
    } else {
      link.gap == :start_not_logged
    }
}

// The attachment's clients have ended by that time. If it has none, their id has passed on.
pub spec fn is_client_gone(all: [Link], link: Link, at: Moment) -> Bool {
  if link.upstream.is_empty() {
    any next in all {
      name_of(next) == Name.session(link.host, link.session) and link.start < next.start <= at
    }
  } else {
    every id in link.upstream { id < all.size and has_ended_by(all[id], at) }
  }
}

// The record is a detach with the attachment's ids, at that time.
pub spec fn is_detach_at(record: Record, link: Link, at: Moment) -> Bool {
  record.event is :detach(..) and is_about(record, link) and record.at == at
}

// Only a detach at the attachment's start can have given it the gap `maybe_detached`.
pub spec fn has_detach_if_marked(history: [Record], link: Link) -> Bool {
  link.gap != :maybe_detached or any record in history { is_detach_at(record, link, link.start) }
}

// A record made the attachment, and it lasts until a detach ends it or its client has gone.
pub spec fn is_attachment(all: [Link], history: [Record], terminal: LinkId, link: Link) -> Bool {
  (any record in history { is_made_by(all, record, terminal, link) })
    and has_detach_if_marked(history, link)
    and (link.end is not some(end)
      or if end.is_logged {
        any record in history { is_detach_at(record, link, end.at) }
      } else {
        is_client_gone(all, link, end.at)
      })
}

// The detach ends this attachment. That's one of the detaching client's own, and so leads to the
// first of those who held its id at that time.
pub spec fn is_ended_by_detach(all: [Link], detach: Record, link: Link) -> Bool {
  client = Name.session(link.host, link.session)
  is_about(detach, link)
    and link.start <= detach.at
    and link.end is some(end)
    and end.at == detach.at
    and end.source == detach.source
    and end.is_logged
    and every id in 0..all.size {
      if held_at(all, id, client, detach.at) {
        any found in link.upstream { found <= id and held_at(all, found, client, detach.at) }
      }
    }
}

// An attach starts this attachment, or a detach ends it.
pub spec fn stands_for(all: [Link], record: Record, link: Link) -> Bool {
  if record.event is :attach(..) {
    is_about(record, link) and link.start == record.at and link.gap != :start_not_logged
  } else {
    is_ended_by_detach(all, record, link)
  }
}

// The record is a detach just as the terminal's id changes hands, so it may be an earlier one's.
pub spec fn may_be_taken(all: [Link], record: Record, terminal: LinkId) -> Bool {
  record.event is :detach(..)
    and any earlier in 0..terminal { is_at_terminal(all, record, earlier) }
}

// The attachment began before this detach, and both it and a known client are live after it.
pub spec fn outlives(all: [Link], link: Link, record: Record) -> Bool {
  record.event is :detach(..)
    and is_about(record, link)
    and link.gap != :start_not_logged
    and link.start < record.at
    and not has_ended_by(link, record.at)
    and any id in link.upstream {
      id < all.size and not is_assumed(all[id]) and not has_ended_by(all[id], record.at)
    }
}

// The detach ends this attachment, which a logged attach began.
pub spec fn takes_detach(all: [Link], detach: Record, link: Link) -> Bool {
  is_ended_by_detach(all, detach, link) and link.gap != :start_not_logged
}

// A stretch of time, over which one client id's attaches to one terminal id are counted.
pub data Stay { host: Text, client: Text, terminal: Text, from: Moment, to: Moment }

pub spec fn is_attach_record_in(stay: Stay, record: Record) -> Bool {
  record.host == stay.host
    and record.event == :attach(stay.client, stay.terminal)
    and stay.from <= record.at <= stay.to
}

// A detach at the very end doesn't count, since a link is live at its end.
pub spec fn is_detach_record_in(stay: Stay, record: Record) -> Bool {
  record.host == stay.host
    and record.event == :detach(stay.client, stay.terminal)
    and stay.from <= record.at < stay.to
}

pub spec fn attach_count(history: [Record], stay: Stay) -> Int {
  history.count(record => is_attach_record_in(stay, record))
}

pub spec fn detach_count(history: [Record], stay: Stay) -> Int {
  history.count(record => is_detach_record_in(stay, record))
}

// The link held that id all through the stay.
pub spec fn holds_through(all: [Link], holder: LinkId, id: Text, stay: Stay) -> Bool {
  held_at(all, holder, Name.session(stay.host, id), stay.from)
    and held_at(all, holder, Name.session(stay.host, id), stay.to)
}

// A logged attach began the attachment during the stay.
pub spec fn begins_in(stay: Stay, link: Link) -> Bool {
  link.host == stay.host
    and link.session == stay.client
    and link.kind == :attachment(stay.terminal)
    and link.gap != :start_not_logged
    and stay.from <= link.start <= stay.to
}

// A detach also ended it during the stay, and not at the very end.
pub spec fn begins_and_detaches_in(stay: Stay, link: Link) -> Bool {
  begins_in(stay, link) and link.end is some(end) and end.is_logged and end.at < stay.to
}
