// The terms that the claims about attachments are stated in. They call none of the code that the
// claims are about.
import ./link_terms {
  are_holders, has_begun_terminal, has_ended_by, held_at, is_last_terminal, name_of,
}
import ./links { Link, LinkId, Name }
import ./records { Record }

// The record is an attach or a detach, with the attachment's client id and terminal id.
pub spec fn is_about(record: Record, link: Link) -> Bool {
  record.event is :attach(client, id) | :detach(client, id)
    and link.host == record.host
    and link.session == client
    and link.kind == :attachment(id)
}

// The record is an attach or a detach, and that terminal had the id that it names at the time. A
// detach may be logged late, so for that it's enough to be the last terminal that had the id.
pub spec fn is_at_terminal(all: [Link], record: Record, terminal: LinkId) -> Bool {
  record.event is :attach(_, id) | :detach(_, id)
    and has_begun_terminal(all, terminal, Name.session(record.host, id), record.at)
    and (held_at(all, terminal, Name.session(record.host, id), record.at)
      or (record.event is :detach(..)
        and is_last_terminal(all, terminal, Name.session(record.host, id), record.at)))
}

// No earlier terminal can have had the id at the attach's time, or else the attach is written after
// this one's start.
pub spec fn is_sure_of(all: [Link], attach: Record, terminal: LinkId) -> Bool {
  terminal < all.size
    and (attach.is_written_after(all[terminal].source) or every id in 0..terminal {
      if held_at(all, id, Name.session(attach.host, all[terminal].session), attach.at) {
        all[id].kind is not :terminal | :unknown_session
      }
    })
}

// An attach leads to just those who held the client's id at that time. A detach with no attach
// leads only to holders of that id, and always leaves a gap.
pub spec fn is_made_by(all: [Link], record: Record, terminal: LinkId, link: Link) -> Bool {
  client = Name.session(link.host, link.session)
  is_about(record, link)
    and is_at_terminal(all, record, terminal)
    and link.source == record.source
    and link.authors.is_empty()
    and (every id in link.upstream { id < all.size and name_of(all[id]) == client })
    and if record.event is :attach(..) {
      link.start == record.at
        and are_holders(all, link.upstream, client, record.at)
        and if link.upstream.is_empty() {
          link.gap == :no_parent
        } else if is_sure_of(all, record, terminal) {
          link.gap is none
        } else {
          link.gap == :terminal_reused
        }
    } else {
      link.gap == :start_not_logged
    }
}

// The attachment's clients have ended by that time. If it has none, their id has passed on.
pub spec fn is_client_gone(all: [Link], link: Link, at: Moment) -> Bool {
  if link.upstream.is_empty() {
    any next in all {
      name_of(next) == Name.session(link.host, link.session) and link.start < next.start <= at
    }
  } else {
    every id in link.upstream { id < all.size and has_ended_by(all[id], at) }
  }
}

// The record can give the attachment its end: a detach its own, and an attach one that's not
// logged.
pub spec fn can_end(record: Record, link: Link) -> Bool {
  is_about(record, link)
    and link.end is some(end)
    and end.at == record.at
    and (record.event is :detach(..) or not end.is_logged)
}

// A record made the attachment, and it lasts until a record ends it or its client has gone.
pub spec fn is_attachment(all: [Link], history: [Record], terminal: LinkId, link: Link) -> Bool {
  (any record in history { is_made_by(all, record, terminal, link) })
    and (link.end is not some(end)
      or is_client_gone(all, link, end.at)
      or any record in history { can_end(record, link) })
}

// Only a detach or the client's going ends the attachment at its start. Without this, the attach
// that began it would pass for the record that ends it.
pub spec fn outlasts_its_attach(all: [Link], link: Link) -> Bool {
  link.end is not some(end)
    or link.start < end.at
    or (end.at == link.start and end.is_logged)
    or is_client_gone(all, link, end.at)
}

// An attach starts this attachment, or a detach ends it. That's one of the detaching client's own,
// and so leads to the first of those who held its id at that time.
pub spec fn stands_for(all: [Link], record: Record, link: Link) -> Bool {
  client = Name.session(link.host, link.session)
  is_about(record, link)
    and if record.event is :attach(..) {
      link.start == record.at and link.gap != :start_not_logged and outlasts_its_attach(all, link)
    } else {
      link.end is some(end) and end.at == record.at and end.is_logged and every id in 0..all.size {
        if held_at(all, id, client, record.at) {
          any found in link.upstream { found <= id and held_at(all, found, client, record.at) }
        }
      }
    }
}

// The attachment began before this detach or new attach of its client id, and is live after it.
pub spec fn outlives(link: Link, record: Record) -> Bool {
  is_about(record, link)
    and link.gap != :start_not_logged
    and link.start < record.at
    and not has_ended_by(link, record.at)
}
