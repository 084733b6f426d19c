// The terms that the claims about making links are stated in. They call none of the code that the
// claims are about.
import ./links { Link, LinkId, Name }
import ./records { Record }

pub spec fn name_of(link: Link) -> Name? {
  match link.kind {
    :sign_in(_) | :switch(..) | :scheduled(_) | :terminal | :unknown_session =>
      Name.session(link.host, link.session)
    :connection(route) | :unknown_connection(route) => Name.port(link.host, route)
    :attachment(_) => none
  }
}

pub spec fn was_live(all: [Link], id: LinkId, at: Moment) -> Bool {
  id < all.size and not (at < all[id].start) and not (all[id].end is some(end) and end.at < at)
}

pub spec fn has_ended_by(link: Link, at: Moment) -> Bool { link.end is some(end) and end.at <= at }

// Nothing that's known about the link is later than that time.
pub spec fn is_up_to(link: Link, at: Moment) -> Bool {
  link.start <= at and (link.end is none or has_ended_by(link, at))
}

pub spec fn ends_after_start(link: Link) -> Bool {
  link.end is not some(end) or link.start <= end.at
}

// Links with the same name are in order of time, and each ends no later than the next begins.
pub spec fn take_turns(all: [Link]) -> Bool {
  every j in 0..all.size {
    every i in 0..j {
      if name_of(all[j]) is not none and name_of(all[i]) == name_of(all[j]) {
        has_ended_by(all[i], all[j].start)
      }
    }
  }
}

pub spec fn held_at(all: [Link], id: LinkId, name: Name, at: Moment) -> Bool {
  was_live(all, id, at) and name_of(all[id]) == name
}

// `ids` has every link that held the name at that time, and no other.
pub spec fn are_holders(all: [Link], ids: [LinkId], name: Name, at: Moment) -> Bool {
  (every id in ids { held_at(all, id, name, at) }) and every id in 0..all.size {
    if held_at(all, id, name, at) { ids.has(id) }
  }
}

// The link is a terminal that had taken the name by that time, even if it had also ended.
pub spec fn has_begun_terminal(all: [Link], id: LinkId, name: Name, at: Moment) -> Bool {
  id < all.size and all[id].kind is :terminal and name_of(all[id]) == name and all[id].start <= at
}

pub spec fn is_last_terminal(all: [Link], id: LinkId, name: Name, at: Moment) -> Bool {
  has_begun_terminal(all, id, name, at) and every other in 0..all.size {
    if has_begun_terminal(all, other, name, at) { other <= id }
  }
}

pub spec fn name_taken_by(record: Record) -> Name? {
  match record.event {
    :sign_in(id, _) | :switch(id, _, _) | :scheduled(id, _) | :terminal(id) =>
      Name.session(record.host, id)
    :connect(_, route) => Name.port(record.host, route)
    else => none
  }
}

pub spec fn name_freed_by(record: Record) -> Name? {
  match record.event {
    :end(id) => Name.session(record.host, id)
    :disconnect(route) => Name.port(record.host, route)
    else => none
  }
}

// The link is the session or the connection that the record starts.
pub spec fn starts(record: Record, link: Link) -> Bool {
  link.host == record.host
    and link.start == record.at
    and link.source == record.source
    and match record.event {
      :sign_in(id, sign_in) => link.session == id and link.kind == :sign_in(sign_in)
      :switch(id, parent, account) => link.session == id and link.kind == :switch(parent, account)
      :scheduled(id, job) => link.session == id and link.kind == :scheduled(job)
      :terminal(id) => link.session == id and link.kind == :terminal
      :connect(id, route) => link.session == id and link.kind == :connection(route)
      else => false
    }
}

// The link stands in for one whose start wasn't logged.
pub spec fn is_assumed(link: Link) -> Bool {
  link.gap == :start_not_logged
    and link.kind is :terminal | :unknown_session | :unknown_connection(_)
}

// The link ends at this record, which is its own end, its host's boot or a new use of its name.
pub spec fn ends(record: Record, link: Link) -> Bool {
  link.end is some(end)
    and end.at == record.at
    and end.source == record.source
    and end.is_logged == (name_freed_by(record) is not none)
    and match record.event {
      :boot => record.host == link.host
      :attach(_, terminal) => name_of(link) == Name.session(record.host, terminal)
      else => name_of(link) is some(name)
        and (name_taken_by(record) == name or name_freed_by(record) == name)
    }
}

// A start ends a link only by giving its name to a later one, so it can't just end its own.
pub spec fn is_ended_by(all: [Link], id: LinkId, record: Record) -> Bool {
  id < all.size
    and ends(record, all[id])
    and (name_taken_by(record) is none
      or any later in 0..all.size { id < later and starts(record, all[later]) })
}

// Neither the link's start nor its end was made up.
pub spec fn comes_from(history: [Record], all: [Link], id: LinkId) -> Bool {
  id < all.size
    and (is_assumed(all[id]) or any record in history { starts(record, all[id]) })
    and (all[id].end is none or any record in history { is_ended_by(all, id, record) })
}

// The record wasn't overlooked: a start has its link, an end has a link that ends there, and
// nothing that was seen to start before a boot outlives it.
pub spec fn shows(all: [Link], record: Record) -> Bool {
  (name_taken_by(record) is none or any link in all { starts(record, link) })
    and (name_freed_by(record) is none or any link in all { ends(record, link) })
    and (record.event is not :boot or every link in all {
      if name_of(link) is not none and link.host == record.host and link.start < record.at {
        is_assumed(link) or has_ended_by(link, record.at)
      }
    })
}
