// Why the attachments are just those that the records give.
part of attachments

// Each pair's list has just its attachments that have no end, oldest first.
spec fn lists_open(open: Map<Pair, Deque<Size>>, found: [Attachment]) -> Bool {
  (every pair, positions in open {
    every j in 0..positions.size {
      positions[j] < found.size
        and found[positions[j]].pair() == pair
        and found[positions[j]].link.end is none
        and found[positions[j]].link.gap != :start_not_logged
        and every i in 0..j {
          positions[i] < positions[j]
            and found[positions[i]].link.start <= found[positions[j]].link.start
        }
    }
  })
    and every position, each in found {
      each.link.end is not none
        or (open.get(each.pair()) is some(positions) and positions.has(position))
    }
}

// Each spare detach is in the logs.
spec fn are_logged(all: [Link], history: [Record], spares: SpareDetaches) -> Bool {
  every (pair, at), _ in spares {
    any record in history {
      record.event is :detach(client, _)
        and client == pair.client
        and record.at == at
        and is_at_terminal(all, record, pair.terminal)
    }
  }
}

spec fn are_by(times: Map<Pair, Moment>, now: Moment) -> Bool {
  every _, time in times { time <= now }
}

spec fn adds_at_most(before: SpareDetaches, after: SpareDetaches, pair: Pair, at: Moment) -> Bool {
  every key, _ in after { before.has(key) or key == (pair, at) }
}

spec fn are_up_to(found: [Attachment], at: Moment) -> Bool {
  every each in found { is_up_to(each.link, at) }
}

// What's known of an attachment without the record that made it.
spec fn is_tied(all: [Link], each: Attachment) -> Bool {
  link = each.link
  client = Name.session(link.host, link.session)
  each.terminal < all.size
    and link.host == all[each.terminal].host
    and link.kind == :attachment(all[each.terminal].session)
    and (every id in link.upstream { id < all.size and name_of(all[id]) == client })
    and (link.gap == :start_not_logged
      or (all[each.terminal].start <= link.start
        and are_holders(all, link.upstream, client, link.start)))
}

// The record is the pair's attach or detach, and nothing later has been added yet.
spec fn is_ready(all: [Link], record: Record, found: [Attachment], pair: Pair) -> Bool {
  are_up_to(found, record.at)
    and (every each in found { is_tied(all, each) })
    and is_at_terminal(all, record, pair.terminal)
    and record.event is :attach(client, _) | :detach(client, _)
    and client == pair.client
}

spec fn may_end_at(all: [Link], record: Record, link: Link) -> Bool {
  link.end is not some(end)
    or if end.is_logged {
      is_detach_at(record, link, end.at)
    } else {
      is_client_gone(all, link, end.at)
    }
}

spec fn with_end(each: Attachment, end: Ending?) -> Attachment {
  Attachment { ..each, link: Link { ..each.link, end } }
}

spec fn with_maybe_detached(each: Attachment) -> Attachment {
  Attachment { ..each, link: Link { ..each.link, gap: :maybe_detached } }
}

spec fn is_open_for(pair: Pair, each: Attachment) -> Bool {
  each.pair() == pair and each.link.end is none and each.link.gap != :start_not_logged
}

// Some of the pair's open attachments are given the gap `maybe_detached`.
spec fn are_marked(pair: Pair, before: [Attachment], after: [Attachment]) -> Bool {
  before.size == after.size and every position, each in before {
    after[position] == each
      or (is_open_for(pair, each) and after[position] == with_maybe_detached(each))
  }
}

// Some of the pair's open attachments from before that time are given the ending.
spec fn are_left(
  pair: Pair,
  since: Moment,
  ending: Ending,
  before: [Attachment],
  after: [Attachment],
) -> Bool {
  before.size == after.size and every position, each in before {
    after[position] == each
      or (is_open_for(pair, each)
        and each.link.start < since
        and after[position] == with_end(each, ending))
  }
}

// All that one record may do at a terminal: end attachments that are open, mark those that began at
// its own time `maybe_detached`, and add one.
spec fn is_step(all: [Link], record: Record, before: [Attachment], after: [Attachment]) -> Bool {
  before.size <= after.size and every position, each in after {
    is_up_to(each.link, record.at)
      and if position < before.size {
        was = before[position]
        each == was
          or (was.link.end is none
            and was.link.gap != :start_not_logged
            and may_end_at(all, record, each.link)
            and (each == with_end(was, each.link.end)
              or (each == with_end(with_maybe_detached(was), each.link.end)
                and is_detach_at(record, was.link, was.link.start))))
      } else {
        is_made_by(all, record, each.terminal, each.link) and may_end_at(all, record, each.link)
      }
  }
}

spec fn has_same_counts(before: [Attachment], after: [Attachment]) -> Bool {
  every terminal: LinkId {
    every stay: Stay {
      begun_count(after, terminal, stay) == begun_count(before, terminal, stay)
        and detached_count(after, terminal, stay) == detached_count(before, terminal, stay)
    }
  }
}

// If the record `applies` to the terminal, an attach adds an attachment and a detach may end one.
spec fn counts_record(
  record: Record,
  applies: Bool,
  terminal: LinkId,
  before: [Attachment],
  after: [Attachment],
) -> Bool {
  every stay: Stay {
    begun_count(after, terminal, stay)
        == begun_count(before, terminal, stay) + Int(applies and is_attach_record_in(stay, record))
      and detached_count(after, terminal, stay)
        <= detached_count(before, terminal, stay)
          + Int(applies and is_detach_record_in(stay, record))
  }
}

// The leaver's clients have had the detach's id, and the first is the first of any who hold it
// then.
spec fn is_leaver(all: [Link], detach: Record, leaver: Leaver) -> Bool {
  name = Name.session(detach.host, leaver.pair.client)
  clients = leaver.clients
  leaver.pair.terminal < all.size
    and (every id in clients {
      id < all.size and name_of(all[id]) == name and all[id].start <= detach.at
    })
    and (every id in 0..all.size {
      if held_at(all, id, name, detach.at) {
        clients.size > 0 and clients[0] <= id and held_at(all, clients[0], name, detach.at)
      }
    })
    and leaver.since
      == if clients.size > 0 {
        max(all[leaver.pair.terminal].start, all[clients[0]].start)
      } else {
        all[leaver.pair.terminal].start
      }
}

// None of the pair's open attachments began before that time.
spec fn are_open_since(pair: Pair, since: Moment, found: [Attachment]) -> Bool {
  every each in found {
    if each.pair() == pair and each.link.end is none { since <= each.link.start }
  }
}

spec fn has_no_leftovers(all: [Link], found: [Attachment], leaver: Leaver) -> Bool {
  leaver.clients.first() is not some(client)
    or (client < all.size
      and (is_assumed(all[client]) or are_open_since(leaver.pair, all[client].start, found)))
}

proof fn only_first_has_leftovers(
  all: [Link],
  detach: Record,
  found: [Attachment],
  leaver: Leaver,
  first_terminal: LinkId,
) {
  require take_turns(all), is_ready(all, detach, found, leaver.pair), is_leaver(all, detach, leaver)
  require every each in found {
    each.link.end is not none or each.link.gap != :start_not_logged
  }

  require first_terminal <= leaver.pair.terminal, is_at_terminal(all, detach, first_terminal)
  require leaver.pair.terminal != first_terminal or has_no_leftovers(all, found, leaver)

  claim has_no_leftovers(all, found, leaver)
}

// The detach has had its effect at that terminal, and has added nothing but a stand-in.
spec fn applies_detach(
  all: [Link],
  detach: Record,
  terminal: LinkId,
  before: [Attachment],
  after: [Attachment],
) -> Bool {
  is_step(all, detach, before, after)
    and list_shows_record_at(all, after, detach, terminal)
    and (every other: LinkId {
      counts_record(detach, other == terminal, other, before, after)
    })
    and every each in after[before.size..] { each.link.gap == :start_not_logged }
}

proof fn marking_keeps_detach(
  all: [Link],
  detach: Record,
  pair: Pair,
  before: [Attachment],
  unmarked: [Attachment],
  after: [Attachment],
) {
  require is_ready(all, detach, before, pair), detach.event is :detach(..)
  require applies_detach(all, detach, pair.terminal, before, unmarked)
  require are_open_since(pair, detach.at, unmarked)
  require are_marked(pair, unmarked, after), has_same_counts(unmarked, after)

  claim applies_detach(all, detach, pair.terminal, before, after)
}

proof fn one_more_matches_counts(
  all: [Link],
  done: [Record],
  record: Record,
  before: [Attachment],
  after: [Attachment],
) {
  require list_matches_counts(all, done, before)
  require every terminal: LinkId {
    counts_record(record, is_at_terminal(all, record, terminal), terminal, before, after)
  }

  claim list_matches_counts(all, done + [record], after)
}

spec fn list_keeps_showing(
  all: [Link],
  now: Moment,
  before: [Attachment],
  after: [Attachment],
) -> Bool {
  every record: Record {
    every terminal in 0..all.size {
      if record.at <= now and list_shows_record_at(all, before, record, terminal) {
        list_shows_record_at(all, after, record, terminal)
      }
    }
  }
}

proof fn step_keeps_all(
  all: [Link],
  history: [Record],
  record: Record,
  before: [Attachment],
  after: [Attachment],
) {
  require history.has(record), is_step(all, record, before, after)
  require are_attachments(all, history, before)
  require every each in after[before.size..] { has_detach_if_marked(history, each.link) }

  claim are_attachments(all, history, after) and list_keeps_showing(all, record.at, before, after)
}

// The attachment is unchanged, or its unlogged end is brought forward to that of its clients.
spec fn is_trimmed(all: [Link], before: Attachment, after: Attachment) -> Bool {
  after == before
    or (after == with_end(before, after.link.end)
      and after.link.end is some(end)
      and not end.is_logged
      and is_client_gone(all, after.link, end.at)
      and (before.link.end is not some(was) or (not was.is_logged and end.at <= was.at)))
}

proof fn trimming_keeps_all(
  all: [Link],
  history: [Record],
  before: [Attachment],
  after: [Attachment],
) {
  require are_attachments(all, history, before), before.size == after.size
  require every record in history { list_shows_record_everywhere(all, before, record) }
  require list_matches_counts(all, history, before)
  require every position in 0..after.size { is_trimmed(all, before[position], after[position]) }

  claim are_attachments(all, history, after) and list_matches_counts(all, history, after)
  claim every record in history { list_shows_record_everywhere(all, after, record) }
}
