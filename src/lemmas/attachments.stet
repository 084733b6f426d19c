// Why the attachments are just those that the records give.
part of attachments

spec fn are_up_to(found: [Attachment], at: Moment) -> Bool {
  every each in found { is_up_to(each.link, at) }
}

// What's known of an attachment without the record that made it.
spec fn is_tied(all: [Link], each: Attachment) -> Bool {
  link = each.link
  client = Name.session(link.host, link.session)
  each.terminal < all.size
    and link.host == all[each.terminal].host
    and link.kind == :attachment(all[each.terminal].session)
    and (every id in link.upstream { id < all.size and name_of(all[id]) == client })
    and (link.gap == :start_not_logged
      or (all[each.terminal].start <= link.start
        and are_holders(all, link.upstream, client, link.start)))
}

// `new` has what the record itself says, and nothing has been looked up for it yet.
spec fn is_ready(all: [Link], record: Record, found: [Attachment], new: Attachment) -> Bool {
  are_up_to(found, record.at)
    and (every each in found { is_tied(all, each) })
    and is_at_terminal(all, record, new.terminal)
    and is_about(record, new.link)
    and new.link.start == record.at
    and new.link.source == record.source
    and new.link.end is none
    and new.link.gap is none
    and new.link.authors.is_empty()
}

spec fn may_end_at(all: [Link], record: Record, link: Link) -> Bool {
  link.end is not some(end) or is_client_gone(all, link, end.at) or can_end(record, link)
}

spec fn differ_only_in_end(before: Attachment, after: Attachment) -> Bool {
  after.terminal == before.terminal and after.link == Link { ..before.link, end: after.link.end }
}

spec fn is_replaced(found: [Attachment], each: Attachment) -> Bool {
  any other in found {
    other.terminal == each.terminal
      and other.link.host == each.link.host
      and other.link.session == each.link.session
      and other.link.kind == each.link.kind
      and other.link.start == each.link.start
      and other.link.gap != :start_not_logged
      and other.link.end is none
  }
}

// All that one record may do at a terminal: end an attachment that's open, and add one. If it ends
// one as soon as it began, another stands for the same attach.
spec fn is_step(all: [Link], record: Record, before: [Attachment], after: [Attachment]) -> Bool {
  before.size <= after.size and every position, each in after {
    is_up_to(each.link, record.at)
      and if position < before.size {
        each == before[position]
          or (before[position].link.end is none
            and differ_only_in_end(before[position], each)
            and may_end_at(all, record, each.link)
            and (outlasts_its_attach(all, each.link) or is_replaced(after, each)))
      } else {
        is_made_by(all, record, each.terminal, each.link) and may_end_at(all, record, each.link)
      }
  }
}

spec fn keeps_heeding(all: [Link], now: Moment, before: [Attachment], after: [Attachment]) -> Bool {
  every record: Record {
    every terminal in 0..all.size {
      if record.at <= now and heeds(all, before, record, terminal) {
        heeds(all, after, record, terminal)
      }
    }
  }
}

proof fn step_keeps_all(
  all: [Link],
  history: [Record],
  record: Record,
  before: [Attachment],
  after: [Attachment],
) {
  require history.has(record), is_step(all, record, before, after)
  require are_attachments(all, history, before)

  claim are_attachments(all, history, after) and keeps_heeding(all, record.at, before, after)
}

// The attachment is unchanged, or its unlogged end is brought forward to that of its clients.
spec fn is_trimmed(all: [Link], before: Attachment, after: Attachment) -> Bool {
  after == before
    or (differ_only_in_end(before, after)
      and after.link.end is some(end)
      and is_client_gone(all, after.link, end.at)
      and (before.link.end is not some(was) or (not was.is_logged and end.at <= was.at)))
}

proof fn trimming_keeps_all(
  all: [Link],
  history: [Record],
  before: [Attachment],
  after: [Attachment],
) {
  require are_attachments(all, history, before), before.size == after.size
  require every record in history { heeds_everywhere(all, before, record) }
  require every position in 0..after.size { is_trimmed(all, before[position], after[position]) }

  claim are_attachments(all, history, after)
  claim every record in history { heeds_everywhere(all, after, record) }
}
