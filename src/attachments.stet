// Links each terminal to the sessions that were attached to it. Starting a terminal makes no link,
// since a terminal outlives its starter and may pass to anyone.
part lemmas/attachments

import ./attachment_terms {
  can_end, is_about, is_at_terminal, is_attachment, is_client_gone, is_made_by, outlasts_its_attach,
  outlives, stands_for,
}
import ./holders { Holders }
import ./link_terms { are_holders, held_at, is_up_to, name_of }
import ./links { Ending, Link, LinkId, Name }
import ./log_terms { is_in_order }
import ./records { Record }

pub data Attachment { terminal: LinkId, link: Link }

// `latest` has the position of each terminal's last attachment from each client id.
type Attachments { all: List<Attachment> = [], latest: Map<(LinkId, Text), Size> = Map() }
  claim every key, position in @latest {
    position < @all.size
      and key.0 == @all[position].terminal
      and key.1 == @all[position].link.session
  }

  // Only the last of them can be open.
  claim every position, each in @all {
    each.link.end is not none
      or (each.link.gap != :start_not_logged
        and @latest.get((each.terminal, each.link.session)) == position)
  }

// At that terminal, an attachment stands for the record, and none outlives it.
pub spec fn heeds(all: [Link], found: [Attachment], record: Record, terminal: LinkId) -> Bool {
  (any each in found {
    each.terminal == terminal and stands_for(all, record, each.link)
  }) and every each in found { each.terminal != terminal or not outlives(each.link, record) }
}

pub spec fn heeds_everywhere(all: [Link], found: [Attachment], record: Record) -> Bool {
  every terminal in 0..all.size {
    if is_at_terminal(all, record, terminal) { heeds(all, found, record, terminal) }
  }
}

pub fn find(held: Holders, history: [Record]) -> List<Attachment> {
  proved require is_in_order(history)

  claim are_attachments(held.links, history, result)
  claim every record in history { heeds_everywhere(held.links, result, record) }

  var found = Attachments {}
  for index, record in history {
    // The records come in order of time, so a later one never undoes what an earlier one did.
    invariant every done in history[..index] { heeds_everywhere(held.links, found.all, done) }

    found.add_record(held, record, proof_only(history))
  }

  var all = take found.all
  spec untrimmed = all
  for position in 0..all.size {
    invariant every other in 0..all.size {
      is_trimmed(held.links, untrimmed[other], all[other])
        and (other < position or all[other] == untrimmed[other])
    }

    prove is_tied(held.links, untrimmed[position])
    end_with_client(edit all[position].link, held)
  }

  proof trimming_keeps_all(held.links, history, untrimmed, all)
  all
}

pub spec fn are_attachments(all: [Link], history: [Record], found: [Attachment]) -> Bool {
  every each in found { is_attachment(all, history, each.terminal, each.link) }
}

fn Attachments.add_record(
  edit self,
  held: Holders,
  record: Record,
  history: ProofOnly<List<Record>>,
) {
  proved require history.has(record)
  proved require are_attachments(held.links, history, @all) and are_up_to(@all, record.at)

  claim are_attachments(held.links, history, @all) and are_up_to(@all, record.at)
  claim keeps_heeding(held.links, record.at, old @all, @all)
  claim heeds_everywhere(held.links, @all, record)

  (:attach(client, id) | :detach(client, id)) = record.event else return
  terminals = terminals_of(held, record, id)
  for index, terminal in terminals {
    invariant are_attachments(held.links, history, @all) and are_up_to(@all, record.at)
    invariant keeps_heeding(held.links, record.at, old @all, @all)
    invariant every done in terminals[..index] { heeds(held.links, @all, record, done) }

    spec before = @all
    link = Link.new(record, client, :attachment(id))
    prove is_ready(held.links, record, before, Attachment { terminal, link })
    if record.event is :attach(..) {
      @attach(held, record, Attachment { terminal, link })
    } else {
      @detach(held, record, Attachment { terminal, link })
    }

    proof step_keeps_all(held.links, history, record, before, @all)
  }
}

// A detach may be logged just after its terminal's end, as it may after its client's.
fn terminals_of(held: Holders, record: Record, id: Str) -> List<LinkId> {
  proved require record.event is :attach(_, named) | :detach(_, named) and named == id

  claim every terminal: LinkId {
    result.has(terminal) == is_at_terminal(held.links, record, terminal)
  }

  name: Name = :session(record.host, id)
  live = held.terminals_at(name, record.at)
  if not live.is_empty() or record.event is :attach(..) { return live }
  if held.last_terminal(name, record.at) is some(last) { [last] } else { [] }
}

fn Attachments.attach(edit self, held: Holders, record: Record, take new: Attachment) {
  proved require is_ready(held.links, record, @all, new) and record.event is :attach(..)

  claim is_step(held.links, record, old @all, @all)
  claim heeds(held.links, @all, record, (old new).terminal)

  new.link.upstream = held.live_at(:session(record.host, new.link.session), record.at)
  if new.link.upstream.is_empty() {
    new.link.gap = :no_parent
  } else if may_be_for_earlier_terminal(held, record, new.terminal) {
    new.link.gap = :terminal_reused
  }

  @add(new)
}

// An attachment often has no detach if its terminal is killed. So one that's wrongly given to the
// id's next terminal would last as long as its client does.
fn may_be_for_earlier_terminal(held: Holders, attach: Record, id: LinkId) -> Bool {
  terminal = held.links[id]
  if attach.is_written_after(terminal.source) { return false }
  held.live_at(:session(terminal.host, terminal.session), attach.at).any(other => {
    other < id and held.links[other].kind is :terminal | :unknown_session
  })
}

// A detach with no attach still shows that someone was there, perhaps all along. `new` is added to
// stand for them, unless the detach ends an attachment that its own client made.
fn Attachments.detach(edit self, held: Holders, record: Record, take new: Attachment) {
  proved require is_ready(held.links, record, @all, new) and record.event is :detach(..)

  claim is_step(held.links, record, old @all, @all)
  claim heeds(held.links, @all, record, (old new).terminal)

  clients = detaching_clients(held, :session(record.host, new.link.session), record.at)
  var since = held.links[new.terminal].start
  if clients.first() is some(client) { since = max(since, held.links[client].start) }

  if @latest.get((new.terminal, new.link.session)) is some(last) {
    // One from before this client began was made by an earlier holder of its id.
    if @all[last].link.end is some(end) {
      since = max(since, end.at)
    } else if since <= @all[last].link.start {
      @all[last].link.end = Ending.logged(record)
      return
    }
  }

  new.link.start = since
  new.link.end = Ending.logged(record)
  new.link.upstream = clients
  new.link.gap = :start_not_logged
  @add(new)
}

// A detach may be logged just after its client's end, and then it's that of the id's last holder.
fn detaching_clients(held: Holders, name: Name, at: Moment) -> List<LinkId> {
  claim every id in result {
    id < held.links.size and name_of(held.links[id]) == name and held.links[id].start <= at
  }

  claim every id in 0..held.links.size {
    if held_at(held.links, id, name, at) {
      result.size > 0 and result[0] <= id and held_at(held.links, result[0], name, at)
    }
  }

  live = held.live_at(name, at)
  if not live.is_empty() { return live }
  if held.last_begun(name, at) is some(last) { [last] } else { [] }
}

// This ends the last attachment from the same client id, if its own end was never logged.
fn Attachments.add(edit self, take new: Attachment) {
  proved require new.link.end is not none or new.link.gap != :start_not_logged

  claim @all.size == (old @all).size + 1 and @all[@all.size - 1] == old new
  claim every position, before in old @all {
    @all[position].terminal == before.terminal
      and @all[position].link
        == holders.ended_if(
          before.terminal == (old new).terminal and before.link.session == (old new).link.session,
          before.link,
          Ending { at: (old new).link.start, source: (old new).link.source, is_logged: false },
        )
  }

  key = (new.terminal, copy new.link.session)
  if @latest.get(key) is some(last) and @all[last].link.end is none {
    @all[last].link.end = Ending { at: new.link.start, source: new.link.source, is_logged: false }
  }

  @latest[key] = @all.size
  @all.push(new)
}

// A client that hangs up often logs no detach.
fn end_with_client(edit link: Link, held: Holders) {
  client = link.upstream.max() else return
  client_end = held.links[client].end else return

  // What seems to take an unknown holder's id may be that same holder, as a terminal in use is.
  if held.links[client].kind is :unknown_session and not client_end.is_logged { return }
  if link.end is some(end) and (end.is_logged or end.at <= client_end.at) { return }
  link.end = Ending { ..client_end, is_logged: false }
}
