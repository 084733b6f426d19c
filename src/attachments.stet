// Links each terminal to the sessions that were attached to it. Starting a terminal makes no link,
// since a terminal outlives its starter and may pass to anyone.
part lemmas/attachments

import ./attachment_terms {
  Stay, attach_count, begins_and_detaches_in, begins_in, detach_count, has_detach_if_marked,
  holds_through, is_about, is_at_terminal, is_attach_record_in, is_attachment, is_client_gone,
  is_detach_at, is_detach_record_in, is_made_by, may_be_taken, outlives, stands_for, takes_detach,
}
import ./holders { Holders }
import ./link_terms { are_holders, held_at, is_assumed, is_up_to, name_of, take_turns }
import ./links { Ending, Link, LinkId, Name }
import ./log_terms { is_in_order }
import ./records { Record }

pub data Attachment { terminal: LinkId, link: Link }

// A terminal, and the id of a session that may attach to it.
data Pair { terminal: LinkId, client: Text }

fn Attachment.pair(self) -> Pair { Pair { terminal: @terminal, client: @link.session } }

// For each pair and time, the files with a detach that may have had nothing to end.
type SpareDetaches = Map<(Pair, Moment), Set<Text>>

type Attachments {
  all: List<Attachment> = [],
  open: Map<Pair, Deque<Size>> = Map(),  // the positions of those with no end, oldest first
  last_detaches: Map<Pair, Moment> = Map(),
  spare_detaches: SpareDetaches = Map(),
}
  claim lists_open(@open, @all)

// The terms that begin with `list_` are about the list that's found here. Once that's been joined
// to the other links, those in evidence_terms.stet that begin with `terminal_` follow from them.

// At that terminal, an attachment stands for the record. One outlives a detach only if that ends
// another.
pub spec fn list_shows_record_at(
  all: [Link],
  found: [Attachment],
  record: Record,
  terminal: LinkId,
) -> Bool {
  (may_be_taken(all, record, terminal) or any each in found {
    each.terminal == terminal and stands_for(all, record, each.link)
  })
    and ((any each in found {
      each.terminal == terminal and takes_detach(all, record, each.link)
    })
      or every each in found {
        each.terminal != terminal or not outlives(all, each.link, record)
      })
}

pub spec fn list_shows_record_everywhere(all: [Link], found: [Attachment], record: Record) -> Bool {
  every terminal in 0..all.size {
    if is_at_terminal(all, record, terminal) { list_shows_record_at(all, found, record, terminal) }
  }
}

pub spec fn begun_count(found: [Attachment], terminal: LinkId, stay: Stay) -> Int {
  found.count(each => each.terminal == terminal and begins_in(stay, each.link))
}

pub spec fn detached_count(found: [Attachment], terminal: LinkId, stay: Stay) -> Int {
  found.count(each => each.terminal == terminal and begins_and_detaches_in(stay, each.link))
}

// Each attach begins one attachment at a terminal that has the id, and each detach ends at most
// one.
pub spec fn list_matches_counts(all: [Link], history: [Record], found: [Attachment]) -> Bool {
  every terminal in 0..all.size {
    every stay: Stay {
      detached_count(found, terminal, stay) <= detach_count(history, stay)
        and begun_count(found, terminal, stay) <= attach_count(history, stay)
        and if all[terminal].kind is :terminal
            and holds_through(all, terminal, stay.terminal, stay) {
              begun_count(found, terminal, stay) == attach_count(history, stay)
            }
    }
  }
}

pub fn find(held: Holders, history: [Record]) -> List<Attachment> {
  proved require is_in_order(history)

  claim are_attachments(held.links, history, result)
  claim every record in history { list_shows_record_everywhere(held.links, result, record) }
  claim list_matches_counts(held.links, history, result)

  var found = Attachments {}
  for index, record in history {
    // The records come in order of time, so a later one never undoes what an earlier one did.
    invariant every done in history[..index] {
      list_shows_record_everywhere(held.links, found.all, done)
    }

    spec before = found.all
    found.add_record(held, record, proof_only(history))
    proof one_more_matches_counts(held.links, history[..index], record, before, found.all)
  }

  var all = take found.all
  spec untrimmed = all
  for position in 0..all.size {
    invariant every other in 0..all.size {
      is_trimmed(held.links, untrimmed[other], all[other])
        and (other < position or all[other] == untrimmed[other])
    }

    prove is_tied(held.links, untrimmed[position])
    end_with_client(edit all[position].link, held)
  }

  proof trimming_keeps_all(held.links, history, untrimmed, all)
  all
}

pub spec fn are_attachments(all: [Link], history: [Record], found: [Attachment]) -> Bool {
  every each in found { is_attachment(all, history, each.terminal, each.link) }
}

fn Attachments.add_record(
  edit self,
  held: Holders,
  record: Record,
  history: ProofOnly<List<Record>>,
) {
  proved require history.has(record)
  proved require are_attachments(held.links, history, @all) and are_up_to(@all, record.at)
  proved require are_logged(held.links, history, @spare_detaches)
    and are_by(@last_detaches, record.at)

  claim are_attachments(held.links, history, @all) and are_up_to(@all, record.at)
  claim list_keeps_showing(held.links, record.at, old @all, @all)
  claim list_shows_record_everywhere(held.links, @all, record)
  claim are_logged(held.links, history, @spare_detaches) and are_by(@last_detaches, record.at)
  claim every terminal: LinkId {
    counts_record(record, is_at_terminal(held.links, record, terminal), terminal, old @all, @all)
  }

  (:attach(client, id) | :detach(client, id)) = record.event else return
  terminals = terminals_of(held, record, id)

  // The first terminal goes last, since whose a detach is depends on what that one had open.
  for index, terminal in reverse terminals {
    invariant are_attachments(held.links, history, @all) and are_up_to(@all, record.at)
    invariant list_keeps_showing(held.links, record.at, old @all, @all)
    invariant every done in terminals[index..] {
      list_shows_record_at(held.links, @all, record, done)
    }

    invariant are_logged(held.links, history, @spare_detaches) and are_by(@last_detaches, record.at)
    invariant every other: LinkId {
      counts_record(record, terminals[index..].has(other), other, old @all, @all)
    }

    spec before = @all
    pair = Pair { terminal, client }
    prove is_ready(held.links, record, before, pair)
    if record.event is :attach(..) {
      @attach(held, record, pair)
    } else {
      @detach(held, record, pair, first_terminal: terminals[0])
    }

    proof step_keeps_all(held.links, history, record, before, @all)
  }
}

// A detach may be logged just after its terminal's end, as it may after its client's.
fn terminals_of(held: Holders, record: Record, id: Str) -> List<LinkId> {
  proved require record.event is :attach(_, named) | :detach(_, named) and named == id

  claim every terminal: LinkId {
    result.has(terminal) == is_at_terminal(held.links, record, terminal)
  }

  claim every j in 0..result.size {
    every i in 0..j { result[i] < result[j] }
  }

  name: Name = :session(record.host, id)
  live = held.terminals_at(name, record.at)
  if not live.is_empty() or record.event is :attach(..) { return live }
  if held.last_terminal(name, record.at) is some(last) { [last] } else { [] }
}

fn new_link(held: Holders, record: Record, pair: Pair) -> Link {
  Link.new(record, pair.client, :attachment(held.links[pair.terminal].session))
}

fn Attachments.attach(edit self, held: Holders, record: Record, pair: Pair) {
  proved require is_ready(held.links, record, @all, pair) and record.event is :attach(..)

  claim is_step(held.links, record, old @all, @all)
  claim list_shows_record_at(held.links, @all, record, pair.terminal)
  claim every other: LinkId {
    counts_record(record, other == pair.terminal, other, old @all, @all)
  }

  claim @all.size == (old @all).size + 1
    and if @all[@all.size - 1].link.gap == :maybe_detached {
      @spare_detaches.has((pair, record.at))
    }

  var link = new_link(held, record, pair)
  link.upstream = held.live_at(:session(record.host, pair.client), record.at)
  if @may_precede_spare(pair, record) {
    link.gap = :maybe_detached
  } else if link.upstream.is_empty() {
    link.gap = :no_parent
  } else if may_be_for_earlier_terminal(held, record, pair.terminal) {
    link.gap = :terminal_reused
  }

  if link.upstream.first() is some(client) {
    @end_leftovers(held, pair, client, Ending.unlogged(record.at, record))
  }

  @open.get_or_insert(pair, Deque()).push_back(@all.size)
  @all.push(Attachment { terminal: pair.terminal, link })
}

// An attachment often has no detach if its terminal is killed. So one that's wrongly given to the
// id's next terminal would last as long as its client does.
fn may_be_for_earlier_terminal(held: Holders, attach: Record, terminal: LinkId) -> Bool {
  not attach.is_written_after(held.links[terminal].source)
    and takes_id_from(
      held,
      terminal,
      attach.at,
      earlier => earlier.kind is :terminal | :unknown_session,
    )
}

// The terminal's id passes to it at that very time, from a holder that `is_meant`.
fn takes_id_from(held: Holders, id: LinkId, at: Moment, is_meant: fn(Link) -> Bool) -> Bool {
  terminal = held.links[id]
  terminal.start == at
    and held.live_at(:session(terminal.host, terminal.session), at)
      .any(other => other < id and is_meant(held.links[other]))
}

// Who is detaching from a terminal. `clients` has those who held the id, and only an attachment
// that's no older than `since` can be their own.
data Leaver { pair: Pair, clients: List<LinkId>, since: Moment }

fn Leaver.of(held: Holders, detach: Record, pair: Pair) -> Leaver {
  claim result.pair == pair and is_leaver(held.links, detach, result)

  clients = detaching_clients(held, :session(detach.host, pair.client), detach.at)
  var since = held.links[pair.terminal].start
  if clients.first() is some(client) { since = max(since, held.links[client].start) }
  Leaver { pair, clients, since }
}

// A detach may be logged just after its client's end, and then it's that of the id's last holder.
fn detaching_clients(held: Holders, name: Name, at: Moment) -> List<LinkId> {
  claim every id in result {
    id < held.links.size and name_of(held.links[id]) == name and held.links[id].start <= at
  }

  claim every id in 0..held.links.size {
    if held_at(held.links, id, name, at) {
      result.size > 0 and result[0] <= id and held_at(held.links, result[0], name, at)
    }
  }

  live = held.live_at(name, at)
  if not live.is_empty() { return live }
  if held.last_begun(name, at) is some(last) { [last] } else { [] }
}

// `first_terminal` is the earliest of those that had the terminal's id at the detach's time.
fn Attachments.detach(
  edit self,
  held: Holders,
  record: Record,
  pair: Pair,
  first_terminal: LinkId,
) {
  proved require is_ready(held.links, record, @all, pair) and record.event is :detach(..)
  proved require first_terminal <= pair.terminal
    and is_at_terminal(held.links, record, first_terminal)
  proved require are_by(@last_detaches, record.at)

  claim are_by(@last_detaches, record.at)
  claim applies_detach(held.links, record, pair.terminal, old @all, @all)
  claim adds_at_most(old @spare_detaches, @spare_detaches, pair, record.at)

  // Only the first terminal can be older than the detach, so no other has leftovers.
  leaver = Leaver.of(held, record, pair)
  if leaver.clients.first() is some(client) {
    ending = Ending.unlogged(held.links[client].start, record)
    @end_leftovers(held, Pair { ..pair, terminal: first_terminal }, client, ending)
  }

  spec cleared = @all
  prove is_ready(held.links, record, cleared, pair)
  prove is_step(held.links, record, old @all, cleared) and has_same_counts(old @all, cleared)
  proof only_first_has_leftovers(held.links, record, cleared, leaver, first_terminal)
  whose = @whose_detach(held, record, pair, first_terminal)
  match whose {
    :this_terminal => @end_next(held, record, leaver)
    :earlier_terminal => {}
    :this_or_unseen_terminal => @add_stand_in(held, record, leaver)
    :same_as_oldest_attach => @end_oldest(held, record, leaver)
  }

  spec applied = @all
  prove applies_detach(held.links, record, pair.terminal, cleared, applied)

  // The attachments that are left stay, though the detach may have been meant for one of them.
  if whose is not :this_terminal {
    @mark_maybe_detached(pair)
    proof marking_keeps_detach(held.links, record, pair, cleared, applied, @all)
    @note_spare(pair, record)
  }

  @last_detaches[pair] = record.at
}

// Whose a detach is, as seen from one terminal. It's that one's own, unless the terminal gets its
// id at the detach's very time.
type Whose =
  | this_terminal
  | earlier_terminal         // The client was attached there already, so it ends nothing here.
  | this_or_unseen_terminal  // The earlier one has no logged start, so anyone may have been there.
  | same_as_oldest_attach    // That may have been to the earlier one, and then so is the detach.

fn Attachments.whose_detach(
  self,
  held: Holders,
  detach: Record,
  pair: Pair,
  first_terminal: LinkId,
) -> Whose {
  proved require is_ready(held.links, detach, @all, pair) and detach.event is :detach(..)
  proved require first_terminal <= pair.terminal
    and is_at_terminal(held.links, detach, first_terminal)

  claim result is :this_terminal or are_open_since(pair, detach.at, @all)
  claim result is not :earlier_terminal or may_be_taken(held.links, detach, pair.terminal)
  claim result is not :same_as_oldest_attach or @oldest(pair) is not none

  first = Pair { ..pair, terminal: first_terminal }
  if pair.terminal != first_terminal and @was_attached(first, detach.at) {
    return :earlier_terminal
  }

  if replaces_unseen_terminal(held, pair.terminal, detach.at) { return :this_or_unseen_terminal }

  oldest = @all[@oldest(pair) else return :this_terminal].link
  if oldest.start == detach.at and oldest.gap == :terminal_reused {
    :same_as_oldest_attach
  } else {
    :this_terminal
  }
}

// The pair has an attachment open from before that time.
fn Attachments.was_attached(self, pair: Pair, at: Moment) -> Bool {
  @oldest(pair) is some(oldest) and @all[oldest].link.start < at
}

fn replaces_unseen_terminal(held: Holders, terminal: LinkId, at: Moment) -> Bool {
  held.links[terminal].gap != :start_not_logged
    and takes_id_from(held, terminal, at, earlier => earlier.gap == :start_not_logged)
}

// Ends one of the open attachments. If there's none, or it isn't known to be the leaver's own, a
// stand-in takes the detach.
fn Attachments.end_next(edit self, held: Holders, detach: Record, leaver: Leaver) {
  proved require is_ready(held.links, detach, @all, leaver.pair) and detach.event is :detach(..)
  proved require is_leaver(held.links, detach, leaver)
    and has_no_leftovers(held.links, @all, leaver)
  proved require are_by(@last_detaches, detach.at)

  claim applies_detach(held.links, detach, leaver.pair.terminal, old @all, @all)
  claim adds_at_most(old @spare_detaches, @spare_detaches, leaver.pair, detach.at)
  claim identical(@last_detaches, old @last_detaches)

  if @oldest(leaver.pair) is none { return @add_stand_in(held, detach, leaver) }

  place = @next_to_end(leaver.pair)
  next = @all[@open[leaver.pair][place]].link
  if next.start < leaver.since {
    @end(leaver.pair, place, Ending.unlogged(leaver.since, detach))
    return @add_stand_in(held, detach, leaver)
  }

  if is_in_doubt(next) { @note_spare(leaver.pair, detach) }
  @end(leaver.pair, place, Ending.logged(detach))
}

// Ends the oldest of the open attachments, even if it's in doubt. Only the claims use `held`.
fn Attachments.end_oldest(edit self, held: Holders, detach: Record, leaver: Leaver) {
  proved require is_ready(held.links, detach, @all, leaver.pair) and detach.event is :detach(..)
  proved require is_leaver(held.links, detach, leaver)
    and are_open_since(leaver.pair, detach.at, @all)
  proved require @oldest(leaver.pair) is not none

  claim applies_detach(held.links, detach, leaver.pair.terminal, old @all, @all)
  claim are_open_since(leaver.pair, detach.at, @all)

  @end(leaver.pair, 0, Ending.logged(detach))
}

// A detach with no attach still shows that someone was there, perhaps all along.
fn Attachments.add_stand_in(edit self, held: Holders, detach: Record, leaver: Leaver) {
  proved require is_ready(held.links, detach, @all, leaver.pair) and detach.event is :detach(..)
  proved require is_leaver(held.links, detach, leaver) and are_by(@last_detaches, detach.at)

  claim adds_at_most(old @spare_detaches, @spare_detaches, leaver.pair, detach.at)
  claim if are_open_since(leaver.pair, detach.at, old @all) {
    applies_detach(held.links, detach, leaver.pair.terminal, old @all, @all)
      and are_open_since(leaver.pair, detach.at, @all)
  }

  link = Link {
    ..new_link(held, detach, leaver.pair),
    start: max(leaver.since, @last_detaches.get(leaver.pair) else leaver.since),
    end: Ending.logged(detach),
    upstream: leaver.clients,
    gap: :start_not_logged,
  }

  @all.push(Attachment { terminal: leaver.pair.terminal, link })
  @note_spare(leaver.pair, detach)
}

fn Attachments.note_spare(edit self, pair: Pair, detach: Record) {
  claim adds_at_most(old @spare_detaches, @spare_detaches, pair, detach.at)

  @spare_detaches.get_or_insert((pair, detach.at), Set()).add(detach.source.file)
}

// Which of two files came first is a guess, so a detach that was taken first may be this attach's.
fn Attachments.may_precede_spare(self, pair: Pair, attach: Record) -> Bool {
  @spare_detaches.get((pair, attach.at)) is some(files)
    and files.any(file => file != attach.source.file)
}

fn Attachments.oldest(self, pair: Pair) -> Size? { (try @open.get(pair)).first() }

fn Attachments.mark_maybe_detached(edit self, pair: Pair) {
  claim are_marked(pair, old @all, @all) and has_same_counts(old @all, @all)

  open = @open.get(pair) else return
  for position in open {
    invariant are_marked(pair, old @all, @all) and has_same_counts(old @all, @all)

    @all[position].link.gap = :maybe_detached
  }
}

// The place, among the pair's open attachments, of the one that a detach ends. That's the oldest,
// except that those in doubt go last. If one of them took the detach, a later attachment that had
// really ended could stay, with no gap, and its client be named for work done after they'd left.
fn Attachments.next_to_end(self, pair: Pair) -> Size {
  claim result == 0 or result < @open[pair].size

  for place, position in @open[pair] {
    if not is_in_doubt(@all[position].link) { return place }
  }

  0
}

// It may have ended, or be an earlier terminal's or client's. Each gives later work a gap.
fn is_in_doubt(link: Link) -> Bool {
  link.gap is some(:maybe_detached | :terminal_reused) or link.upstream.size > 1
}

// Ends the attachments that earlier holders of the client's id left open.
fn Attachments.end_leftovers(edit self, held: Holders, pair: Pair, client: LinkId, ending: Ending) {
  proved require client < held.links.size and not ending.is_logged

  claim are_left(pair, held.links[client].start, ending, old @all, @all)
  claim has_same_counts(old @all, @all)
  claim if not is_assumed(held.links[client]) {
    every each in @all {
      if each.pair() == pair and each.link.end is none {
        held.links[client].start <= each.link.start
      }
    }
  }

  while @oldest(pair) is some(oldest)
      and is_left_over(held, @all[oldest].link, held.links[client]) {
    @end(pair, 0, ending)
  }
}

fn is_left_over(held: Holders, link: Link, client: Link) -> Bool {
  link.start < client.start and not may_be_same_client(held, link, client)
}

// Neither the end of whoever attached nor this client's start was seen, and nobody came between.
fn may_be_same_client(held: Holders, link: Link, client: Link) -> Bool {
  client.kind is :terminal | :unknown_session
    and client.gap == :start_not_logged
    and end_of_client(held, link) is none
    and held.last_begun_before(:session(client.host, client.session), client.start)
      == link.upstream.max()
}

fn Attachments.end(edit self, pair: Pair, place: Size, ending: Ending) {
  proved require @open.get(pair) is some(open) and place < open.size

  spec before = @open[pair]
  prove before[place] < @all.size and @all[before[place]].pair() == pair

  position = @open[pair].remove(place)
  prove every j in 0..@open[pair].size {
    @open[pair][j] == before[if j < place { j } else { j + 1 }]
  }

  @all[position].link.end = ending
}

// A client that hangs up often logs no detach.
fn end_with_client(edit link: Link, held: Holders) {
  client_end = end_of_client(held, link) else return
  if link.end is some(end) and (end.is_logged or end.at <= client_end.at) { return }
  link.end = Ending { ..client_end, is_logged: false }
}

fn end_of_client(held: Holders, link: Link) -> Ending? {
  client = held.links[try link.upstream.max()]
  end = try client.end

  // What seems to take an unknown holder's id may be that same holder, as a terminal in use is.
  if client.kind is :unknown_session and not end.is_logged { none } else { end }
}
