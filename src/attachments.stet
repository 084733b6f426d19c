// Links each terminal to the sessions that were attached to it. Starting a terminal makes no link,
// since a terminal outlives its starter and may pass to anyone.
import ./holders { Holders }
import ./links { Ending, Link, LinkId, Name }
import ./records { Record }

pub data Attachment { terminal: LinkId, link: Link }

// `latest` has the position of each terminal's last attachment from each client id.
type Attachments { all: List<Attachment> = [], latest: Map<(LinkId, Text), Size> = Map() }

pub fn find(held: Holders, history: [Record]) -> List<Attachment> {
  var found = Attachments {}
  for record in history {
    (:attach(client, id) | :detach(client, id)) = record.event else continue
    for terminal in held.terminals_at(:session(record.host, id), record.at) {
      link = Link.new(record, client, :attachment(id))
      if record.event is :attach(..) {
        found.attach(held, Attachment { terminal, link })
      } else {
        found.detach(held, Attachment { terminal, link })
      }
    }
  }

  for edit attachment in found.all { end_with_client(edit attachment.link, held) }
  take found.all
}

fn Attachments.attach(edit self, held: Holders, take new: Attachment) {
  new.link.upstream = held.live_at(:session(new.link.host, new.link.session), new.link.start)
  if new.link.upstream.is_empty() { new.link.gap = :no_parent }
  @add(new)
}

// A detach with no attach still shows that someone was there, perhaps all along. `new` is added to
// stand for them, unless the detach ends an attachment that its own client made.
fn Attachments.detach(edit self, held: Holders, take new: Attachment) {
  ending = Ending { at: new.link.start, source: new.link.source, is_logged: true }
  clients = detaching_clients(held, :session(new.link.host, new.link.session), ending.at)
  var since = held.links[new.terminal].start
  if clients.first() is some(client) { since = max(since, held.links[client].start) }

  if @latest.get((new.terminal, new.link.session)) is some(last) {
    // One from before this client began was made by an earlier holder of its id.
    if @all[last].link.end is some(end) {
      since = max(since, end.at)
    } else if since <= @all[last].link.start {
      @all[last].link.end = ending
      return
    }
  }

  new.link.start = since
  new.link.end = ending
  new.link.upstream = clients
  new.link.gap = :start_not_logged
  @add(new)
}

// A detach may be logged just after its client's end, and then it's that of the id's last holder.
fn detaching_clients(held: Holders, name: Name, at: Moment) -> List<LinkId> {
  live = held.live_at(name, at)
  if not live.is_empty() { return live }
  if held.last_begun(name, at) is some(last) { [last] } else { [] }
}

// This ends the last attachment from the same client id, if its own end was never logged.
fn Attachments.add(edit self, take new: Attachment) {
  key = (new.terminal, copy new.link.session)
  if @latest.get(key) is some(last) and @all[last].link.end is none {
    @all[last].link.end = Ending { at: new.link.start, source: new.link.source, is_logged: false }
  }

  @latest[key] = @all.size
  @all.push(new)
}

// A client that hangs up often logs no detach.
fn end_with_client(edit link: Link, held: Holders) {
  client = link.upstream.last() else return
  client_end = held.links[client].end else return
  if link.end is some(end) and (end.is_logged or end.at <= client_end.at) { return }
  link.end = Ending { ..client_end, is_logged: false }
}
