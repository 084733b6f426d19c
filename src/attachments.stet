// Links each terminal to the sessions that were attached to it. Starting a terminal makes no link,
// since a terminal outlives its starter and may pass to anyone.
import ./holders { Holders }
import ./links { Ending, Link, LinkId, SessionName }
import ./records { Record }

data AttachmentName { terminal: LinkId, client: Text }

// Adds a link for each attachment. `all` has to hold every session already, with its end.
pub fn add(edit all: List<Link>, sessions: Holders<SessionName>, history: [Record]) {
  first = all.size
  var attached = Holders<AttachmentName>.new()
  for record in history {
    (:attach(client, terminal_id) | :detach(client, terminal_id)) = record.event else continue
    clients = clients_of(all, sessions, record, client)
    for terminal in terminals_at(all, sessions, record, terminal_id) {
      name = AttachmentName { terminal, client }
      var attachment = Link.new(record, client, :attachment(terminal_id))
      attachment.upstream = clients
      if clients.is_empty() { attachment.gap = :no_parent }

      if record.event is :detach(..) {
        // An attachment from before this client began was made by an earlier holder of its id.
        since = both_live_since(all, terminal, clients)
        is_own = attached.latest(name) is some(last) and since <= all[last].start
        if is_own and attached.close(edit all, name, Ending.logged(record)) { continue }

        // A detach with no attach still shows that someone was there, perhaps all along.
        attachment.start = max(attached.free_since(all, name), since)
        attachment.end = Ending.logged(record)
        attachment.gap = :start_not_logged
      }

      all[terminal].upstream.push(all.size)
      attached.open(edit all, name, attachment)
    }
  }

  for id in first..all.size { end_with_client(edit all, id) }
}

pub fn terminals_at(
  all: [Link],
  sessions: Holders<SessionName>,
  record: Record,
  id: Str,
) -> List<LinkId> {
  live = sessions.live_at(all, SessionName { host: record.host, id }, record.at)
  live.filter(session => all[session].kind is :terminal)
}

// A detach may be logged just after its client's end, and then it's that of the id's last holder.
fn clients_of(
  all: [Link],
  sessions: Holders<SessionName>,
  record: Record,
  id: Str,
) -> List<LinkId> {
  name = SessionName { host: record.host, id }
  live = sessions.live_at(all, name, record.at)
  if not live.is_empty() or record.event is :attach(..) { return live }
  if sessions.last_begun(all, name, record.at) is some(last) { [last] } else { [] }
}

fn both_live_since(all: [Link], terminal: LinkId, clients: [LinkId]) -> Moment {
  client = clients.first() else return all[terminal].start
  max(all[terminal].start, all[client].start)
}

// A client that hangs up often logs no detach.
fn end_with_client(edit all: [Link], id: LinkId) {
  client = all[id].upstream.last() else return
  client_end = all[client].end else return
  if all[id].end is some(end) and (end.is_logged or end.at <= client_end.at) { return }
  all[id].end = Ending { ..client_end, is_logged: false }
}
