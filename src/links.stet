// What the logs show, as links: things that were live for a while, and led back to other links.
import ./records { Record, Route, SignIn, Source }

pub type Author = person(Text) | scheduled_job(Text)

// Why a chain can't be followed any further back.
pub table Gap        | explanation: Str {
  no_session         | "the action's session wasn't live on that host"
  no_parent          | "the session that it names wasn't live when it began"
  no_connection      | "it came from one of our servers, which logged no connection for it"
  unknown_credential | "neither the account nor the key belongs to a person"
  upstream_ended     | "what it was opened from had already ended"
  unattended         | "nobody was attached to the terminal"
  terminal_reused    | "it may have joined the terminal that had the id just before"
  maybe_detached     | "a detach at the same time may have ended it"
  start_not_logged   | "its start isn't in the logs"
  circular           | "a branch only leads back to itself"
}

pub type Kind =
  | sign_in(SignIn)
  | switch(parent: Text, account: Text)
  | scheduled(job: Text)
  | connection(Route)
  | terminal
  | attachment(terminal: Text)
  | unknown_session            // one that was used or seen to end, but has no start that fits
  | unknown_connection(Route)  // one of which only the end was logged

// If `is_logged` is false, the link's own end is missing, and `source` is a record that it can't
// have outlived, such as a reboot or the next use of its id.
pub data Ending { at: Moment, source: Source, is_logged: Bool }

pub fn Ending.logged(record: Record) -> Ending {
  Ending { at: record.at, source: record.source, is_logged: true }
}

pub fn Ending.unlogged(at: Moment, record: Record) -> Ending {
  Ending { at, source: record.source, is_logged: false }
}

// What only one link holds at a time, and another may take afterward.
pub type Name = session(host: Text, id: Text) | port(host: Text, Route)

// A position in the list of all links.
pub type LinkId = Size

pub data Link {
  host: Text,
  // its own id, or for a connection or an attachment, that of the session which made it
  session: Text,
  kind: Kind,
  start: Moment,
  source: Source,
  end: Ending? = none,
  upstream: List<LinkId> = [],  // the links that it could be driven from
  authors: List<Author> = [],   // those whom its own record names
  gap: Gap? = none,             // what's missing behind it, at any time
}

pub fn Link.new(record: Record, session: Str, take kind: Kind) -> Link {
  Link { host: record.host, session, kind, start: record.at, source: record.source }
}

// Both ends count. With times in whole seconds, a sign-in, a command and a sign-out often have the
// same one, and when a terminal changes hands within a second, either person may have acted.
pub fn Link.is_live(self, at: Moment) -> Bool {
  @start <= at and (@end is not some(end) or at <= end.at)
}

// An action under a shared account. `sessions` has the links that held its session's id at the
// time. There are several if the id changed hands, once or more, at that very moment.
pub data Action {
  at: Moment,
  host: Text,
  account: Text,
  command: Text,
  source: Source,
  sessions: List<LinkId>,
}

// `left_out` counts the actions under accounts that aren't shared.
pub data Evidence { links: List<Link>, actions: List<Action>, left_out: Int }
