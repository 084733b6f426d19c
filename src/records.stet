// The records of a log. Each is one line: TIME HOST KIND name=value...
import addr { Endpoint }
import json
import time
import ./fields { BadRecord, Fields }

// Where a record was read, so that an auditor can look it up.
pub data Source { file: Text, line: Int }

pub Source is Shown {
  fn text(self) -> Text { "{@file}:{@line}" }
}

// The two ends of a TCP connection.
pub data Route { from: Endpoint, to: Endpoint }

// `route` is none for a sign-in at the host's own console.
pub data SignIn { account: Text, route: Route?, key: Text? }

// A `session`, a `parent` and a `terminal` are all ids that a host gives out, and may use again.
pub type Event =
  | sign_in(session: Text, SignIn)
  | switch(session: Text, parent: Text, account: Text)
  | scheduled(session: Text, job: Text)
  | terminal(session: Text)
  | end(session: Text)
  | connect(session: Text, Route)
  | disconnect(Route)
  | attach(session: Text, terminal: Text)
  | detach(session: Text, terminal: Text)
  | action(session: Text, account: Text, command: Text)
  | boot

pub data Record {
  at: Moment,
  precision: Size,  // how many digits its time has after the seconds, as written
  host: Text,
  event: Event,
  source: Source,
  // the first line of the unbroken run of records in its file that have this time
  run_start: Int,
}

// Only a run of lines with one time shows what came first within that time. Otherwise the order may
// just be that in which several logs were joined.
pub fn Record.is_written_after(self, other: Source) -> Bool {
  @run_start <= other.line < @source.line and other.file == @source.file
}

// Returns none for a blank line or a comment.
pub fn parse(line: [u8], take source: Source) -> Record? {
  text = line.trim().utf8() else fail BadRecord { reason: "the line isn't UTF-8" }
  if text.has('\r') {
    fail BadRecord { reason: "a line has to end in LF or CR LF, and not in CR alone" }
  }

  if text.is_empty() or text.starts_with("#") { return none }

  (stamp, after_stamp) = first_word(text)
  (host, after_host) = first_word(after_stamp)
  (kind, after_kind) = first_word(after_host)
  at = time.parse(stamp)
    else fail BadRecord { reason: "expected a time such as 2027-01-04T22:00:00Z at the start" }
  if kind.is_empty() {
    fail BadRecord { reason: "expected a host and a kind of record" }
  }

  var fields = Fields.parse(after_kind)
  event = read_event(kind, edit fields)
  fields.finish()
  Record { at, precision: precision_of(stamp), host, event, run_start: source.line, source }
}

fn precision_of(stamp: Str) -> Size {
  (_, some(fraction)) = stamp.cut('.') else return 0
  fraction.bytes.find_where(byte => not byte.is_digit()) else panic("a time ends with its offset")
}

fn first_word(text: Str) -> (Str, Str) {
  (word, rest) = text.cut(' ')
  (word, (rest else "").trim_start())
}

fn read_event(kind: Str, edit fields: Fields) -> Event {
  match kind {
    "login" =>
      :sign_in(fields.required("session"), read_sign_in(edit fields, read_route(edit fields)))
    "console" => :sign_in(fields.required("session"), read_sign_in(edit fields, none))
    "switch" =>
      :switch(fields.required("session"), fields.required("parent"), fields.required("account"))
    "scheduled" => :scheduled(fields.required("session"), fields.required("job"))
    "terminal" => :terminal(fields.required("session"))
    "end" => :end(fields.required("session"))
    "connect" => :connect(fields.required("session"), read_route(edit fields))
    "disconnect" => :disconnect(read_route(edit fields))
    "attach" => :attach(fields.required("session"), fields.required("terminal"))
    "detach" => :detach(fields.required("session"), fields.required("terminal"))
    "action" =>
      :action(fields.required("session"), fields.required("account"), fields.required("command"))
    "boot" => :boot
    else => fail BadRecord { reason: "{json.quote(kind)} isn't a kind of record" }
  }
}

fn read_sign_in(edit fields: Fields, route: Route?) -> SignIn {
  SignIn { account: fields.required("account"), route, key: fields.optional("key") }
}

fn read_route(edit fields: Fields) -> Route {
  Route { from: read_endpoint(edit fields, "from"), to: read_endpoint(edit fields, "to") }
}

// One end of a connection may log ::ffff:10.0.0.5 where the other logs 10.0.0.5.
fn read_endpoint(edit fields: Fields, name: Str) -> Endpoint {
  endpoint = addr.parse_endpoint(fields.required(name))
    else fail BadRecord { reason: "{name}= should be an address and a port, as in 10.0.0.5:22" }
  Endpoint { ..endpoint, address: endpoint.address.unmapped() }
}
