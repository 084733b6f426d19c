fn record_of(line: [u8]) -> Record? { parse(line, Source { file: "log", line: 1 }) }

fn event_of(text: Str) -> Event {
  record = record_of("2027-01-04T22:00:00Z db {text}") else panic("the line isn't blank")
  record.event
}

fn route_of(from: Str, to: Str) -> Route {
  Route {
    from: addr.parse_endpoint(from) else panic("it's an endpoint"),
    to: addr.parse_endpoint(to) else panic("it's an endpoint"),
  }
}

test "each kind of record is read" {
  ends = "from=10.0.0.1:4000 to=10.0.0.2:22"
  route = route_of("10.0.0.1:4000", "10.0.0.2:22")
  expect event_of("login session=1 account=ann {ends} key=k")
    == :sign_in("1", SignIn { account: "ann", route, key: "k" })
  expect event_of("console session=1 account=ann")
    == :sign_in("1", SignIn { account: "ann", route: none, key: none })
  expect event_of("switch account=admin parent=1 session=2") == :switch("2", "1", "admin")
  expect event_of("scheduled session=3 job=backup") == :scheduled("3", "backup")
  expect event_of("terminal session=t") == :terminal("t")
  expect event_of("end session=t") == :end("t")
  expect event_of("connect session=1 {ends}") == :connect("1", route)
  expect event_of("disconnect {ends}") == :disconnect(route)
  expect event_of("attach session=1 terminal=t") == :attach("1", "t")
  expect event_of("detach session=1 terminal=t") == :detach("1", "t")
  expect event_of(`action session=1 account=admin command="ls -l"`)
    == :action("1", "admin", "ls -l")
  expect event_of("boot") == :boot
}

test "a time or an address is the same however it's spelled" {
  short = record_of("2027-01-04T17:00:00.5-05:00  db  boot") else panic("the line isn't blank")
  expect short.precision == 1
  expect record_of("2027-01-04T22:00:00.500Z db boot") == Record { ..short, precision: 3 }
  expect event_of("disconnect from=[::ffff:10.0.0.1]:4000 to=[FD00:0::2]:22")
    == :disconnect(route_of("10.0.0.1:4000", "[fd00::2]:22"))
}

test "blank lines and comments hold no record" {
  expect record_of(each("", "  ", "# exported on Monday")) is none
}

test "a line that can't be read is refused with the reason" {
  expect record_of([0xff]) fails BadRecord { reason: "the line isn't UTF-8" }
  expect record_of("2027-01-04T22:00:00 db boot") fails BadRecord {
    reason: "expected a time such as 2027-01-04T22:00:00Z at the start",
  }

  expect event_of("") fails BadRecord { reason: "expected a host and a kind of record" }
  expect event_of("logout session=1") fails BadRecord { reason: `"logout" isn't a kind of record` }
  expect event_of("end") fails BadRecord { reason: "session= is missing" }
  expect event_of("end session=1 pid=2") fails BadRecord {
    reason: "pid= isn't a field of this record",
  }

  expect event_of("disconnect from=10.0.0.1 to=10.0.0.2:22") fails BadRecord {
    reason: "from= should be an address and a port, as in 10.0.0.5:22",
  }
}
