import ./sample { sample_site }

fn refusal(contents: Str) -> Text {
  _ = parse("log", contents, sample_site()) catch e { return "{e.source}: {e.reason}" }
  "accepted"
}

// Each log is a list of lines that begin with a second. Returns where the merged records came from.
fn merged(logs: [List<Text>]) -> Text {
  var parsed = List<List<Record>>()
  for index, lines in logs {
    contents = lines.map(line => "2027-01-04T22:00:0{line}").join("\n")
    parsed.push(parse(["a", "b"][index], contents, sample_site()))
  }

  merge(parsed).map(record => "{record.source}").join(" ")
}

test "a bad line is refused with its number" {
  expect refusal("\u{feff}# note\r\n\r\n2027-01-04T22:00:00Z db boot\r\n") == "accepted"
  expect refusal("# note\n\n2027-01-04T22:00:00Z db end") == "log:3: session= is missing"
}

test "a stray tab or carriage return can't hide an action" {
  action = "2027-01-04T22:00:00Z db action session=1 account=admin command=x"
  expect refusal(action.replace("admin ", "admin\t "))
    == "log:1: account= has a tab or a control character, which has to be escaped"
  expect refusal("# exported on Monday\r{action}\r")
    == "log:1: a line has to end in LF or CR LF, and not in CR alone"
}

test "whatever stands for a space or a line's end, a log is read the same or refused" {
  log = """
    #note
    2027-01-04T22:00:00Z db console account=ann session=1 key=k
    2027-01-04T22:00:01Z db attach terminal=t session=1
    2027-01-04T22:00:02Z db action account=admin session=t command=x
    """
  at = each(0..log.size)
  stray = each("\t", "\r", "\u{b}", "\u{c}", "\u{0}")
  gap = match log[at] {
    ' ' => each("{stray}", "{stray} ", " {stray}")
    '\n' => each("\r", "{stray}\n")
    else => return
  }

  found = parse("log", "{log[..at]}{gap}{log[at + 1..]}", sample_site()) catch _ { return }
  expect found == parse("log", log, sample_site())
}

test "a record has to agree with the site file" {
  at = "2027-01-04T22:00:00Z"
  expect refusal("{at} db.example boot") == "log:1: the site file has no host db.example"
  expect refusal("{at} db connect session=1 from=10.0.0.9:4000 to=10.0.0.1:22")
    == "log:1: the site file doesn't give db the address 10.0.0.9"
  expect refusal("{at} db login session=1 account=ann from=10.0.0.3:4000 to=10.0.0.1:22")
    == "log:1: the site file doesn't give db the address 10.0.0.1"
}

test "records are merged by time, and in a tie the older file comes first" {
  newer: List<Text> = ["5Z db boot", "2Z db end session=2"]
  expect merged([newer, ["2Z db end session=1", "1Z db boot"]]) == "b:2 b:1 a:2 a:1"
  expect merged([newer, ["2Z db end session=1"]]) == "b:1 a:2 a:1"
  expect merged([newer, ["2Z db end session=1", "5Z app boot"]]) == "a:2 b:1 a:1 b:2"
}

test "a record that two exports share counts once, and one that a log repeats counts twice" {
  action = "1Z db action session=1 account=admin command=ls"
  expect merged([[action, action], [action, action, action]]) == "b:1 b:2 b:3"
  expect merged([[action, "1Z db boot"], [action, action]]) == "a:1 a:2 b:2"
  expect merged([["1Z db boot"], ["1Z app boot", "2Z db boot"]]) == "a:1 b:1 b:2"
}

type Second = Int where 0 <= it <= 2
type SmallLog = List<(Second, Bool)> where it.size <= 8

fn is_left_after_removals(part: [(Second, Bool)], whole: [(Second, Bool)]) -> Bool {
  first = part.first() else return true
  whole.find(first) is some(at) and is_left_after_removals(part[1..], whole[at + 1..])
}

data Line { file: Text, number: Int, entry: (Second, Bool) }

fn lines_at(second: Int, file: Str, log: SmallLog) -> List<Line> {
  var lines = List<Line>()
  for index, entry in log {
    if entry.0 == second { lines.push(Line { file, number: index + 1, entry }) }
  }

  lines
}

fn model_instant(older: List<Line>, newer: List<Line>) -> List<Line> {
  (a, b) = (older.map(line => line.entry), newer.map(line => line.entry))
  if a != b and is_left_after_removals(a, b) { return newer }

  // Each new line goes just before the first of the copies that follow it in its own file.
  var places = older.map(line => (2 * line.number + 1, line)), place = 99
  for index, line in reverse newer {
    if b[..index].count(other => other == line.entry) >= a.count(other => other == line.entry) {
      places.insert(0, (place, line))
    } else if older.last_where(other => other.entry == line.entry) is some(kept) {
      place = min(place, 2 * kept.number)
    }
  }

  places.sorted_by(pair => pair.0).map(pair => pair.1)
}

fn model_merge(older: (Text, SmallLog), newer: (Text, SmallLog)) -> Text {
  kept = [0, 1, 2].flat_map(second => {
    model_instant(lines_at(second, older.0, older.1), lines_at(second, newer.0, newer.1))
  })

  kept.map(line => "{line.file}:{line.number}").join(" ")
}

fn age(log: SmallLog) -> (Int, Int) {
  seconds = log.map(entry => Int(entry.0)).sorted()
  (seconds.first() else 0, seconds.last() else 0)
}

// The claims on `merge` count the copies. This also says which are kept, and in what order.
test "a merge keeps the copies that no older file has, in order" (a: SmallLog, b: SmallLog) {
  logs = [a, b].map(log => log.map(((second, id)) => "{second}Z db end session={id}"))
  expect merged(logs)
    == if age(a) <= age(b) {
      model_merge(("a", a), ("b", b))
    } else {
      model_merge(("b", b), ("a", a))
    }
}
