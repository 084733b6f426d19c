import ./sample { sample_site }

fn refusal(contents: Str) -> Text {
  _ = parse("log", contents, sample_site()) catch e { return "{e.source}: {e.reason}" }
  "accepted"
}

// Each log is a list of lines that begin with a second. Returns where the merged records came from.
fn merged(logs: [List<Text>]) -> Text {
  var parsed = List<List<Record>>()
  for index, lines in logs {
    contents = lines.map(line => "2027-01-04T22:00:0{line}").join("\n")
    parsed.push(parse(["a", "b"][index], contents, sample_site()))
  }

  merge(parsed).map(record => "{record.source}").join(" ")
}

test "a bad line is refused with its number" {
  expect refusal("\u{feff}# note\r\n\r\n2027-01-04T22:00:00Z db boot\r\n") == "accepted"
  expect refusal("# note\n\n2027-01-04T22:00:00Z db end") == "log:3: session= is missing"
}

test "a record has to agree with the site file" {
  at = "2027-01-04T22:00:00Z"
  expect refusal("{at} db.example boot") == "log:1: the site file has no host db.example"
  expect refusal("{at} db connect session=1 from=10.0.0.9:4000 to=10.0.0.1:22")
    == "log:1: the site file doesn't give db the address 10.0.0.9"
  expect refusal("{at} db login session=1 account=ann from=10.0.0.3:4000 to=10.0.0.1:22")
    == "log:1: the site file doesn't give db the address 10.0.0.1"
}

test "records are merged by time, and in a tie the older file comes first" {
  newer: List<Text> = ["5Z db boot", "2Z db end session=2"]
  expect merged([newer, ["2Z db end session=1", "1Z db boot"]]) == "b:2 b:1 a:2 a:1"
  expect merged([newer, ["2Z db end session=1"]]) == "b:1 a:2 a:1"
  expect merged([newer, ["2Z db end session=1", "5Z app boot"]]) == "a:2 b:1 a:1 b:2"
}

test "a record that two exports share counts once, and one that a log repeats counts twice" {
  action = "1Z db action session=1 account=admin command=ls"
  expect merged([[action, action], [action, action, action]]) == "b:1 b:2 b:3"
  expect merged([[action, "1Z db boot"], [action, action]]) == "a:1 a:2 b:2"
  expect merged([["1Z db boot"], ["1Z app boot", "2Z db boot"]]) == "a:1 b:1 b:2"
}

type Second = Int where 0 <= it <= 2
type SmallLog = List<(Second, Bool)> where it.size <= 8

fn is_left_after_removals(part: [(Second, Bool)], whole: [(Second, Bool)]) -> Bool {
  first = part.first() else return true
  whole.find(first) is some(at) and is_left_after_removals(part[1..], whole[at + 1..])
}

// The positions of the lines that should be kept, with the names of their files.
fn model_merge(older: (Text, SmallLog), newer: (Text, SmallLog)) -> Text {
  (a, b) = (older.1, newer.1)
  var kept = List<Text>()
  for second in 0..=2 {
    in_a = a.filter(entry => entry.0 == second)
    in_b = b.filter(entry => entry.0 == second)
    gives_way = in_a != in_b and is_left_after_removals(in_a, in_b)
    for index, entry in a {
      if entry.0 == second and not gives_way { kept.push("{older.0}:{index + 1}") }
    }

    for index, entry in b {
      is_new = b[..index].count(other => other == entry) >= a.count(other => other == entry)
      if entry.0 == second and (is_new or gives_way) { kept.push("{newer.0}:{index + 1}") }
    }
  }

  kept.join(" ")
}

fn age(log: SmallLog) -> (Int, Int) {
  seconds = log.map(entry => Int(entry.0)).sorted()
  (seconds.first() else 0, seconds.last() else 0)
}

// The claims on `merge` count the copies. This also says which are kept, and in what order.
test "a merge keeps the copies that no older file has, in order" (a: SmallLog, b: SmallLog) {
  logs = [a, b].map(log => log.map(((second, id)) => "{second}Z db end session={id}"))
  expect merged(logs)
    == if age(a) <= age(b) {
      model_merge(("a", a), ("b", b))
    } else {
      model_merge(("b", b), ("a", a))
    }
}
