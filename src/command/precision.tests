// Logs whose times have different numbers of digits.
import server/scenarios { CommandResult }
import ./setup { alices_terminal, refused, run_on, verdicts, with_example }

const bob_joins_alice = """
  {alices_terminal}
  22:03:00Z core console session=b account=bob
  22:04:00Z core attach session=b terminal=t
  """

fn mixed_precision(odd: Str, first: Str) -> CommandResult {
  refused("{odd}: the time's precision differs from that of {first}; cut the finer times to match")
}

test "a detach in whole seconds isn't compared with an action in milliseconds" with scenarios {
  terminals = "{bob_joins_alice}\n22:05:00Z core detach session=b terminal=t"
  actions = "22:05:00.300Z core action session=t account=admin command=wipe"
  with_example(() => {
    expect run_on([terminals, actions]) == mixed_precision("b:1", "a:1")
  })
}

test "precision is counted as written, in records of any kind and not in comments" with scenarios {
  log = """
    # exported 22:10:00.5
    22:00:00.120Z core console session=1 account=alice
    22:00:01.250Z core action session=1 account=admin command=ls
    22:00:02.25Z core action session=1 account=alice command=ls
    22:00:03Z core end session=1
    """
  with_example(() => { expect run_on([log]) == mixed_precision("a:4", "a:2") })
}

test "logs that all have milliseconds are compared exactly, whatever the windows have"
    with scenarios {
  terminals = """
    {bob_joins_alice.replace("Z", ".000Z")}
    22:05:00.700Z core detach session=b terminal=t
    """
  actions = """
    22:05:00.300Z core action session=t account=admin command=wipe
    22:05:00.701+00:00 core action session=t account=admin command=restart
    """
  with_example(() => {
    result = run_on([terminals, actions])
    expect result.exit_code == 1
    expect verdicts(result) == ["several_candidates: Alice Ng, Bob Ruiz", "approved: Alice Ng"]
  })
}

type Precision = Int where 0 <= it <= 12
type LogNumber = Int where 0 <= it <= 2

data DrawnLine {
  log: LogNumber,
  is_odd: Bool,
  is_comment: Bool,
  is_earlier: Bool,
  has_offset: Bool,
}

type DrawnLines = List<DrawnLine> where it.size <= 8

// Many of the records are repeats, and the order of their times isn't the order that they're read
// in.
test "logs get a report just if all their records have the first one's precision" (
  usual: Precision,
  odd: Precision,
  drawn: DrawnLines,
) with scenarios {
  var logs: List<Text> = ["", "", ""], records_read = List<(Text, Precision)>()
  for line in drawn.sorted_by(line => line.log) {
    precision = if line.is_odd { odd } else { usual }
    seconds = if line.is_earlier { "04" } else { "05" }
    fraction = if precision == 0 { "" } else { ".{"0".repeat(precision)}" }
    offset = if line.has_offset { "+00:00" } else { "Z" }
    if line.is_comment { logs[line.log].add("# ") }
    logs[line.log].add("22:00:{seconds}{fraction}{offset} core end session=1.5\n")
    place = "{["a", "b", "c"][line.log]}:{logs[line.log].count("\n")}"
    if not line.is_comment { records_read.push((place, precision)) }
  }

  with_example(() => {
    result = run_on(logs.map(log => log[..]), flags: "")
    if records_read.first_where(record => record.1 != records_read[0].1) is some((place, _)) {
      expect result == mixed_precision(place, records_read[0].0)
    } else {
      expect result.exit_code == 0 and result.stdout.starts_with("0 actions")
    }
  })
}
