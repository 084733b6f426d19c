// Checks each log against the site, and merges the logs into one history.
import addr { Endpoint }
import ./fields { BadRecord }
import ./records { Event, Record, Source }
import ./site { Site }

pub data BadLog { source: Source, reason: Text }

// A bad line refuses the whole log. It can't be skipped, since it may be the one that shows a
// second person at a terminal.
pub fn parse(file: Str, contents: [u8], known: Site) -> List<Record> {
  var log = List<Record>(), line_number = 0
  for line in (contents.strip_prefix("\u{feff}") else contents).split('\n') {
    line_number += 1
    {
      if records.parse(line, Source { file, line: line_number }) is some(record) {
        check_against(known, record)
        run_start = if log.last() is some(last) and last.at == record.at {
          last.run_start
        } else {
          line_number
        }

        log.push(Record { ..record, run_start })
      }
    } catch e {
      fail BadLog { source: Source { file, line: line_number }, reason: e.reason }
    }
  }

  log
}

// If a server's address were missing from the site file, a hop from it would pass for a person
// signing in from outside.
fn check_against(known: Site, record: Record) {
  if not known.has_host(record.host) {
    fail BadRecord { reason: "the site file has no host {record.host}" }
  }

  if own_end(record.event) is some(end) and not known.host_has_address(record.host, end.address) {
    fail BadRecord { reason: "the site file doesn't give {record.host} the address {end.address}" }
  }
}

// The end of a connection that's on the host which logged it.
fn own_end(event: Event) -> Endpoint? {
  match event {
    :sign_in(_, sign_in) => sign_in.route?.to
    :connect(_, route) | :disconnect(route) => route.from
    else => none
  }
}

// Puts the records in order of time. Those with equal times stay in the order they were given.
pub fn merge(take logs: List<List<Record>>) -> List<Record> {
  var all = List<Record>()
  for log in take logs { all.append(log) }
  all.sort_by(record => record.at)

  var is_repeat = List<Bool>()
  for instant in all.chunks_by(record => record.at) { is_repeat.append(find_repeats(instant)) }

  var history = List<Record>()
  for index, record in take all {
    if not is_repeat[index] { history.push(record) }
  }

  history
}

// Exports often overlap, so a record counts as a repeat if an earlier file has it too. One file may
// have the same record twice, as when a command is run twice in a second, and then both count.
fn find_repeats(instant: [Record]) -> List<Bool> {
  var is_repeat = List<Bool>(), kept = Map<(Text, Event), Int>()
  for log in instant.chunks_by(record => record.source.file[..]) {
    var seen = Map<(Text, Event), Int>()
    for record in log {
      key = (record.host, record.event)
      edit count = seen.get_or_insert(key, 0)
      count += 1
      is_new = count > (kept.get(key) else 0)
      if is_new { kept[key] = count }
      is_repeat.push(not is_new)
    }
  }

  is_repeat
}
