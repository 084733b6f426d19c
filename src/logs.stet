// Checks each log against the site, and merges the logs into one history.
part lemmas/logs

import addr { Endpoint }
import ./fields { BadRecord }
import ./log_terms {
  are_equally_precise, copies, copies_in_its_file, counts_each_once, is_copy, is_in_order,
}
import ./records { Event, Record, Source }
import ./site { Site }

pub data BadLog { source: Source, reason: Text }

// A bad line refuses the whole log. It can't be skipped, since it may be the one that shows a
// second person at a terminal.
pub fn parse(file: Str, contents: [u8], known: Site) -> List<Record> {
  var log = List<Record>(), line_number = 0
  for line in (contents.strip_prefix("\u{feff}") else contents).split('\n') {
    line_number += 1
    {
      if records.parse(line, Source { file, line: line_number }) is some(record) {
        check_against(known, record)
        run_start = if log.last() is some(last) and last.at == record.at {
          last.run_start
        } else {
          line_number
        }

        log.push(Record { ..record, run_start })
      }
    } catch e {
      fail BadLog { source: Source { file, line: line_number }, reason: e.reason }
    }
  }

  log
}

// If a server's address were missing from the site file, a hop from it would pass for a person
// signing in from outside.
fn check_against(known: Site, record: Record) {
  if not known.has_host(record.host) {
    fail BadRecord { reason: "the site file has no host {record.host}" }
  }

  if own_end(record.event) is some(end) and not known.host_has_address(record.host, end.address) {
    fail BadRecord { reason: "the site file doesn't give {record.host} the address {end.address}" }
  }
}

// The end of a connection that's on the host which logged it.
fn own_end(event: Event) -> Endpoint? {
  match event {
    :sign_in(_, sign_in) => sign_in.route?.to
    :connect(_, route) | :disconnect(route) => route.from
    else => none
  }
}

// A coarse time stands for any moment within it, so it can't be compared with a finer one. This has
// to come before the merge, which may drop the odd record as a repeat.
pub fn check_precision(logs: [List<Record>]) {
  claim succeeds == every one in logs {
    every other in logs { are_equally_precise(one, other) }
  }

  first = logs.first_where(log => not log.is_empty()) else return
  for log in logs {
    odd = log.first_where(record => record.precision != first[0].precision) else continue
    fail BadLog {
      source: odd.source,
      reason: "the time's precision differs from that of {first[0].source}; cut the finer times to match",
    }
  }
}

// Puts the records in order of time. Of those with equal times, an older file's come first, since a
// log may be rotated within one time. But an excerpt gives way to the file that has more.
pub fn merge(take logs: List<List<Record>>) -> List<Record> {
  claim is_in_order(result)
  claim counts_each_once(result, (old logs).flat_map(log => log))

  logs.sort_by(log => span(log))
  spec by_age = logs
  var all = List<Record>()
  for log in take logs { all.append(log) }
  spec given = (old logs).flat_map(log => log)
  prove identical(all, by_age.flat_map(log => log))
  proof order_of_logs_loses_nothing(by_age, old logs)
  all.sort_by(record => record.at)
  excerpts = find_excerpts(all)
  if not excerpts.is_empty() {
    all.sort_by(record => (record.at, excerpts.has((record.at, record.source.file))))
  }

  spec sorted = all
  history = without_repeats(all)
  proof order_changes_no_count(history, sorted, given)
  history
}

// The times of the log's earliest and latest records.
fn span(log: [Record]) -> (Moment, Moment) {
  times = log.map(record => record.at)
  (times.min() else Moment.epoch(), times.max() else Moment.epoch())
}

// The times at which a file has just some of the lines that another has. The first copy of a record
// is the one that's kept, so such a file mustn't come first, or it would upset the other's order.
fn find_excerpts(all: [Record]) -> Set<(Moment, Text)> {
  var excerpts = Set<(Moment, Text)>()
  for instant in all.chunks_by(record => record.at) {
    parts = instant.chunks_by(record => record.source.file[..])
    for part in parts {
      if parts.any(other => is_excerpt(part, other)) {
        excerpts.add((part[0].at, part[0].source.file))
      }
    }
  }

  excerpts
}

fn is_excerpt(part: [Record], whole: [Record]) -> Bool {
  if part.size >= whole.size { return false }

  var found = 0
  for record in whole {
    if says_the_same(record, part[found]) { found += 1 }
    if found == part.size { return true }
  }

  false
}

// Exports often overlap, so a record counts as a repeat if an earlier file has it too. One file may
// have the same record twice, as when a command is run twice in a second, and then both count.
fn without_repeats(take all: List<Record>) -> List<Record> {
  proved require is_in_order(all)

  claim is_in_order(result) and counts_each_once(result, old all)

  var history = List<Record>(), tally = Tally { at: Moment.epoch() }

  // A repeat can only upset the order if its own file has just had a record kept. Without this
  // test, each line of a second copy of a log would search and sort the records of its time.
  var last_kept_from = ""
  for index, record in take all {
    invariant is_in_order(history)
    invariant counts_each_once(history, (old all)[..index])
    invariant index == 0 or tally.at == (old all)[index - 1].at
    invariant is_tally_of(tally, history, (old all)[..index])

    if record.at != tally.at { tally = Tally { at: record.at } }
    spec given = (old all)[..index]
    prove identical((old all)[..index + 1], given + [record])
    prove is_tally_of(tally, history, given)
    proof counts_after_push(given, record)
    proof counts_after_push(history, record)
    if tally.add(record) {
      proof keeping_counts_once(history, given, record)
      if last_kept_from != record.source.file { last_kept_from = record.source.file }
      history.push(record)
    } else {
      spec before = history
      if last_kept_from == record.source.file { keep_order_around(edit history, record) }
      proof moving_changes_no_count(before, history, given + [record])
    }
  }

  history
}

// What a file has before a repeat has to come before the copy that's kept. Otherwise a session
// could begin after its own end, and never end.
fn keep_order_around(edit history: List<Record>, repeat: Record) {
  proved require is_in_order(history) and every record in history { record.at <= repeat.at }

  claim is_in_order(history) and is_permutation(history, old history)

  kept = history.find_last_where(record => record.at == repeat.at and says_the_same(record, repeat))
    else panic("a repeat has a copy")
  history[kept..].sort_by(record => record.source.file != repeat.source.file)
}

fn says_the_same(one: Record, other: Record) -> Bool {
  one.host == other.host and one.event == other.event
}

// How often each record of one time has been kept, and how often each file has given it.
type Tally {
  at: Moment,
  kept: Map<(Text, Event), Int> = Map(),
  given: Map<(Text, Event, Text), Int> = Map(),
}

// Returns false for a repeat.
fn Tally.add(edit self, record: Record) -> Bool {
  edit given = @given.get_or_insert((record.host, record.event, record.source.file), 0)
  edit kept = @kept.get_or_insert((record.host, record.event), 0)
  given += 1
  if given <= kept { return false }
  kept += 1
  true
}
