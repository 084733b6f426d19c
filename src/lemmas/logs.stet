// Why a merge counts each record once.
part of logs

spec fn is_tally_of(tally: Tally, history: [Record], given: [Record]) -> Bool {
  every record: Record {
    if record.at == tally.at {
      (tally.kept.get((record.host, record.event)) else 0) == copies(history, record)
        and (tally.given.get((record.host, record.event, record.source.file)) else 0)
          == copies_in_its_file(given, record)
    }
  }
}

proof fn counts_after_push(records: [Record], last: Record) {
  claim every of: Record {
    copies(records + [last], of) == copies(records, of) + if is_copy(last, of) { 1 } else { 0 }
  }

  claim every of: Record {
    copies_in_its_file(records + [last], of)
      == copies_in_its_file(records, of)
        + if is_copy(last, of) and last.source.file == of.source.file { 1 } else { 0 }
  }
}

proof fn keeping_counts_once(history: [Record], given: [Record], next: Record) {
  require counts_each_once(history, given)
  require copies(history, next) <= copies_in_its_file(given, next)

  claim counts_each_once(history + [next], given + [next])

  counts_after_push(history, next)
  counts_after_push(given, next)
}

proof fn order_changes_no_count(history: [Record], sorted: [Record], given: [Record]) {
  require counts_each_once(history, sorted), is_permutation(sorted, given)

  claim counts_each_once(history, given)

  prove every of: Record {
    copies_in_its_file(sorted, of) == copies_in_its_file(given, of)
  }
}

proof fn joining_adds_counts(logs: [List<Record>], record: Record) {
  claim logs.flat_map(log => log).count_of(record) == logs.sum(log => log.count_of(record))

  if logs.size > 0 { joining_adds_counts(logs[..logs.size - 1], record) }
}

proof fn order_of_logs_loses_nothing(sorted: [List<Record>], given: [List<Record>]) {
  require is_permutation(sorted, given)

  claim is_permutation(sorted.flat_map(log => log), given.flat_map(log => log))

  prove every record: Record {
    sorted.flat_map(log => log).count_of(record) == given.flat_map(log => log).count_of(record)
  } by {
    // Each count is a sum over the logs, and a sum is the same in any order.
    joining_adds_counts(sorted, record)
    joining_adds_counts(given, record)
    permutation_sum(sorted, given, log => log.count_of(record))
  }
}

proof fn moving_changes_no_count(before: [Record], after: [Record], given: [Record]) {
  require counts_each_once(before, given), is_permutation(after, before)

  claim counts_each_once(after, given)
  claim every of: Record { copies(after, of) == copies(before, of) }
}
