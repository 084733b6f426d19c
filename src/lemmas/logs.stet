// Why a merge counts each record once.
part of logs

spec fn is_tally_of(tally: Tally, history: [Record], given: [Record]) -> Bool {
  every record: Record {
    if record.at == tally.at {
      (tally.kept.get((record.host, record.event)) else 0) == copies(history, record)
        and (tally.given.get((record.host, record.event, record.source.file)) else 0)
          == copies_in_its_file(given, record)
    }
  }
}

proof fn counts_after_push(records: [Record], last: Record) {
  claim every of: Record {
    copies(records + [last], of) == copies(records, of) + if is_copy(last, of) { 1 } else { 0 }
  }

  claim every of: Record {
    copies_in_its_file(records + [last], of)
      == copies_in_its_file(records, of)
        + if is_copy(last, of) and last.source.file == of.source.file { 1 } else { 0 }
  }
}

proof fn copies_count_alike(records: [Record], one: Record, other: Record) {
  require is_copy(one, other)

  claim copies(records, one) == copies(records, other)
  claim if one.source.file == other.source.file {
    copies_in_its_file(records, one) == copies_in_its_file(records, other)
  }
}

proof fn no_file_has_more(history: [Record], given: [Record], record: Record) {
  require counts_each_once(history, given)

  claim copies(history, record) >= copies_in_its_file(given, record)

  if given.first_where(other => is_copy(other, record) and other.source.file == record.source.file)
      is some(other) {
    copies_count_alike(history, other, record)
    copies_count_alike(given, other, record)
  }
}

proof fn keeping_counts_once(history: [Record], given: [Record], next: Record) {
  require counts_each_once(history, given)
  require copies(history, next) <= copies_in_its_file(given, next)

  claim counts_each_once(history + [next], given + [next])

  no_file_has_more(history, given, next)
  counts_after_push(history, next)
  counts_after_push(given, next)
  prove every record in given + [next] {
    copies(history + [next], record) >= copies_in_its_file(given + [next], record)
  } by {
    no_file_has_more(history, given, record)
  }

  prove is_count_of_a_file(history + [next], given + [next], next)
  prove every record in history {
    is_count_of_a_file(history + [next], given + [next], record)
  } by {
    prove is_count_of_a_file(history, given, record)
    cases is_copy(next, record)
  }
}

proof fn dropping_counts_once(history: [Record], given: [Record], next: Record) {
  require counts_each_once(history, given)
  require copies(history, next) > copies_in_its_file(given, next)

  claim counts_each_once(history, given + [next])

  counts_after_push(given, next)
  prove every record in given + [next] {
    copies(history, record) >= copies_in_its_file(given + [next], record)
      and (copies(history, record) != copies_in_its_file(given, record)
        or copies_in_its_file(given + [next], record) == copies_in_its_file(given, record))
  } by {
    if is_copy(record, next) {
      copies_count_alike(history, record, next)
      copies_count_alike(given, record, next)
    }
  }
}

proof fn order_changes_no_count(history: [Record], sorted: [Record], given: [Record]) {
  require counts_each_once(history, sorted), is_permutation(sorted, given)

  claim counts_each_once(history, given)

  prove every of: Record {
    copies_in_its_file(sorted, of) == copies_in_its_file(given, of)
  }

  prove every record in sorted { given.has(record) }
  prove every record in given { sorted.has(record) }
}
