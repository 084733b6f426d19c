// The terms that the claims about records are stated in. They call none of the code that the claims
// are about.
import ./records { Record }

pub spec fn is_in_order(history: [Record]) -> Bool {
  every j in 0..history.size {
    every i in 0..j { history[i].at <= history[j].at }
  }
}

// Each record of one log has as many digits after the seconds as each record of the other.
pub spec fn are_equally_precise(one: [Record], other: [Record]) -> Bool {
  every a in one {
    every b in other { a.precision == b.precision }
  }
}

// They say the same thing, wherever they were read.
pub spec fn is_copy(record: Record, of: Record) -> Bool {
  record.at == of.at and record.host == of.host and record.event == of.event
}

pub spec fn copies(records: [Record], of: Record) -> Int {
  records.count(record => is_copy(record, of))
}

pub spec fn copies_in_its_file(records: [Record], of: Record) -> Int {
  records.count(record => is_copy(record, of) and record.source.file == of.source.file)
}

// The history has each record as often as the file that has it most often, and nothing else.
pub spec fn counts_each_once(history: [Record], given: [Record]) -> Bool {
  (every record in history { given.has(record) })
    and (every record in given { copies(history, record) >= copies_in_its_file(given, record) })
    and every record in history { is_count_of_a_file(history, given, record) }
}

pub spec fn is_count_of_a_file(history: [Record], given: [Record], record: Record) -> Bool {
  any other in given {
    is_copy(other, record) and copies(history, other) == copies_in_its_file(given, other)
  }
}
