// Why the sessions and connections are just those that the records give.
part of lifetimes

spec fn are_up_to(all: [Link], at: Moment) -> Bool {
  every link in all { is_up_to(link, at) }
}

// All that one record may do: end a link that's open, and add links.
spec fn is_step(record: Record, before: [Link], after: [Link]) -> Bool {
  before.size <= after.size and every id, link in after {
    is_up_to(link, record.at)
      and if id < before.size {
        link == before[id]
          or (before[id].end is none
            and link == Link { ..before[id], end: link.end }
            and is_ended_by(after, id, record))
      } else {
        (is_assumed(link) or starts(record, link))
          and (link.end is none or is_ended_by(after, id, record))
      }
  }
}

// What holds of the links all through an instant. They were `earlier` when it began.
spec fn is_progress(history: [Record], now: Moment, earlier: [Link], all: [Link]) -> Bool {
  are_up_to(all, now)
    and (every id in 0..all.size { comes_from(history, all, id) })
    and every record in history {
      if record.at <= now and shows(earlier, record) { shows(all, record) }
    }
}

proof fn step_makes_progress(
  history: [Record],
  record: Record,
  earlier: [Link],
  before: [Link],
  after: [Link],
) {
  require history.has(record), is_step(record, before, after)
  require is_progress(history, record.at, earlier, before)

  claim is_progress(history, record.at, earlier, after)
  claim every other: Record {
    if other.at <= record.at and shows(before, other) { shows(after, other) }
  }
}

spec fn are_instants(instants: [List<Record>], history: [Record]) -> Bool {
  (every instant in instants {
    instant.size > 0
      and every record in instant { history.has(record) and record.at == instant[0].at }
  })
    and (every i in 1..instants.size { instants[i - 1][0].at <= instants[i][0].at })
    and every record in history {
      any instant in instants { instant.has(record) }
    }
}

proof fn chunks_are_instants(history: [Record]) {
  require is_in_order(history)

  claim are_instants(history.chunks_by(record => record.at), history)
}
