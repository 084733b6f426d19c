// The harms that must never happen, stated about the records themselves. Each goes all the way from
// a history to the finding for an action.
import ./attachment_terms {
  Stay, attach_count, begins_in, detach_count, holds_through, is_about, is_at_terminal,
  is_attachment, outlives, takes_detach,
}
import ./evidence_terms {
  are_links_of, has_origin, terminal_matches_counts, is_by, is_carrier, leads_to_attachments,
  stays_on_its_host,
}
import ./finding_terms { is_in, is_whole, names }
import ./findings { judge }
import ./link_terms { ends, is_assumed, name_freed_by, name_of, name_taken_by, starts, was_live }
import ./linking { link }
import ./links { Action, Link, LinkId }
import ./log_terms { is_in_order }
import ./records { Record, Route }
import ./scopes { Scope }
import ./site { Site }
import ./windows { Window }

// The record shows that the link was over: its id or its port was given up or given out again, or
// its host booted.
pub spec fn rules_out(record: Record, held: Link) -> Bool {
  name_of(held) is some(name)
    and held.start < record.at
    and (name_taken_by(record) == name
      or name_freed_by(record) == name
      or (record.event is :boot and record.host == held.host and not is_assumed(held)))
}

// Once an id, a port or a terminal's id has passed on, its earlier holder is in no later chain.
pub proof fn reuse_never_hands_work_to_an_earlier_holder(
  history: [Record],
  known: Site,
  action: Action,
  approved: [Window],
  scope: Scope?,
  record: Record,
) {
  require is_in_order(history), history.has(record), record.at < action.at

  claim if link(history, known) returns evidence {
    if judge(evidence.links, action, approved, scope) returns finding {
      every step in finding.attribution.chain { not rules_out(record, evidence.links[step.link]) }
    }
  }

  if link(history, known) returns evidence {
    prove every id in 0..evidence.links.size {
      if rules_out(record, evidence.links[id]) { not was_live(evidence.links, id, action.at) }
    } by {
      is_over_after(history, known, evidence.links, id, record, action.at)
    }
  }
}

// The detach ended another of the terminal's attachments, and each of the two had an attach.
pub spec fn ended_another(
  all: [Link],
  history: [Record],
  terminal: LinkId,
  detach: Record,
  attachment: Link,
) -> Bool {
  terminal < all.size
    and detach.event is :detach(client, id)
    and any other in all[terminal].upstream {
      other < all.size
        and takes_detach(all, detach, all[other])
        and attach_count(history, Stay {
          host: detach.host,
          client,
          terminal: id,
          from: min(attachment.start, all[other].start),
          to: detach.at,
        }) > 1
    }
}

// No chain goes from a terminal to an attachment after its detach, unless it has a gap, or the
// client was attached twice and the detach ended the other.
pub proof fn nobody_is_blamed_after_detaching(
  history: [Record],
  known: Site,
  action: Action,
  approved: [Window],
  scope: Scope?,
  detach: Record,
  terminal: LinkId,
) {
  require is_in_order(history), history.has(detach), detach.at < action.at
  require detach.event is :detach(..)

  claim if link(history, known) returns evidence {
    if judge(evidence.links, action, approved, scope) returns finding {
      every step in finding.attribution.chain {
        attachment = evidence.links[step.link]
        if is_at_terminal(evidence.links, detach, terminal)
            and evidence.links[terminal].upstream.has(step.link)
            and is_about(detach, attachment)
            and attachment.start < detach.at {
          finding.verdict == :unknown_author
            or ended_another(evidence.links, history, terminal, detach, attachment)
        }
      }
    }
  }

  if link(history, known) returns evidence {
    if is_at_terminal(evidence.links, detach, terminal) {
      prove leads_to_attachments(evidence.links, history, terminal)
      prove every id in evidence.links[terminal].upstream {
        if outlives(evidence.links, evidence.links[id], detach) {
          ended_another(evidence.links, history, terminal, detach, evidence.links[id])
        }
      } by {
        outliving_takes_two(evidence.links, history, terminal, detach, id)
      }

      prove every id in evidence.links[terminal].upstream {
        if is_about(detach, evidence.links[id])
            and evidence.links[id].start < detach.at
            and was_live(evidence.links, id, action.at)
            and is_whole(evidence.links, id, action.at)
            and every behind in evidence.links[id].upstream { evidence.links[behind].gap is none } {
          outlives(evidence.links, evidence.links[id], detach)
        }
      } by {
        prove is_attachment(evidence.links, history, terminal, evidence.links[id])
        prove evidence.links[id].upstream.size > 0
        prove was_live(evidence.links, evidence.links[id].upstream[0], action.at)
      }
    }
  }
}

// A session that has attached to a terminal more often than it has detached, counting from any time
// when both were there, is in every chain that the terminal is in, until either ends.
pub proof fn nobody_at_a_terminal_is_overlooked(
  history: [Record],
  known: Site,
  action: Action,
  approved: [Window],
  scope: Scope?,
  stay: Stay,
  terminal: LinkId,
  client: LinkId,
) {
  require is_in_order(history), stay.to == action.at
  require attach_count(history, stay) > detach_count(history, stay)

  claim if link(history, known) returns evidence {
    if judge(evidence.links, action, approved, scope) returns finding {
      if holds_through(evidence.links, client, stay.client, stay)
          and holds_through(evidence.links, terminal, stay.terminal, stay)
          and evidence.links[terminal].kind is :terminal
          and is_in(finding.attribution.chain, terminal) {
        is_in(finding.attribution.chain, client)
      }
    }
  }

  if link(history, known) returns evidence {
    if holds_through(evidence.links, client, stay.client, stay)
        and holds_through(evidence.links, terminal, stay.terminal, stay)
        and evidence.links[terminal].kind is :terminal {
      prove leads_to_attachments(evidence.links, history, terminal)
      prove terminal_matches_counts(evidence.links, history, terminal, stay)
      prove any behind in evidence.links[terminal].upstream {
        was_live(evidence.links, behind, action.at) and evidence.links[behind].upstream.has(client)
      }
    }
  }
}

// A record of the connection's own server ended it before that time.
pub spec fn was_closed(history: [Record], connection: Link, at: Moment) -> Bool {
  any record in history {
    record.host == connection.host and record.at < at and ends(record, connection)
  }
}

// Whatever other servers log, a hop leads to each connection that it could have come by, unless an
// earlier sign-in leads to that one.
pub proof fn no_server_hides_anothers_connection(
  history: [Record],
  known: Site,
  hop: LinkId,
  connection: LinkId,
  route: Route,
) {
  require is_in_order(history), known.is_inside(route.from.address)

  claim if link(history, known) returns evidence {
    all = evidence.links
    if hop < all.size
        and connection < all.size
        and all[hop].kind is :sign_in(sign_in)
        and sign_in.route == route
        and all[connection].kind == :connection(route)
        and (all[connection].host == all[hop].host or not stays_on_its_host(route))
        and all[connection].start <= all[hop].start
        and not was_closed(history, all[connection], all[hop].start) {
      all[hop].upstream.has(connection) or is_carrier(all, hop, connection)
    }
  }
}

pub spec fn is_sign_in_by(known: Site, record: Record, person: Text) -> Bool {
  record.event is :sign_in(_, sign_in) and is_by(known, sign_in, person)
}

// A person is a candidate only if the chain has a logged sign-in with their own account or key, or
// from their own address.
pub proof fn nobody_is_named_without_their_own_sign_in(
  history: [Record],
  known: Site,
  action: Action,
  approved: [Window],
  scope: Scope?,
  person: Text,
) {
  require is_in_order(history)

  claim if link(history, known) returns evidence {
    if judge(evidence.links, action, approved, scope) returns finding {
      if finding.attribution.candidates.has(:person(person)) {
        any step in finding.attribution.chain {
          any record in history {
            starts(record, evidence.links[step.link]) and is_sign_in_by(known, record, person)
          }
        }
      }
    }
  }

  if link(history, known) returns evidence {
    prove every id in 0..evidence.links.size {
      if names(evidence.links, id, :person(person)) {
        any record in history {
          starts(record, evidence.links[id]) and is_sign_in_by(known, record, person)
        }
      }
    } by {
      prove has_origin(evidence.links, known, id, evidence.links[id])
    }
  }
}

// Whatever address a sign-in came from, the owner of its account or its key is a candidate, and
// nobody else is the author. The exception is a hop whose connection was logged, which names
// nobody.
pub proof fn an_address_never_pushes_an_owner_aside(
  history: [Record],
  known: Site,
  action: Action,
  approved: [Window],
  scope: Scope?,
  id: LinkId,
  owner: Text,
) {
  require is_in_order(history)

  claim if link(history, known) returns evidence {
    if judge(evidence.links, action, approved, scope) returns finding {
      all = evidence.links
      if is_in(finding.attribution.chain, id)
          and all[id].kind is :sign_in(sign_in)
          and known.is_owner(owner, sign_in.account, sign_in.key)
          and not any behind in all[id].upstream { all[behind].kind is :connection(_) } {
        finding.attribution.candidates.has(:person(owner))
          and (finding.attribution.author() is not some(who) or who == :person(owner))
      }
    }
  }
}

proof fn is_over_after(
  history: [Record],
  known: Site,
  all: [Link],
  id: LinkId,
  record: Record,
  at: Moment,
) {
  require are_links_of(history, known, all), history.has(record), record.at < at
  require id < all.size, rules_out(record, all[id])

  claim not was_live(all, id, at)
}

proof fn outliving_takes_two(
  all: [Link],
  history: [Record],
  terminal: LinkId,
  detach: Record,
  id: LinkId,
) {
  require leads_to_attachments(all, history, terminal), all[terminal].upstream.has(id)
  require history.has(detach), is_at_terminal(all, detach, terminal), outlives(all, all[id], detach)

  claim ended_another(all, history, terminal, detach, all[id])

  if detach.event is :detach(client, name)
      and all[terminal].upstream.first_where(other => takes_detach(all, detach, all[other]))
        is some(other) {
    from = min(all[id].start, all[other].start)
    stay = Stay { host: detach.host, client, terminal: name, from, to: detach.at }
    prove begins_in(stay, all[id]) and begins_in(stay, all[other]) and id != other
  }
}
