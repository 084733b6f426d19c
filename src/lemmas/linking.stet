// Why what was found from the sessions and connections still holds once all the links are joined.
part of linking

spec fn with_origin(link: Link, origin: Origin) -> Link {
  Link { ..link, upstream: origin.upstream, authors: origin.authors, gap: origin.gap }
}

// The links whose origins have been found so far.
spec fn traced_by(held: [Link], origins: [Origin]) -> [Link] {
  decreases origins.size
  claim result.size == min(held.size, origins.size)
  claim every id, link in result { link == with_origin(held[id], origins[id]) }

  count = min(held.size, origins.size)
  if count == 0 { return [] }
  traced_by(held, origins[..count - 1]) + [with_origin(held[count - 1], origins[count - 1])]
}

// `all` has the same sessions and connections as `held`, whatever they lead to, and then
// attachments.
spec fn is_built_on(held: [Link], all: [Link]) -> Bool {
  held.size <= all.size and every id, link in all {
    if id < held.size {
      link == Link { ..held[id], upstream: link.upstream, authors: link.authors, gap: link.gap }
        and (is_assumed(link) or not is_assumed(held[id]))
    } else {
      link.kind is :attachment(_)
    }
  }
}

spec fn fits(held: [Link], known: Site, id: LinkId, origin: Origin) -> Bool {
  id < held.size
    and has_origin(held, known, id, with_origin(held[id], origin))
    and (held[id].kind is not :terminal
      or (origin.upstream.is_empty() and origin.gap == held[id].gap))
}

spec fn lists_carriers(used: Set<LinkId>, traced: [Link]) -> Bool {
  every id: LinkId {
    if used.has(id) {
      is_carrier(traced, traced.size, id)
    } else {
      not is_sole_carrier(traced, traced.size, id)
    }
  }
}

// How a link's origin depends on the connections that were used `before` it, and changes them.
spec fn takes_unused(
  held: [Link],
  known: Site,
  link: Link,
  before: Set<LinkId>,
  after: Set<LinkId>,
) -> Bool {
  every id: LinkId {
    if hop_route(known, link) is some(route) {
      link.upstream.has(id) == (could_carry(held, id, link, route) and not before.has(id))
        and if before.has(id) or link.upstream == [id] {
          after.has(id)
        } else {
          link.upstream.has(id) or not after.has(id)
        }
    } else {
      after.has(id) == before.has(id) and (link.kind is not :sign_in(_) or link.upstream.is_empty())
    }
  }
}

proof fn one_more_carries_once(
  held: [Link],
  known: Site,
  traced: [Link],
  next: Link,
  before: Set<LinkId>,
  after: Set<LinkId>,
) {
  require carry_once(held, known, traced), lists_carriers(before, traced)
  require takes_unused(held, known, next, before, after)

  claim carry_once(held, known, traced + [next]) and lists_carriers(after, traced + [next])

  prove every id in 0..=traced.size {
    every connection: LinkId {
      is_carrier(traced + [next], id, connection) == is_carrier(traced, id, connection)
        and is_sole_carrier(traced + [next], id, connection)
          == is_sole_carrier(traced, id, connection)
    }
  }

  prove every connection: LinkId {
    is_carrier(traced + [next], traced.size + 1, connection)
      == (is_carrier(traced, traced.size, connection)
        or (next.kind is :sign_in(_) and next.upstream.has(connection)))
  }

  prove every connection: LinkId {
    is_sole_carrier(traced + [next], traced.size + 1, connection)
      == (is_sole_carrier(traced, traced.size, connection)
        or (next.kind is :sign_in(_) and next.upstream == [connection]))
  }
}

// `traced` is `held` with what's behind each link, except that its terminals lead nowhere yet.
spec fn is_traced(held: [Link], known: Site, traced: [Link]) -> Bool {
  traced.size == held.size
    and is_built_on(held, traced)
    and carry_once(held, known, traced)
    and every id, link in traced {
      has_origin(held, known, id, link) and (link.kind is not :terminal or link.upstream.is_empty())
    }
}

// `all` is `traced` and then the attachments, each of which is listed behind its terminal.
spec fn is_joined(traced: [Link], attached: [Attachment], all: [Link]) -> Bool {
  all.size == traced.size + attached.size
    and (every position, each in attached {
      each.terminal < traced.size
        and all[traced.size + position] == each.link
        and all[each.terminal].upstream.has(traced.size + position)
    })
    and every id, link in traced {
      if link.kind is :terminal {
        all[id] == Link { ..link, upstream: all[id].upstream }
          and every behind in all[id].upstream {
            traced.size <= behind < all.size and attached[behind - traced.size].terminal == id
          }
      } else {
        all[id] == link
      }
    }
}

proof fn holders_stay(held: [Link], all: [Link]) {
  require is_built_on(held, all)

  claim every id in 0..held.size { name_of(all[id]) == name_of(held[id]) }
  claim every id: LinkId {
    every name: Name {
      every at: Moment { held_at(all, id, name, at) == held_at(held, id, name, at) }
    }
  }
}

proof fn origin_stays(held: [Link], all: [Link], known: Site, id: LinkId, link: Link) {
  require is_built_on(held, all), has_origin(held, known, id, link)

  claim has_origin(all, known, id, link)
}

proof fn terminal_has_its_attachments(
  held: [Link],
  traced: [Link],
  attached: [Attachment],
  all: [Link],
  history: [Record],
  terminal: LinkId,
) {
  require traced.size == held.size, is_built_on(held, all), is_joined(traced, attached, all)
  require attachments.are_attachments(held, history, attached)
  require every record in history {
    attachments.list_shows_record_everywhere(held, attached, record)
  }

  require attachments.list_matches_counts(held, history, attached)
  require terminal < traced.size, traced[terminal].kind is :terminal

  claim leads_to_attachments(all, history, terminal)

  holders_stay(held, all)
  prove every id in all[terminal].upstream { is_attachment(all, history, terminal, all[id]) }
}

proof fn carriers_stay(
  held: [Link],
  traced: [Link],
  attached: [Attachment],
  all: [Link],
  known: Site,
) {
  require is_traced(held, known, traced), is_built_on(held, all), is_joined(traced, attached, all)

  claim carry_once(all, known, all)

  prove every id in 0..traced.size {
    every connection: LinkId {
      is_carrier(all, id, connection) == is_carrier(traced, id, connection)
        and is_sole_carrier(all, id, connection) == is_sole_carrier(traced, id, connection)
    }
  }
}

proof fn joining_keeps_all(
  held: [Link],
  traced: [Link],
  attached: [Attachment],
  all: [Link],
  history: [Record],
  known: Site,
) {
  require take_turns(held)
  require every id, link in held { comes_from(history, held, id) and ends_after_start(link) }
  require every record in history { shows(held, record) }
  require attachments.are_attachments(held, history, attached)
  require every record in history {
    attachments.list_shows_record_everywhere(held, attached, record)
  }

  require attachments.list_matches_counts(held, history, attached)
  require is_traced(held, known, traced), is_joined(traced, attached, all)
  require all.size <= Size.max_items()

  claim is_built_on(held, all) and are_links_of(history, known, all)

  prove every id in held.size..all.size {
    all[id].kind is :attachment(_) and all[id].authors.is_empty()
  }

  prove take_turns(all) by { holders_stay(held, all) }

  carriers_stay(held, traced, attached, all, known)
  prove every record in history { shows(all, record) }
  prove every id in 0..held.size { has_origin(all, known, id, all[id]) } by {
    origin_stays(held, all, known, id, traced[id])
  }

  prove every id in 0..held.size {
    if all[id].kind is :terminal { leads_to_attachments(all, history, id) }
  } by {
    terminal_has_its_attachments(held, traced, attached, all, history, id)
  }
}

proof fn actions_stay(
  held: [Link],
  all: [Link],
  history: [Record],
  known: Site,
  actions: [Action],
) {
  require is_built_on(held, all), are_actions_of(history, known, held, actions)

  claim are_actions_of(history, known, all, actions)
}
