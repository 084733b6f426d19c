// Why a link does or doesn't lead to someone.
part of loops

proof fn leads_to_its_own_author(all: [Link], id: LinkId, at: Moment) {
  require was_live(all, id, at)

  claim all[id].authors.is_empty() or leads_to_someone(all, id, at)

  if all[id].authors.first() is some(who) {
    way = Way { links: [id] }
    prove goes_to(all, way.links, id, who, at)
  }
}

proof fn leads_on(all: [Link], id: LinkId, behind: LinkId, at: Moment) {
  require was_live(all, id, at), all[id].upstream.has(behind), leads_to_someone(all, behind, at)

  claim leads_to_someone(all, id, at)

  prove every who: Author {
    every way: Way {
      if goes_to(all, way.links, behind, who, at) { leads_on_to(all, id, who, at) }
    }
  } by {
    longer = Way { links: [id] + way.links }
    prove goes_to(all, longer.links, id, who, at)
  }
}

// None of the links names anyone, and they lead only to each other.
spec fn is_closed_loop(all: [Link], ids: Set<LinkId>, at: Moment) -> Bool {
  every id in ids {
    id < all.size and all[id].authors.is_empty() and every behind in all[id].upstream {
      if was_live(all, behind, at) { ids.has(behind) }
    }
  }
}

proof fn closed_loop_leads_nowhere(all: [Link], ids: Set<LinkId>, id: LinkId, at: Moment) {
  require is_closed_loop(all, ids, at), ids.has(id)

  claim not leads_to_someone(all, id, at)

  prove every way: Way {
    if is_way(all, way.links, at) and way.links[0] == id { ids.has(way.links[way.links.size - 1]) }
  }
}
