// Why a complete chain has all that its links lead to.
part of chains

pub proof fn way_is_in_chain(
  all: [Link],
  action: Action,
  chain: [Step],
  way: [LinkId],
  position: Int,
) {
  require is_complete(all, action, chain), is_way(all, way, action.at), is_in(chain, way[0])
  require 0 <= position < way.size

  claim is_in(chain, way[position])

  if position > 0 { way_is_in_chain(all, action, chain, way, position - 1) }
}

pub proof fn chain_names_whom_it_leads_to(all: [Link], action: Action, chain: [Step], id: LinkId) {
  require is_complete(all, action, chain), is_in(chain, id), leads_to_someone(all, id, action.at)

  claim any who: Author {
    leads_on_to(all, id, who, action.at) and any step in chain { names(all, step.link, who) }
  }

  prove every who: Author {
    every way: Way {
      if goes_to(all, way.links, id, who, action.at) { is_in(chain, way.links[way.links.size - 1]) }
    }
  } by {
    way_is_in_chain(all, action, chain, way.links, way.links.size - 1)
  }
}
