// Tracks which link held a reusable name, such as a session's id or a port, at each time.
import ./link_terms {
  are_holders, ends_after_start, has_ended_by, is_last_terminal, is_up_to, name_of, take_turns,
}
import ./links { Ending, Link, LinkId, Name }
import ./records { Route }

// Every session and connection.
pub type Holders {
  pub readonly links: List<Link> = [],
  by_name: Map<Name, List<LinkId>> = Map(),
  since_boot: Map<Text, List<LinkId>> = Map(),
}
  // The lookups are binary searches, which rely on this.
  claim take_turns(@links)
  claim every link in @links { name_of(link) is not none and ends_after_start(link) }
  claim lists_by_name(@by_name, @links)
  claim lists_all_open(@since_boot, @links)

// Each name's list has just its links, in order.
spec fn lists_by_name(by_name: Map<Name, List<LinkId>>, all: [Link]) -> Bool {
  (every name, ids in by_name {
    every j in 0..ids.size {
      ids[j] < all.size and name_of(all[ids[j]]) == name and every i in 0..j { ids[i] < ids[j] }
    }
  })
    and every id in 0..all.size {
      name_of(all[id]) is some(name) and by_name.get(name) is some(ids) and ids.has(id)
    }
}

// Each host's list has only its own links, and all of those that are open.
spec fn lists_all_open(by_host: Map<Text, List<LinkId>>, all: [Link]) -> Bool {
  (every host, ids in by_host {
    every id in ids { id < all.size and all[id].host == host }
  })
    and every id in 0..all.size {
      all[id].end is not none or (by_host.get(all[id].host) is some(ids) and ids.has(id))
    }
}

// The link after it's been given that ending, if it's open and `is_meant`.
pub spec fn ended_if(is_meant: Bool, link: Link, ending: Ending) -> Link {
  if is_meant and link.end is none { Link { ..link, end: ending } } else { link }
}

pub fn Holders.new() -> Holders {
  claim result.links.is_empty()

  Holders {}
}

pub fn Holders.into_links(take self) -> List<Link> { take @links }

// Only one link has a name at a time, so this ends the last one if its own end was never logged.
pub fn Holders.open(edit self, name: Name, take link: Link) {
  proved require name_of(link) == name and ends_after_start(link)
  proved require every other in @links {
    if name_of(other) == name { is_up_to(other, link.start) }
  }

  claim @links.size == (old @links).size + 1 and @links[@links.size - 1] == old link
  claim every id, before in old @links {
    @links[id] == ended_if(name_of(before) == name, before, Ending {
      at: (old link).start,
      source: (old link).source,
      is_logged: false,
    })
  }

  _ = @close(name, Ending { at: link.start, source: link.source, is_logged: false })
  @by_name.get_or_insert(name, []).push(@links.size)
  @since_boot.get_or_insert(link.host, []).push(@links.size)
  @links.push(link)
}

// Returns false if no link with that name was open.
pub fn Holders.close(edit self, name: Name, ending: Ending) -> Bool {
  proved require every link in @links {
    if name_of(link) == name { link.start <= ending.at }
  }

  claim result == any link in old @links { name_of(link) == name and link.end is none }
  claim @links.size == (old @links).size
  claim every id, before in old @links {
    @links[id] == ended_if(name_of(before) == name, before, ending)
  }

  id = @latest(name) else return false
  if @links[id].end is not none { return false }
  @links[id].end = ending
  true
}

pub fn Holders.close_all_on(edit self, host: Str, ending: Ending) {
  proved require every link in @links { link.start <= ending.at }

  claim @links.size == (old @links).size
  claim every id, before in old @links {
    @links[id] == ended_if(before.host == host, before, ending)
  }

  ids = @since_boot.swap_remove(host) else []
  for done, id in ids {
    invariant every other, before in old @links {
      @links[other] == ended_if(ids[..done].has(other), before, ending)
    }

    if @links[id].end is none { @links[id].end = ending }
  }
}

// How the name's last link ended, unless it's still open or there's never been one.
pub fn Holders.last_ending(self, name: Name) -> Ending? {
  claim if result is some(end) {
    (every link in @links {
      if name_of(link) == name { has_ended_by(link, end.at) }
    }) and any link in @links { name_of(link) == name and link.end == end }
  } else {
    (every link in @links { name_of(link) != name })
      or any link in @links { name_of(link) == name and link.end is none }
  }

  @links[try @latest(name)].end
}

fn Holders.latest(self, name: Name) -> LinkId? {
  claim if result is some(id) { id < @links.size and name_of(@links[id]) == name }
  claim every other in 0..@links.size {
    if name_of(@links[other]) == name { result is some(id) and other <= id }
  }

  (try @by_name.get(name)).last()
}

pub fn Holders.live_at(self, name: Name, at: Moment) -> List<LinkId> {
  claim are_holders(@links, result, name, at)
  claim every id in result { result[0] <= id }

  ids = @by_name.get(name) else return []
  first = ids.partition_point(id => @links[id].end is some(end) and end.at < at)
  after_last = ids.partition_point(id => @links[id].start <= at)
  ids[first..after_last]
}

pub fn Holders.terminals_at(self, name: Name, at: Moment) -> List<LinkId> {
  @live_at(name, at).filter(id => @links[id].kind is :terminal)
}

// The last link that had taken the name by that time, even if it had also ended.
pub fn Holders.last_begun(self, name: Name, at: Moment) -> LinkId? {
  claim if result is some(id) {
    id < @links.size and name_of(@links[id]) == name and @links[id].start <= at
  }

  claim every other in 0..@links.size {
    if name_of(@links[other]) == name and @links[other].start <= at {
      result is some(id) and other <= id
    }
  }

  ids = try @by_name.get(name)
  ids[..ids.partition_point(id => @links[id].start <= at)].last()
}

// The last link that took the name strictly before that time.
pub fn Holders.last_begun_before(self, name: Name, at: Moment) -> LinkId? {
  ids = try @by_name.get(name)
  ids[..ids.partition_point(id => @links[id].start < at)].last()
}

// The last terminal among those that had taken the name by that time.
pub fn Holders.last_terminal(self, name: Name, at: Moment) -> LinkId? {
  claim every id: LinkId { (result == id) == is_last_terminal(@links, id, name, at) }

  ids = try @by_name.get(name)
  begun = ids[..ids.partition_point(id => @links[id].start <= at)]
  begun.last_where(id => @links[id].kind is :terminal)
}

// For each route, the servers that have had a connection on it.
pub type ServersByRoute = Map<Route, List<Text>>

pub spec fn lists_servers(servers: ServersByRoute, all: [Link]) -> Bool {
  every link in all {
    if name_of(link) is some(:port(host, route)) {
      servers.get(route) is some(hosts) and hosts.has(host)
    }
  }
}

pub fn Holders.servers_by_route(self) -> ServersByRoute {
  claim lists_servers(result, @links)

  var servers = Map<Route, List<Text>>()
  for name, _ in @by_name {
    if name is :port(host, route) { servers.get_or_insert(route, []).push(host) }
  }

  servers
}
