// Tracks which link held a reusable name, such as a session's id or a port, at each time.
import ./links { Ending, Link, LinkId, Name }

// Every session and connection. A name's links are in order of time, and each ends no later than
// the next begins.
pub type Holders {
  pub readonly links: List<Link> = [],
  by_name: Map<Name, List<LinkId>> = Map(),
  since_boot: Map<Text, List<LinkId>> = Map(),
}

pub fn Holders.new() -> Holders { Holders {} }

pub fn Holders.into_links(take self) -> List<Link> { take @links }

// Adds a link, which can't start before any that the name has had. Only one link has a name at a
// time, so this ends the last one if its own end was never logged.
pub fn Holders.open(edit self, name: Name, take link: Link) {
  _ = @close(name, Ending { at: link.start, source: link.source, is_logged: false })
  @by_name.get_or_insert(name, []).push(@links.size)
  @since_boot.get_or_insert(link.host, []).push(@links.size)
  @links.push(link)
}

// Returns false if no link with that name was open.
pub fn Holders.close(edit self, name: Name, ending: Ending) -> Bool {
  id = @latest(name) else return false
  if @links[id].end is not none { return false }
  @links[id].end = ending
  true
}

pub fn Holders.close_all_on(edit self, host: Str, ending: Ending) {
  for id in @since_boot.swap_remove(host) else [] {
    if @links[id].end is none { @links[id].end = ending }
  }
}

// How the name's last link ended, unless it's still open or there's never been one.
pub fn Holders.last_ending(self, name: Name) -> Ending? { @links[try @latest(name)].end }

fn Holders.latest(self, name: Name) -> LinkId? { (try @by_name.get(name)).last() }

pub fn Holders.live_at(self, name: Name, at: Moment) -> List<LinkId> {
  ids = @by_name.get(name) else return []
  first = ids.partition_point(id => @links[id].end is some(end) and end.at < at)
  after_last = ids.partition_point(id => @links[id].start <= at)
  ids[first..after_last]
}

pub fn Holders.terminals_at(self, name: Name, at: Moment) -> List<LinkId> {
  @live_at(name, at).filter(id => @links[id].kind is :terminal)
}

// The last link that had taken the name by that time, even if it had also ended.
pub fn Holders.last_begun(self, name: Name, at: Moment) -> LinkId? {
  ids = try @by_name.get(name)
  ids[..ids.partition_point(id => @links[id].start <= at)].last()
}
