// Tracks which link held a reusable name, such as a session's id or a port, at each time.
import time
import ./links { Ending, Link, LinkId }

// A name's links are in order of time, and each ends no later than the next begins.
pub type Holders<K: Key> { by_name: Map<K, List<LinkId>> = Map() }

pub fn Holders.new<K: Key>() -> Holders<K> { Holders<K> {} }

// Adds a link, which can't start before any that the name has had. Only one link has a name at a
// time, so this ends the last one if its own end was never logged.
pub fn Holders.open<K: Key + Copy + Owned>(
  edit self,
  edit all: List<Link>,
  name: K,
  take link: Link,
) {
  _ = @close(edit all, name, Ending { at: link.start, source: link.source, is_logged: false })
  @by_name.get_or_insert(name, []).push(all.size)
  all.push(link)
}

// Returns false if no link with that name was open.
pub fn Holders.close<K: Key>(self, edit all: [Link], name: K, ending: Ending) -> Bool {
  id = @latest(name) else return false
  if all[id].end is not none { return false }
  all[id].end = ending
  true
}

// The earliest time at which a link whose start wasn't logged could have taken the name.
pub fn Holders.free_since<K: Key>(self, all: [Link], name: K) -> Moment {
  @last_ending(all, name)?.at else Moment.from_ms(time.min_millis)
}

// How the name's last link ended, unless it's still open or there's never been one.
pub fn Holders.last_ending<K: Key>(self, all: [Link], name: K) -> Ending? {
  all[try @latest(name)].end
}

pub fn Holders.latest<K: Key>(self, name: K) -> LinkId? { (try @by_name.get(name)).last() }

pub fn Holders.live_at<K: Key>(self, all: [Link], name: K, at: Moment) -> List<LinkId> {
  ids = @by_name.get(name) else return []
  first = ids.partition_point(id => all[id].end is some(end) and end.at < at)
  after_last = ids.partition_point(id => all[id].start <= at)
  ids[first..after_last]
}

// The last link that had taken the name by that time, even if it had also ended.
pub fn Holders.last_begun<K: Key>(self, all: [Link], name: K, at: Moment) -> LinkId? {
  ids = try @by_name.get(name)
  ids[..ids.partition_point(id => all[id].start <= at)].last()
}
