// Remembers the session ids that were used before any record gave them out, as by someone who
// signed in before the logs begin.
import ./records { Record, Source }

// For each host and id, the record that first used it.
pub type EarlyUses { first_uses: Map<Text, Map<Text, Source>> = Map() }

pub fn EarlyUses.new() -> EarlyUses { EarlyUses {} }

pub fn EarlyUses.add(edit self, use: Record, id: Str) {
  _ = @first_uses.get_or_insert(use.host, Map()).get_or_insert(id, use.source)
}

pub fn EarlyUses.first_use(self, host: Str, id: Str) -> Source? {
  (try @first_uses.get(host)).get(id)
}

pub fn EarlyUses.forget(edit self, host: Str) { _ = @first_uses.swap_remove(host) }
