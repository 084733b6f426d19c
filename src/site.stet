// What the security team knows about its own servers and staff.
import addr { Addr }
import json { Json }

pub data BadSite { reason: Text }

data Credentials { accounts: List<Text> = [], keys: List<Text> = [], addresses: List<Addr> = [] }

data SiteFile {
  shared_accounts: List<Text>,
  hosts: Map<Text, List<Addr>>,
  people: Map<Text, Credentials>,
}

SiteFile is Json

pub type Site {
  pub readonly shared_accounts: List<Text>,
  hosts: Map<Text, List<Addr>>,
  addresses: Set<Addr>,
  people: Set<Text>,
  account_owners: Map<Text, Text>,
  key_owners: Map<Text, Text>,
  address_owners: Map<Addr, Text>,
}

pub fn parse(text: Str) -> Site {
  file = json.decode_strict<SiteFile>(text) catch e { fail BadSite { reason: "{e}" } }
  if file.shared_accounts.is_empty() { fail BadSite { reason: "shared_accounts is empty" } }

  var hosts = Map<Text, List<Addr>>(), addresses = Set<Addr>()
  for host, listed in file.hosts {
    unmapped = listed.map(address => address.unmapped())
    addresses.extend(unmapped)
    hosts[host] = unmapped
  }

  var account_owners = Map<Text, Text>(), key_owners = Map<Text, Text>()
  var address_owners = Map<Addr, Text>()
  for person, credentials in file.people {
    for account in credentials.accounts {
      if file.shared_accounts.has(account) {
        fail BadSite { reason: "{account} is a shared account, so it can't belong to {person}" }
      }

      set_owner(edit account_owners, account, person)
    }

    for key in credentials.keys { set_owner(edit key_owners, key, person) }
    for address in credentials.addresses {
      set_owner(edit address_owners, address.unmapped(), person)
    }
  }

  people = Set.of(file.people.keys())
  Site {
    shared_accounts: file.shared_accounts,
    hosts,
    addresses,
    people,
    account_owners,
    key_owners,
    address_owners,
  }
}

fn set_owner<K: Key + Copy + Shown>(edit owners: Map<K, Text>, take credential: K, person: Str) {
  owner = owners.get_or_insert(credential, person)
  if owner != person {
    fail BadSite { reason: "{credential} belongs to both {owner} and {person}" }
  }
}

pub fn Site.has_host(self, host: Str) -> Bool { @hosts.has(host) }

pub fn Site.has_person(self, person: Str) -> Bool { @people.has(person) }

pub fn is_loopback(address: Addr) -> Bool { address.scope() is :loopback }

pub fn Site.host_has_address(self, host: Str, address: Addr) -> Bool {
  is_loopback(address) or (@hosts.get(host) is some(listed) and listed.has(address))
}

// A sign-in from one of the site's own addresses is a hop, which has to be followed further back.
pub fn Site.is_inside(self, address: Addr) -> Bool {
  is_loopback(address) or @addresses.has(address)
}

pub spec fn Site.is_owner(self, person: Text, account: Text, key: Text?) -> Bool {
  @account_owners.get(account) == person or (key is some(used) and @key_owners.get(used) == person)
}

pub spec fn Site.is_at(self, person: Text, from: Addr?) -> Bool {
  from is some(address) and @address_owners.get(address) == person
}

// Whom a sign-in names if nobody has an address.
spec fn Site.owners_without_address(self, account: Text, key: Text?) -> List<Text> {
  keys_owner: Text? = if key is some(used) { @key_owners.get(used) } else { none }
  match (@account_owners.get(account), keys_owner) {
    (some(one), some(other)) if one != other => [one, other]
    (some(one), _) | (none, some(one)) => [one]
    (none, none) => []
  }
}

// The people whom a sign-in names: its account's owner, then its key's, then its address's. `from`
// is none at a console.
pub fn Site.owners(self, account: Str, key: Text?, from: Addr?) -> List<Text> {
  claim every person: Text {
    result.has(person) == (@is_owner(person, account, key) or @is_at(person, from))
  }

  // An address only ever adds its owner, at the end, and one that's nobody's changes nothing.
  claim if from is some(address)
      and @address_owners.get(address) is some(owner)
      and not @is_owner(owner, account, key) {
    result == @owners_without_address(account, key) + [owner]
  } else {
    result == @owners_without_address(account, key)
  }

  var owners = List<Text>()
  if @account_owners.get(account) is some(owner) { owners.push(owner) }
  if key is some(used) and @key_owners.get(used) is some(owner) { owners.push_unique(owner) }
  if from is some(address) and @address_owners.get(address) is some(owner) {
    owners.push_unique(owner)
  }

  owners
}
