import ./sample { sample_site, site_json }

fn address(text: Str) -> Addr { addr.parse(text) else panic("it's an address") }

fn refusal(old_text: Str, new_text: Str) -> Text {
  _ = parse(site_json.replace(old_text, new_text)) catch e { return e.reason }
  "accepted"
}

test "an account or a key names its owner" {
  sample = sample_site()
  expect sample.owners("ann", none, none) == ["Ann"]
  expect sample.owners("ann", "key-ann", none) == ["Ann"]
  expect sample.owners("admin", "key-bob", none) == ["Bob"]
  expect sample.owners("ann", "key-bob", none) == ["Ann", "Bob"]
  expect sample.owners("admin", "unlisted", none).is_empty()
}

test "an address names its owner, after the account's and the key's, and only once" {
  sample = sample_site()
  (anns, cys) = (address("198.51.100.1"), address(each("198.51.100.3", "2001:db8::3")))
  expect sample.owners(each("admin", "unlisted"), each(none, "unlisted"), cys) == ["Cy"]
  expect sample.owners("ann", "key-ann", anns) == ["Ann"]
  expect sample.owners("admin", "key-bob", anns) == ["Bob", "Ann"]
  expect sample.owners("ann", "key-bob", anns) == ["Ann", "Bob"]
  expect sample.owners("bob", "key-ann", cys) == ["Bob", "Ann", "Cy"]
  expect sample.owners("admin", none, address("198.51.100.2")).is_empty()
}

test "listed and loopback addresses are inside the site" {
  sample = sample_site()
  expect sample.is_inside(address(each("10.0.0.2", "127.0.0.1", "::1")))
  expect not sample.is_inside(address("10.0.0.4"))
  expect sample.host_has_address("db", address("10.0.0.3"))
  expect not sample.host_has_address("db", address("10.0.0.2"))
}

test "a server's IPv4 address may be listed in its IPv6 form" {
  mapped = parse(site_json.replace("10.0.0.2", "::ffff:10.0.0.2"))
  expect mapped.is_inside(address("10.0.0.2"))
    and mapped.host_has_address("app", address("10.0.0.2"))
}

test "a credential that could name the wrong person is refused" {
  expect refusal(`["cy"]`, `["ann"]`) == "ann belongs to both Ann and Cy"
  expect refusal("key-bob", "key-ann") == "key-ann belongs to both Ann and Bob"
  expect refusal(`["cy"]`, `["root"]`) == "root is a shared account, so it can't belong to Cy"
}

test "a mistake in the file is refused" {
  expect refusal(`["admin", "root"]`, "[]") == "shared_accounts is empty"
  expect refusal(`"keys"`, `"key"`).contains("key")
  expect refusal("10.0.0.3", "10.0.0").contains("line 6\": must be an IP address")
  expect refusal(`"Cy"`, `"Ann"`).contains("appears twice")
  expect refusal(`"app"`, `"db"`).contains("appears twice")
}

test "an address is refused if two people have it, however it's written" {
  expect refusal("198.51.100.3", each("198.51.100.1", "::ffff:198.51.100.1", "::FFFF:c633:6401"))
    == "198.51.100.1 belongs to both Ann and Cy"
  expect refusal("198.51.100.1", "2001:DB8:0:0:0:0:0:3") == "2001:db8::3 belongs to both Ann and Cy"
}

test "one person may list an address twice" {
  expect refusal("2001:db8::3", each("198.51.100.3", "::ffff:198.51.100.3")) == "accepted"
}

test "each of a person's addresses has to be one address" {
  entry = each(
    "198.51.100.0/24",
    "198.51.100.1/32",
    "198.51.100.1-198.51.100.2",
    "198.51.100.1:22",
    "198.51.100.01",
    "[2001:db8::1]",
    "fe80::1%eth0",
    "ann.example",
    "",
  )
  expect refusal("198.51.100.1", entry).contains("must be an IP address")
}

test "half of a surrogate pair is refused, since two names could be read as one" {
  name = each("root", "gate", "Ann", "key-bob")
  expect refusal(name, name + `\udce9`).ends_with("has half of a surrogate pair")
  expect refusal(name, name + each(`\ud83d\ude00`, `\ufffd`, `\\udce9`)) == "accepted"
}
