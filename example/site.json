{
  "shared_accounts": ["admin", "root"],
  "hosts": {
    "gate": ["10.0.0.1"],
    "core": ["10.0.0.2"]
  },
  "people": {
    "Alice Ng": { "accounts": ["alice"], "keys": ["SHA256:al1ce"] },
    "Bob Ruiz": { "accounts": ["bob"] }
  }
}
