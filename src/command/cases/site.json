{"shared_accounts": ["admin", "root"], "hosts": {"gate": ["10.0.0.1"], "core": ["10.0.0.2"]}, "people": {"Alice": {"accounts": ["alice"]}, "Bob": {"accounts": ["bob"]}}}
