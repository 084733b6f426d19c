import ./sample { answers_in, authors_in, evidence_of }

test "a chain leads through each switch to the sign-in, and to nobody else who was signed in" {
  log = """
    1 db console session=1 account=ann
    1 db console session=2 account=bob
    2 db switch session=3 parent=1 account=bob
    3 db switch session=4 parent=3 account=admin
    4 db action session=4 account=admin command=x
    """
  expect authors_in(log) == ["Ann"]

  evidence = evidence_of(log)
  expect follow(evidence.links, evidence.actions[0]).map(step => (step.link, step.supports else -1))
    == [(3, -1), (2, 0), (0, 1)]
}

test "being the only one signed in isn't enough" {
  log = """
    1 db console session=1 account=ann
    2 db action session=9 account=admin command=x
    3 db console session=2 account=admin
    4 db action session=2 account=admin command=x
    """
  expect authors_in(log) == ["(no_session)", "(unknown_credential)"]
}

test "a sign-in from outside is named by its account and its key" {
  log = """
    1 db login session=1 account=admin key=key-ann from=192.0.2.1:4000 to=10.0.0.3:22
    1 db login session=2 account=ann key=key-bob from=192.0.2.1:4001 to=10.0.0.3:22
    1 db login session=3 account=admin from=192.0.2.1:4002 to=10.0.0.3:22
    2 db action session=1 account=admin command=x
    2 db action session=2 account=root command=x
    2 db action session=3 account=admin command=x
    """
  expect authors_in(log) == ["Ann", "Ann Bob", "(unknown_credential)"]
}

test "a shell that outlives its sign-in belongs to nobody, even when the id is reused" {
  log = """
    1 db console session=1 account=ann
    2 db switch session=2 parent=1 account=admin
    3 db end session=1
    3 db action session=2 account=admin command=last
    4 db console session=1 account=bob
    5 db action session=2 account=admin command=orphaned
    """
  expect authors_in(log) == ["Ann", "(upstream_ended)"]
}

test "a scheduled job under a person's account isn't that person" {
  log = """
    1 db console session=1 account=ann
    2 db scheduled session=2 job=backup
    2 db switch session=3 parent=2 account=ann
    3 db action session=3 account=root command=x
    """
  expect authors_in(log) == ["job:backup"]
}

test "a session whose sign-in was lost doesn't pass its work to the id's last or next holder" {
  log = """
    1 db console session=1 account=ann
    2 db end session=1
    2 db action session=1 account=admin command=first
    4 db action session=1 account=admin command=last
    4 db end session=1
    4 db console session=1 account=bob
    5 db action session=1 account=admin command=bobs
    """
  expect authors_in(log) == ["Ann (start_not_logged)", "Bob (start_not_logged)", "Bob"]
}

// Sessions 0 to 5 are terminals, 6 is Ann's and 7 is a job's.
type Terminal = Int where 0 <= it <= 5
type Client = Int where 0 <= it <= 7
type Attaches = List<(Client, Terminal)> where it.size <= 14

// The session, and all that are attached to it, however indirectly.
fn clients_behind(session: Int, attaches: [(Client, Terminal)]) -> Set<Int> {
  var found = Set<Int>.of([session])
  for _ in 0..8 {
    for (client, terminal) in attaches {
      if found.has(terminal) { found.add(client) }
    }
  }

  found
}

test "however terminals are nested, there's a gap just if one of them leads to nobody" (
  first_clients: [Client; 6],
  more: Attaches,
  left: Attaches,
) {
  // Each terminal starts with a client, so that loops are common.
  var made = copy more
  for terminal, client in first_clients { made.push((client, terminal)) }

  detached = Set.of(left.filter(pair => made.has(pair))).keys()
  var log: List<Text> = ["1 db console session=6 account=ann", "1 db scheduled session=7 job=j"]
  for terminal in 0..6 { log.push("1 db terminal session={terminal}") }
  for (client, terminal) in made { log.push("2 db attach session={client} terminal={terminal}") }
  for (client, terminal) in detached {
    log.push("3 db detach session={client} terminal={terminal}")
  }

  for terminal in 0..6 {
    log.push("4 db action session={terminal} account=admin command=x")
  }

  // Each pair detaches at most once.
  live = made.filter(pair => made.count(other => other == pair) > 1 or not detached.has(pair))
  for terminal, answer in answers_in(log.join("\n")) {
    behind = clients_behind(terminal, live)
    terminals = behind.keys().filter(session => session < 6)
    gap: Gap? = if terminals.any(session => not live.any(pair => pair.1 == session)) {
      :unattended
    } else if terminals.any(session => clients_behind(session, live).all(other => other < 6)) {
      :circular
    } else {
      none
    }

    expect answer.gap == gap
    expect answer.candidates.has("Ann") == behind.has(6)
    expect answer.candidates.has("job:j") == behind.has(7)
  }
}
