// Following a sign-in back through the machines that it came by.
import ./sample { answers_in, authors_in }

const ann_and_bob_on_gate = """
  1 gate login session=a account=ann from=192.0.2.1:5000 to=10.0.0.1:22
  1 gate login session=b account=bob from=192.0.2.2:5000 to=10.0.0.1:22
  """

// `$port` stands for one route from gate to db.
fn authors_after_sign_in(log: Str) -> List<Text> {
  authors_in("{ann_and_bob_on_gate}\n{log}".replace("$port", "from=10.0.0.1:4000 to=10.0.0.3:22"))
}

test "a chain is followed through several machines" {
  log = """
    2 gate connect session=b from=10.0.0.1:4000 to=10.0.0.2:22
    3 app login session=1 account=admin from=10.0.0.1:4000 to=10.0.0.2:22
    4 app connect session=1 from=10.0.0.2:4000 to=10.0.0.3:22
    5 db login session=1 account=admin from=10.0.0.2:4000 to=10.0.0.3:22
    6 db action session=1 account=admin command=x
    """
  expect authors_after_sign_in(log) == ["Bob"]
}

test "a reused port leads to whoever had it at the sign-in" {
  log = """
    2 gate connect session=a $port
    2 db login session=1 account=admin $port
    3 db action session=1 account=admin command=anns
    4 gate disconnect $port
    4 gate connect session=b $port
    4 db login session=2 account=admin $port
    5 db action session=2 account=admin command=bobs
    5 db action session=1 account=admin command=left-behind
    """
  expect authors_after_sign_in(log) == ["Ann", "Bob", "(upstream_ended)"]
}

test "a connection that was never seen to close doesn't carry a second sign-in" {
  log = """
    2 gate connect session=a $port
    2 db login session=1 account=admin $port
    8 db login session=2 account=admin $port
    9 db action session=2 account=admin command=x
    """
  expect authors_after_sign_in(log) == ["(no_connection)"]
}

test "two connections on one port at the same moment leave both owners as candidates" {
  log = """
    2 gate connect session=a $port
    2 gate disconnect $port
    2 gate connect session=b $port
    2 db login session=1 account=admin $port
    2 db action session=1 account=admin command=x
    """
  expect authors_after_sign_in(log) == ["Ann Bob"]
}

test "two connections that can't be told apart don't carry a third sign-in" {
  log = """
    2 gate connect session=a $port
    2 db login session=1 account=admin $port
    2 gate disconnect $port
    2 gate connect session=a $port
    2 db login session=2 account=admin $port
    2 gate disconnect $port
    2 db login session=3 account=admin $port
    2 db action session=2 account=admin command=anns
    2 db action session=3 account=admin command=bobs
    """
  expect authors_after_sign_in(log) == ["Ann", "(no_connection)"]
}

test "a connection has to match in time, and at both ends" {
  connection = each(
    "4 gate connect session=a $port",
    "1 gate connect session=a $port\n2 gate disconnect $port",
    "1 gate connect session=a $port\n2 gate boot",
    "2 gate connect session=a from=10.0.0.1:4001 to=10.0.0.3:22",
    "2 gate connect session=a from=10.0.0.1:4000 to=10.0.0.2:22",
  )
  log = """
    {connection}
    3 db login session=1 account=admin $port
    5 db action session=1 account=admin command=x
    """
  expect authors_after_sign_in(log) == ["(no_connection)"]
}

test "a hop breaks when the session that made it ends" {
  log = """
    2 gate connect session=a $port
    2 db login session=1 account=admin $port
    3 gate end session=a
    4 db action session=1 account=admin command=x
    """
  expect authors_after_sign_in(log) == ["(upstream_ended)"]
}

test "a job that hops with a person's credentials is still a job" {
  log = """
    2 gate scheduled session=j job=backup
    2 gate connect session=j $port
    2 db login session=1 account=ann key=key-ann $port
    3 db action session=1 account=root command=x
    """
  expect authors_after_sign_in(log) == ["job:backup"]
}

test "credentials on a hop with no connection give a candidate, and no more" {
  log = """
    2 db login session=1 account=ann $port
    3 db action session=1 account=root command=x
    """
  expect authors_after_sign_in(log) == ["Ann (no_connection)"]
}

test "a loopback connection only leads to its own host" {
  log = """
    2 gate connect session=a from=127.0.0.1:4000 to=127.0.0.1:22
    3 db login session=1 account=admin from=127.0.0.1:4000 to=127.0.0.1:22
    3 gate login session=1 account=admin from=127.0.0.1:4000 to=127.0.0.1:22
    4 db action session=1 account=admin command=x
    4 gate action session=1 account=admin command=x
    """
  expect authors_after_sign_in(log) == ["(no_connection)", "Ann"]
}

test "a connection that was only seen to close doesn't pass its sign-in to the port's next holder" {
  log = """
    2 db login session=1 account=admin $port
    2 db action session=1 account=admin command=x
    2 gate disconnect $port
    2 gate connect session=b $port
    """
  expect authors_after_sign_in(log) == ["Bob (start_not_logged)"]
}

// All the servers have this address.
const bridge = "from=172.17.0.1:4000 to=172.17.0.1:22"

test "a disconnect on one server shows an unknown connection there, and ends none elsewhere" {
  log = """
    2 gate connect session=a {bridge}
    3 gate login session=1 account=admin {bridge}
    4 gate action session=1 account=admin command=x
    """
  expect authors_after_sign_in("{log}\n2 app disconnect {bridge}") == ["Ann"]
  expect authors_after_sign_in("{log}\n5 app disconnect {bridge}") == ["Ann (start_not_logged)"]
}

type Server = gate | app | db
type Move = connect | sign_in | disconnect
type Moves = List<(Server, Move)> where it.size <= 24

// Each is opened by a job of its own, so that an answer shows which ones a sign-in leads to.
data Connection { server: Server, job: Text, has_carried: Bool = false, is_used_up: Bool = false }

// `truth` is the job that made it, and `unused` has those of the connections that it should lead
// to.
data Hop { truth: Text, unused: List<Text> }

// Returns a log in which the servers all use the bridge, with an action right after each sign-in.
fn bridge_traffic(moves: [(Server, Move)], moves_per_minute: Int) -> (Text, List<Hop>) {
  var log = List<Text>(), open = List<Connection>(), hops = List<Hop>()
  for index, (server, move) in moves {
    logged = "{index / moves_per_minute} {server.name}"
    own = open.find_where(connection => connection.server == server)
    if move is :disconnect and own is some(position) {
      log.push("{logged} disconnect {bridge}")
      _ = open.remove(position)
    } else if move is :sign_in and own is some(position) and not open[position].has_carried {
      log.push("{logged} login session=in{index} account=admin {bridge}")
      log.push("{logged} action session=in{index} account=admin command=x")
      open[position].has_carried = true
      unused =
        open.filter(connection => not connection.is_used_up).map(connection => connection.job)
      hops.push(Hop { truth: open[position].job, unused })
      if hops.count(hop => hop.unused == unused) == unused.size {
        for edit connection in open { connection.is_used_up = true }
      }
    } else {
      // A move that can't be made is a connect too. If one was open there, its disconnect is lost.
      log.push("{logged} scheduled session={index} job={index}")
      log.push("{logged} connect session={index} {bridge}")
      open.retain(connection => connection.server != server)
      open.push(Connection { server, job: "job:{index}" })
    }
  }

  (log.join("\n"), hops)
}

test "a sign-in leads to every server's connection that's open and not used up, oldest first" (
  moves: Moves,
) {
  (log, hops) = bridge_traffic(moves, moves_per_minute: 1)
  expect authors_in(log) == hops.map(hop => hop.unused.join(" "))
}

test "however coarse the clock, no server hides the connection that a sign-in came by" (
  moves: Moves,
) {
  (log, hops) = bridge_traffic(moves, moves_per_minute: each(1, 3, 24))
  for index, answer in answers_in(log) { expect answer.candidates.has(hops[index].truth) }
}
