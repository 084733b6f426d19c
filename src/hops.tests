// Following a sign-in back through the machines that it came by.
import ./sample { authors_in }

const ann_and_bob_on_gate = """
  1 gate login session=a account=ann from=192.0.2.1:5000 to=10.0.0.1:22
  1 gate login session=b account=bob from=192.0.2.2:5000 to=10.0.0.1:22
  """

// `$port` stands for one route from gate to db.
fn authors_after_sign_in(log: Str) -> List<Text> {
  authors_in("{ann_and_bob_on_gate}\n{log}".replace("$port", "from=10.0.0.1:4000 to=10.0.0.3:22"))
}

test "a chain is followed through several machines" {
  log = """
    2 gate connect session=b from=10.0.0.1:4000 to=10.0.0.2:22
    3 app login session=1 account=admin from=10.0.0.1:4000 to=10.0.0.2:22
    4 app connect session=1 from=10.0.0.2:4000 to=10.0.0.3:22
    5 db login session=1 account=admin from=10.0.0.2:4000 to=10.0.0.3:22
    6 db action session=1 account=admin command=x
    """
  expect authors_after_sign_in(log) == ["Bob"]
}

test "a reused port leads to whoever had it at the sign-in" {
  log = """
    2 gate connect session=a $port
    2 db login session=1 account=admin $port
    3 db action session=1 account=admin command=anns
    4 gate disconnect $port
    4 gate connect session=b $port
    4 db login session=2 account=admin $port
    5 db action session=2 account=admin command=bobs
    5 db action session=1 account=admin command=left-behind
    """
  expect authors_after_sign_in(log) == ["Ann", "Bob", "(upstream_ended)"]
}

test "a connection that was never seen to close doesn't carry a second sign-in" {
  log = """
    2 gate connect session=a $port
    2 db login session=1 account=admin $port
    8 db login session=2 account=admin $port
    9 db action session=2 account=admin command=x
    """
  expect authors_after_sign_in(log) == ["(no_connection)"]
}

test "two connections on one port at the same moment leave both owners as candidates" {
  log = """
    2 gate connect session=a $port
    2 gate disconnect $port
    2 gate connect session=b $port
    2 db login session=1 account=admin $port
    2 db action session=1 account=admin command=x
    """
  expect authors_after_sign_in(log) == ["Ann Bob"]
}

test "two connections that can't be told apart don't carry a third sign-in" {
  log = """
    2 gate connect session=a $port
    2 db login session=1 account=admin $port
    2 gate disconnect $port
    2 gate connect session=a $port
    2 db login session=2 account=admin $port
    2 gate disconnect $port
    2 db login session=3 account=admin $port
    2 db action session=2 account=admin command=anns
    2 db action session=3 account=admin command=bobs
    """
  expect authors_after_sign_in(log) == ["Ann", "(no_connection)"]
}

test "a connection has to match in time, and at both ends" {
  connection = each(
    "4 gate connect session=a $port",
    "1 gate connect session=a $port\n2 gate disconnect $port",
    "1 gate connect session=a $port\n2 gate boot",
    "2 gate connect session=a from=10.0.0.1:4001 to=10.0.0.3:22",
    "2 gate connect session=a from=10.0.0.1:4000 to=10.0.0.2:22",
  )
  log = """
    {connection}
    3 db login session=1 account=admin $port
    5 db action session=1 account=admin command=x
    """
  expect authors_after_sign_in(log) == ["(no_connection)"]
}

test "a hop breaks when the session that made it ends" {
  log = """
    2 gate connect session=a $port
    2 db login session=1 account=admin $port
    3 gate end session=a
    4 db action session=1 account=admin command=x
    """
  expect authors_after_sign_in(log) == ["(upstream_ended)"]
}

test "a job that hops with a person's credentials is still a job" {
  log = """
    2 gate scheduled session=j job=backup
    2 gate connect session=j $port
    2 db login session=1 account=ann key=key-ann $port
    3 db action session=1 account=root command=x
    """
  expect authors_after_sign_in(log) == ["job:backup"]
}

test "credentials on a hop with no connection give a candidate, and no more" {
  log = """
    2 db login session=1 account=ann $port
    3 db action session=1 account=root command=x
    """
  expect authors_after_sign_in(log) == ["Ann (no_connection)"]
}

test "a loopback connection only leads to its own host" {
  log = """
    2 gate connect session=a from=127.0.0.1:4000 to=127.0.0.1:22
    3 db login session=1 account=admin from=127.0.0.1:4000 to=127.0.0.1:22
    3 gate login session=1 account=admin from=127.0.0.1:4000 to=127.0.0.1:22
    4 db action session=1 account=admin command=x
    4 gate action session=1 account=admin command=x
    """
  expect authors_after_sign_in(log) == ["(no_connection)", "Ann"]
}

test "a connection that was only seen to close doesn't pass its sign-in to the port's next holder" {
  log = """
    2 db login session=1 account=admin $port
    2 db action session=1 account=admin command=x
    2 gate disconnect $port
    2 gate connect session=b $port
    """
  expect authors_after_sign_in(log) == ["Bob (start_not_logged)"]
}
