import ./sample { evidence_of, minute }

// For each action, the lines on which its sessions began.
fn session_lines(log: Str) -> Text {
  evidence = evidence_of(log)
  "{evidence.actions.map(action => action.sessions.map(id => evidence.links[id].source.line))}"
}

test "an action belongs to the session that held its id on that host at the time" {
  log = """
    1 db action session=7 account=admin command=before
    2 db console session=7 account=ann
    3 db action session=7 account=admin command=first
    3 app action session=7 account=admin command=elsewhere
    4 db end session=7
    5 db action session=7 account=admin command=between
    6 db console session=7 account=bob
    7 db action session=7 account=root command=second
    8 db action session=7 account=bob command=unprivileged
    """
  expect session_lines(log) == "[[], [2], [], [], [7]]"
}

test "an id that changes hands at the moment of an action gives both holders" {
  log = """
    1 db console session=7 account=ann
    2 db end session=7
    2 db console session=7 account=bob
    2 db action session=7 account=admin command=x
    """
  expect session_lines(log) == "[[1, 3]]"
}

test "a session with no logged end stops when its id is reused or its host boots" {
  log = """
    1 db console session=7 account=ann
    1 app console session=7 account=ann
    2 db console session=7 account=bob
    3 db action session=7 account=admin command=x
    4 db scheduled session=1 job=startup
    4 db boot
    5 db action session=7 account=admin command=x
    5 db action session=1 account=admin command=x
    5 app action session=7 account=admin command=x
    """
  expect session_lines(log) == "[[3], [], [5], [2]]"
  expect evidence_of(log).links[0].end is some(end) and end.at == minute(2) and not end.is_logged
}

test "a switch leads back to the parent that was live when it began" {
  log = """
    1 db switch session=8 parent=7 account=admin
    1 db console session=7 account=ann
    2 db end session=7
    3 db switch session=9 parent=7 account=admin
    4 db console session=7 account=bob
    """
  [early, _, late, _] = evidence_of(log).links else panic("there are four sessions")
  expect early.upstream == [1] and early.gap is none
  expect late.upstream.is_empty() and late.gap == :no_parent
}
