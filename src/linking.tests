import ./sample { authors_in, authors_in_files, evidence_of, minute }

// For each action, the lines on which its sessions began, or first showed that someone was there.
fn session_lines(log: Str) -> Text {
  evidence = evidence_of(log)
  "{evidence.actions.map(action => action.sessions.map(id => evidence.links[id].source.line))}"
}

test "an action belongs to the session that held its id on that host at the time" {
  log = """
    1 db action session=7 account=admin command=before
    2 db console session=7 account=ann
    3 db action session=7 account=admin command=first
    3 app action session=7 account=admin command=elsewhere
    4 db end session=7
    5 db action session=7 account=admin command=between
    6 db console session=7 account=bob
    7 db action session=7 account=root command=second
    8 db action session=7 account=bob command=unprivileged
    """
  expect session_lines(log) == "[[], [2], [], [6], [7]]"
  expect authors_in(log) == ["(no_session)", "Ann", "(no_session)", "(start_not_logged)", "Bob"]
}

test "an id that changes hands at the moment of an action gives both holders" {
  log = """
    1 db console session=7 account=ann
    2 db end session=7
    2 db console session=7 account=bob
    2 db action session=7 account=admin command=x
    """
  expect session_lines(log) == "[[1, 3]]"
}

test "a session with no logged end stops when its id is reused or its host boots" {
  log = """
    1 db console session=7 account=ann
    1 app console session=7 account=ann
    2 db console session=7 account=bob
    3 db action session=7 account=admin command=x
    4 db scheduled session=1 job=startup
    4 db boot
    5 db action session=7 account=admin command=x
    5 db action session=1 account=admin command=x
    5 app action session=7 account=admin command=x
    """
  expect session_lines(log) == "[[3], [7], [5], [2]]"
  expect authors_in(log) == ["Bob", "(start_not_logged)", "job:startup", "Ann"]
  expect evidence_of(log).links[0].end is some(end) and end.at == minute(2) and not end.is_logged
}

test "a switch leads back to the parent that was live when it began" {
  log = """
    1 db switch session=8 parent=7 account=admin
    1 db console session=7 account=ann
    2 db end session=7
    3 db switch session=9 parent=7 account=admin
    4 db console session=7 account=bob
    5 db switch session=10 parent=6 account=admin
    """
  [early, _, late, unknown, _, orphan] = evidence_of(log).links else panic("there are six")
  expect early.upstream == [1] and early.gap is none
  expect late.upstream == [3] and unknown.kind is :unknown_session and unknown.authors.is_empty()
  expect orphan.upstream.is_empty() and orphan.gap == :no_parent
}

const anns_session = "1 db console session=5 account=ann"
const anns_end = "2 db end session=5"
const action_in_5 = "2 db action session=5 account=admin command=x"

test "work that's written after its session's end may be that of someone whose sign-in was lost" {
  end = each(anns_end, "2 db boot")
  work = each(
    action_in_5,
    "2 db switch session=6 parent=5 account=admin\n2 db action session=6 account=admin command=x",
    """
      2 db connect session=5 from=10.0.0.3:4000 to=10.0.0.2:22
      2 app login session=1 account=admin from=10.0.0.3:4000 to=10.0.0.2:22
      2 app action session=1 account=admin command=x
      """,
    """
      2 db terminal session=t
      2 db attach session=5 terminal=t
      2 db action session=t account=admin command=x
      """,
  )
  expect authors_in("{anns_session}\n{end}\n{work}") == ["Ann (start_not_logged)"]
  expect authors_in("{anns_session}\n{work}\n{end}") == ["Ann"]
}

test "a later use of an id shows that it may have changed hands at its end" {
  later = "9 db action session=5 account=bob command=unprivileged"
  expect authors_in("{anns_session}\n{action_in_5}\n{anns_end}\n{later}")
    == ["Ann (start_not_logged)"]
}

test "an id that was in use before its first start doesn't pass that holder's work to the next" {
  earlier = "0 db action session=5 account=admin command=x"
  log = """
    2 db switch session=6 parent=5 account=admin
    2 db console session=5 account=ann
    9 db action session=6 account=admin command=x
    9 db action session=5 account=admin command=x
    """
  expect authors_in("{earlier}\n{log}") == ["(no_session)", "Ann (upstream_ended)", "Ann"]
  expect authors_in("{earlier}\n1 db boot\n{log}") == ["(no_session)", "Ann", "Ann"]
}

test "any use of an id before its first start, of any kind, makes an unknown holder at that start" {
  use = each(
    "action session=5 account=bob command=unprivileged",
    "switch session=6 parent=5 account=admin",
    "connect session=5 from=10.0.0.3:4000 to=10.0.0.2:22",
    "attach session=5 terminal=t",
  )
  (start, candidate) = each(
    ("console session=5 account=ann", "Ann"),
    ("login session=5 account=ann from=192.0.2.1:4000 to=10.0.0.3:22", "Ann"),
    ("switch session=5 parent=1 account=admin", "Cy"),
    ("scheduled session=5 job=backup", "job:backup"),
    ("terminal session=5\n2 db attach session=1 terminal=5", "Cy"),
  )
  log = """
    0 db console session=1 account=cy
    1 db {use}
    {action_in_5}
    2 db {start}
    3 db action session=5 account=admin command=x
    """
  expect authors_in(log) == ["{candidate} (start_not_logged)", candidate]
}

// This is the limit that README.md gives: these are also the logs of Ann's own last command.
test "the order of separate logs, or of logs that were joined, says nothing within one time" {
  earlier = "1 db action session=5 account=admin command=x"
  expect authors_in("{anns_session}\n{anns_end}\n{earlier}\n{action_in_5}") == ["Ann", "Ann"]
  expect authors_in_files([anns_end, "{action_in_5}\n{action_in_5}", anns_session])
    == ["Ann", "Ann"]
  expect authors_in_files([anns_end, "2 app boot\n{action_in_5}", anns_session]) == ["Ann"]
}

test "a second copy of part of a log doesn't change the order of its lines" {
  bobs_start = "2 db console session=5 account=bob"
  later = "3 db action session=5 account=admin command=x"
  whole = "2 db console session=5 account=ann\n{anns_end}\n{bobs_start}\n{later}"
  expect authors_in_files(["{anns_end}\n{bobs_start}\n{later}", whole]) == ["Bob"]
}

test "a second copy of part of a log doesn't hide that work was written after its session's end" {
  part = "{anns_session}\n{anns_end}"
  expect authors_in_files([part, "{part}\n{action_in_5}"]) == ["Ann (start_not_logged)"]
}

test "two logs that each end one id at one time don't leave the wrong holder with it" {
  sign_ins = """
    1 db console session=1 account=ann
    1 db console session=5 account=cy
    2 db end session=5
    2 db console session=5 account=bob
    3 db action session=5 account=admin command=x
    """
  switches = "2 db switch session=5 parent=1 account=admin\n2 db end session=5"
  expect authors_in_files([sign_ins, switches]) == ["Bob"]
}
