import ./sample { evidence_of, minute }

test "a time has a fraction, and an end has a date, only where that's needed" {
  expect moment(minute(0) + 250ms) == "2027-01-04T22:00:00.250Z"
  expect period(minute(0), minute(5)) == "2027-01-04T22:00:00Z to 22:05:00Z"
  expect period(minute(0), minute(120)) == "2027-01-04T22:00:00Z to 2027-01-05T00:00:00Z"
}

test "a link says which of its ends were logged" {
  log = """
    1 db console session=1 account=ann
    2 db attach session=1 terminal=t
    3 db detach session=2 terminal=t
    4 db end session=1
    """
  expect evidence_of(log).links.map(link => "{what(link)}; {when(link)}") == [
    "db session 1: sign-in as ann at the console; 2027-01-04T22:01:00Z to 22:04:00Z  [log:1, log:4]",
    "db session t: terminal; start not logged, end not logged  [log:2]",
    "db session 1 attached to terminal t; 2027-01-04T22:02:00Z, over by 2027-01-04T22:04:00Z  [log:2, log:4]",
    "db session 2 attached to terminal t; start not logged, ended 2027-01-04T22:03:00Z  [log:3]",
  ]
}

test "a link whose start is missing cites the record that gave it away" {
  log = """
    1 db console session=1 account=admin key=key-ann
    2 db end session=1
    3 db action session=1 account=admin command=x
    4 db disconnect from=10.0.0.3:4000 to=10.0.0.1:22
    """
  expect evidence_of(log).links.map(link => "{what(link)}; {when(link)}") == [
    "db session 1: sign-in as admin at the console with key key-ann; 2027-01-04T22:01:00Z to 22:02:00Z  [log:1, log:2]",
    "db session 1: held by someone unknown; start not logged, end not logged  [log:3]",
    "db: someone connected from 10.0.0.3:4000 to 10.0.0.1:22; start not logged, ended 2027-01-04T22:04:00Z  [log:4]",
  ]
}
