import ./sample { evidence_of }

fn report_of(log: Str) -> Text { render(Audit.of(evidence_of(log), [], none)) }

test "a shared terminal's chain has a branch for each attachment" {
  log = """
    1 db console session=a account=ann
    1 db console session=x account=admin
    2 db terminal session=t
    3 db attach session=a terminal=t
    3 db attach session=x terminal=t
    4 db action session=t account=admin command=first
    5 db action session=t account=root command=second
    """
  expect report_of(log).cut_text("Author unknown\n").1 == """
    ==============

    By Ann (#1), or someone unknown
      Ann had no window open on db
      * 2027-01-04T22:04:00Z admin@db "first"  [log:6]
      * 2027-01-04T22:05:00Z root@db "second"  [log:7]
      Chain:
        <- db session t: terminal
           2027-01-04T22:02:00Z, end not logged  [log:3]
        + <- db session a attached to terminal t
             2027-01-04T22:03:00Z, end not logged  [log:4]
          <- db session a: sign-in as ann at the console
             2027-01-04T22:01:00Z, end not logged  [log:1]
        + <- db session x attached to terminal t
             2027-01-04T22:03:00Z, end not logged  [log:5]
          <- db session x: sign-in as admin at the console
             2027-01-04T22:01:00Z, end not logged  [log:2]
             Gap: neither the account nor the key belongs to a person

    """
}

test "a log can't forge a line of the report or send the terminal an escape" {
  report = report_of("""
    1 db console session=1 account="x\\nBy Bob\\u001b[2J"
    2 db action session=1 account=admin command="ls\\nBy Bob\\u202e"
    """)
  expect report.contains(`"ls\nBy Bob`)
  expect not report.lines().any(line => line.starts_with("By Bob"))
  expect not report.char_list().any(char => char != '\n' and char.is_unsafe_to_print())
}
