// Session ids that are used again.
import server/scenarios
import ./setup { run_on, verdicts, with_example }

test "a job, a switch or a terminal isn't given the work of whoever had its id before"
    with scenarios {
  log = """
    22:00:00Z core console session=1 account=alice
    22:00:01Z core action session=7 account=guest command=ls
    22:00:02Z core action session=8 account=guest command=ls
    22:00:03Z core action session=9 account=guest command=ls
    22:01:00Z core action session=7 account=admin command=first
    22:01:00Z core scheduled session=7 job=backup
    22:02:00Z core action session=8 account=admin command=second
    22:02:00Z core switch session=8 parent=1 account=admin
    22:03:00Z core action session=9 account=admin command=third
    22:03:00Z core terminal session=9
    22:03:00Z core attach session=1 terminal=9
    """
  with_example(() => {
    result = run_on([log])
    expect result.exit_code == 1
    expect verdicts(result) == [
      "unknown_author: backup (start_not_logged)",
      "unknown_author: Alice Ng (start_not_logged)",
      "unknown_author: Alice Ng (start_not_logged)",
    ]
  })
}
