// Who is attached to a terminal, and the records that the reports cite for it.
import json
import server/scenarios
import ./setup { alices_terminal, run_on, verdicts, with_example }

// For each attachment in the chain of a line of JSON, the records that it cites, and any gap.
fn attachments_in(line: Str) -> List<Text> {
  action = json.parse(line)
  steps = action.at("chain").items().filter(step => step.at("link").text().contains(" attached "))
  steps.map(step => {
    gap = if step.at("gap").opt_text() is some(name) { " ({name})" } else { "" }
    "{step.at("records").items().map(record => record.text()).join(" ")}{gap}"
  })
}

test "someone with a terminal open in two panes is still there when they close one" with scenarios {
  log = """
    {alices_terminal}
    22:03:00Z core console session=b account=bob
    22:03:00Z core terminal session=own
    22:03:00Z core attach session=b terminal=own
    22:04:00Z core attach session=own terminal=t
    22:05:00Z core attach session=own terminal=t
    22:06:00Z core detach session=own terminal=t
    22:09:00Z core action session=t account=admin command=reboot
    """
  with_example(() => {
    result = run_on([log])
    expect result.exit_code == 1 and verdicts(result) == ["several_candidates: Alice Ng, Bob Ruiz"]
    expect attachments_in(result.stdout) == ["a:3", "a:8", "a:6"]
  })
}

test "each attach makes an attachment of its own, and a detach ends the oldest" with scenarios {
  log = """
    {alices_terminal}
    22:03:00Z core console session=b account=bob
    22:04:00Z core attach session=b terminal=t
    22:05:00Z core attach session=b terminal=t
    22:06:00Z core action session=t account=admin command=df
    22:07:00Z core detach session=b terminal=t
    22:08:00Z core action session=t account=admin command=sync
    22:09:00Z core detach session=b terminal=t
    22:10:00Z core action session=t account=admin command=reboot
    """
  with_example(() => {
    result = run_on([log])
    both = "several_candidates: Alice Ng, Bob Ruiz"
    expect result.exit_code == 1 and verdicts(result) == [both, both, "approved: Alice Ng"]
    expect result.stdout.lines().map(line => attachments_in(line).join(", "))
      == ["a:3, a:5 a:8, a:6 a:10", "a:3, a:6 a:10", "a:3"]
  })
}

test "a job's late detach doesn't remove the next holder of its id" with scenarios {
  log = """
    {alices_terminal}
    22:03:00Z core scheduled session=7 job=check
    22:03:00Z core attach session=7 terminal=t
    22:05:00Z core end session=7
    22:05:00Z core console session=7 account=bob
    22:05:00Z core attach session=7 terminal=t
    22:05:00Z core detach session=7 terminal=t
    22:09:00Z core action session=t account=admin command=reboot
    """
  with_example(() => {
    result = run_on([log])
    expect result.exit_code == 1
    expect verdicts(result) == ["unknown_author: Alice Ng, Bob Ruiz (upstream_ended)"]
    expect attachments_in(result.stdout) == ["a:3", "a:8 (upstream_ended)"]
  })
}

test "a late detach from a terminal doesn't remove its client from the next with that id"
    with scenarios {
  log = """
    22:01:00Z core console session=a account=alice
    22:03:00Z core console session=b account=bob
    22:03:00Z core terminal session=t
    22:03:00Z core attach session=b terminal=t
    22:05:00Z core end session=t
    22:05:00Z core terminal session=t
    22:05:00Z core attach session=b terminal=t
    22:05:00Z core detach session=b terminal=t
    22:06:00Z core attach session=a terminal=t
    22:09:00Z core action session=t account=admin command=reboot
    """
  with_example(() => {
    result = run_on([log])
    expect result.exit_code == 1
    expect verdicts(result) == ["unknown_author: Bob Ruiz, Alice Ng (maybe_detached)"]
    expect attachments_in(result.stdout) == ["a:7 (maybe_detached)", "a:9"]
    expect run_on([log], flags: "").stdout
      .contains("Gap: a detach at the same time may have ended it")
  })
}

test "a stray line that reverses a rotated log neither drops a client nor keeps one"
    with scenarios {
  older = """
    {alices_terminal}
    22:03:00Z core console session=b account=bob
    22:03:00Z core attach session=b terminal=t
    22:04:00Z core terminal session=u
    22:05:00Z core detach session=b terminal=t
    22:05:00Z core attach session=a terminal=u
    """
  newer = """
    22:05:00Z core attach session=b terminal=t
    22:05:00Z core detach session=a terminal=u
    22:09:00Z core action session=t account=admin command=reboot
    22:10:00Z core action session=u account=admin command=sync
    21:00:00Z gate boot
    """
  with_example(() => {
    result = run_on([older, newer])
    expect result.exit_code == 1
    expect verdicts(result)
      == ["several_candidates: Alice Ng, Bob Ruiz", "unknown_author: Alice Ng (maybe_detached)"]
    expect result.stdout.lines().map(line => attachments_in(line).join(", "))
      == ["a:3, b:1", "a:8 (maybe_detached)"]
  })
}

test "a client that's only attached to itself leaves the author unknown" with scenarios {
  log = """
    {alices_terminal}
    22:02:30Z core terminal session=u
    22:03:00Z core attach session=u terminal=t
    22:05:00Z core attach session=u terminal=u
    22:06:00Z core action session=t account=admin command=wipe
    """
  with_example(() => {
    result = run_on([log])
    expect result.exit_code == 1 and verdicts(result) == ["unknown_author: Alice Ng (circular)"]

    // The gap is the whole chain's, and not that of any of its six steps.
    expect result.stdout.count(`"gap":null`) == 6
    report = run_on([log], flags: "").stdout
    expect report.contains("By Alice Ng (#1), or someone unknown")
    expect report.count("Gap:") == 1
      and report.ends_with("  Gap: a branch only leads back to itself\n")
  })
}

test "a loop that leads out to a person is no gap" with scenarios {
  log = """
    {alices_terminal}
    22:02:30Z core terminal session=u
    22:03:00Z core attach session=t terminal=u
    22:05:00Z core attach session=u terminal=t
    22:06:00Z core action session=t account=admin command=restart
    """
  with_example(() => {
    result = run_on([log])
    expect result.exit_code == 0 and verdicts(result) == ["approved: Alice Ng"]
  })
}
