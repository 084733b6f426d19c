// People who are known by their own addresses.
import server/scenarios
import ./setup { TestSite, alices_terminal, refused, run_on, verdicts, with_site }

test "a sign-in from a person's address is theirs, whatever its port and account" with scenarios {
  log = """
    22:01:00Z core login session=1 account=admin from=198.51.100.7:50100 to=10.0.0.2:22
    22:05:00Z core action session=1 account=admin command="apt-get upgrade ledger"
    22:06:00Z core end session=1
    22:10:00Z core login session=1 account=root from=198.51.100.7:50222 to=10.0.0.2:22
    22:11:00Z core action session=1 account=root command="systemctl restart ledger"
    """
  with_site(TestSite { alices: ["198.51.100.7"] }, () => {
    result = run_on([log])
    expect result.exit_code == 0
      and verdicts(result) == ["approved: Alice Ng", "approved: Alice Ng"]

    report = run_on([log], flags: "").stdout
    expect report.contains(
      "#1 Alice Ng\n  core session 1: sign-in as admin from 198.51.100.7:50100\n"
    )
    expect report.contains(
      "#2 Alice Ng\n  core session 1: sign-in as root from 198.51.100.7:50222\n"
    )
  })
}

test "an address is followed through a gateway, and names nobody at another address or a console"
    with scenarios {
  log = """
    22:01:00Z gate login session=41 account=admin from=198.51.100.7:50100 to=10.0.0.1:22
    22:02:00Z gate connect session=41 from=10.0.0.1:40000 to=10.0.0.2:22
    22:02:01Z core login session=1 account=admin from=10.0.0.1:40000 to=10.0.0.2:22
    22:03:00Z core login session=2 account=admin from=198.51.100.8:50100 to=10.0.0.2:22
    22:04:00Z core login session=3 account=admin from=198.51.100.70:50100 to=10.0.0.2:22
    22:04:30Z core console session=4 account=admin
    22:05:00Z core action session=1 account=admin command="apt-get upgrade ledger"
    22:06:00Z core action session=2 account=admin command="ledger-admin set-limit 4417 50000"
    22:07:00Z core action session=3 account=admin command=id
    22:08:00Z core action session=4 account=admin command=uptime
    """
  with_site(TestSite { alices: ["198.51.100.7"], bobs: ["198.51.100.8"] }, () => {
    result = run_on([log])
    expect result.exit_code == 1
    expect verdicts(result) == [
      "approved: Alice Ng",
      "outside_window: Bob Ruiz",
      "unknown_author:  (unknown_credential)",
      "unknown_author:  (unknown_credential)",
    ]
  })
}

test "an address doesn't push aside the owner of the account or the key" with scenarios {
  log = """
    22:01:00Z core login session=1 account=alice from=198.51.100.7:50100 to=10.0.0.2:22
    22:02:00Z core login session=2 account=bob from=198.51.100.7:50101 to=10.0.0.2:22
    22:03:00Z core login session=3 account=bob from=198.51.100.7:50102 to=10.0.0.2:22 key=SHA256:cy
    22:04:00Z core login session=4 account=alice from=203.0.113.9:50103 to=10.0.0.2:22
    22:05:00Z core action session=1 account=admin command=id
    22:06:00Z core action session=2 account=admin command=id
    22:07:00Z core action session=3 account=admin command=id
    22:08:00Z core action session=4 account=admin command=id
    """
  with_site(TestSite { alices: ["198.51.100.7"] }, () => {
    result = run_on([log])
    expect result.exit_code == 1
    expect verdicts(result) == [
      "approved: Alice Ng",
      "several_candidates: Bob Ruiz, Alice Ng",
      "several_candidates: Bob Ruiz, Cy Tran, Alice Ng",
      "approved: Alice Ng",
    ]
  })
}

test "a person's address matches however it's written" with scenarios {
  log = """
    22:01:00Z core login session=1 account=admin from=[2001:db8::7]:50100 to=[2001:db8:1::2]:22
    22:02:00Z core login session=2 account=admin from=198.51.100.7:50101 to=10.0.0.2:22
    22:03:00Z core login session=3 account=admin from=[::ffff:198.51.100.17]:50102 to=10.0.0.2:22
    22:05:00Z core action session=1 account=admin command=id
    22:06:00Z core action session=2 account=admin command=id
    22:07:00Z core action session=3 account=admin command=id
    """
  alices: List<Text> = [
    "2001:DB8:0:0:0:0:0:7", "::ffff:198.51.100.7", "198.51.100.17", "198.51.100.17",
  ]
  with_site(TestSite { alices }, () => {
    result = run_on([log])
    expect result.exit_code == 0
    expect verdicts(result) == ["approved: Alice Ng", "approved: Alice Ng", "approved: Alice Ng"]
  })
}

test "two people who are known by their addresses can share a terminal" with scenarios {
  log = """
    22:01:00Z core login session=1 account=admin from=198.51.100.7:50100 to=10.0.0.2:22
    22:02:00Z core terminal session=maint
    22:02:00Z core attach session=1 terminal=maint
    22:03:00Z core login session=2 account=admin from=198.51.100.8:50100 to=10.0.0.2:22
    22:05:00Z core action session=maint account=admin command="apt-get upgrade ledger"
    22:06:00Z core attach session=2 terminal=maint
    22:07:00Z core action session=maint account=admin command="vi /etc/ledger/limits.conf"
    """
  with_site(TestSite { alices: ["198.51.100.7"], bobs: ["198.51.100.8"] }, () => {
    result = run_on([log])
    expect result.exit_code == 1
    expect verdicts(result) == ["approved: Alice Ng", "several_candidates: Alice Ng, Bob Ruiz"]
  })
}

test "a hop stays a hop, even if its server's address is listed as a person's" with scenarios {
  (host, route) = each(
    ("gate", "from=10.0.0.1:40000 to=10.0.0.2:22"),
    ("core", "from=127.0.0.1:40000 to=127.0.0.1:22"),
  )
  (start, expected) = each(
    ("scheduled session=1 job=backup", "scheduled: backup"),
    ("console session=1 account=bob", "outside_window: Bob Ruiz"),
    ("console session=1 account=admin", "unknown_author:  (unknown_credential)"),
  )
  log = """
    22:01:00Z {host} {start}
    22:02:00Z {host} connect session=1 {route}
    22:03:00Z core login session=2 account=admin {route}
    22:04:00Z core action session=2 account=admin command=wipe
    """
  with_site(TestSite { alices: ["10.0.0.1", "127.0.0.1"] }, () => {
    expect verdicts(run_on([log])) == [expected]
  })
}

test "a server's address makes its person only a candidate if the connection wasn't logged"
    with scenarios {
  log = """
    22:01:00Z core login session=1 account=admin from=10.0.0.1:40000 to=10.0.0.2:22
    22:02:00Z core login session=2 account=bob from=10.0.0.1:40001 to=10.0.0.2:22
    22:03:00Z core action session=1 account=admin command=wipe
    22:04:00Z core action session=2 account=admin command=wipe
    """
  with_site(TestSite { alices: ["10.0.0.1"] }, () => {
    expect verdicts(run_on([log])) == [
      "unknown_author: Alice Ng (no_connection)",
      "unknown_author: Bob Ruiz, Alice Ng (no_connection)",
    ]
  })
}

test "an address counts only as a sign-in's from" with scenarios {
  log = """
    22:01:00Z core login session=1 account=admin from=203.0.113.9:50100 to=10.0.0.2:22
    22:02:00Z core connect session=1 from=10.0.0.2:40000 to=198.51.100.7:22
    22:03:00Z core action session=1 account=admin command=wipe
    """
  with_site(TestSite { alices: ["10.0.0.2", "198.51.100.7"] }, () => {
    expect verdicts(run_on([log])) == ["unknown_author:  (unknown_credential)"]
  })
}

test "an address that two people have gives no report" with scenarios {
  with_site(TestSite { alices: ["198.51.100.7"], bobs: ["::ffff:198.51.100.7"] }, () => {
    expect run_on([alices_terminal])
      == refused("site.json: 198.51.100.7 belongs to both Alice Ng and Bob Ruiz")
  })
}

test "a range of addresses gives no report" with scenarios {
  with_site(TestSite { alices: ["198.51.100.0/24"] }, () => {
    expect run_on([alices_terminal]) == refused(
      `site.json: "people.*.addresses[0], line 5": must be an IP address, such as 192.0.2.1`
    )
  })
}
