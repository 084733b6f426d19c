// Hops from servers that share an address.
import server/scenarios
import ./setup { TestSite, run_on, verdicts, with_site }

test "two servers that use one address at once both have a candidate" with scenarios {
  log = """
    21:59:58Z core console session=1 account=bob
    21:59:59Z gate console session=1 account=alice
    22:00:01Z core connect session=1 from=172.17.0.1:40000 to=172.17.0.1:22
    22:00:02Z gate connect session=1 from=172.17.0.1:40000 to=172.17.0.1:22
    22:00:03Z core login session=2 account=admin from=172.17.0.1:40000 to=172.17.0.1:22
    22:00:04Z gate login session=2 account=admin from=172.17.0.1:40000 to=172.17.0.1:22
    22:00:05Z core action session=2 account=admin command=wipe
    """
  hosts = `{"gate": ["10.0.0.1", "172.17.0.1"], "core": ["10.0.0.2", "172.17.0.1"]}`
  with_site(TestSite { hosts }, () => {
    result = run_on([log])
    expect verdicts(result) == ["several_candidates: Bob Ruiz, Alice Ng"] and result.exit_code == 1

    // None of the chain's five links has ended.
    expect result.stdout.count(`"end":null`) == 5
  })
}

test "an address that moves to another server is still followed" with scenarios {
  log = """
    21:00:00Z gate console session=1 account=bob
    21:00:01Z gate connect session=1 from=10.0.0.1:40000 to=10.0.0.2:22
    21:00:02Z core login session=2 account=admin from=10.0.0.1:40000 to=10.0.0.2:22
    21:30:00Z core end session=2
    22:00:00Z newgate console session=1 account=alice
    22:00:01Z newgate connect session=1 from=10.0.0.1:40000 to=10.0.0.2:22
    22:00:02Z core login session=3 account=admin from=10.0.0.1:40000 to=10.0.0.2:22
    22:00:05Z core action session=3 account=admin command=restart
    """
  hosts = `{"gate": ["10.0.0.1"], "newgate": ["10.0.0.1"], "core": ["10.0.0.2"]}`
  with_site(TestSite { hosts }, () => {
    result = run_on([log])
    expect verdicts(result) == ["approved: Alice Ng"] and result.exit_code == 0
  })
}
