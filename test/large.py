#!/usr/bin/env python3
"""Runs the built program on logs that are large in different ways, and checks its counts.

An argument multiplies their sizes."""
import json
import os
import re
import subprocess
import sys
import time

SCALE = int(sys.argv[1]) if len(sys.argv) > 1 else 1
ROUTE = "from=10.0.0.1:40000 to=10.0.0.2:22"

# By their titles in the report's summary, in its order.
VERDICTS = {
    "Outside an approved window": "outside_window",
    "Outside its job's scope": "outside_scope",
    "More than one candidate": "several_candidates",
    "Author unknown": "unknown_author",
    "Approved": "approved",
    "Scheduled jobs": "scheduled",
}


def stamp(second):
    return time.strftime("%Y-%m-%dT%H:%M:%SZ", time.gmtime(1_767_225_600 + second))


def summary_of(report):
    """Each verdict in the report's summary, with its count."""
    rows = [line.split(":") for line in report.split("\n\n", 1)[0].splitlines()[1:]]
    return [(VERDICTS[title.strip()], int(count.replace(",", ""))) for title, count in rows]


def check(name, records, windows, scope=None, **expected):
    """`expected` has the count of each verdict that occurs. `scope` has rows for admin on db."""
    with open("log", "w") as log:
        log.writelines(f"{stamp(second)} {text}\n" for second, text in records)
    with open("windows.csv", "w") as file:
        file.write("job,person,host,start,end\n")
        file.writelines(f"J{a},{who},db,{stamp(a)},{stamp(b)}\n" for who, a, b in windows)

    command = [os.environ["PROGRAM"], "--site", "site.json", "--windows", "windows.csv", "log"]
    if scope is not None:
        with open("scope.csv", "w") as file:
            file.write("kind,job,host,account,command\n")
            file.writelines(f"change,{job},db,admin,{pattern}\n" for job, pattern in scope)
        command += ["--scope", "scope.csv"]

    began = time.time()
    run = subprocess.run(command, capture_output=True, text=True)
    print(f"{name}: {time.time() - began:.1f} s, {len(run.stdout):,} bytes")
    needs_attention = any(verdict not in ("approved", "scheduled") for verdict in expected)
    assert run.returncode == (1 if needs_attention else 0), run.stderr
    listed = [verdict for verdict in VERDICTS.values() if scope is not None or verdict != "outside_scope"]
    summary = summary_of(run.stdout)
    assert summary == [(verdict, expected.get(verdict, 0)) for verdict in listed], summary
    assert len(re.findall(r"^  \* ", run.stdout, re.MULTILINE)) == sum(expected.values())
    return run.stdout


def visits(count):
    """Ann and Bob take turns with the same port, the same ids and one terminal."""
    yield 0, "db terminal session=t"
    for visit in range(count):
        at = visit * 100
        yield at, f"gate console session=1 account={['ann', 'bob'][visit % 2]}"
        yield at + 1, f"gate connect session=1 {ROUTE}"
        yield at + 1, f"db login session=1 account=admin {ROUTE}"
        yield at + 2, "db attach session=1 terminal=t"
        for action in range(10):
            yield at + 3 + action, f"db action session=t account=admin command=step{action}"
        yield at + 20, "db end session=1"
        yield at + 20, f"gate disconnect {ROUTE}"
        yield at + 21, "gate end session=1"


def nested_switches(depth):
    yield 0, "db console session=0 account=ann"
    for level in range(depth):
        yield 1, f"db switch session={level + 1} parent={level} account=admin"
    yield 2, f"db action session={depth} account=admin command=x"


def diamonds(count):
    """Each terminal is attached twice from the last, so there are 2 ** count ways back."""
    yield 0, "db console session=t0 account=ann"
    for level in range(count):
        yield 1, f"db terminal session=t{level + 1}"
        for side in "ab":
            yield 1, f"db switch session={side}{level} parent=t{level} account=admin"
            yield 1, f"db attach session={side}{level} terminal=t{level + 1}"
    yield 2, f"db action session=t{count} account=admin command=x"


def ring(count, leads_out):
    """Ann is in t. So is one of a ring of terminals, whose last may have t for a client."""
    yield 0, "db console session=a account=ann"
    yield 0, "db terminal session=t"
    yield 1, "db attach session=a terminal=t"
    yield 1, "db attach session=0 terminal=t"
    for place in range(count):
        yield 0, f"db terminal session={place}"
        yield 1, f"db attach session={(place + 1) % count} terminal={place}"
    if leads_out:
        yield 1, f"db attach session=t terminal={count - 1}"
    yield 2, "db action session=t account=admin command=x"


def panes(count):
    """Bob opens Ann's terminal that many times, and closes all but one, and then the last."""
    yield 0, "db console session=a account=ann"
    yield 0, "db console session=b account=bob"
    yield 0, "db terminal session=t"
    yield 1, "db attach session=a terminal=t"
    for second, kind, times in [(2, "attach", count), (3, "detach", count - 1), (5, "detach", 1)]:
        yield from [(second, f"db {kind} session=b terminal=t")] * times
    yield 4, "db action session=t account=admin command=x"
    yield 6, "db action session=t account=admin command=x"


def long_commands():
    yield 0, "db console session=1 account=ann"
    yield 1, f"db action session=1 account=admin command={'a' * 100_000}"
    yield 2, f"db action session=1 account=admin command={'a' * 99_999};"


def address(number):
    return f"2001:db8::{number >> 16:x}:{number & 0xffff:x}"


def direct_sign_ins(count):
    """Each is from another address, with the shared password."""
    for visit in range(count):
        yield visit, f"db login session={visit} account=admin from=[{address(visit)}]:5000 to=10.0.0.2:22"
        yield visit, f"db action session={visit} account=admin command=x"


def write_site(people):
    with open("site.json", "w") as site:
        hosts = {"gate": ["10.0.0.1"], "db": ["10.0.0.2"]}
        json.dump({"shared_accounts": ["admin"], "hosts": hosts, "people": people}, site)


write_site({"Ann": {"accounts": ["ann"]}, "Bob": {"accounts": ["bob"]}})

count = 6_000 * SCALE
anns_windows = [("Ann", visit * 100, visit * 100 + 200) for visit in range(0, count, 2)]
check("visits", visits(count), anns_windows, outside_window=count * 5, approved=count * 5)
check("nested switches", nested_switches(50_000 * SCALE), [("Ann", 0, 9)], approved=1)
check("diamonds", diamonds(100), [("Ann", 0, 9)], approved=1)
check("closed ring", ring(50_000 * SCALE, False), [("Ann", 0, 9)], unknown_author=1)
check("open ring", ring(50_000 * SCALE, True), [("Ann", 0, 9)], approved=1)
check("panes", panes(200_000 * SCALE), [("Ann", 0, 9)], several_candidates=1, approved=1)

# Each of 5,000 jobs has four rows, which allow four of a visit's ten steps.
count = 10_000 * SCALE
anns_windows = [("Ann", visit * 100, visit * 100 + 200) for visit in range(0, count, 2)]
patterns = ["step0", "s<word>p1", "<words>2", "<word>ep3"]
scope = [(f"J{start}", pattern) for _, start, _ in anns_windows for pattern in patterns]
report = check("many jobs", visits(count), anns_windows, scope,
               outside_window=count * 5, outside_scope=count * 3, approved=count * 2)
assert report.count("\n  Allowed 4 actions\n") == len(anns_windows)

for piece in ["<word>", "<words>a", "<words>" + "a" * 2_500]:
    check("long commands", long_commands(), [("Ann", 0, 9)], [("J0", piece * 20)], outside_scope=1, approved=1)

# Of every three addresses, one is Ann's, one has an owner with no other, and one is nobody's.
count = 20_000 * SCALE
people = {f"P{number}": {"addresses": [address(3 * number + 1)]} for number in range(count)}
write_site({"Ann": {"addresses": [address(3 * number) for number in range(count)]}, **people})
check("many addresses", direct_sign_ins(3 * count), [("Ann", 0, 3 * count)],
      outside_window=count, unknown_author=count, approved=count)
