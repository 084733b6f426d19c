# Reviews

## 2027-01-09, of c3b3696

### What was tried
All on the built program:
- Odd times, addresses, commands, file names and CSV. Logs that are empty, cut short, given twice, or reached through a link or a pipe, and a report fed back in.
- 40,000 made-up histories with known authors, from a simulator of the reviewer's own, with coarse clocks and ids reused at once. Their logs were split by host and kind, rotated, overlapped and joined. Of 2.5 million answers with no gap, the wrong ones fell in 62 histories. The ten that were read came from a log cut within one timestamp (question 2), or from a hop that could have come either from a person or from its own terminal, which is no gap by NOTES.md.
- 4.2 million records, 2,000 files, 20 copies of a log and 900,000 records in one second. Each took 8 seconds or less.
- The limits that README.md and NOTES.md name. Those that could hurt are under "For the owner to decide".

The cases below use this site and window. A time such as `22:01` stands for `2027-01-04T22:01:00Z`.

    { "shared_accounts": ["admin", "root"],
      "hosts": { "gate": ["10.0.0.1"], "core": ["10.0.0.2"] },
      "people": { "Alice": { "accounts": ["alice"], "keys": ["ka"], "addresses": ["198.51.100.7"] },
                  "Bob": { "accounts": ["bob"], "keys": ["kb"] } } }

    job,person,host,start,end
    CHG-1,Alice,core,2027-01-04T22:00:00Z,2027-01-04T23:00:00Z

"Alice's terminal" stands for these lines:

    22:01 core console session=a account=alice
    22:02 core terminal session=t
    22:02 core attach session=a terminal=t

### Bugs, worst first

**1. Someone who is attached twice is dropped at their first detach.** Bob opens Alice's terminal in two panes of his own tmux, and closes one. No record is missing. Alice's terminal, then:

    22:03 core console session=b account=bob
    22:03 core terminal session=own
    22:03 core attach session=b terminal=own
    22:04 core attach session=own terminal=t
    22:05 core attach session=own terminal=t
    22:06 core detach session=own terminal=t
    22:09 core action session=t account=admin command=x

- Right: Alice and Bob are both candidates, and the exit code is 1. Two attaches and one detach leave Bob there, or at least don't show that he left. SPEC.md: "If two people shared a terminal, both remain candidates."
- Got: `approved`, by Alice alone, with no gap, and exit 0.
- It's the same if session b attaches twice itself, and whether the logs just stop or Bob later hangs up with no detach. Only a second detach brings him back, and then the verdict is `unknown_author`, though nothing is missing.

**2. A late detach removes the id's next holder from a terminal.** A job's detach is logged just after its end. In that second, Bob has got its id and attached. Alice's terminal, then:

    22:03 core scheduled session=7 job=check
    22:03 core attach session=7 terminal=t
    22:05 core end session=7
    22:05 core console session=7 account=bob
    22:05 core attach session=7 terminal=t
    22:05 core detach session=7 terminal=t
    22:09 core action session=t account=admin command=x

- Right: Bob is a candidate, and the exit code is 1. NOTES.md: "A detach ends only an attachment that its own client made. If the client's id changes hands at that very timestamp, it's taken as the earlier holder's."
- Got: `approved`, by Alice alone, and exit 0. With the detach one line earlier, or left out, Bob is a candidate.

**3. A leap second is read as the second after it.** This is rare. Alice and Bob are both attached to t, all times have milliseconds, and Alice has a window over midnight:

    2016-12-31T23:59:60.500Z core action session=t account=admin command=x
    2017-01-01T00:00:00.200Z core detach session=b terminal=t

- Right: both are candidates, since Bob left 0.7 s after the action. README.md accepts RFC 3339 times, and this is one. Refusing the line would be safe too.
- Got: `approved`, by Alice alone, and exit 0. The action's time is given as 2017-01-01T00:00:00.500Z.

**4. Digits past the microsecond are dropped with no warning.** This is unlikely to hurt.

    2027-01-04T22:05:00.000000000Z core console session=a account=alice
    2027-01-04T22:05:00.000000000Z core terminal session=t
    2027-01-04T22:06:00.000000100Z core action session=t account=admin command=x
    2027-01-04T22:06:00.000000900Z core attach session=a terminal=t

- Right: `unknown_author`, since nobody was attached yet. README.md: "Times are compared as written, with no tolerance."
- Got: `approved`, and exit 0. The action's time is given as 22:06:00.000Z.

### For the owner to decide
Each of these was seen. All but the last end in exit 0.

1. **Should a hop under someone else's account or key make them a candidate?** Bob, at Alice's desk, signs in to gate as admin, and hops to core as `bob` with the key `kb`. His work there is approved as Alice's, and he isn't a candidate. That follows NOTES.md's rule for hops, but it's close to what rule 13 forbids, and before addresses the author was unknown.
2. **Should a log that's rotated within one timestamp be trusted?** README.md warns that one of two identical lines is lost. The lines around them are also reordered, even if the twins are about something else. At 22:05, the older file ends with a job's `sync` on gate and Bob's detach, and the newer begins with Bob's attach and the same `sync`. Later work in the terminal is approved as Alice's, though as one file the lines name both. Likewise, Bob's session 8 ends, Alice's switch takes and gives up the id, and Bob gets it again, all in one second. If the log of switches is rotated between her start and end, his later work is approved as hers.
3. **Should an account or a key that's nobody's leave the author unknown?** A sign-in as `carol` with her own key, neither of them in the site, from Alice's address, is approved as Alice's. So is one as `alice` with an unlisted key, from anywhere.
4. **Should a window that begins with `#` be refused?** `#CHG-1,Alice,core,…` still approves Alice's work, under the job `#CHG-1`. In a log that's a comment, so someone may withdraw a window that way.
5. **Should a log that's empty, or has no final line break, get a warning?** An empty one, as from a failed export, gives "0 actions". A last line that's cut short is taken as whole: `command=/opt/backup-restore`, cut to `/opt/backup`, passes a row for `/opt/backup`.
6. **Are README.md's other limits still acceptable?** A lost attach, a lost detach, a lost sign-in at a change of hands, a session from before the logs, and a hop with Alice's key from a gateway that isn't listed each give "approved, by Alice". `tail /var/log/<words>` allows `tail /var/log/../../etc/shadow`.
7. **Is a terminal that's often reattached too slow?** It needs no windows to be so. A job that attaches to one terminal every five minutes for a year (526,000 records) takes 145 s. Every minute for six months (1.3 million) hadn't finished after 200 s. Four million ordinary records take 8 s.
