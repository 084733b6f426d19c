# Reviews

Bugs 1, 2, 5 and 6 have since been fixed, and a repeated option is now refused (question 9).

## 2027-01-09, of c3b3696

### What was tried
All on the built program:
- Odd times, addresses, commands, file names and CSV. Logs that are empty, cut short, given twice, or reached through a link or a pipe, and a report fed back in.
- 40,000 made-up histories with known authors, from a simulator of the reviewer's own, with coarse clocks and ids reused at once. Their logs were split by host and kind, rotated, overlapped and joined. Of 2.5 million answers with no gap, the wrong ones fell in 62 histories. The ten that were read came from a log cut within one timestamp (question 2), or from a hop that could have come either from a person or from its own terminal, which is no gap by NOTES.md.
- 4.2 million records, 2,000 files, 20 copies of a log and 900,000 records in one second. Each took 8 seconds or less.
- The limits that README.md and NOTES.md name. Those that could hurt are under "For the owner to decide".

The cases below use this site and window. A time such as `22:01` stands for `2027-01-04T22:01:00Z`.

    { "shared_accounts": ["admin", "root"],
      "hosts": { "gate": ["10.0.0.1"], "core": ["10.0.0.2"] },
      "people": { "Alice": { "accounts": ["alice"], "keys": ["ka"], "addresses": ["198.51.100.7"] },
                  "Bob": { "accounts": ["bob"], "keys": ["kb"] } } }

    job,person,host,start,end
    CHG-1,Alice,core,2027-01-04T22:00:00Z,2027-01-04T23:00:00Z

"Alice's terminal" stands for these lines:

    22:01 core console session=a account=alice
    22:02 core terminal session=t
    22:02 core attach session=a terminal=t

### Bugs, worst first

**1. Someone who is attached twice is dropped at their first detach.** Bob opens Alice's terminal in two panes of his own tmux, and closes one. No record is missing. Alice's terminal, then:

    22:03 core console session=b account=bob
    22:03 core terminal session=own
    22:03 core attach session=b terminal=own
    22:04 core attach session=own terminal=t
    22:05 core attach session=own terminal=t
    22:06 core detach session=own terminal=t
    22:09 core action session=t account=admin command=x

- Right: Alice and Bob are both candidates, and the exit code is 1. Two attaches and one detach leave Bob there, or at least don't show that he left. SPEC.md: "If two people shared a terminal, both remain candidates."
- Got: `approved`, by Alice alone, with no gap, and exit 0.
- It's the same if session b attaches twice itself, and whether the logs just stop or Bob later hangs up with no detach. Only a second detach brings him back, and then the verdict is `unknown_author`, though nothing is missing.

**2. A late detach removes the id's next holder from a terminal.** A job's detach is logged just after its end. In that second, Bob has got its id and attached. Alice's terminal, then:

    22:03 core scheduled session=7 job=check
    22:03 core attach session=7 terminal=t
    22:05 core end session=7
    22:05 core console session=7 account=bob
    22:05 core attach session=7 terminal=t
    22:05 core detach session=7 terminal=t
    22:09 core action session=t account=admin command=x

- Right: Bob is a candidate, and the exit code is 1. NOTES.md: "A detach ends only an attachment that its own client made. If the client's id changes hands at that very timestamp, it's taken as the earlier holder's."
- Got: `approved`, by Alice alone, and exit 0. With the detach one line earlier, or left out, Bob is a candidate.

**3. A leap second is read as the second after it.** This is rare. Alice and Bob are both attached to t, all times have milliseconds, and Alice has a window over midnight:

    2016-12-31T23:59:60.500Z core action session=t account=admin command=x
    2017-01-01T00:00:00.200Z core detach session=b terminal=t

- Right: both are candidates, since Bob left 0.7 s after the action. README.md accepts RFC 3339 times, and this is one. Refusing the line would be safe too.
- Got: `approved`, by Alice alone, and exit 0. The action's time is given as 2017-01-01T00:00:00.500Z.

**4. Digits past the microsecond are dropped with no warning.** This is unlikely to hurt.

    2027-01-04T22:05:00.000000000Z core console session=a account=alice
    2027-01-04T22:05:00.000000000Z core terminal session=t
    2027-01-04T22:06:00.000000100Z core action session=t account=admin command=x
    2027-01-04T22:06:00.000000900Z core attach session=a terminal=t

- Right: `unknown_author`, since nobody was attached yet. README.md: "Times are compared as written, with no tolerance."
- Got: `approved`, and exit 0. The action's time is given as 22:06:00.000Z.

### For the owner to decide
Each of these was seen. All but the last end in exit 0.

1. **Should a hop under someone else's account or key make them a candidate?** Bob, at Alice's desk, signs in to gate as admin, and hops to core as `bob` with the key `kb`. His work there is approved as Alice's, and he isn't a candidate. That follows NOTES.md's rule for hops, but it's close to what rule 13 forbids, and before addresses the author was unknown.
2. **Should a log that's rotated within one timestamp be trusted?** README.md warns that one of two identical lines is lost. The lines around them are also reordered, even if the twins are about something else. At 22:05, the older file ends with a job's `sync` on gate and Bob's detach, and the newer begins with Bob's attach and the same `sync`. Later work in the terminal is approved as Alice's, though as one file the lines name both. Likewise, Bob's session 8 ends, Alice's switch takes and gives up the id, and Bob gets it again, all in one second. If the log of switches is rotated between her start and end, his later work is approved as hers.
3. **Should an account or a key that's nobody's leave the author unknown?** A sign-in as `carol` with her own key, neither of them in the site, from Alice's address, is approved as Alice's. So is one as `alice` with an unlisted key, from anywhere.
4. **Should a window that begins with `#` be refused?** `#CHG-1,Alice,core,…` still approves Alice's work, under the job `#CHG-1`. In a log that's a comment, so someone may withdraw a window that way.
5. **Should a log that's empty, or has no final line break, get a warning?** An empty one, as from a failed export, gives "0 actions". A last line that's cut short is taken as whole: `command=/opt/backup-restore`, cut to `/opt/backup`, passes a row for `/opt/backup`.
6. **Are README.md's other limits still acceptable?** A lost attach, a lost detach, a lost sign-in at a change of hands, a session from before the logs, and a hop with Alice's key from a gateway that isn't listed each give "approved, by Alice". `tail /var/log/<words>` allows `tail /var/log/../../etc/shadow`.
7. **Is a terminal that's often reattached too slow?** It needs no windows to be so. A job that attaches to one terminal every five minutes for a year (526,000 records) takes 145 s. Every minute for six months (1.3 million) hadn't finished after 200 s. Four million ordinary records take 8 s.

## 2027-01-09, second review, of 19d9deb

The code hasn't changed since the review above, so its bugs and questions stand. The numbers here go on from there, and the cases use its site, its window, its short times and "Alice's terminal".

### What was tried
All on the built program:
- The site file (repeated names, odd addresses), the CSV files (repeated columns, stray quotes and commas, line endings, cited line numbers), escapes in commands, repeated options, file names that aren't UTF-8, and a closed or full output. The 24 given cases give their output and exit code.
- 20,000 sets of random records that needn't make sense. None caused a panic. The text report, its sessions and its Jobs section agreed with the JSON, and each action was there once. Checking each cited line against its link found bug 9. Reversing the files on the command line changed an answer in 45 sets. Those weren't read: NOTES.md lets that order settle ties.
- 100,000 made-up histories with known authors, coarse clocks and ids reused at once, with no record lost and no log cut within a timestamp. They were given as one file, split by kind, and as overlapping exports of some hosts and kinds, in any order. None of the 1.9 million answers with no gap left out a true author.
- 3,000 servers that run a job in the same second, in 6,000 files (8 s), one job with 20,000 rows over 864,000 records (15 s), and a 2.3 GB log and report (24 s).

### Bugs, worst first

**5. An earlier record, from any host, can reverse two files and drop a candidate.** Bob detaches and attaches again as the log is rotated. The older file has Alice's terminal, then:

    22:03 core console session=b account=bob
    22:03 core attach session=b terminal=t
    22:05 core detach session=b terminal=t

The newer one also has a line of gate's, as when it arrives late or the logs are joined:

    22:05 core attach session=b terminal=t
    22:09 core action session=t account=admin command=x
    21:00 gate boot

- Right: Alice and Bob are both candidates, and the exit code is 1, as it is without gate's line or with all the lines in one file. README.md lets files "mix kinds and hosts, be unsorted, overlap and be given in any order". NOTES.md does order files by their earliest record, but here that breaks its rule 3. `unknown_author` would be safe too.
- Got: `approved`, by Alice alone, with no gap, and exit 0, in either order of the files. Unlike question 2, this needs no repeated line, so README.md's warning doesn't cover it.

**6. A command is changed with no warning if it has half of a surrogate pair.** That's how Python's `json.dumps` writes a file name that isn't UTF-8.

    22:01 core console session=a account=alice
    22:05 core action session=a account=admin command="rm caf\udce9"
    22:05 core action session=a account=admin command="rm caf\udce8"

- Right: two different commands, or exit 2, as for the same byte unescaped. README.md: "Commands are compared whole and exactly."
- Got: exit 0, and both reports give `rm caf�` (U+FFFD). If the last line is in a second file, it's taken for a repeat, and only one action is reported, against rule 7. Session ids that differ in this way are taken for one, too.

**7. Three connections can carry four sign-ins.** This is very rare. Add the hosts g2 and g3, with gate's address. Alice is at the console of all three, as session 1, from 22:00. R stands for `from=10.0.0.1:4 to=10.0.0.2:22`.

    22:01 gate connect session=1 R
    22:01 g2 connect session=1 R
    22:02 core login session=1 account=admin R
    22:03 g3 connect session=1 R
    22:04 core login session=2 account=admin R
    22:05 core login session=3 account=admin R
    22:06 core login session=4 account=admin R
    22:09 core action session=4 account=admin command=x

- Right: `unknown_author`, since one of the four came by a connection that wasn't logged. NOTES.md: "A connection carries one sign-in." That's the answer if g3 connects at 22:01.
- Got: `approved`, by Alice, and exit 0.

**8. Two other columns with the same name refuse the run.** The windows have the header `job,person,host,start,end,approver,approver`, and a row to match. It's the same for a scope.

- Right: a report. README.md: "Other columns are ignored."
- Got: exit 2, "two columns have the same name, on line 1".

**9. An attachment's end can cite a record that doesn't show it.** The verdict isn't affected. Alice's end and Bob's attach are lost. Alice's terminal (lines 1 to 3), then:

    22:03 core action session=t account=admin command=x
    22:10 core console session=a account=bob
    22:40 core detach session=a terminal=t

- Right: Alice's attachment is "over by 22:10", citing Bob's sign-in on line 5, as her session does.
- Got: "over by 22:10", citing line 6, which is the detach at 22:40. The JSON's `records` do the same.

### For the owner to decide
Each of these was seen.

8. **Should it warn when one log stops before the others, or has a piece missing?** Alice signs in as session 7 at 22:01. Her end at 22:10 and Bob's sign-in as 7 at 22:20 are in a rotated file that was left out, or came after the sign-ins were exported. Bob's action at 22:30 is then approved as Alice's, with exit 0. README.md says how far back the logs must go, but not that they must be unbroken and all run to the same time. This is the likeliest way to a wrong name that this review found.
9. **Should a second `--windows` or `--scope` be refused?** With `--windows jan.csv --windows feb.csv`, only the last is used, with no warning. January's approved work is reported as outside a window.
10. **Should `--json` say that actions were left out?** If the logs have `account=Admin`, or a shared account is missing from the site file, it prints nothing about them on either stream, and exits with 0. Only the text report has "Left out".
11. **Should a scheduled job be known by its host as well as its name?** A job named `backup` on gate hops to core with Bob's account and key. It passes as `scheduled`, under the rows meant for core's own `backup`. So anyone who can name a job on any server can use those rows, and with no scope they can run anything.
12. **Should a very late detach keep an attachment live after its client's end?** Bob's session ends at 22:04, and his detach is logged at 22:50. Alice's work in that terminal at 22:09 is "Author unknown". Without the detach it's approved. NOTES.md's "An attachment also ends with its client" can be read either way, and the test tries only a detach that comes straight after.
13. **Are these limits still acceptable?** Each gives "approved, by Alice" and exit 0:
    - Bob leaves a delayed command in a terminal, and it runs while Alice is attached.
    - Core's clock is 3 seconds ahead of gate's, and Alice takes over Bob's terminal on gate just after his last command on core.
    - Bob's terminal ends, and he starts and attaches to another with its id in that second. His detach from the old one is written last, so he's dropped from the new one, which Alice then joins. This is close to bug 2.
    - Her window has `rejected` in a `status` column, which is ignored.
14. **Should overlapping exports that come through one pipe count once?** As with `<(zcat *.gz)`, they're one file, so each action in the overlap is reported twice. That follows NOTES.md, but README.md only says that files may overlap.
15. **Is the report too large when ends and detaches aren't exported?** Every earlier attachment then stays in every chain. For 2,000 visits to one terminal (44,000 records), it takes 3 GB of memory, and prints 470 MB of text or 14 GB of JSON.
