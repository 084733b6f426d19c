# Notes

These rules go beyond [SPEC.md](SPEC.md) and [README.md](README.md), and use README.md's terms.

## Rules that must always hold
1. Nobody is named for an action just because they were signed in. A chain of logged links has to lead from the action to them, and they're its author only if every branch does. Where a chain breaks off, the author is reported as unknown, and isn't guessed.
2. Every link in a chain was live when the action ran. A port, a session id or a terminal that's used again never hands one person's work to another.
3. If two people shared a terminal, both remain candidates, and neither is named as the author.
4. A session that has attached to a terminal more often than it has detached, counting in the merged logs, stays a candidate there until it or the terminal ends.
5. A scheduled job's work is never put down to a person, even under that person's account.
6. One server's connection never hides another's from a sign-in that could have come by either.
7. An address never pushes aside the owner of the account or the key that was used. A sign-in from a server's address or a loopback address is a hop even if a person lists that address, which then counts only as an account or a key does.
8. An action is approved only if its one author had a window for that host at that time. With a scope, no action passes unless a single row of its author's own job allows its host, its account and its whole command.
9. Neither a window nor a scope ever changes who is named, and a scope never clears an action that needed attention.
10. Every action under a shared account is in the report, once.
11. Every file that the command line names is read, or the run is refused.
12. Logs of mixed precision never get a report.

## Other rules

### Reading the files
- The site, the windows, the scope and the logs are read in that order, and the first fault is the one that's reported. Precision is checked last, once every log has been read.
- An empty windows file approves nothing, and an empty scope allows nothing. Any other needs its header.
- An empty value in a log, as in `key=`, counts as a missing field.
- A site is accepted even if a person lists a server's address or a loopback address.

### Records with the same timestamp
- A link is live at both its start and its end. So when a terminal, an id or a port changes hands at the action's own timestamp, both holders are candidates.
- Within an unbroken run of lines with one timestamp in one file, the lines are taken to be in the order that things happened. So an action that's written there after its session's end has an unknown author, since the id may have passed to someone whose sign-in was lost. An export that puts ends before actions will show a session's last second of work as unknown.
- Records with equal times are paired in the order of their files, and then of their lines. But if one file has all of another's lines for a timestamp, in order, and more, it's the fuller one that's followed and cited. When a line that two files have is counted once, what either file has before it stays before it.

### Lost starts and ends
- A link with no logged end lasts until its id or port is used again or its host boots. An attachment also ends with its client, though if that's someone unknown, only with their logged end.
- An end or a disconnect with no start means that someone unknown held that id or port, on that server, since its last holder there. So does an action, a switch, a connection or an attach that uses an id after its end. One that uses an id before its first start makes someone unknown a holder at that start's timestamp, unless the host booted in between.
- If an id changes hands at one timestamp, and its starts and ends aren't in one unbroken run of lines, an end may be paired with the wrong start. Where that leaves a holder with no end, the id counts as held by someone unknown from then on.
- A terminal whose start isn't in the logs gives candidates but never an author, since someone may have been attached all along. It gives none before its first logged attach.

### Sign-ins and chains
- A sign-in from outside makes candidates of the owners of its account, its key and its `from` address, in that order and each once. So does a hop whose connection wasn't logged, but then the author is unknown.
- A hop leads to every server's connection that was open on its addresses and ports and isn't used up, oldest first. One with no logged start counts as opened as early as it could have been. A connection carries one sign-in, so several that match the same sign-ins are used up once they've had one each.
- A client that's left attached from a second terminal, which nobody is attached to, is a broken branch like any other, and makes the author unknown.
- If a branch only leads back to itself, however long the loop, the chain's gap is `circular`, unless it has another, and no step gets a gap for it. A loop that leads out to a person or a job is no gap.

### Attaches and detaches
- A detach ends one attachment that its own client made: the oldest, except that those *in doubt* go last. One is in doubt if it was made just as its session's id changed hands, or has the gap `terminal_reused` or `maybe_detached`. With none to end, the detach makes its client a candidate since their last detach, and the author unknown.
- A late detach is the earlier holder's. One that's logged after its client's or its terminal's end belongs to the last with that id. If either id changes hands at its very timestamp, and the earlier holder still had such an attachment open, it ends that one and no other. A terminal is taken to have had one if its start wasn't logged. The new holder's attachment stays, but never makes anyone the author of later work: for a session's id it keeps the gap that it had, and for a terminal's it gets `maybe_detached`, in place of any other. An attach that's written after the detach, in the same file, is left alone.
- If a terminal's id changes hands at an attach's own timestamp, the attachment to the new terminal has the gap `terminal_reused`, unless the attach is written after that terminal's start, in the same run of lines.
- If a session's attach and detach for a terminal have one timestamp and are in different files, a session that was attached before still is, in either order. If the detach is taken first and has nothing to end, or only an attachment that's in doubt, the new attachment has the gap `maybe_detached`.
- If neither an attached client's start nor its end was logged, and its id's next holder has no logged start either, as when it turns out to be a terminal's, the two may be one session. So that holder's attach ends none of the client's attachments, and its detach only one.

### Windows, scopes and jobs
- A window covers every shared account. If several of a person's windows are open, all are listed.
- A scheduled job needs no window, and makes the exit code 1 only by going outside a scope. If it shares a terminal with a person, both are candidates.
- A scope's `command` loses the spaces and tabs at its ends, even if it's quoted, and a logged command never does. So one that begins or ends with a space needs `<words>` there, or `<any>`.
- A scope's row counts once for an action, however many windows its job had open. Two rows that say the same both count.
- A `change` row may name a host where its job has no window, and a `scheduled` row a job that never ran. They just allow nothing.
- The Jobs section sorts names by their bytes, so CHG-10 comes before CHG-2, and capitals come first. A scheduled job that's only in the logs isn't listed there.
