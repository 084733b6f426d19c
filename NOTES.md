# Notes

## Open questions about the spec
- Should a detach end the oldest attachment even if that one is in doubt? One that was made just as its session's or its terminal's id changed hands may be the earlier holder's, and one with `maybe_detached` may be over. If the session then attaches and detaches again, ending the oldest would leave the second attachment with no gap, and work could be approved as theirs after they'd left, against rule 2. For now those in doubt are ended last, so the session stays a candidate and the author is unknown.
- Should two identical attaches with one timestamp, in two files, count twice? They can't be told from one line that two exports share, so for now they count once. If a log was really rotated between them, one detach then drops the session, against rule 17.

## Rules that must always hold
1. Nobody is named for an action just because they were signed in. A chain of logged links has to lead from the action to them.
2. Every link in a chain was live when the action ran. A port, a session id or a terminal that's used again never hands one person's work to another.
3. If two people shared a terminal, both remain candidates, and neither is named as the author.
4. A scheduled job's work is never put down to a person, even under that person's account.
5. Where a chain breaks off, the author is reported as unknown, and isn't guessed.
6. An action is approved only if its one author had a window for that host at that time. A window never helps to decide who the author was.
7. Every action under a shared account is in the report, once.
8. Logs of mixed precision never get a report.
9. Nobody is named as the author unless every branch of the chain leads to them.
10. One server's connection never hides another's from a sign-in that could have come by either.
11. With a scope, no action passes unless a single row of its author's own job allows its host, its account and its whole command.
12. A scope never changes who is named, and never clears an action that needed attention.
13. An address never pushes aside the owner of the account or the key that was used.
14. If nobody has an address, every report is as it was before people could have them.
15. A sign-in from a server's address or a loopback address is a hop, even if a person lists that address. Such a site is accepted, and on that hop the address counts only as an account or a key does.
16. Every file that the command line names is read, or the run is refused.
17. A session that has attached to a terminal more often than it has detached stays a candidate there until it or the terminal ends.

## Other rules
- The command reads one line format of its own, and the security team exports to that. A stock auth.log doesn't say which session opened a connection or attached to a terminal.
- An action belongs to whoever was attached when it ran, even if its command was started earlier. The same goes for a scheduled job that runs in a terminal, unless its actions carry its own session, or it's logged as attached.
- The servers' clocks are taken to agree. No tolerance is allowed, since one would count links that weren't live.
- A window approves one person, on one host, for one stretch of time, under any shared account. Only a scope says which commands they may run, and under which account.
- Within an unbroken run of lines with one timestamp in one file, the lines are taken to be in the order that things happened. So an action that's written there after its session's end has an unknown author, since the id may have passed to someone whose sign-in was lost. An export that puts ends before actions will show a session's last second of work as unknown.
- Apart from pairing starts with ends, the order within a timestamp never rules a link out. So an action that's written just before an attach or a sign-in still goes to that person, and a session that's written just before its host's boot outlives it, since a job may be logged ahead of the boot that started it.
- A link is live at both its start and its end. So when a terminal, an id or a port changes hands at the action's own timestamp, both holders are candidates.
- Records with equal times are paired in the order of their files, and then of their lines. Files go by their earliest record, then by their latest, and then by the command line.
- If a session's attach and detach for a terminal have one timestamp and are in different files, a session that was attached before still is, in either order. If the detach is taken first and has nothing to end, or only an attachment that's in doubt, the new attachment has the gap `maybe_detached`.
- A link with no logged end lasts until its id or port is used again or its host boots. An attachment also ends with its client, though if that's someone unknown, only with their logged end.
- An end with no start means that someone unknown held that id or port since its last holder. So does an action, a switch, a connection or an attach that uses an id after its end. One that uses an id before its first start makes someone unknown a holder at that start's timestamp, unless the host booted in between.
- If an id changes hands at one timestamp, and its starts and ends aren't in one unbroken run of lines, an end may be paired with the wrong start. Where that leaves a holder with no end, the id counts as held by someone unknown from then on.
- Each attach makes an attachment of its own. A detach ends only the oldest that its session has open to that terminal, though any that are in doubt go last, and the session's end ends them all.
- If neither an attached client's start nor its end was logged, and its id's next holder has no logged start either, as when it turns out to be a terminal's, the two may be one session. So that holder's attach ends none of the client's attachments, and its detach only one.
- A detach ends only an attachment that its own client made. With no attach, it makes its client a candidate since their last detach, and the author unknown. A detach that's logged after its client's end is that of the id's last holder, and one after its terminal's end is from the last terminal with that id.
- If the session's or the terminal's id changes hands at a detach's timestamp, and the earlier one still had such an attachment open, the detach ends that one and no other. The new attachment stays, but never makes anyone the author of later work. For a session's id it keeps the gap that it had, and for a terminal's it gets `maybe_detached`, in place of any other. If the terminal's id comes from a holder whose start wasn't logged, that one is taken to have had such an attachment. An attach that's written after the detach, in the same file, is left alone.
- If a terminal's id changes hands at an attach's own timestamp, its client is only a candidate for the new terminal's work, unless the attach is written after that terminal's start, in the same run of lines.
- A terminal whose start isn't in the logs gives candidates but never an author, since someone may have been attached all along. It gives none before its first logged attach.
- Servers may share an address, at once or in turn. A port is its server's own, so a server's records end only the connections that it opened, and a disconnect with no connect there reaches back to that server's last connection on the port.
- A sign-in leads to every server's connection that was open on its addresses and ports and isn't used up, oldest first, and several are a tie. One with no logged start counts as opened as early as it could have been. A loopback connection stays with its own host.
- A connection carries one sign-in. A second sign-in on the same port needs a connection of its own, and two connections that can't be told apart carry only two.
- A hop belongs to whoever is behind its connection, whatever account, key or address it used. If the connection wasn't logged, their owners are candidates, and the author is unknown.
- A sign-in from outside makes candidates of its account's owner, then its key's, then its `from` address's, each once. An account or a key that's nobody's doesn't stop the address from naming its owner.
- One broken branch makes the author unknown, even if another leads to a person. That includes a client left attached from a second terminal that nobody is attached to.
- A link whose live links lead to no person or job makes the author unknown, however long the loop. The chain's gap is then `circular`, unless it has another, and no step gets a gap for it. A loop that leads out to a person or a job is no gap.
- A scheduled job is known by its name, needs no window, and makes the exit code 1 only by going outside a scope. If it shares a terminal with a person, both are candidates.
- If several of a person's windows are open, all are listed.
- If one file has all of another's lines for a timestamp, in order, and more, it's the fuller one that's followed and cited.
- A line that two files have at one timestamp is the same event, and counts once, since exports overlap. One that a single file has twice counts twice. What a file has before such a record stays before it.
- Precision is checked once every log has been read, so a line that can't be used for another reason is reported first.
- An empty windows file approves nothing, and an empty scope allows nothing. Any other needs its header.
- A scope's `command` loses the spaces and tabs at its ends, even if it's quoted, and a logged command never does. So one that begins or ends with a space needs `<words>` there, or `<any>`.
- A scope's row counts once for an action, however many windows its job had open. Two rows that say the same both count.
- A `change` row may name a host where its job has no window, and a `scheduled` row a job that never ran. They just allow nothing.
- The Jobs section sorts names by their bytes, so CHG-10 comes before CHG-2, and capitals come first. A scheduled job that's only in the logs isn't listed there.
- The site, the windows, the scope and the logs are read in that order, and the first fault is the one that's reported.
- An empty value, as in `key=`, counts as a missing field.
