# Notes

## Open questions about the spec
1. **What do the logs look like?** The spec names four kinds of log and no format. A stock auth.log doesn't say which session opened a connection or attached to a terminal, so the command reads one line format of its own, and the security team exports to that.
2. **Who wrote a command that was started earlier?** An action belongs to whoever was attached when it ran. If Alice leaves `sleep 1h; reboot` in a terminal and Bob is attached an hour later, the logs point to Bob. Nothing in them tells the two cases apart.
3. **How far apart may the servers' clocks be?** They're taken to agree, and no tolerance is allowed, since one would count links that weren't live.
4. **What does a window approve?** One person, on one host, for one stretch of time, under any shared account. It doesn't say which commands they may run.

## Rules that must always hold
1. Nobody is named for an action just because they were signed in. A chain of logged links has to lead from the action to them.
2. Every link in a chain was live when the action ran. A port, a session id or a terminal that's used again never hands one person's work to another.
3. If two people shared a terminal, both remain candidates, and neither is named as the author.
4. A scheduled job's work is never put down to a person, even under that person's account.
5. Where a chain breaks off, the author is reported as unknown, and isn't guessed.
6. An action is approved only if its one author had a window for that host at that time. A window never helps to decide who the author was.
7. Every action under a shared account is in the report, once.
