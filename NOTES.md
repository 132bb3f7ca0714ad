# Notes

## Open questions about the spec
None.

## Rules that must always hold
1. Once my request's result has been saved, it's never cleared to run again, even after a crash. A retry gets that same result.
2. While my request is running, its duplicates wait, and each is handed back exactly once when the attempt ends.
3. If I repeat a number with different contents, I'm refused, and never get the other request's result.
4. My result is kept until I acknowledge it or my session expires.
5. Once my result has been discarded, my retries of it are refused for good.
6. My client never uses a number twice, and never acknowledges a request that it still awaits.
7. No other client shares my session, and none can use it without all 16 random bytes of its token.
8. A record that one release saved means the same to every later release.
9. The list of running requests shows exactly those that are running.
10. Abandoning an attempt never ends any attempt but that one.
11. My session is never named for expiry while one of my requests is running, nor for a whole lease after it ends.

## Other rules
- There's one write for each request, so contents that are lost in a crash aren't remembered, and that number may then run with other contents.
- An acknowledgment or an expiry counts once its record is saved and applied.
- Any `begin`, `keep_alive` or applied record renews its session's lease, even if the request is refused. So a restart gives each session a whole lease: idle time doesn't count across restarts, and a server that always restarts within a lease never expires a session.
- A session lapses when exactly one lease has passed. It can still be renewed until `expiry_records` names it, and after that the record expires it regardless.
- The acknowledgment in a stamp is saved with that request's result. One in a duplicate, or in a refused or abandoned request, is ignored, since the next stamp repeats it.
- Two sessions can share a serial, if a replaced Server's opening is saved late. They expire together, once both have lapsed.
- A running request parks its duplicates even after it's acknowledged or its session expires. They're handed back when it ends, and its result isn't kept.
- A client that gives up on a request acknowledges it. A copy that's still on its way may run, once, until that acknowledgment is applied.
- An abandoned request's contents are remembered until it's acknowledged, its session expires or the server restarts, and no longer.
- An attempt has no time limit.
- The list of running requests includes those that are acknowledged or whose session has expired. Its order doesn't go by the times that were given.
- A session whose opening was never saved may cost a record in each later snapshot.
