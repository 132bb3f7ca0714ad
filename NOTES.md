# Notes

## Rules that must always hold
1. Once my request's result has been saved, it's never cleared to run again, even after a crash. A retry gets that same result.
2. While my request is running, its duplicates wait, and each is handed back exactly once when the attempt ends. Abandoning an attempt never ends any attempt but that one.
3. If I repeat a number with different contents, I'm refused, and never get the other request's result.
4. My result is kept until I acknowledge it or my session expires. Once it has been discarded, my retries of it are refused for good.
5. My session is never named for expiry while one of my requests is running, nor for a whole lease after it ends.
6. No other client shares my session, and none can use it without all 16 random bytes of its token.
7. A request that's too far ahead is never cleared to run, and refusing it for that changes nothing but its session's lease. A copy of a running or saved request still waits or replays.
8. The list of running requests shows exactly those that are running, and nothing in it lets anyone use a session.
9. A record that one release saved means the same to every later release, which converts my replies and requests just as it does my own saved data. The one exception is an old record that doesn't say which version of my reply or request it holds, which is read as the first.
10. My client never stamps two requests with one number, never acknowledges a request that it still awaits, and never stamps one that it has already acknowledged. A saving client keeps to this through any crashes.
11. Once my saving client's start of a request is saved, the request stays awaited and unacknowledged, with the same contents, until its finish is saved. It's never awaited again after that.
12. Once I've finished a request, finishing it again returns nothing, unless I withdraw that very finish or restart without having saved it.
13. Neither my saving client's memory nor its snapshot grows with the number of finished requests, even behind a stuck one.
14. The payer demo never reports success unless the bank's balance is what it paid.

## Other rules
These are the ones that SPEC.md, README.md and its GUIDE.md don't give.

- An acknowledgment counts once its record is saved and applied. The one in a stamp is saved with that request's result. One in a duplicate, or in a refused or abandoned request, is ignored, since the next stamp repeats it.
- Any `begin`, `keep_alive` or applied record renews its own session's lease and no other, even if the request is refused, and so does abandoning a running attempt. Nothing shortens a lease.
- A restart gives each session a whole lease. So idle time doesn't count across restarts, and a server that always restarts within a lease never expires a session.
- A session lapses when exactly one lease has passed. It can still be renewed until `expiry_records` names it. After that the record expires it regardless, once it's saved and applied.
- A new session's serial hasn't been handed out since the restart, and belongs to no open or expired session. So two sessions only share one if a replaced Server's opening is saved late.
- A session whose opening was never saved may cost a record in each later snapshot.
- A running request parks its duplicates, and is in the list of running requests, even after it's acknowledged or its session expires. They're handed back when it ends, and its result isn't kept.
- The order of the list of running requests doesn't go by the times that were given.
- An abandoned request's contents are remembered until it's acknowledged, its session expires or the server restarts, and no longer. Its retry has to be inside the window, like a new request, and if it isn't, those contents are still remembered.
- A release may add a reason for refusal, and then a program that matches every `Refusal` needs a new arm.
- A saving client's lowest awaited number is the least of its awaited requests, its starts that are neither applied nor withdrawn, and one more than the highest number applied.
- A withdrawn start is never sent, even if its record is then applied, and that client doesn't give out its number again. A rebuilt client goes on from the highest number saved, so it may.
- Until a saving client's rebuild ends, a gap in its numbers may be a record that's yet to be applied. From then on, a gap is a start that was never saved, and a start that turns up in one is ignored.
- The demo bank takes two deposits for the same only if all their fields are equal, whichever releases made them. So it doesn't build with a new field until `Deposit.contents` names it.
- The payer demo compares its logs before and after each deposit. So if someone else's deposit passes for its pending one, it makes that one, and then stops.
