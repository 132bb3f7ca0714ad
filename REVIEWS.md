# Reviews

## 2027-01-06, at 6997bcc
**No bug found.**

### What I tried
- A saving client and a server together, in 3,000 random runs of 400 steps: late and repeated messages, withdrawn and late-applied records, snapshots among leftover records, and crashes of either side, with shuffled logs and a new window of 1 to 4. Each saved start ran once and got its own result, and no more than 4 results were ever kept.
- JSON stamps with numbers that are zero, negative, fractional, past 2^53, the largest Int or past it, and one that acknowledges itself. Empty contents, odd text as a reply, and `none` as a request, a reply and a waiter.
- Times for 100,000 and 400,000 requests: in reverse, behind a 1 MB request or result, through a full sliding window, parked on one attempt, and abandoned. Also sessions that expire in reverse, and test/scale.stet. Nothing was quadratic.
- The payer demo: about 1,000 kills over 300 folders, and three payers at once, one of them through a link. Each folder ended with 100 paid. I also cut both its logs short (see 1 below), and gave both demos odd folder names.
- The "Not proved" line that `stet prove` prints for parts/saving_client.stet. It names only proof steps inside `close_gaps`. That function's claim is proved, and an off-by-one that I put in a copy was refused.

### For the owner to decide
README.md or NOTES.md names each of these gaps, so none counts as a bug. I tried each, and each could hurt a user.

1. **Storage that loses saved records can make the payer demo pay twice.** Run it, cut payer/payer.0 to between 15 and 55 bytes, and run it again. It prints `Paid 100, and the bank's balance is 200`, and exits with 0. It logs that it removed an incomplete line, except at 15 bytes, where it logs nothing. With the bank's log cut or removed instead, it can print `Paid 100, and the bank's balance is 0`. No kill did this. Should the demo stop when its two logs disagree?
2. **A plain `Client` that's restarted on its old session gets old answers.** Its new "pay 5" is request 1 again, so it's answered with the earlier payment's result, and never runs. Nothing warns of it. "Your part" forbids this, but `Client.new` takes any session.
3. **A request that its client gave up on can still run.** Start "pay 5", finish it unanswered, and start "pay 5" again. The second, (2, 2), is cleared, and until its result is applied, so is a late (1, 1). `finish` doesn't cancel.
4. **After a crash, a number can run with other contents.** Clear "pay 5" and abandon it. "pay 500" under that number is refused, but is cleared after a restart. SPEC.md says, with no exception, that a repeated number with different contents is refused.
5. **A session can expire just after it was heard from.** Call `expiry_records` for a lapsed session, clear a request in it, and then apply the expiry and the result. The work is saved, but its retry is refused as expired, so the client can't learn how it ended.
6. **A server that keeps restarting expires nothing.** With a lease of 100 s and a restart every 99 s, a silent session was still open after 100 restarts.
7. **A window doesn't bound memory.** With a window of 1, a client that gave up on each request left 10,000 attempts running, and its session wasn't named for expiry after 100 leases.
8. **One forgotten start stalls a saving client behind a window.** With a window of 3, neither apply nor withdraw start 1. Requests 4 and 5 are refused as too far ahead, and `pending()` doesn't show the start that holds them back.
9. **A copy of a saved request replays, though it's too far ahead.** With a window of 3 and (4, 2) saved, (4, 1) replays, where the ticket, read literally, refuses it. This is NOTES.md's first open question. It runs nothing, so I'd keep it.
