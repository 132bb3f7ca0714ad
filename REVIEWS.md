# Reviews

## 2027-01-06, at 6997bcc
**No bug found.**

### What I tried
- A saving client and a server together, in 3,000 random runs of 400 steps: late and repeated messages, withdrawn and late-applied records, snapshots among leftover records, and crashes of either side, with shuffled logs and a new window of 1 to 4. Each saved start ran once and got its own result, and no more than 4 results were ever kept.
- JSON stamps with numbers that are zero, negative, fractional, past 2^53, the largest Int or past it, and one that acknowledges itself. Empty contents, odd text as a reply, and `none` as a request, a reply and a waiter.
- Times for 100,000 and 400,000 requests: in reverse, behind a 1 MB request or result, through a full sliding window, parked on one attempt, and abandoned. Also sessions that expire in reverse, and test/scale.stet. Nothing was quadratic.
- The payer demo: about 1,000 kills over 300 folders, and three payers at once, one of them through a link. Each folder ended with 100 paid. I also cut both its logs short (see 1 below), and gave both demos odd folder names.
- The "Not proved" line that `stet prove` prints for parts/saving_client.stet. It names only proof steps inside `close_gaps`. That function's claim is proved, and an off-by-one that I put in a copy was refused.

### For the owner to decide
README.md or NOTES.md names each of these gaps, so none counts as a bug. I tried each, and each could hurt a user.

1. **Storage that loses saved records can make the payer demo pay twice.** Run it, cut payer/payer.0 to between 15 and 55 bytes, and run it again. It prints `Paid 100, and the bank's balance is 200`, and exits with 0. It logs that it removed an incomplete line, except at 15 bytes, where it logs nothing. With the bank's log cut or removed instead, it can print `Paid 100, and the bank's balance is 0`. No kill did this. Should the demo stop when its two logs disagree?
2. **A plain `Client` that's restarted on its old session gets old answers.** Its new "pay 5" is request 1 again, so it's answered with the earlier payment's result, and never runs. Nothing warns of it. "Your part" forbids this, but `Client.new` takes any session.
3. **A request that its client gave up on can still run.** Start "pay 5", finish it unanswered, and start "pay 5" again. The second, (2, 2), is cleared, and until its result is applied, so is a late (1, 1). `finish` doesn't cancel.
4. **After a crash, a number can run with other contents.** Clear "pay 5" and abandon it. "pay 500" under that number is refused, but is cleared after a restart. SPEC.md says, with no exception, that a repeated number with different contents is refused.
5. **A session can expire just after it was heard from.** Call `expiry_records` for a lapsed session, clear a request in it, and then apply the expiry and the result. The work is saved, but its retry is refused as expired, so the client can't learn how it ended.
6. **A server that keeps restarting expires nothing.** With a lease of 100 s and a restart every 99 s, a silent session was still open after 100 restarts.
7. **A window doesn't bound memory.** With a window of 1, a client that gave up on each request left 10,000 attempts running, and its session wasn't named for expiry after 100 leases.
8. **One forgotten start stalls a saving client behind a window.** With a window of 3, neither apply nor withdraw start 1. Requests 4 and 5 are refused as too far ahead, and `pending()` doesn't show the start that holds them back.
9. **A copy of a saved request replays, though it's too far ahead.** With a window of 3 and (4, 2) saved, (4, 1) replays, where the ticket, read literally, refuses it. This is NOTES.md's first open question. It runs nothing, so I'd keep it.

## 2027-01-06, at e8c619e
**One bug found.**

### Bug: after an upgrade, a record saved as JSON gives the wrong reply or request
**Input.** A program adds the package with `stet add`, and has a `Server<Money, Int>` and a `SavingClient<Money>`. It saves records as README.md's examples do, but in JSON, which README.md offers: `json.encode(record)`, and then `json.decode<Record<Money>>` or `json.decode<ClientRecord<Money>>`. It also saves and reads a ledger of its own.

Its first release counts dollars. It saves an amount of 5 in the ledger, in a request's result and in a client's start.
```stet
pub data Money { amount: u32 }
pub Money is Json

data Ledger { balance: Money }
Ledger is Json { is_saved = true }
```
Its second release counts cents, just as `stet doc HOW.migrate` says to. It reads all three back, applies the two records, and retries at both ends.
```stet
pub data Money { amount: Int }
pub Money is Json {
  version = 2
  fn upgrade(take old: MoneyV1) -> Money { Money { amount: Int(old.amount) * 100 } }
}

data MoneyV1 { amount: u32 }
pub MoneyV1 is Json
```
**The right answer** is 500 in all three, or else a refusal to build or to read the records. NOTES.md says that a retry gets the same result (rule 1), that a saved record means the same to every later release (8), and that a saved start keeps its contents (13).

**What it did.** The ledger has 500, but `begin` replays 5 and `retry` returns 5, so a pending payment of $5 would go out as 5 cents. `stet check`, `stet accept` and `stet release` pass for both releases, and say nothing of the records. It's the same if `Money` also says `is_saved = true`, and the program can't say that of `Record<Money>`.

With `bytes.encode(record)`, as in README.md, or with `json.decode_saved`, nothing is misread, but the compiler refuses the upgrade. I got 500 only with each record inside a saved type of my own from the first release on, which README.md never asks for.

### What I tried
- The package from outside its folder: `stet add`, README.md's three examples, `stet prove deps` and a release.
- Replies and requests of a dozen types, through bytes and JSON, such as `()`, an empty record, infinity, a Map, a Frozen, a Decimal and JSON that's 100 levels deep. Then a change of type between two releases, saved in five ways.
- Four real cores racing on 300,000 requests through a `locked port`, with some attempts abandoned. Each was saved once, and all 726,532 waiters were handed back.
- Three million damaged records, stamps and acknowledgments, using those that could still be read. Nothing panicked. Also the largest lease and window, and a token with each byte changed in turn.
- Memory through 20 million requests, with a stuck one in each client, and through 10 million sessions, a few of them stuck. It stayed under 15 MB, and the time grew in proportion.
- A copy of the payer with 120,000 deposits and a bank that tidies, so that both logs reach real checkpoints, through 157 kills. Also the payer itself under 367 limits on file size, and then with none. Every total was right.

### For the owner to decide
These follow the nine above. I reproduced each.

10. **An upgrade can turn an honest retry into "different contents".** Kill the payer after the bank saves a deposit and before its finish is saved. Add `memo: Text? = none` to `Deposit`, which `stet check` allows, and run it again. Every run stops with `check deposit 2 by hand: the request's number was already used for different contents`, though the old build can still finish. That followed 11 of 300 random kills. The bank gives `begin` its own encoding of the deposit, which has changed, so the package is right to refuse. But README.md doesn't say that contents must keep their bytes across releases, nor list this refusal as "outcome unknown", so a client might pay again.
11. **The list of running requests holds each session's token.** An id can't be put in a string, but `json.encode(request.id)` writes it whole, as a log or a status page might. With that JSON and a guess at the contents, I replayed another of the session's results. With the JSON alone, I acknowledged up to the largest Int, which discarded that result and got the client's new requests refused. README.md suggests the list for seeing a stuck attempt, and never says to keep ids secret.
12. **A save that lands after its attempt was given up runs the request twice, unnoticed.** Abandon an attempt whose save worked, or replace its Server, and then run the retry. `apply` takes both results without a word. One server replayed "receipt 2", and after a restart "receipt 1". "Your part" forbids this. Should `apply` report a second, different result?
13. **A replaced saving client's late save loses a request, unnoticed.** The old client starts "pay 5", and the new one starts "pay 70" under the same number. With both records applied in that order, only "pay 5" is pending, and "pay 70" is never sent. "Your part" forbids this too.
