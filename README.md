# runonce
A client that hears no answer will ask again, even when the first attempt worked. This Stet package is the bookkeeping that makes that safe. A `Client` stamps each request with its session, a sequence number and the lowest number that it still awaits. A `Server` reads the stamp, and decides whether to execute, wait, replay or refuse. A `SavingClient` is a client that survives its own restart.

It does no input or output. You send the messages, save its records alongside your own changes, and pass in the time. `Stamp`, `Record` and the other types that you send or save can be written as bytes or JSON.

## Getting started
Add this folder to your program with `stet add DIR local/runonce`.

```stet
import bytes
import local/runonce { Client, Record, Server }

fn main() {
  var disk = List<List<u8>>()  // This stands for your database or log.

  // Replies are Texts, and connections are Ints.
  var server = Server<Text, Int>.new(lease: 10m, random: Random.bytes(16))
  connection = 1

  (session, opened) = server.open_session(Random.bytes(16))
  disk.push(bytes.encode(opened))
  _ = server.apply(opened, Clock.monotonic())

  var client = Client<Text>.new(session)
  stamp = client.start("pay 5")

  for _ in 0..2 {
    match server.begin(stamp, "pay 5", connection, Clock.monotonic()) {
      :execute(attempt) => {
        record = attempt.record<Text>("paid")
        disk.push(bytes.encode(record))  // Save this in the same transaction as the payment.
        parked = server.apply(record, Clock.monotonic())
        for each in parked + [connection] { Console.print("to {each}: paid") }
      }
      :wait => {}  // `apply` or `abandon` will hand this connection back.
      :replay(reply) => Console.print("to {connection}, replayed: {reply}")
      :refuse(why) => Console.print("to {connection}, refused: {why}")
    }

    // The server crashes, and rebuilds itself.
    server = Server.new(lease: 10m, random: Random.bytes(16))
    for saved in disk {
      record = bytes.try_decode<Record<Text>>(saved) else panic("a record is damaged")
      _ = server.apply(record, Clock.monotonic())
    }
  }

  _ = client.finish(stamp.id)  // The client's next stamp lets the server discard the result.
}
```
It prints `to 1: paid`, and then `to 1, replayed: paid`.

[demo/bank.stet](demo/bank.stet) is a fuller start, with a real log on disk, failed saves, expiry and snapshots. While it doesn't know what its disk holds, it fails each request, and it carries on once the disk works again. Each run adds 100 to its balance:

    stet build demo/main.stet -o tmp/demo && tmp/demo tmp/bank

## Going further
[GUIDE.md](GUIDE.md) covers clients that survive a restart, windows and upgrades, and lists every call.

## Your part
- **Save a request's record and its changes in one transaction.** An effect outside it, such as an email, can happen again after a crash.
- **Save, then apply, then answer.** That goes for every record. After a crash, one that you can read back may still not be on disk, so make sure that it is before you answer from it.
- **End every attempt,** by applying its record or by `abandon`, even if your handler fails or panics. Otherwise its duplicates are parked, and its session is kept, until a restart. `running_requests` shows such an attempt.
- **End every start and finish of a `SavingClient`,** by applying its record or by `withdraw`. Until then it holds back the acknowledgment, so the server keeps every later result, and any window fills up.
- **Abandon or withdraw only if nothing was saved.** If a save timed out, find out how it ended, or restart once it can no longer land.
- **After a restart, apply every saved record before you serve, start or send.** Their order doesn't matter, and nor do repeats.
- **Run one Server for each set of records, and one client for each session.** Tasks can share either through a `shared port`. A `Client` that restarts opens a new session. A `SavingClient` keeps its own, so save its id, and see that a replaced client's saves can't land later.
- **Keep any record that's saved but not yet applied** when you replace the others with a snapshot.
- **Keep session ids secret, and whatever holds them:** request ids, stamps, acknowledgments, attempts, records, snapshots and `OtherSession`. Anyone who sees one can use that session, discard its results and get its requests refused. To log a request, write just `id.session.serial` and `id.sequence`.
- **Give each Server and SavingClient fresh random bytes.** Two that share them can take each other's attempts or records for their own.
- **If you replace a Server while your program runs, first make sure that none of its attempts can still save.** A saved result counts wherever it's applied, whichever Server cleared it.
- **Use an id as the waiter, and not the connection itself.** `begin` drops the waiter unless it returns `:wait`.
- **Treat `:expired` and `:unknown_session` as "outcome unknown".** The request may have run, so check before you send it again in a new session. A session can expire while its client is down.
- **Treat `:different_contents` on a retry as "outcome unknown" too.** An upgrade may have changed the request's bytes after its first attempt ran, so check before you send it again under a new number.

## What's proved
A request is *cleared* when `begin` returns `:execute`. A session's id has a *serial*, which counts the server's sessions, and a random *token*.

- **Once only.** A request whose result has been saved and applied is never cleared again, whatever calls follow. That also holds after a restart from any list of records that includes its own. A running request isn't cleared again unless its own attempt is abandoned, or the server restarts before its result is saved.
- **New work runs.** A request is cleared exactly when its session is open, and it isn't too far ahead, running, saved, acknowledged or known to have been abandoned with other contents. After a restart, it's cleared exactly when it isn't too far ahead, and the records leave its session open, and neither hold its result nor acknowledge it.
- **Retries.** While a result is kept, a retry gets that result, and other contents are refused. That holds after a restart from records in any order, and any calls after it, until a record acknowledges the request or expires its session. From then on, its retries are refused.
- **Duplicates.** While a request runs, a duplicate is parked, and other contents are refused. Each waiter is handed back exactly once, in order, when the attempt ends.
- **Abandoned attempts.** `abandon` ends only the attempt that it's given. If that has already ended, or another Server cleared it, it changes nothing and returns no waiters. An abandoned request's contents are remembered until it's acknowledged, its session expires or the server restarts, and no longer.
- **Discarding.** A result is discarded only by a record that acknowledges it or expires its session. The server makes such records only from what a client acknowledged, for sessions whose leases have run out, or to repeat them in a snapshot. `keep_alive` returns a record whenever something new is acknowledged.
- **Leases.** `begin`, `keep_alive`, `apply` and abandoning a running attempt renew their own session's lease and no other, and nothing shortens one. A restart gives each session a whole lease. `expiry_records` names every session whose lease has run out and that has no request running, unless it shares its serial with one that has to be kept (NOTES.md says when). That `open_session` renews no other session's lease is only tested.
- **Slow requests.** A session isn't named for expiry while one of its requests is running, even an acknowledged one, nor for a whole lease after that attempt ends. But an expiry record that was made before the request began still expires the session when you apply it, and the request's result isn't kept.
- **Running requests.** The list has each running request once, and no other, in the order that they were cleared. Each entry has its session's serial, its number, the time that was given to the `begin` that cleared it and the number of waiters now parked, and nothing else, so no token.
- **Sessions.** A new session's token is the 16 bytes that you gave. Its serial hasn't been handed out since the restart, and belongs to no open or expired session.
- **Refusals.** The reason that a refusal gives is true. `:expired` goes by the session's serial alone, since an expired session's token is forgotten.
- **The window.** A request that's too far ahead is never cleared. It's refused for that reason exactly when it would otherwise have been cleared, and that changes nothing but its session's lease. The laws about restarts and snapshots hold whatever window the new server has.
- **Results behind a stuck request.** With a window of 3, a session's kept results lie within 3 consecutive numbers, so there are at most 3, and likewise for any window. There may be more if some were cleared under a larger window, or none.
- **Snapshots.** A snapshot rebuilds a server with the same results, the same acknowledged requests, and the same open and expired sessions.
- **Clients.** A `Client` never uses a number twice, retries just the request that it started, and never acknowledges one that it still awaits.
- **Saving clients, through crashes.** Whatever is started, finished, saved, applied or withdrawn, and wherever it crashes, a `SavingClient` never stamps two requests with one number, nor one that it has acknowledged. A saved start is unacknowledged until its finish is saved, and once it's applied it's awaited with the same contents. Once its finish is saved, and then applied or followed by a restart, it's never awaited again.
- **A saving client's calls.** Only `apply` changes what's awaited. The lowest awaited number is the least of the awaited requests, the starts that are neither applied nor withdrawn, and one more than the highest number applied. `finish` returns a request exactly when it's awaited and has no finish under way. `withdraw` takes back just the client's own record that's neither applied nor withdrawn, and otherwise changes nothing. Another session's record is refused, and changes nothing.
- **Rebuilding a saving client.** From records in any order and with repeats, a client awaits just the requests with a start and no finish, with their contents, and goes on from the highest number. Its snapshot rebuilds the same requests, and goes on from the highest number applied. Finished requests stay finished, and a start that was saved but not yet applied still counts if you keep its record beside the snapshot.
- **The payer demo.** Its round of deposits only succeeds if the bank's balance is then what it has paid. That rule is checked on every call. What it prints, and that it sends nothing once the logs disagree, are only tested.

The laws about several calls are in laws/.

### Where the proofs stop
- They cover calls that return, and are checked for the types used here, such as `Server<Text, Int>`.
- They take "Your part" for granted, and neither the compiler nor the package checks it. A restart is proved for the records that it's given, and not that your storage gives them all back. If you save two results for one request, by abandoning an attempt that was saved, a retry may get either.
- "Other contents" means contents with a different SHA-256, and a token is only as hard to guess as your random bytes. Two Servers, or two saving clients, are only told apart by theirs.
- A saving client's crashes are proved for a log that keeps every record, and a snapshot is proved by itself. Runs that mix the two are only tested.
- A crash forgets running and abandoned attempts, and their waiters. NOTES.md says what follows from that.

## What's only tested
- The byte and JSON formats: that values read back, and that each form's first samples are still read and written the same way. `stet check` also compares the byte formats with saved/, which covers `Record` and `ClientRecord` through the demos' entries.
- That saved replies and requests are upgraded as your own data is. test/upgrade.sh also builds two releases of a program that uses the package.
- That old records left beside a snapshot change nothing, and that a run of expired sessions takes one record.
- That a saving client's snapshot has at most two records for each awaited request, one for each start under way, and one more, once its rebuild has ended. Its memory holds the same runs of numbers. Before that, each gap left by a start that was never saved costs one more.
- `session_count`, `result_count`, the order of `pending`, the words of a refusal, and that `keep_alive` returns no record when nothing is new.
- That a `Client`, a `SavingClient`, a `Server` or an `Attempt` can't be copied, nor an `Attempt` forged, nor a session's id taken from the list of running requests. test/misuse.sh checks that the compiler refuses those.
- The bank demo, through failed writes, a full disk, crashes and power cuts: that a deposit counts once, stays once it's confirmed, and is answered when the disk works again, and that no attempt is then left running.
- The payer demo, through kills, power cuts and failed writes: that each deposit is made once. If its session has expired, it stops and names the deposit to check. Wherever either log is cut between entries, it ends with 100 paid or makes no deposit.
- That both demos go on from their first release's logs. test/memo.sh also gives deposits a new field, and checks that retries are still replayed, and other deposits refused.
- That the examples here and in GUIDE.md print what they say. test/readme.sh runs them.

The tests also compare the server and both clients with plain models, and simulate racing clients, clients that outrun a window, tasks that share a saving client, lost messages, failed saves, crashes and handlers that outlive their Server.

It's checked at run time that a lease is positive, that a window is 1 or more, that a Server, a saving client and a session each get 16 random bytes, that a stamp doesn't acknowledge its own request, and that counters don't overflow.

test/scale.stet runs a million requests and a million sessions, a million requests that all run at once, and a million behind a stuck one with a window. When it was measured, a 100-byte request took about 0.2 µs for both sides together, and about 1 µs with a million results awaited. Listing a million running requests took about 0.1 s, and they add nothing to a search for lapsed sessions. Rebuilding a saving client from a million shuffled records took about 0.5 s.
