# runonce
A client that hears no answer will ask again, even when the first attempt worked. This Stet package is the bookkeeping that makes that safe. A `Client` stamps each request with its session, a sequence number and the lowest number that it still awaits. A `Server` reads the stamp, and decides whether to execute, wait, replay or refuse. A `SavingClient` is a client that survives its own restart.

It does no input or output. You send the messages, save its records alongside your own changes, and pass in the time. `Stamp`, `Record` and the other types that you send or save can be written as bytes or JSON.

## Getting started
Add this folder to your program with `stet add DIR local/runonce`.

```stet
import bytes
import local/runonce { Client, Record, Server }

fn main() {
  var disk = List<List<u8>>()  // This stands for your database or log.

  // Replies are Texts, and connections are Ints.
  var server = Server<Text, Int>.new(lease: 10m, random: Random.bytes(16))
  connection = 1

  (session, opened) = server.open_session(Random.bytes(16))
  disk.push(bytes.encode(opened))
  _ = server.apply(opened, Clock.monotonic())

  var client = Client<Text>.new(session)
  stamp = client.start("pay 5")

  for _ in 0..2 {
    match server.begin(stamp, "pay 5", connection, Clock.monotonic()) {
      :execute(attempt) => {
        record = attempt.record<Text>("paid")
        disk.push(bytes.encode(record))  // Save this in the same transaction as the payment.
        parked = server.apply(record, Clock.monotonic())
        for each in parked + [connection] { Console.print("to {each}: paid") }
      }
      :wait => {}  // `apply` or `abandon` will hand this connection back.
      :replay(reply) => Console.print("to {connection}, replayed: {reply}")
      :refuse(why) => Console.print("to {connection}, refused: {why}")
    }

    // The server crashes, and rebuilds itself.
    server = Server.new(lease: 10m, random: Random.bytes(16))
    for saved in disk {
      record = bytes.try_decode<Record<Text>>(saved) else panic("a record is damaged")
      _ = server.apply(record, Clock.monotonic())
    }
  }

  _ = client.finish(stamp.id)  // The client's next stamp lets the server discard the result.
}
```
It prints `to 1: paid`, and then `to 1, replayed: paid`.

[demo/bank.stet](demo/bank.stet) is a fuller start, with a real log on disk, failed saves, expiry and snapshots. While it doesn't know what its disk holds, it fails each request, and it carries on once the disk works again. Each run adds 100 to its balance:

    stet build demo/main.stet -o tmp/demo && tmp/demo tmp/bank

## A client that survives a restart
A `Client` forgets its requests when it crashes. A `SavingClient` gives you a record for each start and each finish, which you save and then apply, as you do the server's.

```stet
import bytes
import local/runonce { ClientRecord, SavingClient, Server }

fn main() {
  var server = Server<Text, Int>.new(lease: 10m, random: Random.bytes(16))
  (session, opened) = server.open_session(Random.bytes(16))
  _ = server.apply(opened, Clock.monotonic())  // The server saves its records as above.

  var disk = List<List<u8>>()  // This stands for the client's own database or log.
  var client = SavingClient<Text>.new(session, random: Random.bytes(16))

  (_, start) = client.start("pay 5")
  disk.push(bytes.encode(start))  // Save this in the same transaction as your order.
  client.apply(start)  // If it certainly wasn't saved, call `client.withdraw(start)` instead.

  for is_answer_lost in [true, false, false] {
    Console.print("{client.pending().size} pending")
    for id in client.pending() {
      (stamp, request) = client.retry(id) else continue
      reply = match server.begin(stamp, request, 1, Clock.monotonic()) {
        :execute(attempt) => {
          Console.print("the server runs {request}")
          _ = server.apply(attempt.record<Text>("paid"), Clock.monotonic())
          "paid"
        }
        :replay(saved) => saved
        :wait => continue
        :refuse(why) => fail why  // It may have run, so find out before you finish it.
      }

      if is_answer_lost { continue }
      (_, finish) = client.finish(id) else continue  // A second answer gets none.
      disk.push(bytes.encode(finish))  // Save this in the same transaction as your receipt.
      client.apply(finish)  // Or withdraw it, and then a later answer can finish it.
      Console.print("{request}: {reply}")
    }

    // The client crashes, and rebuilds itself.
    client = SavingClient.new(session, random: Random.bytes(16))
    for saved in disk {
      client.apply(bytes.try_decode<ClientRecord<Text>>(saved) else panic("a record is damaged"))
    }

    client.end_rebuild()
  }
}
```
It prints `1 pending`, `the server runs pay 5`, `1 pending`, `pay 5: paid` and `0 pending`.

[demo/payer.stet](demo/payer.stet) makes a fixed list of deposits at the bank, with a real log and snapshots. Kill it at any moment and run it again, and it ends with 100 paid:

    stet build demo/payer.stet -o tmp/payer && tmp/payer tmp/payments

Its bank is its own, so the balance has to be what the payer has saved as paid, or that plus its pending deposit. If it isn't, as after a log was cut short or removed, the payer sends no deposit, says `the logs disagree` with both amounts, and exits with 1. **Other losses of saved records can go unnoticed,** such as both logs losing the same deposits. The package itself notices none: a client or a server that has lost records can run a request again.

## Stopping a client from running too far ahead
One stuck request holds back its client's acknowledgment, so the server keeps every later result. To cap that, give `Server.new` a `window` of 1 or more, which applies to each session. It isn't saved, so give it each time that you make a server.

A request is too far ahead when its number, less the lowest awaited number in its stamp, is the window or more. It's refused with `:too_far_ahead`, unless another reason applies. But a copy of a request that's already running or saved still waits or replays.

**On this refusal, a client keeps the request, and doesn't finish it.** Once earlier ones have finished, it calls `retry(id)`, which gives the same number with a new stamp. The old stamp would still be too far ahead. A client that was built before this reason existed can't read it, so upgrade your clients first.

```stet
import local/runonce { Client, Server }

fn main() {
  var server = Server<Text, Int>.new(lease: 10m, random: Random.bytes(16), window: 2)
  (session, opened) = server.open_session(Random.bytes(16))
  _ = server.apply(opened, Clock.monotonic())  // The server saves its records as above.

  var client = Client<Text>.new(session)
  for request in ["pay 1", "pay 2", "pay 3"] { _ = client.start(request) }

  for is_first_lost in [true, false] {
    for id in client.pending() {
      (stamp, request) = client.retry(id) else continue
      if is_first_lost and id.sequence == 1 { continue }
      match server.begin(stamp, request, 1, Clock.monotonic()) {
        :execute(attempt) => _ = server.apply(attempt.record<Text>("paid"), Clock.monotonic())
        :replay(_) => {}
        :wait => continue
        :refuse(:too_far_ahead) => {
          Console.print("{request}: later")
          continue  // It stays pending.
        }
        :refuse(why) => fail why
      }

      _ = client.finish(id)
      Console.print("{request}: done")
    }
  }
}
```
It prints `pay 2: done`, `pay 3: later`, `pay 1: done` and `pay 3: done`.

**The window doesn't limit sessions, running attempts or waiters,** nor the abandoned attempts that are remembered.

## Upgrading your program
### Replies and requests with versions
To change the unit or the meaning of a saved reply or request, give its type a new version and an `upgrade`, as `stet doc HOW.migrate` says. A `Record` or a `ClientRecord` then converts it as it's read, from bytes or JSON, just as your own saved data is converted. An older release can't read a record that holds a newer version. Your types need two things:
- **Say `is_saved = true` for your reply and request types,** as in `Money is Bytes, Json { is_saved = true }`, and run `stet accept` for each release. With bytes, a second version doesn't build without it.
- **Say it too for any type of your own that you save a record inside,** as the demos' entries do. Only the outermost type counts, so inside an unmarked one, an old reply or request is taken for the current version.

**Careful, if you've already saved a second or later version** with an earlier release of this package, whose records didn't say `is_saved`. If they were written by themselves or in a plain list, they don't say which version they hold, so they're now read as the first, and upgraded again: 700 cents become 70,000. The same goes for those inside an unmarked type of your own, once you mark it. Carry them over before you apply any:
1. Declare a copy of that version's type, with the same fields but no `version` or `upgrade`, such as `UnmarkedCents`. Do the same for any versioned type inside it.
2. Read each record that was written with that version as a `Record<UnmarkedCents>` or a `ClientRecord<UnmarkedCents>`. That includes snapshots and backups. Nothing in a record tells you which those are, so go by the release that wrote it.
3. If it's `:completed` or `:started`, build the same record with the value in your real type, and save that in its place. tests/upgrade.tests does this.

Records that hold only first versions need nothing, and nor do those that were saved inside a type that already said `is_saved = true`.

### Keeping a request's bytes the same
A retry can cross an upgrade, and to the server, other bytes are other contents. So a request has to give `begin` the same bytes in every release. `bytes.encode(request)` and `json.encode(request)` don't promise that: a new field or version can change them, and in bytes even a field that's none does. Do one of these:
- **Keep the bytes.** Encode a request once, start it in a `SavingClient<List<u8>>`, send those bytes each time, and give `begin` just what arrived. The package then converts nothing, so the server has to read each older form.
- **Keep the encoding,** as `Deposit.contents` does in [demo/bank.stet](demo/bank.stet). Write the first release's fields through a type that never changes. For a later field, add nothing while it has its default, and otherwise add its name and its value. Never leave a field out, or two different requests are taken for one. After a change of unit, write 500 cents just as $5 was written, and give a new form only to amounts that the old release couldn't hold.

## The calls
| `Client<Request>` | What it does |
|-|-|
| `start(request)` | Numbers a request, keeps it, and returns its stamp. |
| `retry(id)` | Returns the stamp and the request to send again. |
| `finish(id)` | Stops awaiting a request, and returns it. A second answer gets none. |
| `acknowledgment()` | Returns what to send to `keep_alive` while there are no requests. |
| `awaits(id)`, `pending()` | Say which requests are still awaited. |

| `SavingClient<Request>` | What it does |
|-|-|
| `SavingClient.new(session, random)` | Makes an empty client, which knows its own records by those 16 random bytes. |
| `start(request)` | Numbers a request, and returns its id and a record. It's awaited once that's applied. |
| `retry(id)` | Returns the stamp and the request to send, the first time too. |
| `finish(id)` | Returns an awaited request and a record. It's awaited until that's applied, but a second answer gets none. |
| `apply(record)` | Takes in a saved record. It fails with `OtherSession`, and changes nothing, unless `record.session` is its own. |
| `withdraw(record)` | Takes back a start or a finish that wasn't saved. It changes nothing if the record has been applied or withdrawn, or another client made it. |
| `snapshot()` | Returns records that can replace all those applied so far. |
| `end_rebuild()` | Says that every saved record has been applied, so that snapshots can forget the starts that were never saved. The first `start` does this too. |
| `acknowledgment()`, `awaits(id)`, `pending()` | Work as a `Client`'s do. |

| `Server<Reply, Waiter>` | What it does |
|-|-|
| `Server.new(lease, random, window)` | Makes an empty server, which knows its own attempts by those 16 random bytes. The window is optional. |
| `open_session(random)` | Returns a new session's id, and its record. |
| `begin(stamp, contents, waiter, now)` | Returns `:execute(attempt)`, `:wait`, `:replay(reply)` or `:refuse(why)`. |
| `attempt.record(reply)` | Returns the record to save with the request's changes. |
| `apply(record, now)` | Takes in a saved record, and returns any waiters to answer. |
| `abandon(attempt, now)` | Ends an attempt that saved nothing, and returns its waiters, who should retry. It changes nothing if the attempt has ended, or another Server cleared it. |
| `keep_alive(acknowledgment, now)` | Renews a session, and may return a record. |
| `expiry_records(now)` | Returns records that expire the sessions that have been idle for a lease, and have no request running. Call it from a timer. |
| `snapshot()` | Returns records that can replace all those applied so far. |
| `running_requests()` | Lists the running requests in the order that they were cleared, each with its session's `serial`, its `sequence`, `cleared_at` and `waiter_count`. Use it to see a stuck attempt. It holds no token, so it's safe to log. Entries can look alike, since two sessions may share a serial. |
| `session_count()`, `result_count(session)` | Count open sessions and kept results. Nothing counts abandoned attempts. The package sets no limits but your window, so set your own if you don't trust your clients. |

## Your part
- **Save a request's record and its changes in one transaction.** An effect outside it, such as an email, can happen again after a crash.
- **Save, then apply, then answer.** That goes for every record. After a crash, one that you can read back may still not be on disk, so make sure that it is before you answer from it.
- **End every attempt,** by applying its record or by `abandon`, even if your handler fails or panics. Otherwise its duplicates are parked, and its session is kept, until a restart. `running_requests` shows such an attempt.
- **End every start and finish of a `SavingClient`,** by applying its record or by `withdraw`. Until then it holds back the acknowledgment, so the server keeps every later result, and any window fills up.
- **Abandon or withdraw only if nothing was saved.** If a save timed out, find out how it ended, or restart once it can no longer land.
- **After a restart, apply every saved record before you serve, start or send.** Their order doesn't matter, and nor do repeats.
- **Run one Server for each set of records, and one client for each session.** Tasks can share either through a `shared port`. A `Client` that restarts opens a new session. A `SavingClient` keeps its own, so save its id, and see that a replaced client's saves can't land later.
- **Keep any record that's saved but not yet applied** when you replace the others with a snapshot.
- **Keep session ids secret, and whatever holds them:** request ids, stamps, acknowledgments, attempts, records, snapshots and `OtherSession`. Anyone who sees one can use that session, discard its results and get its requests refused. To log a request, write just `id.session.serial` and `id.sequence`.
- **Give each Server and SavingClient fresh random bytes.** Two that share them can take each other's attempts or records for their own.
- **If you replace a Server while your program runs, first make sure that none of its attempts can still save.** A saved result counts wherever it's applied, whichever Server cleared it.
- **Use an id as the waiter, and not the connection itself.** `begin` drops the waiter unless it returns `:wait`.
- **Treat `:expired` and `:unknown_session` as "outcome unknown".** The request may have run, so check before you send it again in a new session. A session can expire while its client is down.
- **Treat `:different_contents` on a retry as "outcome unknown" too.** An upgrade may have changed the request's bytes after its first attempt ran, so check before you send it again under a new number.

## What's proved
A request is *cleared* when `begin` returns `:execute`. A session's id has a *serial*, which counts the server's sessions, and a random *token*.

- **Once only.** A request whose result has been saved and applied is never cleared again, whatever calls follow. That also holds after a restart from any list of records that includes its own. A running request isn't cleared again unless its own attempt is abandoned, or the server restarts before its result is saved.
- **New work runs.** A request is cleared exactly when its session is open, and it isn't too far ahead, running, saved, acknowledged or known to have been abandoned with other contents. After a restart, it's cleared exactly when it isn't too far ahead, and the records leave its session open, and neither hold its result nor acknowledge it.
- **Retries.** While a result is kept, a retry gets that result, and other contents are refused. That holds after a restart from records in any order, and any calls after it, until a record acknowledges the request or expires its session. From then on, its retries are refused.
- **Duplicates.** While a request runs, a duplicate is parked, and other contents are refused. Each waiter is handed back exactly once, in order, when the attempt ends.
- **Abandoned attempts.** `abandon` ends only the attempt that it's given. If that has already ended, or another Server cleared it, it changes nothing and returns no waiters. An abandoned request's contents are remembered until it's acknowledged, its session expires or the server restarts, and no longer.
- **Discarding.** A result is discarded only by a record that acknowledges it or expires its session. The server makes such records only from what a client acknowledged, for sessions whose leases have run out, or to repeat them in a snapshot. `keep_alive` returns a record whenever something new is acknowledged.
- **Leases.** `begin`, `keep_alive`, `apply` and abandoning a running attempt renew their own session's lease and no other, and nothing shortens one. A restart gives each session a whole lease. `expiry_records` names every session whose lease has run out and that has no request running, unless it shares its serial with one that has to be kept (NOTES.md says when). That `open_session` renews no other session's lease is only tested.
- **Slow requests.** A session isn't named for expiry while one of its requests is running, even an acknowledged one, nor for a whole lease after that attempt ends. But an expiry record that was made before the request began still expires the session when you apply it, and the request's result isn't kept.
- **Running requests.** The list has each running request once, and no other, in the order that they were cleared. Each entry has its session's serial, its number, the time that was given to the `begin` that cleared it and the number of waiters now parked, and nothing else, so no token.
- **Sessions.** A new session's token is the 16 bytes that you gave. Its serial hasn't been handed out since the restart, and belongs to no open or expired session.
- **Refusals.** The reason that a refusal gives is true. `:expired` goes by the session's serial alone, since an expired session's token is forgotten.
- **The window.** A request that's too far ahead is never cleared. It's refused for that reason exactly when it would otherwise have been cleared, and that changes nothing but its session's lease. The laws about restarts and snapshots hold whatever window the new server has.
- **Results behind a stuck request.** With a window of 3, a session's kept results lie within 3 consecutive numbers, so there are at most 3, and likewise for any window. There may be more if some were cleared under a larger window, or none.
- **Snapshots.** A snapshot rebuilds a server with the same results, the same acknowledged requests, and the same open and expired sessions.
- **Clients.** A `Client` never uses a number twice, retries just the request that it started, and never acknowledges one that it still awaits.
- **Saving clients, through crashes.** Whatever is started, finished, saved, applied or withdrawn, and wherever it crashes, a `SavingClient` never stamps two requests with one number, nor one that it has acknowledged. A saved start is unacknowledged until its finish is saved, and once it's applied it's awaited with the same contents. Once its finish is saved, and then applied or followed by a restart, it's never awaited again.
- **A saving client's calls.** Only `apply` changes what's awaited. The lowest awaited number is the least of the awaited requests, the starts that are neither applied nor withdrawn, and one more than the highest number applied. `finish` returns a request exactly when it's awaited and has no finish under way. `withdraw` takes back just the client's own record that's neither applied nor withdrawn, and otherwise changes nothing. Another session's record is refused, and changes nothing.
- **Rebuilding a saving client.** From records in any order and with repeats, a client awaits just the requests with a start and no finish, with their contents, and goes on from the highest number. Its snapshot rebuilds the same requests, and goes on from the highest number applied. Finished requests stay finished, and a start that was saved but not yet applied still counts if you keep its record beside the snapshot.
- **The payer demo.** Its round of deposits only succeeds if the bank's balance is then what it has paid. That rule is checked on every call. What it prints, and that it sends nothing once the logs disagree, are only tested.

The laws about several calls are in laws/.

### Where the proofs stop
- They cover calls that return, and are checked for the types used here, such as `Server<Text, Int>`.
- They take "Your part" for granted, and neither the compiler nor the package checks it. A restart is proved for the records that it's given, and not that your storage gives them all back. If you save two results for one request, by abandoning an attempt that was saved, a retry may get either.
- "Other contents" means contents with a different SHA-256, and a token is only as hard to guess as your random bytes. Two Servers, or two saving clients, are only told apart by theirs.
- A saving client's crashes are proved for a log that keeps every record, and a snapshot is proved by itself. Runs that mix the two are only tested.
- A crash forgets running and abandoned attempts, and their waiters. NOTES.md says what follows from that.

## What's only tested
- The byte and JSON formats: that values read back, and that each form's first samples are still read and written the same way. `stet check` also compares the byte formats with saved/, which covers `Record` and `ClientRecord` through the demos' entries.
- That saved replies and requests are upgraded as your own data is. test/upgrade.sh also builds two releases of a program that uses the package.
- That old records left beside a snapshot change nothing, and that a run of expired sessions takes one record.
- That a saving client's snapshot has at most two records for each awaited request, one for each start under way, and one more, once its rebuild has ended. Its memory holds the same runs of numbers. Before that, each gap left by a start that was never saved costs one more.
- `session_count`, `result_count`, the order of `pending`, the words of a refusal, and that `keep_alive` returns no record when nothing is new.
- That a `Client`, a `SavingClient`, a `Server` or an `Attempt` can't be copied, nor an `Attempt` forged, nor a session's id taken from the list of running requests. test/misuse.sh checks that the compiler refuses those.
- The bank demo, through failed writes, a full disk, crashes and power cuts: that a deposit counts once, stays once it's confirmed, and is answered when the disk works again, and that no attempt is then left running.
- The payer demo, through kills, power cuts and failed writes: that each deposit is made once. If its session has expired, it stops and names the deposit to check. Wherever either log is cut between entries, it ends with 100 paid or makes no deposit.
- That both demos go on from their first release's logs. test/memo.sh also gives deposits a new field, and checks that retries are still replayed, and other deposits refused.
- That the three examples above print what they say. test/readme.sh runs them.

The tests also compare the server and both clients with plain models, and simulate racing clients, clients that outrun a window, tasks that share a saving client, lost messages, failed saves, crashes and handlers that outlive their Server.

It's checked at run time that a lease is positive, that a window is 1 or more, that a Server, a saving client and a session each get 16 random bytes, that a stamp doesn't acknowledge its own request, and that counters don't overflow.

test/scale.stet runs a million requests and a million sessions, a million requests that all run at once, and a million behind a stuck one with a window. When it was measured, a 100-byte request took about 0.2 µs for both sides together, and about 1 µs with a million results awaited. Listing a million running requests took about 0.1 s, and they add nothing to a search for lapsed sessions. Rebuilding a saving client from a million shuffled records took about 0.5 s.
