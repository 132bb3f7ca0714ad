# runonce
A client that hears no answer will ask again, even when its first try worked. This Stet package does the bookkeeping that makes that safe, so that a payment that's sent twice is only made once. It does no input or output. You send the messages, save its records alongside your own changes, and pass in the time.

## Running a request once
Each client has a *session*, which the server opens for it. A `Client` numbers its requests, and gives each a *stamp* with the session, the number and the lowest number that still awaits an answer. That *acknowledges* all the requests below it, so the server can discard their results.

A `Server` reads the stamp and the request's *contents*, which are the bytes that say all that it means. It decides whether to run the request, wait for a copy that's already running, replay a saved result or refuse. A request that it tells you to run is *cleared*, and that run is an *attempt*. The caller of a copy that has to wait is a *waiter*, whom you answer when the attempt ends.

The server gives you a *record* of whatever it has to remember. You save it, as bytes or JSON, and then *apply* it. After a crash, you apply them all again. A *snapshot* is a shorter list of records that can replace the old ones. A session can *expire*, and lose its results, once it has been idle for a time that you choose, which is its *lease*.

Add this folder to your program with `stet add DIR local/runonce`. This example sends one payment twice, with a crash in between.

```stet
import bytes
import local/runonce { Client, Record, Server }

fn main() {
  var disk = List<List<u8>>()  // This stands for your database or log.

  // Replies are Texts, and connections are Ints.
  var server = Server<Text, Int>.new(lease: 10m, random: Random.bytes(16))
  connection = 1

  (session, opened) = server.open_session(Random.bytes(16))
  disk.push(bytes.encode(opened))
  _ = server.apply(opened, Clock.monotonic())

  var client = Client<Text>.new(session)
  stamp = client.start("pay 5")

  for _ in 0..2 {
    match server.begin(stamp, "pay 5", connection, Clock.monotonic()) {
      :execute(attempt) => {
        record = attempt.record<Text>("paid")
        disk.push(bytes.encode(record))  // Save this in the same transaction as the payment.
        parked = server.apply(record, Clock.monotonic())
        for each in parked + [connection] { Console.print("to {each}: paid") }
      }
      :wait => {}  // `apply` or `abandon` will hand this connection back.
      :replay(reply) => Console.print("to {connection}, replayed: {reply}")
      :refuse(why) => Console.print("to {connection}, refused: {why}")
    }

    // The server crashes, and rebuilds itself.
    server = Server.new(lease: 10m, random: Random.bytes(16))
    for saved in disk {
      record = bytes.try_decode<Record<Text>>(saved) else panic("a record is damaged")
      _ = server.apply(record, Clock.monotonic())
    }
  }

  _ = client.finish(stamp.id)  // The client's next stamp lets the server discard the result.
}
```
It prints `to 1: paid`, and then `to 1, replayed: paid`.

[demo/bank.stet](demo/bank.stet) is a fuller start, with a real log on disk, failed saves, expiry and snapshots. While it doesn't know what its disk holds, it fails each request, and it carries on once the disk works again. Each run adds 100 to its balance:

    stet build demo/main.stet -o tmp/demo && tmp/demo tmp/bank

## Your part
A request only runs once if you keep to these rules, and neither the compiler nor the package checks them.

### Saving
- **Save a request's record and its changes in one transaction.** An effect outside it, such as an email, can happen again after a crash.
- **Save, then apply, then answer.** That goes for every record. After a crash, one that you can read back may still not be on disk, so make sure that it is before you answer from it.
- **After a restart, apply every saved record before anything else.** Their order doesn't matter, and nor do repeats. The package can't notice that records were lost, and may then run a request again.
- **Keep any record that's saved but not yet applied** when you replace the others with a snapshot.

### On the server
- **End every attempt,** by applying its record or by calling `abandon`, even if your handler fails or panics. An attempt has no time limit, so otherwise its copies wait, and its session is kept, until a restart. `running_requests` shows such an attempt.
- **Abandon an attempt only if nothing was saved.** If a save timed out, find out how it ended, or restart once it can no longer land.
- **Run one Server for each set of records.** Tasks can share it through a `shared port`. Before you replace it, make sure that none of its attempts can still save, since a saved result counts whichever Server cleared it.
- **Give each Server fresh random bytes.** Two that share them can take each other's attempts for their own.
- **Use an id as the waiter, and not the connection itself.** `begin` drops the waiter unless it returns `:wait`.
- **Set your own limits if you don't trust your clients.** Nothing limits the number of sessions, running attempts, waiters or remembered abandoned attempts.

### On the client
- **Run one client for each session.** Tasks can share it in the same way. A `Client` that restarts has to open a new session, or its new requests may get its old answers.
- **A request that you give up on may still run.** `finish` acknowledges it, but doesn't cancel it. A copy that's on its way can run, once, until the server has applied that acknowledgment.
- **Treat `:expired` and `:unknown_session` as "outcome unknown".** The request may have run, so check before you send it again in a new session. A session can expire while its client is down.
- **Treat `:different_contents` on a retry as "outcome unknown" too.** An upgrade may have changed the request's bytes after its first attempt ran, so check before you send it again under a new number.

### Secrets
**Keep session ids secret, and whatever holds them.** That means request ids, stamps, acknowledgments, attempts, records, snapshots and `OtherSession` failures. A session's id has a *serial*, which counts the server's sessions, and a random *token*. Anyone who sees the token can use that session, discard its results and get its requests refused. To log a request, write just `id.session.serial` and `id.sequence`.

## Going further
[GUIDE.md](GUIDE.md) lists every call, and has a section on each of these. Each adds to your part, so read it first.
- **A `SavingClient` survives its own restart,** by giving you a record when a request starts and when it finishes. You have to save and apply each one, or withdraw it if it certainly wasn't saved, and a replaced client's saves mustn't land later. The payer demo shows one at work.
- **A *window* limits how far a client can run ahead** of the oldest request that it awaits, so that one stuck request can't make the server keep every later result. A client has to keep a request that's refused as `:too_far_ahead`, and retry it later.
- **An upgrade of your program needs care.** A request has to keep the same bytes in every release, and your saved types have to be marked. If you saved a second version of a reply or request with an early release of this package, carry those records over, or they'll be misread.

## What's proved
These hold for any calls, in any order. The exact claims are beside the code, and those about several calls are in laws/.

- **A request runs once.** Once its result is saved and applied, it's never cleared again, even after a restart, and a retry gets that result for as long as it's kept. While it runs, its copies wait, and each waiter is handed back once, when that very attempt ends. Other contents under its number are refused.
- **New work does run,** if its session is open and it's inside any window. The reason for every refusal is true.
- **Nothing is forgotten early.** A result is kept until it's acknowledged or its session expires, and then its retries are refused. A session is only named for expiry after a whole lease with no word from it and no request running. A snapshot rebuilds the same results and sessions.
- **A client never uses a number twice,** changes a request or acknowledges one that it still awaits. A `SavingClient` keeps to that through crashes for every request that it sends, and once a request's start is saved and applied, it's awaited until its finish is saved.
- **A window caps a session's results.** With a window of 3, at most 3 are kept, and a request that's too far ahead is never cleared.
- **The list of running requests is exact,** and holds no token.

### Where the proofs stop
- They cover calls that return, and are checked for the types used here, such as `Server<Text, Int>`.
- They take "Your part" for granted. A restart is proved for the records that it's given, and not that your storage gives them all back. If you save two results for one request, by abandoning an attempt that was saved, a retry may get either.
- A crash forgets running and abandoned attempts, and their waiters. So a request with no saved result may then run again, even with other contents.
- "Other contents" means contents with a different SHA-256, and a token is only as hard to guess as your random bytes. Two Servers, or two saving clients, are only told apart by theirs.
- An expiry record that was made before a request began still expires the session when you apply it, and that request's result isn't kept.
- The refusal `:expired` goes by the session's serial alone, since an expired session's token is forgotten. Two sessions that share a serial only expire once both are idle, and NOTES.md says when they can share one.
- A session may keep more results than its window if some were cleared under a larger window, or none.
- A saving client's crashes are proved for a log that keeps every record, and its snapshot is proved by itself. Runs that mix the two are only tested.

### What's checked as it runs
The package checks on every call that a lease is positive, that a window is 1 or more, that a Server, a saving client and a session each get 16 random bytes, that a stamp doesn't acknowledge its own request, and that counters don't overflow.

The payer demo's rule, that the bank's balance ends at what it has paid, is also checked on every call. All that's proved is that its round of deposits can't succeed if that check would fail.

## What's only tested
- Values read back from bytes and JSON, and each form's first samples are still read and written the same way. `stet check` also compares the byte formats with saved/, which covers `Record` and `ClientRecord` through the demos' entries.
- Saved replies and requests are upgraded as your own data is.
- Old records that are left beside a snapshot change nothing, and a run of expired sessions takes one record.
- A saving client's snapshot and memory stay as small as GUIDE.md says.
- `session_count`, `result_count`, the order of `pending` and the words of a refusal are right. `keep_alive` returns no record when nothing is new, and `open_session` renews no other session's lease.
- The compiler refuses to copy a client, a `Server` or an `Attempt`, to forge an `Attempt`, or to take a session's id from the list of running requests.
- Through failed writes, a full disk, crashes and power cuts, the bank demo counts a deposit once and keeps it once it's confirmed. When the disk works again, it answers, and leaves no attempt running.
- Through kills, power cuts and failed writes, the payer demo makes each deposit once. If its session has expired, it stops and names the deposit to check. Wherever either log is cut between entries, it ends with 100 paid or sends nothing.
- Both demos go on from their first release's logs, even after deposits get a new field. The demos, and the examples here and in GUIDE.md, print what they should.

The tests also compare the server and both clients with plain models, and simulate racing clients and tasks, lost messages, failed saves and crashes. test/scale.stet times a million requests or sessions in several shapes, and GUIDE.md has its figures.
