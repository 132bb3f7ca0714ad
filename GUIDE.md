# Guide
Read [README.md](README.md) first. It explains the words that are used here, and its section "Your part" applies to everything below.

## A client that survives a restart
A `Client` forgets its requests when it crashes. A `SavingClient` gives you a record for each start and each finish, which you save and then apply, as you do the server's.

```stet
import bytes
import local/runonce { ClientRecord, SavingClient, Server }

fn main() {
  var server = Server<Text, Int>.new(lease: 10m, random: Random.bytes(16))
  (session, opened) = server.open_session(Random.bytes(16))
  _ = server.apply(opened, Clock.monotonic())  // The server saves its records as above.

  var disk = List<List<u8>>()  // This stands for the client's own database or log.
  var client = SavingClient<Text>.new(session, random: Random.bytes(16))

  (_, start) = client.start("pay 5")
  disk.push(bytes.encode(start))  // Save this in the same transaction as your order.
  client.apply(start)  // If it certainly wasn't saved, call `client.withdraw(start)` instead.

  for is_answer_lost in [true, false, false] {
    Console.print("{client.pending().size} pending")
    for id in client.pending() {
      (stamp, request) = client.retry(id) else continue
      reply = match server.begin(stamp, request, 1, Clock.monotonic()) {
        :execute(attempt) => {
          Console.print("the server runs {request}")
          _ = server.apply(attempt.record<Text>("paid"), Clock.monotonic())
          "paid"
        }
        :replay(saved) => saved
        :wait => continue
        :refuse(why) => fail why  // It may have run, so find out before you finish it.
      }

      if is_answer_lost { continue }
      (_, finish) = client.finish(id) else continue  // A second answer gets none.
      disk.push(bytes.encode(finish))  // Save this in the same transaction as your receipt.
      client.apply(finish)  // Or withdraw it, and then a later answer can finish it.
      Console.print("{request}: {reply}")
    }

    // The client crashes, and rebuilds itself.
    client = SavingClient.new(session, random: Random.bytes(16))
    for saved in disk {
      client.apply(bytes.try_decode<ClientRecord<Text>>(saved) else panic("a record is damaged"))
    }

    client.end_rebuild()
  }
}
```
It prints `1 pending`, `the server runs pay 5`, `1 pending`, `pay 5: paid` and `0 pending`.

### Your part with a saving client
- **Save each record in one transaction with your own changes, and then apply it.** After a restart, apply every saved record before you start or send a request.
- **End every start and finish,** by applying its record or by calling `withdraw`. Until then it holds back the acknowledgment, so the server keeps every later result, and any window fills up.
- **Withdraw only if nothing was saved.** If a save timed out, find out how it ended, or restart once it can no longer land.
- **Save the session's id,** since a saving client keeps its session when it restarts. See that a replaced client's saves can't land later.
- **Give each saving client fresh random bytes.** Two that share them can take each other's records for their own.

Once its rebuild has ended, a saving client's snapshot has at most two records for each awaited request, one for each start under way, and one more. Its memory holds the same runs of numbers. Before that, each gap left by a start that was never saved costs one more.

### The payer demo
[demo/payer.stet](demo/payer.stet) makes a fixed list of deposits at the bank, with a real log and snapshots. Kill it at any moment and run it again, and it ends with 100 paid:

    stet build demo/payer.stet -o tmp/payer && tmp/payer tmp/payments

Its bank is its own, so the balance has to be what the payer has saved as paid, or that plus its pending deposit. If it isn't, as after a log was cut short or removed, the payer sends no deposit, says `the logs disagree` with both amounts, and exits with 1. **Other losses of saved records can go unnoticed,** such as both logs losing the same deposits. The package itself notices none: a client or a server that has lost records can run a request again.

## Stopping a client from running too far ahead
One stuck request holds back its client's acknowledgment, so the server keeps every later result. To cap that, give `Server.new` a `window` of 1 or more, which applies to each session. It isn't saved, so give it each time that you make a server.

A request is too far ahead when its number, less the lowest awaited number in its stamp, is the window or more. It's refused with `:too_far_ahead`, unless another reason applies. But a copy of a request that's already running or saved still waits or replays.

**On this refusal, a client keeps the request, and doesn't finish it.** Once earlier ones have finished, it calls `retry(id)`, which gives the same number with a new stamp. The old stamp would still be too far ahead. A client that was built before this reason existed can't read it, so upgrade your clients first.

```stet
import local/runonce { Client, Server }

fn main() {
  var server = Server<Text, Int>.new(lease: 10m, random: Random.bytes(16), window: 2)
  (session, opened) = server.open_session(Random.bytes(16))
  _ = server.apply(opened, Clock.monotonic())  // The server saves its records as above.

  var client = Client<Text>.new(session)
  for request in ["pay 1", "pay 2", "pay 3"] { _ = client.start(request) }

  for is_first_lost in [true, false] {
    for id in client.pending() {
      (stamp, request) = client.retry(id) else continue
      if is_first_lost and id.sequence == 1 { continue }
      match server.begin(stamp, request, 1, Clock.monotonic()) {
        :execute(attempt) => _ = server.apply(attempt.record<Text>("paid"), Clock.monotonic())
        :replay(_) => {}
        :wait => continue
        :refuse(:too_far_ahead) => {
          Console.print("{request}: later")
          continue  // It stays pending.
        }
        :refuse(why) => fail why
      }

      _ = client.finish(id)
      Console.print("{request}: done")
    }
  }
}
```
It prints `pay 2: done`, `pay 3: later`, `pay 1: done` and `pay 3: done`.

**The window doesn't limit sessions, running attempts or waiters,** nor the abandoned attempts that are remembered.

## Upgrading your program
### Replies and requests with versions
To change the unit or the meaning of a saved reply or request, give its type a new version and an `upgrade`, as `stet doc HOW.migrate` says. A `Record` or a `ClientRecord` then converts it as it's read, from bytes or JSON, just as your own saved data is converted. An older release can't read a record that holds a newer version. Your types need two things:
- **Say `is_saved = true` for your reply and request types,** as in `Money is Bytes, Json { is_saved = true }`, and run `stet accept` for each release. With bytes, a second version doesn't build without it.
- **Say it too for any type of your own that you save a record inside,** as the demos' entries do. Only the outermost type counts, so inside an unmarked one, an old reply or request is taken for the current version.

**Careful, if you've already saved a second or later version** with an earlier release of this package, whose records didn't say `is_saved`. If they were written by themselves or in a plain list, they don't say which version they hold, so they're now read as the first, and upgraded again: 700 cents become 70,000. The same goes for those inside an unmarked type of your own, once you mark it. Carry them over before you apply any:
1. Declare a copy of that version's type, with the same fields but no `version` or `upgrade`, such as `UnmarkedCents`. Do the same for any versioned type inside it.
2. Read each record that was written with that version as a `Record<UnmarkedCents>` or a `ClientRecord<UnmarkedCents>`. That includes snapshots and backups. Nothing in a record tells you which those are, so go by the release that wrote it.
3. If it's `:completed` or `:started`, build the same record with the value in your real type, and save that in its place. tests/upgrade.tests does this.

Records that hold only first versions need nothing, and nor do those that were saved inside a type that already said `is_saved = true`.

### Keeping a request's bytes the same
A retry can cross an upgrade, and to the server, other bytes are other contents. So a request has to give `begin` the same bytes in every release. `bytes.encode(request)` and `json.encode(request)` don't promise that: a new field or version can change them, and in bytes even a field that's none does. Do one of these:
- **Keep the bytes.** Encode a request once, start it in a `SavingClient<List<u8>>`, send those bytes each time, and give `begin` just what arrived. The package then converts nothing, so the server has to read each older form.
- **Keep the encoding,** as `Deposit.contents` does in [demo/bank.stet](demo/bank.stet). Write the first release's fields through a type that never changes. For a later field, add nothing while it has its default, and otherwise add its name and its value. Never leave a field out, or two different requests are taken for one. After a change of unit, write 500 cents just as $5 was written, and give a new form only to amounts that the old release couldn't hold.

## The calls
`Stamp`, `Record` and the other types that you send or save can be written as bytes or JSON.

| `Client<Request>` | What it does |
|-|-|
| `start(request)` | Numbers a request, keeps it, and returns its stamp. |
| `retry(id)` | Returns the stamp and the request to send again. |
| `finish(id)` | Stops awaiting a request, and returns it. A second answer gets none. |
| `acknowledgment()` | Returns what to send to `keep_alive` while there are no requests. |
| `awaits(id)`, `pending()` | Say which requests are still awaited. |

| `SavingClient<Request>` | What it does |
|-|-|
| `SavingClient.new(session, random)` | Makes an empty client, which knows its own records by those 16 random bytes. |
| `start(request)` | Numbers a request, and returns its id and a record. It isn't awaited, and has no stamp, until that's applied. |
| `retry(id)` | Returns the stamp and the request to send, the first time too. |
| `finish(id)` | Returns an awaited request and a record. It's awaited until that's applied, but a second answer gets none. |
| `apply(record)` | Takes in a saved record. It fails with `OtherSession`, and changes nothing, unless `record.session` is its own. |
| `withdraw(record)` | Takes back a start or a finish that wasn't saved. It changes nothing if the record has been applied or withdrawn, or came from another client or a snapshot. |
| `snapshot()` | Returns records that can replace all those applied so far. |
| `end_rebuild()` | Says that every saved record has been applied, so that snapshots can forget the starts that were never saved. The first `start` does this too. |
| `acknowledgment()`, `awaits(id)`, `pending()` | Work as a `Client`'s do. |

| `Server<Reply, Waiter>` | What it does |
|-|-|
| `Server.new(lease, random, window)` | Makes an empty server, which knows its own attempts by those 16 random bytes. The window is optional. |
| `open_session(random)` | Returns a new session's id, whose token is those 16 random bytes, and its record. |
| `begin(stamp, contents, waiter, now)` | Returns `:execute(attempt)`, `:wait`, `:replay(reply)` or `:refuse(why)`. |
| `attempt.record(reply)` | Returns the record to save with the request's changes. |
| `apply(record, now)` | Takes in a saved record, and returns any waiters to answer, oldest first. |
| `abandon(attempt, now)` | Ends an attempt that saved nothing, and returns its waiters, who should retry. It changes nothing if the attempt has ended, or another Server cleared it. |
| `keep_alive(acknowledgment, now)` | Renews a session, and returns a record if anything new is acknowledged. |
| `expiry_records(now)` | Returns records that expire the sessions that have been idle for a lease, and have no request running. Call it from a timer. |
| `snapshot()` | Returns records that can replace all those applied so far. |
| `running_requests()` | Lists the running requests in the order that they were cleared, each with its session's `serial`, its `sequence`, `cleared_at` and `waiter_count`. Use it to see a stuck attempt. It holds no token, so it's safe to log. Entries can look alike, since two sessions may share a serial. |
| `session_count()`, `result_count(session)` | Count open sessions and kept results. Nothing counts abandoned attempts. The package sets no limits but your window, so set your own if you don't trust your clients. |

## Speed
test/scale.stet runs a million requests and a million sessions, a million requests that all run at once, and a million behind a stuck one with a window. When it was measured, a 100-byte request took about 0.2 µs for both sides together, and about 1 µs with a million results awaited. Listing a million running requests took about 0.1 s, and they add nothing to a search for lapsed sessions. Rebuilding a saving client from a million shuffled records took about 0.5 s.
