// Laws about many calls. This file is only here for its proofs, and users can't import it.
import sha256
import ./runonce {
  Acknowledgment, Attempt, ClientRecord, Decision, Outcome, Record, RequestId, SavingClient,
  Sequence, Server, SessionId, Stamp,
}

// Every call that can change a server.
pub unique type Call =
  | open_session([u8; 16])
  | begin(Stamp, List<u8>, Int, MonotonicTime)
  | keep_alive(Acknowledgment, MonotonicTime)
  | apply(Record<Text>, MonotonicTime)
  | abandon(Attempt, MonotonicTime)

spec fn Call.closes(self, id: RequestId) -> Bool { self is :apply(record, _) and record.closes(id) }

// Whether any result that a call applies has a stamp inside a window. `begin` may get any stamp.
spec fn Call.is_inside(self, window: Int?) -> Bool {
  if self is :apply(record, _) { is_inside(record, window) }
}

// Whether a call abandons the very attempt that a server is running for a request.
spec fn Call.abandons(self, server: Server<Text, Int>, id: RequestId) -> Bool {
  self is :abandon(attempt, _) and attempt.stamp.id == id and server.is_running(attempt)
}

// A restarted server knows just what its records say, whatever their order, however often each is
// repeated, and whatever its window.
pub fn restart(
  lease: Duration,
  random: [u8; 16],
  window: Int?,
  saved: [Record<Text>],
  now: MonotonicTime,
) -> Server<Text, Int> {
  require lease > 0s
  require if window is some(size) { size >= 1 }
  claim is_rebuilt_from(result, saved) and result.window == window

  // Each session gets a whole lease.
  claim result.lease == lease and every id: SessionId {
    if result.is_open(id) { result.renewed_at(id) == now }
  }

  var server = Server<Text, Int>.new(lease, random, window)
  for at, record in saved {
    invariant is_rebuilt_from(server, saved[..at])

    _ = server.apply(record, now)
  }

  server
}

pub spec fn is_rebuilt_from(server: Server<Text, Int>, saved: [Record<Text>]) -> Bool {
  (every serial: Int {
    server.has_expired(serial) == any record in saved { record.expires(serial) }
  })
    and (every id: SessionId {
      server.is_open(id)
        == (not server.has_expired(id.serial) and any record in saved { record.opens(id) })
    })
    and (every id: RequestId {
      server.is_closed(id) == any record in saved { record.closes(id) }
    })
    and (every id: RequestId {
      if any record in saved { record.settles(id) } { server.is_settled(id) }
    })
    and (every id: RequestId {
      server.outcome(id) is none
        or any record in saved { identical(record.outcome(id), server.outcome(id)) }
    })
    and every id: RequestId {
      server.running_digest(id) is none and server.abandoned_digest(id) is none
    }
}

// After a restart and any calls, a saved request's retry gets its result, and other contents are
// refused, until a record closes it. From then on, every retry is refused.
pub fn retry_after_restart(
  lease: Duration,
  random: [u8; 16],
  window: Int?,
  saved: [Record<Text>],
  now: MonotonicTime,
  take calls: List<Call>,
  stamp: Stamp,
  contents: [u8],
  later: MonotonicTime,
) -> Decision<Text> {
  require lease > 0s
  require if window is some(size) { size >= 1 }
  spec id = stamp.id
  spec given = sha256.sha256(contents)
  spec is_saved = any record in saved { record.outcome(id) is not none }
  spec was_closed = any record in saved { record.closes(id) }
  spec is_closed = was_closed or any call in old calls { call.closes(id) }

  claim if is_saved and not is_closed {
    any record in saved {
      record.outcome(id) is some(outcome) and answers(result, outcome, given)
    }
  }

  claim if was_closed or (is_saved and is_closed) { result is :refuse(_) }

  var server = restart(lease, random, window, saved, now)
  _ = is_cleared(edit server, calls, stamp.id)
  server.begin(stamp, contents, 0, later)
}

// Whether a decision replays a result for its own contents, or refuses others.
pub spec fn answers(
  decision: Decision<Text>,
  outcome: Outcome<Text>,
  given: runonce.Digest,
) -> Bool {
  if outcome.digest == given {
    decision is :replay(reply) and reply == outcome.reply
  } else {
    decision is :refuse(:different_contents)
  }
}

// A restart doesn't turn new work away: if the records leave a request's session open, and say
// nothing of the request, it's cleared unless it's too far ahead.
pub fn first_try_after_restart(
  lease: Duration,
  random: [u8; 16],
  window: Int?,
  saved: [Record<Text>],
  now: MonotonicTime,
  stamp: Stamp,
  contents: [u8],
  later: MonotonicTime,
) -> Decision<Text> {
  require lease > 0s
  require if window is some(size) { size >= 1 }
  claim (result is :execute(_))
    == ((any record in saved { record.opens(stamp.id.session) })
      and (every record in saved { not record.settles(stamp.id) })
      and not stamp.is_too_far_ahead(window))

  var server = restart(lease, random, window, saved, now)
  server.begin(stamp, contents, 0, later)
}

// A request whose result is among the saved records is never cleared again, whatever else was
// saved, in whatever order, and whatever happens after the restart.
pub fn is_cleared_after_restart(
  lease: Duration,
  random: [u8; 16],
  window: Int?,
  saved: [Record<Text>],
  now: MonotonicTime,
  take calls: List<Call>,
  id: RequestId,
) -> Bool {
  require lease > 0s
  require if window is some(size) { size >= 1 }
  claim if any record in saved { record.settles(id) } { not result }

  var server = restart(lease, random, window, saved, now)
  is_cleared(edit server, calls, id)
}

// The same holds for a server that keeps running.
pub fn is_cleared(edit server: Server<Text, Int>, take calls: List<Call>, id: RequestId) -> Bool {
  claim if (old server).is_settled(id) { not result }

  // A running request can't be cleared again unless its own attempt is abandoned, so it gets at
  // most one result.
  claim if (old server).running_digest(id) is not none
      and every call in old calls { not call.abandons(old server, id) } {
    not result
  }

  // A result is kept, unchanged, until one of the calls closes its request.
  claim server.is_closed(id)
    == ((old server).is_closed(id) or any call in old calls { call.closes(id) })
  claim if (old server).outcome(id) is not none and not server.is_closed(id) {
    identical(server.outcome(id), (old server).outcome(id))
  }

  claim if (old server).is_settled(id) and (old server).running_digest(id) is none {
    server.running_digest(id) is none
  }

  claim keeps_lease(old server, server, id.session)
  claim if has_closed_behind(old server, id)
      and every call in old calls { call.is_inside(server.window) } {
    has_closed_behind(server, id)
  }

  var was_cleared = false
  for at, call in take calls {
    invariant keeps_lease(old server, server, id.session)
    invariant if (old server).running_digest(id) is not none
        and every earlier in (old calls)[..at] { not earlier.abandons(old server, id) } {
      (server.attempt_number(id) == (old server).attempt_number(id) or server.is_settled(id))
        and not was_cleared
    }

    invariant if (old server).is_settled(id) { server.is_settled(id) and not was_cleared }
    invariant server.is_closed(id)
      == ((old server).is_closed(id) or any earlier in (old calls)[..at] { earlier.closes(id) })

    match take call {
      :open_session(random) => _ = server.open_session(random)
      :begin(stamp, contents, waiter, now) => {
        decision = server.begin(stamp, contents, waiter, now)
        if decision is :execute(attempt) and attempt.stamp.id == id { was_cleared = true }
      }
      :keep_alive(acknowledgment, now) => _ = server.keep_alive(acknowledgment, now) catch _ {
        continue
      }
      :apply(record, now) => _ = server.apply(record, now)
      :abandon(attempt, now) => _ = server.abandon(attempt, now)
    }
  }

  was_cleared
}

// Whether an expired session is still expired, and an open one has expired or lost none of its
// lease.
pub spec fn keeps_lease(
  before: Server<Text, Int>,
  after: Server<Text, Int>,
  id: SessionId,
) -> Bool {
  after.lease == before.lease
    and (after.has_expired(id.serial) or not before.has_expired(id.serial))
    and if before.renewed_at(id) is some(first) {
      after.has_expired(id.serial) or (after.renewed_at(id) is some(last) and last >= first)
    }
}

// Whatever two servers hold, an attempt that one cleared means nothing to the other, so long as
// they were made from different random bytes.
pub fn abandon_elsewhere(
  edit clearing: Server<Text, Int>,
  edit other: Server<Text, Int>,
  stamp: Stamp,
  contents: [u8],
  now: MonotonicTime,
) -> List<Int> {
  claim if (old clearing).identity() != (old other).identity() {
    result.is_empty() and identical(other, old other)
  }

  :execute(attempt) = clearing.begin(stamp, contents, 0, now) else return []
  other.abandon(attempt, now)
}

// Once an attempt has ended, by its result or else by `abandon`, its session isn't named for expiry
// for a whole lease, whatever calls follow.
pub fn expiry_after_ending(
  edit server: Server<Text, Int>,
  take attempt: Attempt,
  reply: Text?,
  now: MonotonicTime,
  take calls: List<Call>,
  later: MonotonicTime,
) -> List<Record<Text>> {
  claim if (old server).is_running(old attempt) and later - now < old server.lease {
    every record in result { not record.closes(old attempt.stamp.id) }
  }

  id = attempt.stamp.id
  _ = if reply is some(text) {
    server.apply(attempt.record(text), now)
  } else {
    server.abandon(attempt, now)
  }

  _ = is_cleared(edit server, calls, id)
  server.expiry_records(later)
}

// Results don't pile up. So long as each saved result's stamp is inside the window, as that of any
// request that it clears is, no two results that a session keeps are a window or more apart.
pub fn serve_with_window(
  lease: Duration,
  random: [u8; 16],
  window: Int,
  saved: [Record<Text>],
  now: MonotonicTime,
  take calls: List<Call>,
  id: RequestId,
) -> Server<Text, Int> {
  require lease > 0s, window >= 1
  spec are_inside = (every record in saved { is_inside(record, window) })
    and every call in old calls { call.is_inside(window) }

  claim if are_inside and result.outcome(id) is not none {
    every other: RequestId {
      if other.session == id.session and result.outcome(other) is not none {
        id.sequence - other.sequence < window
      }
    }
  }

  var server = restart(lease, random, window, saved, now)
  _ = is_cleared(edit server, calls, id)
  server
}

pub spec fn is_inside(record: Record<Text>, window: Int?) -> Bool {
  if record is :completed(stamp, _) { not stamp.is_too_far_ahead(window) }
}

// Whether keeping a request's result has closed all those that are a window or more behind it.
pub spec fn has_closed_behind(server: Server<Text, Int>, id: RequestId) -> Bool {
  if server.window is some(size) and server.outcome(id) is not none {
    every other: RequestId {
      if other.session == id.session and id.sequence - other.sequence >= size {
        server.is_closed(other)
      }
    }
  }
}

pub data Waiters { told_to_wait: List<Int> = [], handed_back: List<Int> = [] }

// Whatever calls are made, each of a request's waiters is either still parked on its running
// attempt, or has been handed back exactly once, in the order that they came.
pub fn waiters_of(
  edit server: Server<Text, Int>,
  take calls: List<Call>,
  id: RequestId,
) -> Waiters {
  claim (old server).parked(id) + result.told_to_wait == result.handed_back + server.parked(id)

  var seen = Waiters {}
  for call in take calls {
    invariant (old server).parked(id) + seen.told_to_wait == seen.handed_back + server.parked(id)

    match take call {
      :open_session(random) => _ = server.open_session(random)
      :begin(stamp, contents, waiter, now) => {
        decision = server.begin(stamp, contents, waiter, now)
        if decision is :wait and stamp.id == id { seen.told_to_wait.push(waiter) }
      }
      :keep_alive(acknowledgment, now) => _ = server.keep_alive(acknowledgment, now) catch _ {
        continue
      }
      :apply(record, now) => {
        is_its_result = record is :completed(stamp, _) and stamp.id == id
        waiters = server.apply(record, now)
        if is_its_result { seen.handed_back.append(waiters) }
      }
      :abandon(attempt, now) => {
        is_its_attempt = attempt.stamp.id == id
        waiters = server.abandon(attempt, now)
        if is_its_attempt { seen.handed_back.append(waiters) }
      }
    }
  }

  seen
}

// A snapshot rebuilds a server that has the same results, has closed the same requests, and has the
// same sessions open and expired.
pub fn from_snapshot(
  original: Server<Text, Int>,
  random: [u8; 16],
  window: Int?,
  now: MonotonicTime,
) -> Server<Text, Int> {
  require if window is some(size) { size >= 1 }
  claim result.has_same_results(original)
  claim result.has_same_sessions(original)

  restart(original.lease, random, window, original.snapshot(), now)
}

// A rebuilt client knows just what its session's records say, whatever their order, however often
// each is repeated, and whichever other sessions' records lie among them.
pub fn restart_client(
  session: SessionId,
  random: [u8; 16],
  saved: [ClientRecord<Text>],
) -> SavingClient<Text> {
  claim result.session == session and is_client_of(result, saved)

  var client = SavingClient<Text>.new(session, random)
  for at, record in saved {
    invariant client.session == session and is_client_of(client, saved[..at])

    client.apply(record) catch _ { continue }
  }

  client
}

pub spec fn is_client_of(client: SavingClient<Text>, saved: [ClientRecord<Text>]) -> Bool {
  (every id: RequestId {
    if id.session == client.session {
      client.is_closed(id) == is_finished_in(saved, id)
        and (client.request(id) is not none)
          == (is_started_in(saved, id) and not is_finished_in(saved, id))
        and (client.request(id) is none
          or any record in saved { record.request(id) == client.request(id) })
    }
  })
    and (every id: RequestId { not client.is_starting(id) and not client.is_finishing(id) })
    and client.last_number() == client.highest_number()
    and (every record in saved {
      record.session != client.session or record.highest() <= client.highest_number()
    })
    and (client.highest_number() == 0 or any record in saved {
      record.session == client.session and record.highest() == client.highest_number()
    })
}

pub spec fn is_started_in(saved: [ClientRecord<Text>], id: RequestId) -> Bool {
  any record in saved { record.request(id) is not none }
}

pub spec fn is_finished_in(saved: [ClientRecord<Text>], id: RequestId) -> Bool {
  any record in saved { record.finishes(id) }
}

// A snapshot rebuilds a client that awaits the same requests, with the same contents, and goes on
// from the highest number applied. It remembers each closed number up to that, so an old start
// changes nothing, and it closes no other, so a start that wasn't applied yet still counts.
pub fn client_from_snapshot(original: SavingClient<Text>, random: [u8; 16]) -> SavingClient<Text> {
  claim every id: RequestId { result.request(id) == original.request(id) }
  claim result.last_number() == original.highest_number()
  claim every id: RequestId {
    result.is_closed(id) == (original.is_closed(id) and id.sequence <= original.highest_number())
  }

  claim every id: RequestId {
    if original.is_starting(id) { not result.is_closed(id) }
  }

  saved = original.snapshot()
  spec last = RequestId { session: original.session, sequence: max(1, original.highest_number()) }
  prove original.highest_number() == 0 or is_started_in(saved, last) or is_finished_in(saved, last)
  restart_client(original.session, random, saved)
}

// A session's whole life at its user's end. Its methods are all that the user may do with a saving
// client, so its claims hold after any run of them, with a crash anywhere.
pub unique type Life {
  client: SavingClient<Text>,
  unsaved: List<ClientRecord<Text>>,
  saved: List<ClientRecord<Text>>,

  // What a server could have heard, from this client or any before it.
  stamped: List<(RequestId, Text)>,
  acknowledged: Sequence,
}
  // No two requests are stamped with one number: each is the one start that was saved for its id.
  claim every sent in @stamped {
    any record in @saved { record.request(sent.0) == sent.1 }
  }
  claim every first in @saved {
    every second in @saved {
      every id: RequestId {
        first.request(id) is none or second.request(id) is none or first == second
      }
    }
  }

  // Nothing that can be stamped, now or later, has been acknowledged.
  claim @acknowledged <= @client.highest_number() + 1
  claim every id: RequestId {
    if @client.request(id) is not none or @client.is_starting(id) { id.sequence >= @acknowledged }
  }

  // A saved start is awaited with its contents, or is yet to be applied, until its finish is saved.
  claim every record in @saved {
    every id: RequestId {
      if record.request(id) is not none {
        @client.request(id) == record.request(id)
          or @client.is_starting(id)
          or (@client.is_closed(id) and is_finished_in(@saved, id))
      }
    }
  }

  // Once its finish is saved, it's only awaited until that's applied or the client restarts.
  claim every method {
    every id: RequestId {
      if is_finished_in(old @saved, id) and (old @client).request(id) is none {
        is_finished_in(@saved, id) and @client.request(id) is none
      }
    }
  }

  // The rest is what ties the client to its records, and keeps the claims above true.
  claim every id: RequestId {
    @client.request(id) is none
      or any record in @saved { record.request(id) == @client.request(id) }
  }
  claim @client.highest_number() == 0
    or any record in @saved { record.highest() >= @client.highest_number() }
  claim every record in @saved { is_known_to(@client, record) }
  claim every record in @unsaved { is_known_to(@client, record) }
  claim every record in @unsaved {
    every id: RequestId {
      if record.request(id) is not none {
        @client.is_starting(id)
          and not is_started_in(@saved, id)
          and every other in @unsaved { other.request(id) is none or other == record }
      }
    }
  }

// Whether a client has given out a record's numbers, and has awaited any request that it finishes.
pub spec fn is_known_to(client: SavingClient<Text>, record: ClientRecord<Text>) -> Bool {
  record.session == client.session
    and record.highest() <= client.last_number()
    and every id: RequestId {
      if record.finishes(id) { client.request(id) is not none or client.is_closed(id) }
    }
}

pub fn Life.new(session: SessionId, random: [u8; 16]) -> Life {
  client = SavingClient<Text>.new(session, random)
  Life { client, unsaved: [], saved: [], stamped: [], acknowledged: 1 }
}

pub fn Life.start(edit self, request: Str) { @unsaved.push(@client.start(request).1) }

pub fn Life.finish(edit self, id: RequestId) {
  if @client.finish(id) is some((_, record)) { @unsaved.push(record) }
}

pub fn Life.save(edit self, record: ClientRecord<Text>) {
  if not @unsaved.has(record) { return }
  @unsaved.retain(other => other != record)
  @saved.push(record)
}

pub fn Life.apply(edit self, record: ClientRecord<Text>) {
  if @saved.has(record) {
    @client.apply(record) catch _ { return }
  }
}

pub fn Life.withdraw(edit self, record: ClientRecord<Text>) {
  if not @unsaved.has(record) { return }
  @unsaved.retain(other => other != record)
  @client.withdraw(record)
}

pub fn Life.end_rebuild(edit self) { @client.end_rebuild() }

pub fn Life.send(edit self, id: RequestId) {
  (stamp, request) = @client.retry(id) else return
  @stamped.push((stamp.id, request))
  @acknowledged = max(@acknowledged, stamp.lowest_awaited)
}

pub fn Life.keep_alive(edit self) {
  @acknowledged = max(@acknowledged, @client.acknowledgment().lowest_awaited)
}

// What wasn't saved never lands. The records are all applied, in the order that they were saved,
// though `restart_client` shows that their order doesn't matter.
pub fn Life.crash(edit self, random: [u8; 16]) {
  claim every id: RequestId {
    if is_finished_in(@saved, id) { @client.request(id) is none }
  }

  @unsaved = []
  @client = restart_client(@client.session, random, @saved)
}
