// Laws about any run of calls on a server.
part of proved

// Every call that can change a server.
pub unique type Call =
  | open_session(Token)
  | begin(Stamp, List<u8>, Int, MonotonicTime)
  | keep_alive(Acknowledgment, MonotonicTime)
  | apply(Record<Text>, MonotonicTime)
  | abandon(Attempt, MonotonicTime)

spec fn Call.closes(self, id: RequestId) -> Bool { self is :apply(record, _) and record.closes(id) }

// Whether any result that a call applies has a stamp inside a window. `begin` may get any stamp.
spec fn Call.is_inside(self, window: Int?) -> Bool {
  if self is :apply(record, _) { is_inside(record, window) }
}

// Whether a call abandons the very attempt that a server is running for a request.
spec fn Call.abandons(self, server: Server<Text, Int>, id: RequestId) -> Bool {
  self is :abandon(attempt, _) and attempt.stamp.id == id and server.is_running(attempt)
}

// Makes a call, and returns the request that it cleared, if any.
fn make_call(edit server: Server<Text, Int>, take call: Call) -> RequestId? {
  match take call {
    :open_session(random) => _ = server.open_session(random)
    :begin(stamp, contents, waiter, now) => {
      decision = server.begin(stamp, contents, waiter, now)
      if decision is :execute(attempt) { return attempt.stamp.id }
    }
    :keep_alive(acknowledgment, now) => _ = server.keep_alive(acknowledgment, now) catch _ {
      return none
    }
    :apply(record, now) => _ = server.apply(record, now)
    :abandon(attempt, now) => _ = server.abandon(attempt, now)
  }

  none
}

// Whether any of the calls clears a request.
pub fn is_cleared(edit server: Server<Text, Int>, take calls: List<Call>, id: RequestId) -> Bool {
  // A request that has a result, or is closed, is never cleared again.
  claim if (old server).is_settled(id) { not result }

  // A running request can't be cleared again unless its own attempt is abandoned, so it gets at
  // most one result.
  claim if (old server).running_digest(id) is not none
      and every call in old calls { not call.abandons(old server, id) } {
    not result
  }

  var was_cleared = false
  for at, call in take calls {
    invariant if (old server).running_digest(id) is not none
        and every earlier in (old calls)[..at] { not earlier.abandons(old server, id) } {
      (server.attempt_number(id) == (old server).attempt_number(id) or server.is_settled(id))
        and not was_cleared
    }

    invariant if (old server).is_settled(id) { server.is_settled(id) and not was_cleared }

    if make_call(edit server, call) == id { was_cleared = true }
  }

  was_cleared
}

// Makes the calls. Its claims are what any run of them preserves, which other laws build on.
pub fn make_calls(edit server: Server<Text, Int>, take calls: List<Call>) {
  // A result is kept, unchanged, until one of the calls closes its request.
  claim every id: RequestId {
    server.is_closed(id)
      == ((old server).is_closed(id) or any call in old calls { call.closes(id) })
  }

  claim every id: RequestId {
    if (old server).outcome(id) is not none and not server.is_closed(id) {
      identical(server.outcome(id), (old server).outcome(id))
    }
  }

  // A request that has a result, or is closed, never starts running.
  claim every id: RequestId {
    if (old server).is_settled(id) and (old server).running_digest(id) is none {
      server.running_digest(id) is none
    }
  }

  // No lease is shortened, and no expired session comes back.
  claim every id: SessionId { keeps_lease(old server, server, id) }

  // Results that are saved inside the window close the requests that they leave behind it.
  claim every id: RequestId {
    if has_closed_behind(old server, id)
        and every call in old calls { call.is_inside(server.window) } {
      has_closed_behind(server, id)
    }
  }

  for at, call in take calls {
    invariant every id: SessionId { keeps_lease(old server, server, id) }

    // Just the calls so far have closed anything.
    invariant every id: RequestId {
      server.is_closed(id)
        == ((old server).is_closed(id) or any earlier in (old calls)[..at] { earlier.closes(id) })
    }

    _ = make_call(edit server, call)
  }
}

// Whether an expired session is still expired, and an open one has expired or lost none of its
// lease.
pub spec fn keeps_lease(
  before: Server<Text, Int>,
  after: Server<Text, Int>,
  id: SessionId,
) -> Bool {
  after.lease == before.lease
    and (after.has_expired(id.serial) or not before.has_expired(id.serial))
    and if before.renewed_at(id) is some(first) {
      after.has_expired(id.serial) or (after.renewed_at(id) is some(last) and last >= first)
    }
}

// Whatever two servers hold, an attempt that one cleared means nothing to the other, so long as
// they were made from different random bytes.
pub fn abandon_elsewhere(
  edit clearing: Server<Text, Int>,
  edit other: Server<Text, Int>,
  stamp: Stamp,
  contents: [u8],
  now: MonotonicTime,
) -> List<Int> {
  claim if (old clearing).identity() != (old other).identity() {
    result.is_empty() and identical(other, old other)
  }

  :execute(attempt) = clearing.begin(stamp, contents, 0, now) else return []
  other.abandon(attempt, now)
}

// Once an attempt has ended, by its result or else by `abandon`, its session isn't named for expiry
// for a whole lease, whatever calls follow.
pub fn expiry_after_ending(
  edit server: Server<Text, Int>,
  take attempt: Attempt,
  reply: Text?,
  now: MonotonicTime,
  take calls: List<Call>,
  later: MonotonicTime,
) -> List<Record<Text>> {
  claim if (old server).is_running(old attempt) and later - now < old server.lease {
    every record in result { not record.closes(old attempt.stamp.id) }
  }

  _ = if reply is some(text) {
    server.apply(attempt.record(text), now)
  } else {
    server.abandon(attempt, now)
  }

  make_calls(edit server, calls)
  server.expiry_records(later)
}

pub spec fn is_inside(record: Record<Text>, window: Int?) -> Bool {
  if record is :completed(stamp, _) { not stamp.is_too_far_ahead(window) }
}

// Whether keeping a request's result has closed all those that are a window or more behind it.
pub spec fn has_closed_behind(server: Server<Text, Int>, id: RequestId) -> Bool {
  if server.window is some(size) and server.outcome(id) is not none {
    every other: RequestId {
      if other.session == id.session and id.sequence - other.sequence >= size {
        server.is_closed(other)
      }
    }
  }
}

pub data Waiters { told_to_wait: List<Int> = [], handed_back: List<Int> = [] }

// Whatever calls are made, each of a request's waiters is either still parked on its running
// attempt, or has been handed back exactly once, in the order that they came.
pub fn waiters_of(
  edit server: Server<Text, Int>,
  take calls: List<Call>,
  id: RequestId,
) -> Waiters {
  claim (old server).parked(id) + result.told_to_wait == result.handed_back + server.parked(id)

  var seen = Waiters {}
  for call in take calls {
    invariant (old server).parked(id) + seen.told_to_wait == seen.handed_back + server.parked(id)

    match take call {
      :open_session(random) => _ = server.open_session(random)
      :begin(stamp, contents, waiter, now) => {
        decision = server.begin(stamp, contents, waiter, now)
        if decision is :wait and stamp.id == id { seen.told_to_wait.push(waiter) }
      }
      :keep_alive(acknowledgment, now) => _ = server.keep_alive(acknowledgment, now) catch _ {
        continue
      }
      :apply(record, now) => {
        is_its_result = record is :completed(stamp, _) and stamp.id == id
        waiters = server.apply(record, now)
        if is_its_result { seen.handed_back.append(waiters) }
      }
      :abandon(attempt, now) => {
        is_its_attempt = attempt.stamp.id == id
        waiters = server.abandon(attempt, now)
        if is_its_attempt { seen.handed_back.append(waiters) }
      }
    }
  }

  seen
}
