// The terms in which the server's claims are written.
part of runonce

// The result that's being kept for a request.
pub spec fn Server.outcome(self, id: RequestId) -> Outcome<Reply>? {
  session = try @sessions.value_of(id.session)
  session.results.value_of(id.sequence)
}

// Whether a request has been acknowledged, or its session has expired.
pub spec fn Server.is_closed(self, id: RequestId) -> Bool {
  @expired.covers(id.session.serial)
    or (@sessions.value_of(id.session) is some(session) and id.sequence < session.lowest_awaited)
}

pub spec fn Server.is_settled(self, id: RequestId) -> Bool {
  @is_closed(id) or @outcome(id) is not none
}

pub spec fn Server.is_open(self, session: SessionId) -> Bool {
  @sessions.value_of(session) is not none
}

pub spec fn Server.has_expired(self, serial: Int) -> Bool { @expired.covers(serial) }

// Whether a serial can no longer be given to a new session.
pub spec fn Server.has_used(self, serial: Int) -> Bool { serial <= @last_serial }

// When an open session was last heard of.
pub spec fn Server.renewed_at(self, id: SessionId) -> MonotonicTime? {
  @sessions.value_of(id)?.renewed_at
}

// Whether an open session's lease now runs from `now`, unless it already ran from a later time.
pub spec fn Server.has_renewed(
  self,
  before: Server<Reply, Waiter>,
  id: SessionId,
  now: MonotonicTime,
) -> Bool {
  not @is_open(id) or @renewed_at(id) == max(before.renewed_at(id) else now, now)
}

pub spec fn Server.has_renewed_only(
  self,
  before: Server<Reply, Waiter>,
  id: SessionId,
  now: MonotonicTime,
) -> Bool {
  @has_renewed(before, id, now) and every other: SessionId {
    other == id or @renewed_at(other) == before.renewed_at(other)
  }
}

// Whether all that a server holds is as it was, apart from when one session was last heard of.
pub spec fn Server.differs_only_in_lease(
  self,
  before: Server<Reply, Waiter>,
  id: SessionId,
) -> Bool {
  identical(self, Server { ..before, sessions: @sessions })
    and (every other: SessionId {
      other == id or identical(@sessions.value_of(other), before.sessions.value_of(other))
    })
    and @sessions.value_of(id) is some(session)
    and before.sessions.value_of(id) is some(earlier)
    and identical(session, Session { ..earlier, renewed_at: session.renewed_at })
}

// Whether a session has gone a whole lease without being renewed, and has no request running.
pub spec fn Server.is_idle(self, id: SessionId, now: MonotonicTime) -> Bool {
  @renewed_at(id) is some(heard)
    and now - heard >= @lease
    and every request: RequestId { request.session != id or @running_digest(request) is none }
}

// Whether a serial belongs to an open session, and only to idle ones.
pub spec fn Server.has_lapsed(self, serial: Int, now: MonotonicTime) -> Bool {
  (any id: SessionId { id.serial == serial and @is_open(id) }) and every id: SessionId {
    if id.serial == serial and @is_open(id) { @is_idle(id, now) }
  }
}

// The random bytes that a server was made from.
pub spec fn Server.identity(self) -> Token { @token }

// Whether an attempt bears this server's token, and a number that it has already given out.
pub spec fn Server.has_cleared(self, attempt: Attempt) -> Bool {
  attempt.server == @token and attempt.number <= @last_attempt
}

// Whether this very attempt is running here, and not just another at the same request.
pub spec fn Server.is_running(self, attempt: Attempt) -> Bool {
  attempt.server == @token and @attempt_number(attempt.stamp.id) == attempt.number
}

// Where a request's attempt came among those that this server cleared, if it's running.
pub spec fn Server.attempt_number(self, id: RequestId) -> Int? { @running.get(id)?.attempt_number }

// Whether two requests are both running, and the first one's attempt is the older.
pub spec fn Server.was_cleared_before(self, first: RequestId, second: RequestId) -> Bool {
  @attempt_number(first) is some(earlier)
    and @attempt_number(second) is some(later)
    and earlier < later
}

// The time that was given when a request's attempt was cleared, if it's running.
pub spec fn Server.cleared_at(self, id: RequestId) -> MonotonicTime? {
  @running.get(id)?.cleared_at
}

// Whether these are just the running requests, each once, in the order that they were cleared.
pub spec fn Server.is_running_order(self, ids: [RequestId]) -> Bool {
  (every id: RequestId { (@running_digest(id) is not none) == ids.has(id) })
    and every later in 0..ids.size {
      every earlier in 0..later { @was_cleared_before(ids[earlier], ids[later]) }
    }
}

// Whether each entry says this much of the request in its place, and nothing more.
pub spec fn Server.has_entries_for(self, ids: [RequestId], entries: [RunningRequest]) -> Bool {
  entries.size == ids.size and every at, id in ids {
    RunningRequest { serial, sequence, cleared_at, waiter_count } = entries[at]
    serial == id.session.serial
      and sequence == id.sequence
      and @cleared_at(id) == cleared_at
      and @parked(id).size == waiter_count
  }
}

// The digest of a request's contents, if it's running.
pub spec fn Server.running_digest(self, id: RequestId) -> Digest? { @running.get(id)?.digest }

// The digest of a request's contents, if an attempt at it was abandoned.
pub spec fn Server.abandoned_digest(self, id: RequestId) -> Digest? {
  session = try @sessions.value_of(id.session)
  session.abandoned.value_of(id.sequence)
}

pub spec fn Server.parked(self, id: RequestId) -> List<Waiter> {
  running = @running.get(id) else return []
  running.parked
}

pub spec fn Server.has_same_results(self, before: Server<Reply, Waiter>) -> Bool {
  every id: RequestId {
    @is_closed(id) == before.is_closed(id) and identical(@outcome(id), before.outcome(id))
  }
}

pub spec fn Server.has_same_sessions(self, before: Server<Reply, Waiter>) -> Bool {
  (every id: SessionId { @is_open(id) == before.is_open(id) })
    and every serial: Int { @has_expired(serial) == before.has_expired(serial) }
}

// Whether each session that's still open was last heard of when it was before.
spec fn Server.has_same_leases(self, before: Server<Reply, Waiter>) -> Bool {
  every id: SessionId {
    if @is_open(id) { @renewed_at(id) == before.renewed_at(id) }
  }
}

spec fn Server.lost_only_closed_results(self, before: Server<Reply, Waiter>) -> Bool {
  every id: RequestId {
    identical(@outcome(id), if @is_closed(id) { none } else { before.outcome(id) })
  }
}

pub spec fn Server.has_same_attempt(self, before: Server<Reply, Waiter>, id: RequestId) -> Bool {
  @attempt_number(id) == before.attempt_number(id)
    and @cleared_at(id) == before.cleared_at(id)
    and @running_digest(id) == before.running_digest(id)
    and identical(@parked(id), before.parked(id))
}

// Whether an attempt is new and was cleared at `now`, after all the others that are running.
pub spec fn Server.has_just_cleared(
  self,
  before: Server<Reply, Waiter>,
  attempt: Attempt,
  now: MonotonicTime,
) -> Bool {
  id = attempt.stamp.id
  @is_running(attempt)
    and @has_cleared(attempt)
    and not before.has_cleared(attempt)
    and @cleared_at(id) == now
    and @running_digest(id) == attempt.digest
    and identical(@parked(id), before.parked(id))
    and every other: RequestId {
      if before.running_digest(other) is not none { @was_cleared_before(other, id) }
    }
}

// Whether a request's attempt is as it was, but for one more waiter at the end.
pub spec fn Server.has_just_parked(
  self,
  before: Server<Reply, Waiter>,
  id: RequestId,
  waiter: Waiter,
) -> Bool {
  @attempt_number(id) == before.attempt_number(id)
    and @cleared_at(id) == before.cleared_at(id)
    and @running_digest(id) == before.running_digest(id)
    and identical(@parked(id), before.parked(id) + [waiter])
}

// A window holds that many numbers, of which the first is the stamp's lowest awaited.
pub spec fn Stamp.is_too_far_ahead(self, window: Int?) -> Bool {
  window is some(size) and @id.sequence >= @lowest_awaited + size
}

// Whether a record shows that a session was opened.
pub spec fn Record.opens(self, session: SessionId) -> Bool {
  match self {
    :opened(id) => id == session
    :completed(stamp, _) => stamp.id.session == session
    :acknowledged(sent) => sent.session == session
    :expired(_) => false
  }
}

pub spec fn Record.expires(self, serial: Int) -> Bool {
  self is :expired(span) and span.covers(serial)
}

// Whether a record acknowledges a request, or expires its session.
pub spec fn Record.closes(self, id: RequestId) -> Bool {
  match self {
    :opened(_) => false
    :completed(stamp, _) => stamp.id.session == id.session and id.sequence < stamp.lowest_awaited
    :acknowledged(sent) => sent.session == id.session and id.sequence < sent.lowest_awaited
    :expired(span) => span.covers(id.session.serial)
  }
}

pub spec fn Record.outcome(self, id: RequestId) -> Outcome<Reply>? {
  if self is :completed(stamp, outcome) and stamp.id == id { some(outcome) } else { none }
}

// Whether a record holds a request's result, or closes the request.
pub spec fn Record.settles(self, id: RequestId) -> Bool { @closes(id) or @outcome(id) is not none }

// Whether a record says only what a server already knows of a request.
pub spec fn Record.agrees_with<Reply: Owned + Copy, Waiter: Owned>(
  self,
  server: Server<Reply, Waiter>,
  id: RequestId,
) -> Bool {
  (server.is_closed(id) or not @closes(id))
    and (@outcome(id) is none or identical(@outcome(id), server.outcome(id)))
}
