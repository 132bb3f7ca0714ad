// The server's side: deciding what to do with each request, and applying saved records.
part of runonce

// A `Reply` is your result for a request. A `Waiter` is whatever lets you answer a caller later,
// such as a connection's id. A Server is unique because a copy would clear the same requests again.
pub unique type Server<Reply: Owned + Copy, Waiter: Owned> {
  pub readonly lease: Duration,
  pub readonly window: Int?,
  token: Token,  // Tells this Server's attempts from those of one with the same records and calls.
  last_attempt: Int where it >= 0,
  last_serial: Int where it >= 0,
  sessions: SortedMap<SessionId, Session<Reply>>,
  expired: SpanSet,

  // An attempt can outlast its session, and its waiters still have to be handed back.
  running: Map<RequestId, Running<Waiter>>,
}
  claim @sessions.is_valid()
  claim every id: SessionId {
    if @sessions.value_of(id) is not none { not @expired.covers(id.serial) }
  }
  claim every id, _ in @running {
    if @sessions.value_of(id.session) is some(session) {
      session.results.value_of(id.sequence) is none
    }
  }
  claim every _, running in @running { running.attempt_number <= @last_attempt }
  claim every id, running in @running {
    every other_id, other in @running {
      id == other_id or running.attempt_number != other.attempt_number
    }
  }
  claim every id, _ in @running {
    @sessions.value_of(id.session) is not none or @expired.covers(id.session.serial)
  }
  claim every id: SessionId {
    if @sessions.value_of(id) is some(session) {
      session.running_count == @running.count((request, _) => request.session == id)
    }
  }
  claim every id: SessionId {
    if @sessions.value_of(id) is not none { id.serial <= @last_serial }
  }
  claim every serial: Int {
    if @expired.covers(serial) { serial <= @last_serial }
  }

  // Only a saved record opens or expires a session, or adds or discards a result.
  claim every pub method except [apply] {
    @has_same_results(old self) and @has_same_sessions(old self)
  }

  // No lease is ever shortened, and no serial is freed for another session.
  claim every method {
    @lease == old @lease and every id: SessionId {
      if (old self).renewed_at(id) is some(before) and @renewed_at(id) is some(after) {
        after >= before
      }
    }
  }
  claim every method {
    every serial: Int {
      if (old self).has_used(serial) { @has_used(serial) }
    }
  }

  // A server keeps the window that it was made with.
  claim every method { @window == old @window }

  // No attempt's number is freed for another.
  claim every method { @token == old @token and @last_attempt >= old @last_attempt }

  // An abandoned request's contents are remembered until it's closed, and no longer.
  claim every method except [abandon] {
    every id: RequestId {
      @abandoned_digest(id) == if @is_closed(id) { none } else { (old self).abandoned_digest(id) }
    }
  }

type Running<Waiter: Owned> {
  attempt_number: Int,
  cleared_at: MonotonicTime,
  digest: Digest,
  parked: List<Waiter>,
}

// A session may expire once nothing has been heard of it for `lease`. Each Server needs 16 fresh
// random bytes, such as `Random.bytes(16)`, by which it knows its own attempts. After a restart,
// `apply` every saved record before you call anything else.
//
// With a `window`, a request isn't cleared while its number is that many or more above its stamp's
// `lowest_awaited`. No record holds the window, so give it to each Server that you make.
pub fn Server.new(lease: Duration, random: [u8], window: Int? = none) -> Server<Reply, Waiter> {
  require lease > 0s, random.size == 16
  require if window is some(size) { size >= 1 }
  claim result.lease == lease and result.window == window
  claim every at in 0..16 { result.identity()[at] == random[at] }
  claim every id: SessionId { not result.is_open(id) }
  claim every serial: Int { not result.has_expired(serial) }
  claim every id: RequestId {
    not result.is_settled(id)
      and result.running_digest(id) is none
      and result.abandoned_digest(id) is none
  }

  Server {
    lease,
    window,
    token: token_of(random),
    last_attempt: 0,
    last_serial: 0,
    sessions: SortedMap.new(),
    expired: SpanSet.new(),
    running: Map(),
  }
}

// Makes a session's id from 16 fresh random bytes, such as `Random.bytes(16)`. Save and apply the
// record before you give the id to the client.
pub fn Server.open_session(edit self, random: [u8]) -> (SessionId, Record<Reply>) {
  require random.size == 16
  claim result.1 is :opened(session) and session == result.0
  claim every at in 0..16 { result.0.token[at] == random[at] }
  claim not (old self).has_used(result.0.serial) and @has_used(result.0.serial)

  // Sessions expire by serial, so one that shared its serial could be expired by another's silence.
  claim not @has_expired(result.0.serial)
  claim every other: SessionId {
    if @is_open(other) { other.serial != result.0.serial }
  }

  claim every id: RequestId { @has_same_attempt(old self, id) }

  @last_serial += 1
  id = SessionId { serial: @last_serial, token: token_of(random) }
  (id, :opened(id))
}

// Decides what to do with a request. `contents` has to cover all that the request means, such as
// its method and arguments, and be the same bytes in each retry, even after an upgrade. The waiter
// is dropped unless the decision is `:wait`.
pub fn Server.begin(
  edit self,
  stamp: Stamp,
  contents: [u8],
  take waiter: Waiter,
  now: MonotonicTime,
) -> Decision<Reply> {
  spec given = sha256.sha256(contents)
  spec running_with = (old self).running_digest(stamp.id)
  spec saved = (old self).outcome(stamp.id)
  spec known_digest = running_with else saved?.digest else (old self).abandoned_digest(stamp.id)
  spec is_new_work = running_with is none
    and (old self).is_open(stamp.id.session)
    and not (old self).is_settled(stamp.id)
    and ((old self).abandoned_digest(stamp.id) else given) == given

  // New work is cleared, unless the window holds it back.
  claim (result is :execute(_)) == (is_new_work and not stamp.is_too_far_ahead(@window))
  claim (result is :refuse(:too_far_ahead)) == (is_new_work and stamp.is_too_far_ahead(@window))

  // A copy of a running request waits, and a copy of a saved one gets its result.
  claim (result is :wait) == (running_with == given)
  claim (result is :replay(_)) == (saved?.digest == given)
  claim if result is :replay(reply) { identical(some(reply), saved?.reply) }

  // Whatever the rules above say, a discarded result's retry is refused, and so are other contents.
  claim if (old self).is_closed(stamp.id) and running_with is none { result is :refuse(_) }
  claim if (saved?.digest else running_with) is some(first) and first != given {
    result is :refuse(:different_contents)
  }

  // A client acts on a refusal's reason, so it has to be true.
  claim if result is :refuse(why) {
    match why {
      :different_contents => known_digest is some(first) and first != given
      :acknowledged => @is_open(stamp.id.session) and @is_closed(stamp.id)
      :expired => @has_expired(stamp.id.session.serial)
      :unknown_session =>
        not @is_open(stamp.id.session) and not @has_expired(stamp.id.session.serial)
      :too_far_ahead => true  // The window's claim says exactly when.
    }
  }

  // Only this request's attempt and its session's lease can change.
  claim match result {
    :execute(attempt) => attempt.stamp == stamp
      and attempt.digest == given
      and @has_just_cleared(old self, attempt, now)
    :wait => @has_just_parked(old self, stamp.id, old waiter)
    :replay(_) | :refuse(_) => @has_same_attempt(old self, stamp.id)
  }

  claim every other: RequestId { other == stamp.id or @has_same_attempt(old self, other) }
  claim @has_renewed_only(old self, stamp.id.session, now)
  claim if result is :refuse(:too_far_ahead) { @differs_only_in_lease(old self, stamp.id.session) }

  id = stamp.id
  digest = sha256.sha256(contents)
  @renew(id.session, now)
  if edit @running.get(id) is some(running) {
    if running.digest != digest { return :refuse(:different_contents) }
    running.parked.push(waiter)
    return :wait
  }

  edit session = @sessions.get(id.session) else return :refuse(@why_missing(id.session))
  if id.sequence < session.lowest_awaited { return :refuse(:acknowledged) }
  if session.results.get(id.sequence) is some(outcome) {
    if outcome.digest != digest { return :refuse(:different_contents) }
    return :replay(outcome.reply)
  }

  if session.abandoned.get(id.sequence) is some(earlier) and earlier != digest {
    return :refuse(:different_contents)
  }

  // This comes last, so that any copy of a running or saved request still waits or replays.
  if @window is some(window) and id.sequence - stamp.lowest_awaited >= window {
    return :refuse(:too_far_ahead)
  }

  session.running_count += 1
  @last_attempt += 1
  @running[id] = Running { attempt_number: @last_attempt, cleared_at: now, digest, parked: [] }
  :execute(Attempt { stamp, digest, server: @token, number: @last_attempt })
}

// Renews a session's lease. Returns a record to save and apply, unless nothing new is acknowledged.
pub fn Server.keep_alive(
  edit self,
  acknowledgment: Acknowledgment,
  now: MonotonicTime,
) -> Record<Reply>? fails Refusal {
  claim succeeds == (old self).is_open(acknowledgment.session)
  claim if succeeds and result is some(record) {
    record is :acknowledged(sent) and sent == acknowledgment
  }

  claim if succeeds and result is none {
    every request: RequestId {
      if request.session == acknowledgment.session
          and request.sequence < acknowledgment.lowest_awaited {
        @is_closed(request)
      }
    }
  }

  claim if fails {
    if @has_expired(acknowledgment.session.serial) {
      fails :expired
    } else {
      fails :unknown_session
    }
  }

  claim every request: RequestId { @has_same_attempt(old self, request) }
  claim @has_renewed_only(old self, acknowledgment.session, now)

  id = acknowledgment.session
  @renew(id, now)
  session = @sessions.get(id) else fail @why_missing(id)
  if acknowledgment.lowest_awaited <= session.lowest_awaited { return none }
  :acknowledged(acknowledgment)
}

// Returns records that expire the sessions whose leases have run out, and that have no request
// running. Nothing changes until you save and apply them. It looks at every session, so call it
// from a timer and not for each request.
pub fn Server.expiry_records(self, now: MonotonicTime) -> List<Record<Reply>> {
  claim every record in result { record is :expired(_) }
  claim every id: RequestId {
    if any record in result { record.closes(id) } { @has_lapsed(id.session.serial, now) }
  }

  claim every serial: Int {
    if @has_lapsed(serial, now) {
      any record in result { record.expires(serial) }
    }
  }

  // Whatever the rules above say, a client never loses a result because the server was slow.
  claim every record in result {
    every id: RequestId {
      if @running_digest(id) is not none { not record.closes(id) }
    }
  }

  lapsed = lapsed_serials(@sessions, @lease, now)
  prove every id: SessionId {
    if @sessions.value_of(id) is some(session) {
      session.has_lapsed(@lease, now) == @is_idle(id, now)
    }
  }

  expiry_of<Reply>(lapsed)
}

// Takes in a record that has been saved, just now or before a restart. Records may come in any
// order, and more than once. If this one holds a request's result, it returns the waiters that were
// parked on that request, oldest first, for you to answer with the same result.
pub fn Server.apply(edit self, take record: Record<Reply>, now: MonotonicTime) -> List<Waiter> {
  claim every id: RequestId {
    @is_closed(id) == ((old self).is_closed(id) or (old record).closes(id))
  }

  claim every id: RequestId {
    identical(
      @outcome(id),
      if @is_closed(id) { none } else { (old self).outcome(id) else (old record).outcome(id) },
    )
  }

  claim every id: RequestId {
    if (old record).outcome(id) is none {
      @has_same_attempt(old self, id)
    } else {
      @running_digest(id) is none and identical(result, (old self).parked(id))
    }
  }

  claim (old record) is :completed(_, _) or result.is_empty()
  claim every serial: Int {
    @has_expired(serial) == ((old self).has_expired(serial) or (old record).expires(serial))
  }

  claim every id: SessionId {
    @is_open(id)
      == (not @has_expired(id.serial) and ((old self).is_open(id) or (old record).opens(id)))
  }

  claim every id: SessionId {
    if (old record).opens(id) {
      @has_renewed(old self, id, now)
    } else {
      not @is_open(id) or @renewed_at(id) == (old self).renewed_at(id)
    }
  }

  match take record {
    :opened(id) => @admit(id, now)
    :completed(stamp, outcome) => {
      @admit(stamp.id.session, now)
      @acknowledge(stamp.id.session, stamp.lowest_awaited)
      return @complete(stamp.id, outcome)
    }
    :acknowledged(acknowledgment) => {
      @admit(acknowledgment.session, now)
      @acknowledge(acknowledgment.session, acknowledgment.lowest_awaited)
    }
    :expired(span) => @expire(span)
  }

  []
}

// Ends an attempt that certainly saved nothing, so that a retry may run. Returns the waiters that
// were parked on it, oldest first, for you to tell them to try again, and renews its session's
// lease. Nothing changes if the attempt has already ended, or another Server cleared it.
//
// Careful: a save that timed out may still have worked. Don't abandon it until you know.
pub fn Server.abandon(edit self, take attempt: Attempt, now: MonotonicTime) -> List<Waiter> {
  spec ended = old attempt.stamp.id
  spec was_running = (old self).is_running(old attempt)

  claim if was_running {
    @running_digest(ended) is none
      and identical(result, (old self).parked(ended))
      and @has_renewed_only(old self, ended.session, now)
  } else {
    identical(self, old self) and result.is_empty()
  }

  claim every other: RequestId { other == ended or @has_same_attempt(old self, other) }
  claim every other: RequestId {
    @abandoned_digest(other)
      == if was_running and other == ended and @is_open(ended.session) and not @is_closed(ended) {
        some(old attempt.digest)
      } else {
        (old self).abandoned_digest(other)
      }
  }

  id = attempt.stamp.id
  if attempt.server != @token or @running.get(id)?.attempt_number != attempt.number { return [] }
  @renew(id.session, now)
  spec renewed = self
  if edit @sessions.get(id.session) is some(session) {
    session.abandon(id.sequence, attempt.digest)
  }

  prove every other: SessionId {
    other == id.session or identical(@sessions.value_of(other), renewed.sessions.value_of(other))
  }

  prove @has_same_results(renewed) and @has_same_sessions(renewed) and @has_same_leases(renewed)
  prove every other: RequestId {
    @abandoned_digest(other)
      == if other == id and @is_open(id.session) and not @is_closed(id) {
        some(attempt.digest)
      } else {
        renewed.abandoned_digest(other)
      }
  }

  @release(id)
}

// Returns records that can replace all those applied so far. Once they're saved, the old ones can
// be deleted in any order.
//
// Careful: keep any record that has been saved but not yet applied, since this leaves it out.
pub fn Server.snapshot(self) -> List<Record<Reply>> {
  claim every id: RequestId {
    if @is_settled(id) {
      any record in result { record.settles(id) }
    }
  }

  claim every record in result {
    every id: RequestId { record.agrees_with(self, id) }
  }

  claim every id: SessionId {
    @is_open(id) == any record in result { record.opens(id) }
  }

  claim every serial: Int {
    @has_expired(serial) == any record in result { record.expires(serial) }
  }

  var records = expiry_of<Reply>(@expired)
  for at, entry in @sessions.iter() {
    // A session's records expire nothing.
    invariant every serial: Int {
      @has_expired(serial) == any record in records { record.expires(serial) }
    }

    invariant every record in records {
      every id: SessionId {
        if record.opens(id) { @is_open(id) }
      }
    }

    invariant every id: SessionId {
      if @is_open(id) and sorted.index_of(@sessions.entries(), id) < at {
        any record in records { record.opens(id) }
      }
    }

    // No record says more than the server knows.
    invariant every record in records {
      every id: RequestId { record.agrees_with(self, id) }
    }

    invariant every id: RequestId {
      if @is_settled(id) and sorted.index_of(@sessions.entries(), id.session) < at {
        any record in records { record.settles(id) }
      }
    }

    // Without this step, the invariant about open sessions needs the prover's longer search.
    prove @is_open(entry.key)
    records.append(entry.value.records(entry.key))
  }

  records
}

// Names a request without its session's token, so it's safe to log, and two may look alike.
pub data RunningRequest {
  serial: Serial,
  sequence: Sequence,
  cleared_at: MonotonicTime,  // The time that was given to the `begin` that cleared its attempt.
  waiter_count: Size,
}

// What `running_requests` sorts. Its claim needs the whole id, which a `RunningRequest` leaves out.
type RunningRow {
  attempt_number: Int,
  id: RequestId,
  cleared_at: MonotonicTime,
  waiter_count: Size,
}

// Lists the requests that are running, in the order that they were cleared, so that you can see one
// that's stuck. It includes those that have been acknowledged, or whose session has expired. It
// sorts them all, so call it from a timer and not for each request.
pub fn Server.running_requests(self) -> List<RunningRequest> {
  claim any ids: List<RequestId> { @is_running_order(ids) and @has_entries_for(ids, result) }

  var rows = @running.map((id, running) => RunningRow {
    attempt_number: running.attempt_number,
    id,
    cleared_at: running.cleared_at,
    waiter_count: running.parked.size,
  })

  rows.sort_by_int(row => row.attempt_number)
  entries = rows.map(row => RunningRequest {
    serial: row.id.session.serial,
    sequence: row.id.sequence,
    cleared_at: row.cleared_at,
    waiter_count: row.waiter_count,
  })

  spec ids = rows.map(row => row.id)
  prove @is_running_order(ids) and @has_entries_for(ids, entries)
  entries
}

pub fn Server.session_count(self) -> Size { @sessions.size }

// Returns how many results are being kept for a session, such as for a quota of your own.
pub fn Server.result_count(self, id: SessionId) -> Size {
  session = @sessions.get(id) else return 0
  session.results.size
}

// Any of a session's records shows that it was opened, so they can be applied in any order.
fn Server.admit(edit self, id: SessionId, now: MonotonicTime) {
  claim @has_same_results(old self)
  claim @is_open(id) == not @has_expired(id.serial)
  claim every other: SessionId { other == id or @is_open(other) == (old self).is_open(other) }
  claim identical(@expired, old @expired)
  claim @has_renewed_only(old self, id, now)

  @last_serial = max(@last_serial, id.serial)
  if @sessions.has(id) {
    @renew(id, now)
  } else if not @expired.has(id.serial) {
    _ = @sessions.put(id, Session.new(now))
  }
}

fn Server.renew(edit self, id: SessionId, now: MonotonicTime) {
  claim @has_same_results(old self) and @has_same_sessions(old self)
  claim @has_renewed_only(old self, id, now)

  if edit @sessions.get(id) is some(session) { session.renew(now) }
}

fn Server.acknowledge(edit self, id: SessionId, lowest_awaited: Sequence) {
  claim every request: RequestId {
    @is_closed(request)
      == ((old self).is_closed(request)
        or (@is_open(id) and request.session == id and request.sequence < lowest_awaited))
  }

  claim @lost_only_closed_results(old self)
  claim @has_same_sessions(old self) and @has_same_leases(old self)

  if edit @sessions.get(id) is some(session) { session.acknowledge(lowest_awaited) }
}

fn Server.complete(edit self, id: RequestId, take outcome: Outcome<Reply>) -> List<Waiter> {
  claim @has_same_sessions(old self) and @has_same_leases(old self)
  claim every other: RequestId { @is_closed(other) == (old self).is_closed(other) }
  claim every other: RequestId {
    if other == id and (old self).is_open(id.session) and not (old self).is_settled(id) {
      identical(@outcome(other), some(old outcome))
    } else {
      identical(@outcome(other), (old self).outcome(other))
    }
  }

  waiters = @release(id)
  if edit @sessions.get(id.session) is some(session) { session.complete(id.sequence, outcome) }
  waiters
}

fn Server.expire(edit self, span: Span) {
  claim every id: RequestId {
    @is_closed(id) == ((old self).is_closed(id) or span.covers(id.session.serial))
  }

  claim @lost_only_closed_results(old self)
  claim every serial: Int {
    @has_expired(serial) == ((old self).has_expired(serial) or span.covers(serial))
  }

  claim every id: SessionId {
    @is_open(id) == ((old self).is_open(id) and not span.covers(id.serial))
  }

  claim @has_same_leases(old self)

  // Ids are ordered by serial and then by token, so these two enclose every session in the span,
  // whatever its token.
  lowest = SessionId { serial: span.first, token: [0; 16] }
  highest = SessionId { serial: span.last, token: [255; 16] }
  key_ranges.remove(edit @sessions, lowest, highest)
  @expired.add(span)
  @last_serial = max(@last_serial, span.last)
}

fn Server.why_missing(self, id: SessionId) -> Refusal {
  if @expired.has(id.serial) { :expired } else { :unknown_session }
}

fn Server.release(edit self, id: RequestId) -> List<Waiter> {
  claim @has_same_results(old self) and @has_same_sessions(old self) and @has_same_leases(old self)

  running = @running.swap_remove(id) else return []
  if edit @sessions.get(id.session) is some(session) { session.running_count -= 1 }
  running.parked
}
