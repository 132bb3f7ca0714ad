// A client that survives its own restart, by giving you records to save.
part of runonce

// One session's requests, as a `Client` keeps them, except that a start or a finish only counts
// once you've saved its record and applied it. It's unique because a copy would hand out the same
// numbers again.
pub unique type SavingClient<Request: Owned + Copy> {
  pub readonly session: SessionId,
  token: Token,  // Tells this client's records from those of one with the same records and calls.
  is_rebuilding: Bool,
  record_count: RecordCount where it >= 0,
  last_number: Int where it >= 0,     // The highest request number that was handed out or applied.
  highest_number: Int where it >= 0,  // The highest that was applied.
  awaited: SortedMap<Sequence, Request>,

  // The starts and finishes that are neither applied nor withdrawn, each with its record's count.
  starting: SortedMap<Sequence, RecordCount>,
  finishing: SortedMap<Sequence, RecordCount>,

  // Numbers that this client will never await, even if it's given an old start for one.
  closed: SpanSet,
}
  claim @starting.is_valid() and @awaited.is_valid() and @finishing.is_valid()
  claim @highest_number <= @last_number
  claim if @is_rebuilding {
    @highest_number == @last_number
      and every number: Sequence { @starting.value_of(number) is none }
  }
  claim @highest_number == 0
    or @closed.covers(@highest_number)
    or @awaited.value_of(@highest_number) is not none
  claim every entry in @starting.entries() { entry.key <= @last_number }
  claim every entry in @awaited.entries() { entry.key <= @highest_number }
  claim every entry in @starting.entries() { @awaited.value_of(entry.key) is none }
  claim every entry in @finishing.entries() { @awaited.value_of(entry.key) is not none }
  claim every number: Sequence {
    if @closed.covers(number) {
      number <= @last_number
        and @awaited.value_of(number) is none
        and @starting.value_of(number) is none
    }
  }

  // Only a saved record adds, changes or removes an awaited request, or raises the highest number.
  claim every pub method except [apply] {
    @highest_number() == (old self).highest_number()
      and every id: RequestId { identical(@request(id), (old self).request(id)) }
  }

  claim every pub method except [start, end_rebuild] {
    @is_being_rebuilt() == (old self).is_being_rebuilt()
  }

  // No record's count is freed for another.
  claim every method { @token == old @token and @record_count >= old @record_count }

// Each client needs 16 fresh random bytes, such as `Random.bytes(16)`, by which it knows its own
// records. After a restart, `apply` every saved record of the session before you call anything
// else.
pub fn SavingClient.new(session: SessionId, random: [u8]) -> SavingClient<Request> {
  require random.size == 16
  claim every at in 0..16 { result.identity()[at] == random[at] }
  claim result.is_being_rebuilt()
  claim result.session == session and result.last_number() == 0 and result.highest_number() == 0
  claim every id: RequestId {
    result.request(id) is none and not result.is_starting(id) and not result.is_closed(id)
  }

  SavingClient {
    session,
    token: token_of(random),
    is_rebuilding: true,
    record_count: 0,
    last_number: 0,
    highest_number: 0,
    awaited: SortedMap.new(),
    starting: SortedMap.new(),
    finishing: SortedMap.new(),
    closed: SpanSet.new(),
  }
}

// Says that every record from before the restart has been applied, so that a gap in their numbers
// is a start that was never saved. Until then, each gap takes memory and a record in a snapshot.
// The first `start` says so too, so you only need this if you take a snapshot before that.
pub fn SavingClient.end_rebuild(edit self) {
  claim @has_ended_rebuild(old self)
  claim identical(self, SavingClient { ..old self, is_rebuilding: false, closed: @closed })

  if not @is_rebuilding { return }
  @is_rebuilding = false
  close_gaps(edit @closed, @awaited, @highest_number)
}

// Numbers a new request, and returns its id and the record to save with your own changes. Once
// you've applied that, `retry` gives you its stamp.
pub fn SavingClient.start(edit self, take request: Request) -> (RequestId, ClientRecord<Request>) {
  claim result.0.session == @session and result.0.sequence == (old self).last_number() + 1
  claim identical(result.1.request(result.0), some(old request))
  claim @has_just_made(old self, result.1)
  claim @last_number() == result.0.sequence
  claim every id: RequestId {
    @is_starting(id) == (id == result.0 or (old self).is_starting(id))
  }

  claim every id: RequestId { @is_finishing(id) == (old self).is_finishing(id) }
  claim @has_ended_rebuild(old self)

  @end_rebuild()
  @last_number += 1
  sequence: Sequence = @last_number
  record = @record(:started(sequence, request))
  _ = @starting.put(sequence, @record_count)
  (RequestId { session: @session, sequence }, record)
}

// Returns an awaited request that was answered, or that you've given up on, and the record to save
// with whatever you do about that. The request stays awaited until you've applied the record, but a
// second answer gets none, and you should ignore it.
pub fn SavingClient.finish(edit self, id: RequestId) -> (Request, ClientRecord<Request>)? {
  claim (result is not none) == ((old self).awaits(id) and not (old self).is_finishing(id))
  claim if result is some((request, record)) {
    identical(some(request), @request(id))
      and record.session == @session
      and record.change is :finished(span)
      and span.first == span.last == id.sequence
      and @has_just_made(old self, record)
  } else {
    identical(self, old self)
  }

  claim every other: RequestId {
    @is_finishing(other) == ((old self).is_finishing(other) or (other == id and @awaits(id)))
      and @is_starting(other) == (old self).is_starting(other)
      and @is_closed(other) == (old self).is_closed(other)
  }

  claim @last_number() == (old self).last_number()

  if id.session != @session or @finishing.has(id.sequence) { return none }
  request = try @awaited.get(id.sequence)
  record = @record(:finished(Span { first: id.sequence, last: id.sequence }))
  _ = @finishing.put(id.sequence, @record_count)
  (request, record)
}

// Takes in a record that has been saved, just now or before a restart. Records may come in any
// order, and more than once. Another session's record is refused, and changes nothing.
pub fn SavingClient.apply(edit self, take record: ClientRecord<Request>) fails OtherSession {
  claim fails == (old record.session != @session)
  claim if fails { identical(self, old self) }
  claim if succeeds {
    @last_number() == max((old self).last_number(), (old record).highest())
      and @highest_number() == max((old self).highest_number(), (old record).highest())
  }

  claim every id: RequestId {
    if succeeds {
      @is_closed(id) == ((old self).is_closed(id) or (old record).finishes(id))
        and identical(
          @request(id),
          if @is_closed(id) { none } else { (old self).request(id) else (old record).request(id) },
        )
        and @is_starting(id)
          == ((old self).is_starting(id) and not @is_closed(id) and @request(id) is none)
        and @is_finishing(id) == ((old self).is_finishing(id) and not @is_closed(id))
    }
  }

  claim not @can_withdraw(old record) and @keeps_the_rest_withdrawable(old self)

  if record.session != @session { fail OtherSession { session: record.session } }
  highest = match take record.change {
    :started(sequence, request) => {
      _ = @starting.remove(sequence)
      if not @closed.has(sequence) and not @awaited.has(sequence) {
        _ = @awaited.put(sequence, request)
      }

      sequence
    }
    :finished(span) => {
      key_ranges.remove(edit @starting, span.first, span.last)
      key_ranges.remove(edit @awaited, span.first, span.last)
      key_ranges.remove(edit @finishing, span.first, span.last)
      @closed.add(span)
      span.last
    }
  }

  @last_number = max(@last_number, highest)
  @highest_number = max(@highest_number, highest)
}

// Takes back a start or a finish whose record certainly wasn't saved. A withdrawn start is never
// sent, and after a withdrawn finish the request can be finished again. Nothing changes if the
// record has been applied or withdrawn already, or another client made it.
//
// Careful: a save that timed out may still have worked. Don't withdraw it until you know.
pub fn SavingClient.withdraw(edit self, record: ClientRecord<Request>) {
  spec counts = (old self).can_withdraw(record)

  claim counts or identical(self, old self)
  claim every id: RequestId {
    is_its_start = counts and record.request(id) is not none
    is_its_finish = counts and record.finishes(id)
    @is_starting(id) == ((old self).is_starting(id) and not is_its_start)
      and @is_closed(id) == ((old self).is_closed(id) or is_its_start)
      and @is_finishing(id) == ((old self).is_finishing(id) and not is_its_finish)
  }

  claim not @can_withdraw(record) and @keeps_the_rest_withdrawable(old self)
  claim @last_number() == (old self).last_number()

  origin = record.origin else return
  if record.session != @session or origin.client != @token { return }
  match record.change {
    :started(sequence, _) => {
      if @starting.get(sequence) != origin.number { return }
      _ = @starting.remove(sequence)

      // Otherwise each withdrawn start would split a run of finished requests in two.
      @closed.add(Span { first: sequence, last: sequence })
    }
    :finished(span) => {
      if span.first != span.last or @finishing.get(span.first) != origin.number { return }
      _ = @finishing.remove(span.first)
    }
  }
}

pub fn SavingClient.awaits(self, id: RequestId) -> Bool {
  claim result == (@request(id) is not none)

  id.session == @session and @awaited.has(id.sequence)
}

// Returns what to send for one request, the first time and after, or none if it isn't awaited.
pub fn SavingClient.retry(self, id: RequestId) -> (Stamp, Request)? {
  claim (result is not none) == @awaits(id)
  claim if result is some((stamp, kept)) {
    stamp.id == id
      and @is_lowest_awaited(stamp.lowest_awaited)
      and identical(some(kept), @request(id))
  }

  if id.session != @session { return none }
  request = try @awaited.get(id.sequence)
  (Stamp { id, lowest_awaited: @lowest_awaited() }, request)
}

// Lists the awaited requests, oldest first, such as to retry them all after a restart.
pub fn SavingClient.pending(self) -> List<RequestId> {
  claim every id: RequestId { result.has(id) == @awaits(id) }

  @awaited.keys().map(sequence => RequestId { session: @session, sequence })
}

// Returns what to send while there are no requests to send, to keep the session alive.
pub fn SavingClient.acknowledgment(self) -> Acknowledgment {
  claim result.session == @session and @is_lowest_awaited(result.lowest_awaited)

  Acknowledgment { session: @session, lowest_awaited: @lowest_awaited() }
}

// Returns records that can replace all those applied so far. Once they're saved, the old ones can
// be deleted in any order.
//
// Careful: keep any record that has been saved but not yet applied, since this leaves it out.
pub fn SavingClient.snapshot(self) -> List<ClientRecord<Request>> {
  claim every record in result {
    record.session == @session and record.highest() <= @highest_number()
  }

  claim every id: RequestId {
    (@is_closed(id) and id.sequence <= @highest_number())
      == any record in result { record.finishes(id) }
  }

  claim every id: RequestId {
    @awaits(id) == any record in result { record.request(id) is not none }
  }

  claim every record in result {
    every id: RequestId {
      record.request(id) is none or identical(record.request(id), @request(id))
    }
  }

  // A withdrawn number above the highest applied is left out, since a restart may give it out.
  finishes_of<Request>(@session, @closed.spans_up_to(@highest_number))
    + starts_of(@session, @awaited)
}

fn SavingClient.record(edit self, take change: ClientChange<Request>) -> ClientRecord<Request> {
  @record_count += 1
  origin = Origin { client: @token, number: @record_count }
  ClientRecord { session: @session, change, origin }
}

// A restart may hand out any number above the highest applied, so none of those is acknowledged.
fn SavingClient.lowest_awaited(self) -> Sequence {
  claim @is_lowest_awaited(result)

  lowest: Sequence = @awaited.first()?.key else (@highest_number + 1)
  min(lowest, @starting.first()?.key else lowest)
}

// Adds each number from 1 to `highest` that isn't awaited.
fn close_gaps<Request: Owned>(
  edit closed: SpanSet,
  awaited: SortedMap<Sequence, Request>,
  highest: Int,
) {
  proved require awaited.is_valid(),
    highest >= 0,
    every entry in awaited.entries() { entry.key <= highest }
  claim every number: Sequence {
    closed.covers(number)
      == ((old closed).covers(number) or (number <= highest and awaited.value_of(number) is none))
  }

  spec all = awaited.entries()
  var done = 0
  for at, entry in awaited.iter() {
    invariant at <= all.size and identical(_rest.entries(), all[at..])
    invariant done == if at == 0 { 0 } else { all[at - 1].key }
    invariant every number: Sequence {
      closed.covers(number)
        == ((old closed).covers(number) or (number <= done and awaited.value_of(number) is none))
    }

    prove at < all.size and identical(entry, all[at])
    prove done < entry.key and awaited.value_of(entry.key) is not none
    prove every other in all { other.key <= done or other.key >= entry.key }
    if done + 1 < entry.key { closed.add(Span { first: done + 1, last: entry.key - 1 }) }
    done = entry.key
  }

  prove every other in all { other.key <= done }
  if done < highest { closed.add(Span { first: done + 1, last: highest }) }
}

// What was started under an id, if it's awaited.
pub spec fn SavingClient.request(self, id: RequestId) -> Request? {
  if id.session == @session { @awaited.value_of(id.sequence) } else { none }
}

// Whether this client has started a request, and that's neither applied nor withdrawn.
pub spec fn SavingClient.is_starting(self, id: RequestId) -> Bool {
  id.session == @session and @starting.value_of(id.sequence) is not none
}

// Whether this client has finished a request, and that's neither applied nor withdrawn.
pub spec fn SavingClient.is_finishing(self, id: RequestId) -> Bool {
  id.session == @session and @finishing.value_of(id.sequence) is not none
}

// Whether a request is finished, or it's known that its start was never saved.
pub spec fn SavingClient.is_closed(self, id: RequestId) -> Bool {
  id.session == @session and @closed.covers(id.sequence)
}

pub spec fn SavingClient.is_being_rebuilt(self) -> Bool { @is_rebuilding }

// Whether the rebuild is over, and if it wasn't before, just its gaps have been closed.
pub spec fn SavingClient.has_ended_rebuild(self, before: SavingClient<Request>) -> Bool {
  not @is_rebuilding and every id: RequestId {
    is_gap = id.session == @session
      and id.sequence <= before.highest_number()
      and before.request(id) is none
    @is_closed(id) == (before.is_closed(id) or (before.is_being_rebuilt() and is_gap))
  }
}

// The random bytes that a client was made from.
pub spec fn SavingClient.identity(self) -> Token { @token }

pub spec fn SavingClient.has_made(self, record: ClientRecord<Request>) -> Bool {
  record.origin is some(origin) and origin.client == @token and origin.number <= @record_count
}

// Whether a record is this client's own start or finish, and is neither applied nor withdrawn.
pub spec fn SavingClient.can_withdraw(self, record: ClientRecord<Request>) -> Bool {
  record.session == @session
    and record.origin is some(origin)
    and origin.client == @token
    and match record.change {
      :started(sequence, _) => @starting.value_of(sequence) == origin.number
      :finished(span) =>
        span.first == span.last and @finishing.value_of(span.first) == origin.number
    }
}

// Whether a record can be withdrawn just if it could before, and its change is still under way.
pub spec fn SavingClient.keeps_the_rest_withdrawable(self, before: SavingClient<Request>) -> Bool {
  every record: ClientRecord<Request> {
    @can_withdraw(record)
      == (before.can_withdraw(record) and match record.change {
        :started(sequence, _) => @is_starting(RequestId { session: @session, sequence })
        :finished(span) => @is_finishing(RequestId { session: @session, sequence: span.first })
      })
  }
}

// Whether a record is new and can be withdrawn, while it's as it was for each earlier one.
pub spec fn SavingClient.has_just_made(
  self,
  before: SavingClient<Request>,
  record: ClientRecord<Request>,
) -> Bool {
  @has_made(record)
    and not before.has_made(record)
    and @can_withdraw(record)
    and every earlier: ClientRecord<Request> {
      if before.has_made(earlier) { @can_withdraw(earlier) == before.can_withdraw(earlier) }
    }
}

// One less than the next request's number.
pub spec fn SavingClient.last_number(self) -> Int { @last_number }

// The highest number whose start or finish has been applied, or 0.
pub spec fn SavingClient.highest_number(self) -> Int { @highest_number }

// Whether `lowest` is the least of the awaited requests, the starts that are neither applied nor
// withdrawn, and one more than the highest number applied.
pub spec fn SavingClient.is_lowest_awaited(self, lowest: Sequence) -> Bool {
  first = RequestId { session: @session, sequence: lowest }
  lowest <= @highest_number + 1
    and (lowest == @highest_number + 1 or @request(first) is not none or @is_starting(first))
    and every id: RequestId {
      if @request(id) is not none or @is_starting(id) { lowest <= id.sequence }
    }
}
