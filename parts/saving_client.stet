// A client that survives its own restart, by giving you records to save.
part of runonce

// One session's requests, as a `Client` keeps them, except that a start or a finish only counts
// once you've saved its record and applied it. It's unique because a copy would hand out the same
// numbers again.
pub unique type SavingClient<Request: Owned + Copy> {
  pub readonly session: SessionId,
  last_sequence: Int where it >= 0,  // The highest number that was handed out or applied.
  highest_applied: Int where it >= 0,
  starting: SortedMap<Sequence, ()>,  // Starts whose records haven't been applied.
  awaited: SortedMap<Sequence, Request>,
}
  claim @starting.is_valid() and @awaited.is_valid()
  claim @highest_applied <= @last_sequence
  claim every entry in @starting.entries() { entry.key <= @last_sequence }
  claim every entry in @awaited.entries() { entry.key <= @highest_applied }

// After a restart, `apply` every saved record of the session before you call anything else.
pub fn SavingClient.new(session: SessionId) -> SavingClient<Request> {
  claim result.session == session and result.last_number() == 0 and result.highest_number() == 0
  claim every id: RequestId { result.request(id) is none and not result.is_starting(id) }

  SavingClient {
    session,
    last_sequence: 0,
    highest_applied: 0,
    starting: SortedMap.new(),
    awaited: SortedMap.new(),
  }
}

// Numbers a new request, and returns its id and the record to save with your own changes. Once
// you've applied that, `retry` gives you its stamp.
pub fn SavingClient.start(edit self, take request: Request) -> (RequestId, ClientRecord<Request>) {
  claim result.0.session == @session and result.0.sequence == (old self).last_number() + 1
  claim identical(result.1.request(result.0), some(old request))
  claim @last_number() == result.0.sequence and @highest_number() == (old self).highest_number()
  claim every id: RequestId {
    @is_starting(id) == (id == result.0 or (old self).is_starting(id))
  }

  claim every id: RequestId { identical(@request(id), (old self).request(id)) }

  @last_sequence += 1
  sequence: Sequence = @last_sequence
  _ = @starting.put(sequence, ())
  record = ClientRecord { session: @session, change: :started(sequence, request) }
  (RequestId { session: @session, sequence }, record)
}

// Takes in a record that has been saved, just now or before a restart. Records may come in any
// order, and more than once. Another session's record is refused, and changes nothing.
pub fn SavingClient.apply(edit self, take record: ClientRecord<Request>) fails OtherSession {
  claim fails == (old record.session != @session)
  claim if fails { identical(self, old self) }
  claim if succeeds {
    @last_number() == max((old self).last_number(), (old record).highest())
      and @highest_number() == max((old self).highest_number(), (old record).highest())
  }

  claim every id: RequestId {
    if succeeds {
      identical(@request(id), (old self).request(id) else (old record).request(id))
        and @is_starting(id) == ((old self).is_starting(id) and (old record).request(id) is none)
    }
  }

  if record.session != @session { fail OtherSession { session: record.session } }
  match take record.change {
    :started(sequence, request) => {
      @reach(sequence)
      _ = @starting.remove(sequence)
      if not @awaited.has(sequence) { _ = @awaited.put(sequence, request) }
    }
  }
}

pub fn SavingClient.awaits(self, id: RequestId) -> Bool {
  claim result == (@request(id) is not none)

  id.session == @session and @awaited.has(id.sequence)
}

// Returns what to send for one request, the first time and after, or none if it isn't awaited.
pub fn SavingClient.retry(self, id: RequestId) -> (Stamp, Request)? {
  claim (result is not none) == @awaits(id)
  claim if result is some((stamp, kept)) {
    stamp.id == id
      and @is_lowest_awaited(stamp.lowest_awaited)
      and identical(some(kept), @request(id))
  }

  if id.session != @session { return none }
  request = try @awaited.get(id.sequence)
  (Stamp { id, lowest_awaited: @lowest_awaited() }, request)
}

// Lists the awaited requests, oldest first, such as to retry them all after a restart.
pub fn SavingClient.pending(self) -> List<RequestId> {
  claim every id: RequestId { result.has(id) == @awaits(id) }

  @awaited.keys().map(sequence => RequestId { session: @session, sequence })
}

// Returns what to send while there are no requests to send, to keep the session alive.
pub fn SavingClient.acknowledgment(self) -> Acknowledgment {
  claim result.session == @session and @is_lowest_awaited(result.lowest_awaited)

  Acknowledgment { session: @session, lowest_awaited: @lowest_awaited() }
}

fn SavingClient.reach(edit self, applied: Sequence) {
  @last_sequence = max(@last_sequence, applied)
  @highest_applied = max(@highest_applied, applied)
}

// A restart may hand out any number above the highest applied, so none of those is acknowledged.
fn SavingClient.lowest_awaited(self) -> Sequence {
  claim @is_lowest_awaited(result)

  lowest: Sequence = @awaited.first()?.key else (@highest_applied + 1)
  min(lowest, @starting.first()?.key else lowest)
}

// What was started under an id, if it's awaited.
pub spec fn SavingClient.request(self, id: RequestId) -> Request? {
  if id.session == @session { @awaited.value_of(id.sequence) } else { none }
}

// Whether this client has started a request, and that's neither applied nor withdrawn.
pub spec fn SavingClient.is_starting(self, id: RequestId) -> Bool {
  id.session == @session and @starting.value_of(id.sequence) is not none
}

// One less than the next request's number.
pub spec fn SavingClient.last_number(self) -> Int { @last_sequence }

// The highest number whose start or finish has been applied, or 0.
pub spec fn SavingClient.highest_number(self) -> Int { @highest_applied }

// Whether `lowest` is the least of the awaited requests, the starts that are neither applied nor
// withdrawn, and one more than the highest number applied.
pub spec fn SavingClient.is_lowest_awaited(self, lowest: Sequence) -> Bool {
  first = RequestId { session: @session, sequence: lowest }
  lowest <= @highest_applied + 1
    and (lowest == @highest_applied + 1 or @request(first) is not none or @is_starting(first))
    and every id: RequestId {
      if @request(id) is not none or @is_starting(id) { lowest <= id.sequence }
    }
}
