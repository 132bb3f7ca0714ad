// The client's side: numbering requests, and tracking which still await an answer.
part of runonce

// One session's requests. It keeps each until it's finished, so that a retry can send the same
// contents. It's unique because a copy would hand out the same numbers again.
pub unique type Client<Request: Owned> {
  pub readonly session: SessionId,
  next_sequence: Sequence,
  awaited: SortedMap<Sequence, Request>,
}
  claim @awaited.is_valid()
  claim every entry in @awaited.entries() { entry.key < @next_sequence }

  // A number stays used, and its request keeps its contents until it's finished for good. So a
  // retry never differs from the first attempt, and an acknowledgment never has to be taken back.
  claim every method {
    every id: RequestId {
      if (old self).has_issued(id) {
        @has_issued(id)
          and (@request(id) is none or identical(@request(id), (old self).request(id)))
      }
    }
  }

// Give each Client a session that was opened for it. A client that restarts needs a new one.
pub fn Client.new(session: SessionId) -> Client<Request> {
  claim result.session == session
  claim every id: RequestId { not result.has_issued(id) }

  Client { session, next_sequence: 1, awaited: SortedMap.new() }
}

// Numbers a new request, and returns the stamp to send with it.
pub fn Client.start(edit self, take request: Request) -> Stamp {
  claim not (old self).has_issued(result.id) and @awaits(result.id)
  claim identical(@request(result.id), some(old request))
  claim every id: RequestId {
    @has_issued(id) == (id == result.id or (old self).has_issued(id))
  }

  claim every id: RequestId { id == result.id or @awaits(id) == (old self).awaits(id) }
  claim @is_lowest_awaited(result.lowest_awaited)

  sequence = @next_sequence
  @next_sequence += 1
  _ = @awaited.put(sequence, request)
  @stamp(sequence)
}

pub fn Client.awaits(self, id: RequestId) -> Bool {
  claim result == (@request(id) is not none)

  id.session == @session and @awaited.has(id.sequence)
}

// Returns what to send again for one request, or none if it's no longer awaited.
pub fn Client.retry<Request: Owned + Copy>(self, id: RequestId) -> (Stamp, Request)? {
  claim (result is not none) == @awaits(id)
  claim if result is some((stamp, kept)) {
    stamp.id == id
      and @is_lowest_awaited(stamp.lowest_awaited)
      and identical(some(kept), @request(id))
  }

  if id.session != @session { return none }
  request = try @awaited.get(id.sequence)
  (@stamp(id.sequence), request)
}

// Lists the awaited requests, oldest first, such as to retry them all on a new connection.
pub fn Client.pending(self) -> List<RequestId> {
  claim every id: RequestId { result.has(id) == @awaits(id) }

  @awaited.keys().map(sequence => RequestId { session: @session, sequence })
}

// Stops awaiting a request, because it was answered or you've given up on it, and returns it. That
// lets the server discard its result. Returns none for a second answer, which you should ignore.
pub fn Client.finish(edit self, id: RequestId) -> Request? {
  claim (result is not none) == (old self).awaits(id)
  claim identical(result, (old self).request(id))
  claim every other: RequestId { @awaits(other) == (other != id and (old self).awaits(other)) }
  claim every other: RequestId { @has_issued(other) == (old self).has_issued(other) }

  if id.session != @session { return none }
  @awaited.remove(id.sequence)
}

// Returns what to send while there are no requests to send, to keep the session alive.
pub fn Client.acknowledgment(self) -> Acknowledgment {
  claim result.session == @session and @is_lowest_awaited(result.lowest_awaited)

  Acknowledgment { session: @session, lowest_awaited: @lowest_awaited() }
}

fn Client.stamp(self, sequence: Sequence) -> Stamp {
  Stamp { id: RequestId { session: @session, sequence }, lowest_awaited: @lowest_awaited() }
}

fn Client.lowest_awaited(self) -> Sequence {
  claim @is_lowest_awaited(result)

  @awaited.first()?.key else @next_sequence
}

// What was started under an id, if it's still awaited.
pub spec fn Client.request(self, id: RequestId) -> Request? {
  if id.session == @session { @awaited.value_of(id.sequence) } else { none }
}

pub spec fn Client.has_issued(self, id: RequestId) -> Bool {
  id.session == @session and id.sequence < @next_sequence
}

// Whether `lowest` acknowledges all that it can, and no request that's awaited or yet to be made.
pub spec fn Client.is_lowest_awaited(self, lowest: Sequence) -> Bool {
  lowest <= @next_sequence
    and (lowest == @next_sequence or @awaited.has(lowest))
    and every id: RequestId {
      if @awaits(id) { lowest <= id.sequence }
    }
}
