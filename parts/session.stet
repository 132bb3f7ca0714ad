// What a server keeps for one session.
part of runonce

type Session<Reply: Owned> {
  renewed_at: MonotonicTime,
  lowest_awaited: Sequence,
  results: SortedMap<Sequence, Outcome<Reply>>,

  // Requests whose attempts saved nothing. They may run again, but only with the same contents.
  abandoned: SortedMap<Sequence, Digest>,
}
  claim @results.is_valid() and @abandoned.is_valid()
  claim every entry in @results.entries() { entry.key >= @lowest_awaited }
  claim every entry in @abandoned.entries() { entry.key >= @lowest_awaited }

fn Session.new(now: MonotonicTime) -> Session<Reply> {
  Session {
    renewed_at: now,
    lowest_awaited: 1,
    results: SortedMap.new(),
    abandoned: SortedMap.new(),
  }
}

// Tasks may pass their times out of order, and an earlier one mustn't shorten the lease.
fn Session.renew(edit self, now: MonotonicTime) { @renewed_at = max(@renewed_at, now) }

// A client may give up on a request while it runs, and then its result isn't kept.
fn Session.complete(edit self, sequence: Sequence, take outcome: Outcome<Reply>) {
  if sequence >= @lowest_awaited and not @results.has(sequence) {
    _ = @results.put(sequence, outcome)
  }
}

fn Session.abandon(edit self, sequence: Sequence, digest: Digest) {
  if sequence >= @lowest_awaited { _ = @abandoned.put(sequence, digest) }
}

// Acknowledgments can arrive out of order, and a late one mustn't reopen any request.
fn Session.acknowledge(edit self, lowest_awaited: Sequence) {
  if lowest_awaited <= @lowest_awaited { return }
  key_ranges.remove(edit @results, @lowest_awaited, lowest_awaited - 1)
  key_ranges.remove(edit @abandoned, @lowest_awaited, lowest_awaited - 1)
  @lowest_awaited = lowest_awaited
}

// Returns the records that rebuild this session.
fn Session.records<Reply: Owned + Copy>(self, session: SessionId) -> List<Record<Reply>> {
  claim every id: RequestId {
    if id.session == session and @is_settled(id.sequence) {
      any record in result { record.settles(id) }
    }
  }

  claim every record in result {
    every id: RequestId {
      (if record.closes(id) { id.session == session and id.sequence < @lowest_awaited })
        and if record.outcome(id) is not none {
          id.session == session and identical(record.outcome(id), @results.value_of(id.sequence))
        }
    }
  }

  claim any record in result { record.opens(session) }
  claim every record in result {
    every id: SessionId { record.opens(id) == (id == session) }
  }

  lowest_awaited = @lowest_awaited
  var records: List<Record<Reply>> = @results.iter().map(
    (sequence, outcome) => :completed(
      Stamp { id: RequestId { session, sequence }, lowest_awaited },
      outcome,
    )
  )
  records.push(:acknowledged(Acknowledgment { session, lowest_awaited }))

  records
}

spec fn Session.is_settled(self, sequence: Sequence) -> Bool {
  sequence < @lowest_awaited or @results.value_of(sequence) is not none
}
