// What a server keeps for one session.
part of runonce

type Session<Reply: Owned> {
  renewed_at: MonotonicTime,
  running_count: Int,  // Lets a sweep spare this session without looking at any request.
  lowest_awaited: Sequence,
  results: SortedMap<Sequence, Outcome<Reply>>,

  // Requests whose attempts saved nothing. They may run again, but only with the same contents.
  abandoned: SortedMap<Sequence, Digest>,
}
  claim @results.is_valid() and @abandoned.is_valid()
  claim every entry in @results.entries() { entry.key >= @lowest_awaited }
  claim every entry in @abandoned.entries() { entry.key >= @lowest_awaited }

fn Session.new(now: MonotonicTime) -> Session<Reply> {
  Session {
    renewed_at: now,
    running_count: 0,
    lowest_awaited: 1,
    results: SortedMap.new(),
    abandoned: SortedMap.new(),
  }
}

// Tasks may pass their times out of order, and an earlier one mustn't shorten the lease.
fn Session.renew(edit self, now: MonotonicTime) { @renewed_at = max(@renewed_at, now) }

// A client that's waiting for an answer has no reason to call, so its silence doesn't count.
fn Session.has_lapsed(self, lease: Duration, now: MonotonicTime) -> Bool {
  @running_count == 0 and now - @renewed_at >= lease
}

// A client may give up on a request while it runs, and then its result isn't kept.
fn Session.complete(edit self, sequence: Sequence, take outcome: Outcome<Reply>) {
  if sequence >= @lowest_awaited and not @results.has(sequence) {
    _ = @results.put(sequence, outcome)
  }
}

fn Session.abandon(edit self, sequence: Sequence, digest: Digest) {
  claim every other: Sequence {
    @abandoned.value_of(other)
      == if other == sequence and sequence >= @lowest_awaited {
        some(digest)
      } else {
        (old @abandoned).value_of(other)
      }
  }

  if sequence >= @lowest_awaited { _ = @abandoned.put(sequence, digest) }
}

// Acknowledgments can arrive out of order, and a late one mustn't reopen any request.
fn Session.acknowledge(edit self, lowest_awaited: Sequence) {
  if lowest_awaited <= @lowest_awaited { return }
  key_ranges.remove(edit @results, @lowest_awaited, lowest_awaited - 1)
  key_ranges.remove(edit @abandoned, @lowest_awaited, lowest_awaited - 1)
  @lowest_awaited = lowest_awaited
}

// Returns the records that rebuild this session.
fn Session.records<Reply: Owned + Copy>(self, session: SessionId) -> List<Record<Reply>> {
  claim every id: RequestId {
    if id.session == session and @is_settled(id.sequence) {
      any record in result { record.settles(id) }
    }
  }

  claim every record in result {
    every id: RequestId {
      (if record.closes(id) { id.session == session and id.sequence < @lowest_awaited })
        and if record.outcome(id) is not none {
          id.session == session and identical(record.outcome(id), @results.value_of(id.sequence))
        }
    }
  }

  claim any record in result { record.opens(session) }
  claim every record in result {
    every id: SessionId { record.opens(id) == (id == session) }
  }

  lowest_awaited = @lowest_awaited
  var records: List<Record<Reply>> = @results.iter().map(
    (sequence, outcome) => :completed(
      Stamp { id: RequestId { session, sequence }, lowest_awaited },
      outcome,
    )
  )
  records.push(:acknowledged(Acknowledgment { session, lowest_awaited }))

  records
}

spec fn Session.is_settled(self, sequence: Sequence) -> Bool {
  sequence < @lowest_awaited or @results.value_of(sequence) is not none
}

// A record expires a whole serial, which two sessions share if a replaced Server's opening was
// saved late. So a serial only counts once all its sessions, which lie side by side, have lapsed.
fn lapsed_serials<Reply: Owned>(
  sessions: SortedMap<SessionId, Session<Reply>>,
  lease: Duration,
  now: MonotonicTime,
) -> SpanSet {
  proved require sessions.is_valid()
  claim every serial: Int {
    result.covers(serial) == have_all_lapsed(sessions.entries(), serial, lease, now)
  }

  spec all = sessions.entries()
  prove every at in 1..all.size { all[at - 1].key.serial <= all[at].key.serial }

  var lapsed = SpanSet.new(), serial = 0, is_lapsed = false
  for at, entry in sessions.iter() {
    invariant at <= all.size and identical(_rest.entries(), all[at..])
    invariant serial == if at == 0 { 0 } else { all[at - 1].key.serial }
    invariant is_lapsed == have_all_lapsed(all[..at], serial, lease, now)
    invariant every other: Int {
      lapsed.covers(other) == (other != serial and have_all_lapsed(all[..at], other, lease, now))
    }

    prove at < all.size and identical(entry, all[at])
    if entry.key.serial != serial {
      if is_lapsed { lapsed.add(Span { first: serial, last: serial }) }
      serial = entry.key.serial
      is_lapsed = true
    }

    is_lapsed = is_lapsed and entry.value.has_lapsed(lease, now)
  }

  if is_lapsed { lapsed.add(Span { first: serial, last: serial }) }
  lapsed
}

// Whether a serial has a session among these, and only lapsed ones.
spec fn have_all_lapsed<Reply: Owned>(
  sessions: [sorted.Entry<SessionId, Session<Reply>>],
  serial: Int,
  lease: Duration,
  now: MonotonicTime,
) -> Bool {
  (any entry in sessions { entry.key.serial == serial }) and every entry in sessions {
    entry.key.serial != serial or entry.value.has_lapsed(lease, now)
  }
}
