// Laws about many calls. This file is only here for its proofs, and users can't import it.
import ./runonce { Acknowledgment, Attempt, Record, RequestId, Server, SessionId, Stamp }

// Every call that can change a server.
pub unique type Call =
  | open_session([u8; 16])
  | begin(Stamp, List<u8>, Int, MonotonicTime)
  | keep_alive(Acknowledgment, MonotonicTime)
  | apply(Record<Text>, MonotonicTime)
  | abandon(Attempt)

// A request whose result is among the saved records is never cleared again, whatever else was
// saved, in whatever order, and whatever happens after the restart.
pub fn is_cleared_after_restart(
  lease: Duration,
  saved: [Record<Text>],
  now: MonotonicTime,
  take calls: List<Call>,
  id: RequestId,
) -> Bool {
  require lease > 0s
  claim if any record in saved { record.settles(id) } { not result }

  var server = Server<Text, Int>.new(lease)
  for at, record in saved {
    invariant every earlier in saved[..at] {
      if earlier.settles(id) { server.is_settled(id) }
    }

    _ = server.apply(record, now)
  }

  is_cleared(edit server, calls, id)
}

// The same holds for a server that keeps running.
pub fn is_cleared(edit server: Server<Text, Int>, take calls: List<Call>, id: RequestId) -> Bool {
  claim if (old server).is_settled(id) { not result }

  for call in take calls {
    invariant if (old server).is_settled(id) { server.is_settled(id) }

    match take call {
      :open_session(random) => _ = server.open_session(random)
      :begin(stamp, contents, waiter, now) => {
        decision = server.begin(stamp, contents, waiter, now)
        if decision is :execute(attempt) and attempt.stamp.id == id { return true }
      }
      :keep_alive(acknowledgment, now) => _ = server.keep_alive(acknowledgment, now) catch _ {
        continue
      }
      :apply(record, now) => _ = server.apply(record, now)
      :abandon(attempt) => _ = server.abandon(attempt)
    }
  }

  false
}

// A snapshot rebuilds a server that has the same results, has closed the same requests, and has the
// same sessions open and expired.
pub fn from_snapshot(original: Server<Text, Int>, now: MonotonicTime) -> Server<Text, Int> {
  claim result.has_same_results(original)
  claim result.has_same_sessions(original)

  records = original.snapshot()
  var server = Server<Text, Int>.new(original.lease)
  for at, record in records {
    invariant every serial: Int {
      server.has_expired(serial) == any earlier in records[..at] { earlier.expires(serial) }
    }

    invariant every id: SessionId {
      server.is_open(id)
        == (not server.has_expired(id.serial)
          and any earlier in records[..at] { earlier.opens(id) })
    }

    invariant every id: RequestId {
      server.is_closed(id) == any earlier in records[..at] { earlier.closes(id) }
    }

    invariant every id: RequestId {
      if any earlier in records[..at] { earlier.settles(id) } { server.is_settled(id) }
    }

    invariant every id: RequestId {
      server.outcome(id) is none or identical(server.outcome(id), original.outcome(id))
    }

    _ = server.apply(record, now)
  }

  server
}
