// Laws about many calls. This file is only here for its proofs, and users can't import it.
import ./runonce { Acknowledgment, Attempt, Record, RequestId, Server, Stamp }

// Every call that can change a server.
pub unique type Call =
  | open_session([u8; 16])
  | begin(Stamp, List<u8>, Int, MonotonicTime)
  | keep_alive(Acknowledgment, MonotonicTime)
  | apply(Record<Text>, MonotonicTime)
  | abandon(Attempt)

// A request whose result is among the saved records is never cleared again, whatever else was
// saved, in whatever order, and whatever happens after the restart.
pub fn is_cleared_after_restart(
  lease: Duration,
  saved: [Record<Text>],
  now: MonotonicTime,
  take calls: List<Call>,
  id: RequestId,
) -> Bool {
  require lease > 0s
  claim if any record in saved { record.outcome(id) is not none or record.closes(id) } {
    not result
  }

  var server = Server<Text, Int>.new(lease)
  for at, record in saved {
    invariant every earlier in saved[..at] {
      if earlier.outcome(id) is not none or earlier.closes(id) { server.is_settled(id) }
    }

    _ = server.apply(record, now)
  }

  is_cleared(edit server, calls, id)
}

// The same holds for a server that keeps running.
pub fn is_cleared(edit server: Server<Text, Int>, take calls: List<Call>, id: RequestId) -> Bool {
  claim if (old server).is_settled(id) { not result }

  for call in take calls {
    invariant if (old server).is_settled(id) { server.is_settled(id) }

    match take call {
      :open_session(random) => _ = server.open_session(random)
      :begin(stamp, contents, waiter, now) => {
        decision = server.begin(stamp, contents, waiter, now)
        if decision is :execute(attempt) and attempt.stamp.id == id { return true }
      }
      :keep_alive(acknowledgment, now) => _ = server.keep_alive(acknowledgment, now) catch _ {
        continue
      }
      :apply(record, now) => _ = server.apply(record, now)
      :abandon(attempt) => _ = server.abandon(attempt)
    }
  }

  false
}
