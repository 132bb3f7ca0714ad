// Laws about a server that's rebuilt from its records.
part of proved

// Anything that `Server.new` accepts. No record holds these, so a restart may change them.
pub data Settings { lease: Duration, random: Token, window: Int? }
  where lease > 0s and if window is some(size) { size >= 1 }

// A restarted server knows just what its records say, whatever their order, however often each is
// repeated, and whatever its window.
pub fn restart(settings: Settings, saved: [Record<Text>], now: MonotonicTime) -> Server<Text, Int> {
  claim is_rebuilt_from(result, saved) and result.window == settings.window

  // Each session gets a whole lease.
  claim result.lease == settings.lease and every id: SessionId {
    if result.is_open(id) { result.renewed_at(id) == now }
  }

  var server = Server<Text, Int>.new(settings.lease, settings.random, settings.window)
  for at, record in saved {
    invariant is_rebuilt_from(server, saved[..at])

    _ = server.apply(record, now)
  }

  server
}

pub spec fn is_rebuilt_from(server: Server<Text, Int>, saved: [Record<Text>]) -> Bool {
  (every serial: Int {
    server.has_expired(serial) == any record in saved { record.expires(serial) }
  })
    and (every id: SessionId {
      server.is_open(id)
        == (not server.has_expired(id.serial) and any record in saved { record.opens(id) })
    })
    and (every id: RequestId {
      server.is_closed(id) == any record in saved { record.closes(id) }
    })
    and (every id: RequestId {
      if any record in saved { record.settles(id) } { server.is_settled(id) }
    })
    and (every id: RequestId {
      server.outcome(id) is none
        or any record in saved { identical(record.outcome(id), server.outcome(id)) }
    })
    and every id: RequestId {
      server.running_digest(id) is none and server.abandoned_digest(id) is none
    }
}

// After a restart and any calls, a saved request's retry gets its result, and other contents are
// refused, until a record closes it. From then on, every retry is refused.
pub fn retry_after_restart(
  settings: Settings,
  saved: [Record<Text>],
  now: MonotonicTime,
  take calls: List<Call>,
  stamp: Stamp,
  contents: [u8],
  later: MonotonicTime,
) -> Decision<Text> {
  spec id = stamp.id
  spec given = sha256.sha256(contents)
  spec is_saved = any record in saved { record.outcome(id) is not none }
  spec was_closed = any record in saved { record.closes(id) }
  spec is_closed = was_closed or any call in old calls { call.closes(id) }

  claim if is_saved and not is_closed {
    any record in saved {
      record.outcome(id) is some(outcome) and answers(result, outcome, given)
    }
  }

  claim if was_closed or (is_saved and is_closed) { result is :refuse(_) }

  var server = restart(settings, saved, now)
  make_calls(edit server, calls)
  server.begin(stamp, contents, 0, later)
}

// Whether a decision replays a result for its own contents, or refuses others.
pub spec fn answers(
  decision: Decision<Text>,
  outcome: Outcome<Text>,
  given: runonce.Digest,
) -> Bool {
  if outcome.digest == given {
    decision is :replay(reply) and reply == outcome.reply
  } else {
    decision is :refuse(:different_contents)
  }
}

// A restart doesn't turn new work away: if the records leave a request's session open, and say
// nothing of the request, it's cleared unless it's too far ahead.
pub fn first_try_after_restart(
  settings: Settings,
  saved: [Record<Text>],
  now: MonotonicTime,
  stamp: Stamp,
  contents: [u8],
  later: MonotonicTime,
) -> Decision<Text> {
  claim (result is :execute(_))
    == ((any record in saved { record.opens(stamp.id.session) })
      and (every record in saved { not record.settles(stamp.id) })
      and not stamp.is_too_far_ahead(settings.window))

  var server = restart(settings, saved, now)
  server.begin(stamp, contents, 0, later)
}

// A request whose result is among the saved records is never cleared again, whatever else was
// saved, in whatever order, and whatever happens after the restart.
pub fn is_cleared_after_restart(
  settings: Settings,
  saved: [Record<Text>],
  now: MonotonicTime,
  take calls: List<Call>,
  id: RequestId,
) -> Bool {
  claim if any record in saved { record.settles(id) } { not result }

  var server = restart(settings, saved, now)
  is_cleared(edit server, calls, id)
}

// Results don't pile up. So long as each saved result's stamp is inside the window, as that of any
// request that it clears is, no two results that a session keeps are a window or more apart.
pub fn serve_with_window(
  settings: Settings,
  saved: [Record<Text>],
  now: MonotonicTime,
  take calls: List<Call>,
) -> Server<Text, Int> {
  spec are_inside = (every record in saved { is_inside(record, settings.window) })
    and every call in old calls { call.is_inside(settings.window) }

  claim every id: RequestId {
    every other: RequestId {
      if are_inside
          and settings.window is some(size)
          and other.session == id.session
          and result.outcome(id) is not none
          and result.outcome(other) is not none {
        id.sequence - other.sequence < size
      }
    }
  }

  var server = restart(settings, saved, now)
  make_calls(edit server, calls)
  server
}

// A snapshot rebuilds a server that has the same results, has closed the same requests, and has the
// same sessions open and expired, whatever its settings.
pub fn from_snapshot(
  original: Server<Text, Int>,
  settings: Settings,
  now: MonotonicTime,
) -> Server<Text, Int> {
  claim result.has_same_results(original)
  claim result.has_same_sessions(original)

  restart(settings, original.snapshot(), now)
}
