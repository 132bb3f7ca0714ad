// The list of running requests.
import runonce { RunningRequest, Sequence, SessionId, Stamp }
import ./helpers { Host, pass, stamp }

fn entry(request: Stamp, cleared_at: MonotonicTime, waiter_count: Size) -> RunningRequest {
  id = request.id
  RunningRequest { serial: id.session.serial, sequence: id.sequence, cleared_at, waiter_count }
}

test "running requests are listed as they were cleared, with their times and waiters" {
  var host = Host.new()
  start = Clock.monotonic()
  ann = host.open()
  (one, two, three) = (stamp(ann, 1), stamp(ann, 2), stamp(ann, 3))
  pass(5s)
  first = host.start(three, "c")
  pass(1s)
  _ = host.start(one, "a")
  pass(1s)
  _ = host.start(two, "b")
  pass(1s)
  expect host.ask(one, "a", waiter: 1) == "wait"
  expect host.ask(one, "a", waiter: 2) == "wait"
  expect host.ask(one, "z", waiter: 3) == "refuse different_contents"
  expect host.server.running_requests()
    == [entry(three, start + 5s, 0), entry(one, start + 6s, 2), entry(two, start + 7s, 0)]

  pass(2s)
  _ = host.abandon(first)
  pass(1s)
  _ = host.start(three, "c")
  expect host.server.running_requests()
    == [entry(one, start + 6s, 2), entry(two, start + 7s, 0), entry(three, start + 11s, 0)]

  host.crash()
  expect host.server.running_requests().is_empty()
}

test "the order doesn't go by the times that were given, which may tie or run backward" {
  var host = Host.new()
  start = Clock.monotonic()
  ann = host.open()
  first = host.start(stamp(ann, 9), "a")
  expected = [
    entry(stamp(ann, 3), start + 7s, 0),
    entry(stamp(ann, 1), start - 2s, 0),
    entry(stamp(ann, 2), start - 2s, 0),
  ]
  for request in expected {
    _ = host.server.begin(stamp(ann, request.sequence), "a", 0, request.cleared_at)
  }

  _ = host.commit(first.record("one"))
  expect host.server.running_requests() == expected
}

test "a request is listed though it's been acknowledged" {
  var host = Host.new()
  ann = host.open()
  _ = host.start(stamp(ann, 1), "a")
  host.run(stamp(ann, 2, lowest_awaited: 2), "b", "two")
  expect host.server.running_requests() == [entry(stamp(ann, 1), Clock.monotonic(), 0)]
}

test "a request is listed until it ends, though an earlier record expires its session" {
  var host = Host.new()
  start = Clock.monotonic()
  request = stamp(host.open(), 1)
  pass(100s)
  [expiry] = host.server.expiry_records(Clock.monotonic()) else panic("the session wasn't named")
  pass(1s)
  attempt = host.start(request, "pay 5")
  expect host.ask(request, "pay 5", waiter: 7) == "wait"
  _ = host.commit(expiry)
  expect host.server.running_requests() == [entry(request, start + 101s, 1)]

  expect host.commit(attempt.record("paid")) == [7]
  expect host.server.running_requests().is_empty()
  expect host.ask(request, "pay 5") == "refuse expired"
}

test "an entry names its request by the session's serial and the request's number" {
  var host = Host.new()
  start = Clock.monotonic()
  (ann, bob) = (host.open(), host.open())
  pass(5s)
  _ = host.start(stamp(bob, 7), "a")
  pass(1s)
  _ = host.start(stamp(ann, 3), "b")
  expect host.ask(stamp(ann, 3), "b") == "wait"
  expect host.server.running_requests() == [
    RunningRequest { serial: 2, sequence: 7, cleared_at: start + 5s, waiter_count: 0 },
    RunningRequest { serial: 1, sequence: 3, cleared_at: start + 6s, waiter_count: 1 },
  ]
}

test "requests of two sessions that share a serial are both listed, though they look alike" {
  var host = Host.new()
  start = Clock.monotonic()
  (ann, bob) = (SessionId { serial: 1, token: [1; 16] }, SessionId { serial: 1, token: [2; 16] })
  for session in [ann, bob] { _ = host.commit(:opened(session)) }
  pass(5s)
  first = host.start(stamp(ann, 1), "a")
  _ = host.start(stamp(bob, 1), "a")
  alike = RunningRequest { serial: 1, sequence: 1, cleared_at: start + 5s, waiter_count: 0 }
  expect host.server.running_requests() == [alike, alike]

  _ = host.commit(first.record("one"))
  expect host.server.running_requests() == [alike]
}

type SessionIndex = Int where 0 <= it < 4

// Sends these requests in four sessions with fresh tokens, of which each pair shares a serial.
fn list_after(requests: [(SessionIndex, Sequence)]) -> List<RunningRequest> {
  var host = Host.new()
  sessions = List.filled_by(4, at => {
    var session = SessionId { serial: 1 + at / 2, token: [0; 16] }
    for place, byte in Random.bytes(16) { session.token[place] = byte }
    session
  })

  for session in sessions { _ = host.commit(:opened(session)) }
  for (at, sequence) in requests {
    expect host.ask(stamp(sessions[at], sequence), "a") is "execute" | "wait"
  }

  host.server.running_requests()
}

test "the list is the same whatever the tokens are, so it gives none away" (
  requests: List<(SessionIndex, Sequence)>,
) {
  (with_some_tokens, with_others) = (list_after(requests), list_after(requests))
  expect with_some_tokens == with_others
}
