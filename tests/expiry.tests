import runonce { Acknowledgment, Attempt, Server, Span }
import ./helpers { Host, lease, pass, stamp }

test "a lease runs out exactly on time, and an earlier time doesn't shorten it" {
  start = Clock.monotonic()
  var server = Server<Text, Int>.new(lease, Random.bytes(16))
  (session, record) = server.open_session(Random.bytes(16))
  _ = server.apply(record, start)
  _ = server.keep_alive(Acknowledgment { session, lowest_awaited: 1 }, start - 10s)
  expect server.expiry_records(MonotonicTime.distant_past()).is_empty()
  expect server.expiry_records(start + lease - 1us).is_empty()
  expect server.expiry_records(start + lease) == [:expired(Span { first: 1, last: 1 })]
  expect server.expiry_records(MonotonicTime.distant_future()).size == 1
}

test "an expired session's requests are refused, and its serial isn't used again" {
  var host = Host.new()
  (ann, record) = host.server.open_session(List.filled(16, u8(each(0, 7, 255))))
  _ = host.commit(record)
  host.run(stamp(ann, 1), "a", "one")
  pass(lease)
  host.sweep()
  if each(false, true) { host.crash() }

  expect host.server.session_count() == 0 and host.server.result_count(ann) == 0
  expect host.ask(stamp(ann, 1), "a") == "refuse expired"
  expect host.ask(stamp(ann, 2), "b") == "refuse expired"
  acknowledgment = Acknowledgment { session: ann, lowest_awaited: 1 }
  expect host.server.keep_alive(acknowledgment, Clock.monotonic()) fails :expired
  expect host.open().serial == 2
}

test "any word from a client keeps its session, and not its neighbors'" {
  var host = Host.new()
  _ = host.open()
  ann = host.open()
  _ = host.open()
  host.run(stamp(ann, 1), "a", "one")
  var attempts: List<Attempt> = [host.start(stamp(ann, 2), "b")]
  start = Clock.monotonic()

  pass(lease / 2)
  if each(false, true) {
    _ = host.server.keep_alive(
      Acknowledgment { session: ann, lowest_awaited: 1 },
      Clock.monotonic(),
    )
  } else {
    decision = host.server.begin(stamp(ann, each(1, 2, 3)), each("a", "b"), 0, Clock.monotonic())
    if take decision is :execute(attempt) { attempts.push(attempt) }
  }

  // These end at the earlier time, so that only the client's word can keep the session.
  for attempt in take attempts { _ = host.server.abandon(attempt, start) }

  pass(lease / 2)
  host.sweep()
  expect host.server.session_count() == 1
  expect host.ask(stamp(ann, 1), "a") == "replay one"
}

test "a restart gives each session a whole lease" {
  var host = Host.new()
  ann = host.open()
  host.run(stamp(ann, 1), "a", "one")
  pass(lease * 10)
  host.crash()
  pass(lease - 1s)
  host.sweep()
  expect host.ask(stamp(ann, 1), "a") == "replay one"
}

test "an attempt that outlasts its session hands back its waiters, and doesn't revive it" {
  var host = Host.new()
  request = stamp(host.open(), 1)
  pass(lease)
  expiries = host.server.expiry_records(Clock.monotonic())
  attempt = host.start(request, "a")
  for record in expiries { _ = host.commit(record) }
  expect host.ask(request, "a", waiter: 7) == "wait"
  expect host.commit(attempt.record("one")) == [7]
  if each(false, true) { host.crash() }
  expect host.ask(request, "a") == "refuse expired"
}

test "a session that has lapsed can be renewed, if it hasn't been named for expiry" {
  var host = Host.new()
  ann = host.open()
  pass(150s)
  nothing_new = Acknowledgment { session: ann, lowest_awaited: 1 }
  expect host.server.keep_alive(nothing_new, Clock.monotonic()) is none
  pass(99s)
  expect host.named_for_expiry().is_empty()
  pass(1s)
  expect host.named_for_expiry() == [ann.serial]
}
