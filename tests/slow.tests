// Requests that run for longer than a lease.
import ./helpers { Host, pass, stamp }

test "a slow request keeps its session, and its result is replayed" {
  var host = Host.new()
  request = stamp(host.open(), 1)
  _ = host.open()
  attempt = host.start(request, "pay 5")
  pass(100s)
  expect host.named_for_expiry() == [2]
  host.sweep()

  pass(50s)
  _ = host.commit(attempt.record("paid"))
  pass(99s)
  expect host.named_for_expiry().is_empty()
  expect host.ask(request, "pay 5") == "replay paid"
}

test "a session lapses a whole lease after its last attempt is abandoned" {
  var host = Host.new()
  ann = host.open()
  quick = host.start(stamp(ann, 1), "a")
  slow = host.start(stamp(ann, 2), "b")
  pass(10s)
  _ = host.commit(quick.record("one"))
  pass(490s)
  expect host.named_for_expiry().is_empty()

  _ = host.abandon(slow)
  pass(99s)
  expect host.named_for_expiry().is_empty()
  pass(1s)
  expect host.named_for_expiry() == [1]
}

test "a request that's been acknowledged keeps its session while it runs" {
  var host = Host.new()
  ann = host.open()
  slow = host.start(stamp(ann, 1), "a")
  host.run(stamp(ann, 2, lowest_awaited: 2), "b", "two")
  pass(500s)
  expect host.named_for_expiry().is_empty()

  _ = if each(false, true) { host.commit(slow.record("one")) } else { host.abandon(slow) }
  pass(99s)
  expect host.named_for_expiry().is_empty()
  pass(1s)
  expect host.named_for_expiry() == [1]
}

test "a slow request keeps its session, though an idle one shares its serial" {
  var host = Host.new()
  (first, saved_late) = host.server.open_session(List.filled(16, u8(1)))
  host.crash()
  (second, opened) = host.server.open_session(List.filled(16, u8(2)))
  _ = host.commit(opened)
  _ = host.commit(saved_late)
  expect first.serial == 1 and second.serial == 1 and host.open().serial == 2

  attempt = host.start(stamp(each(first, second), 1), "pay 5")
  pass(500s)
  expect host.named_for_expiry() == [2]
  _ = host.commit(attempt.record("paid"))
  pass(99s)
  expect host.named_for_expiry() == [2]
  pass(1s)
  expect host.named_for_expiry() == [1, 2]
}
