// Requests that run for longer than a lease.
import ./helpers { Host, pass, stamp }

test "a slow request keeps its session, and its result is replayed" {
  var host = Host.new()
  request = stamp(host.open(), 1)
  _ = host.open()
  attempt = host.start(request, "pay 5")
  pass(100s)
  expect host.named_for_expiry() == [2]
  host.sweep()

  pass(50s)
  _ = host.commit(attempt.record("paid"))
  pass(99s)
  expect host.named_for_expiry().is_empty()
  expect host.ask(request, "pay 5") == "replay paid"
}

test "a session lapses a whole lease after its last attempt is abandoned" {
  var host = Host.new()
  ann = host.open()
  quick = host.start(stamp(ann, 1), "a")
  slow = host.start(stamp(ann, 2), "b")
  pass(10s)
  _ = host.commit(quick.record("one"))
  pass(490s)
  expect host.named_for_expiry().is_empty()

  _ = host.server.abandon(slow)
  pass(99s)
  expect host.named_for_expiry().is_empty()
  pass(1s)
  expect host.named_for_expiry() == [1]
}
