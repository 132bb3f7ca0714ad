// Attempts that a Server isn't running, because another Server cleared them or they have ended.
import ./helpers { Host, pass, stamp }

test "abandoning a replaced Server's attempt leaves its retry running" {
  var host = Host.new()
  request = stamp(host.open(), 1)
  stale = host.start(request, "pay 5")
  host.crash()
  retry = host.start(request, "pay 5")
  expect host.ask(request, "pay 5", waiter: 3) == "wait"

  expect host.abandon(stale).is_empty()
  expect host.ask(request, "pay 5", waiter: 4) == "wait"
  expect host.commit(retry.record("paid")) == [3, 4]
}

test "abandoning a replaced Server's attempt renews no lease, and remembers no contents" {
  var host = Host.new()
  request = stamp(host.open(), 1)
  stale = host.start(request, "pay 5")
  host.crash()
  pass(60s)
  expect host.abandon(stale).is_empty()

  pass(40s)
  expect host.named_for_expiry() == [1]
  expect host.ask(request, "pay 9") == "execute"
}

test "abandoning an attempt whose result was applied changes nothing" {
  var host = Host.new()
  request = stamp(host.open(), 1)
  attempt = host.start(request, "pay 5")
  pass(10s)
  _ = host.commit(attempt.record("paid"))
  pass(50s)
  expect host.abandon(attempt).is_empty()

  pass(50s)
  expect host.named_for_expiry() == [1]
  expect host.ask(request, "pay 5") == "replay paid"
}

test "a replaced Server's saved result still counts" {
  var host = Host.new()
  request = stamp(host.open(), 1)
  stale = host.start(request, "pay 5")
  host.crash()
  retry = host.start(request, "pay 5")
  expect host.ask(request, "pay 5", waiter: 3) == "wait"

  expect host.commit(stale.record("paid")) == [3]
  expect host.abandon(retry).is_empty()
  expect host.ask(request, "pay 5") == "replay paid"
}
