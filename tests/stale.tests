// Attempts that a Server isn't running, because another Server cleared them or they have ended.
import ./helpers { Host, stamp }

test "abandoning a replaced Server's attempt leaves its retry running" {
  var host = Host.new()
  request = stamp(host.open(), 1)
  stale = host.start(request, "pay 5")
  host.crash()
  retry = host.start(request, "pay 5")
  expect host.ask(request, "pay 5", waiter: 3) == "wait"

  expect host.server.abandon(stale).is_empty()
  expect host.ask(request, "pay 5", waiter: 4) == "wait"
  expect host.commit(retry.record("paid")) == [3, 4]
}
