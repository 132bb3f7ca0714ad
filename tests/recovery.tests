import random
import runonce { SessionId, Span }
import ./helpers { Host, lease, pass, stamp }

// Returns a session that has expired, one that has results and one that has never been used.
fn fill(edit host: Host) -> (SessionId, SessionId, SessionId) {
  gone = host.open()
  host.run(stamp(gone, 1), "a", "gone")
  pass(lease)
  host.sweep()

  busy = host.open()
  host.run(stamp(busy, 1), "a", "one")
  host.run(stamp(busy, 3, lowest_awaited: 2), "c", "three")
  (gone, busy, host.open())
}

test "a snapshot rebuilds a server that decides in the same way" {
  var host = Host.new()
  (gone, busy, unused) = fill(edit host)
  host.compact()
  host.crash()
  expect host.ask(stamp(gone, 1), "a") == "refuse expired"
  expect host.ask(stamp(busy, 1), "a") == "refuse acknowledged"
  expect host.ask(stamp(busy, 2), "b") == "execute"
  expect host.ask(stamp(busy, 3), "c") == "replay three"
  expect host.ask(stamp(busy, 3), "d") == "refuse different_contents"
  expect host.ask(stamp(unused, 1), "a") == "execute"
  expect host.open().serial == 4
}

test "records can be applied in any order, and twice" (seed: Int) {
  var host = Host.new(), rng = random.new(seed)
  _ = fill(edit host)
  before = host.server.snapshot()
  host.disk = host.disk + host.disk
  rng.shuffle(edit host.disk)
  host.crash()
  expect host.server.snapshot() == before
}

test "old records that are left beside a snapshot change nothing" (seed: Int) {
  var host = Host.new(), rng = random.new(seed)
  _ = fill(edit host)
  before = host.server.snapshot()
  leftovers = host.disk.filter(_ => rng.below(2) == 0)
  host.compact()
  host.disk += leftovers
  rng.shuffle(edit host.disk)
  host.crash()
  expect host.server.snapshot() == before
}

test "a thousand expired sessions leave one record" {
  var host = Host.new()
  for _ in 0..1000 {
    host.run(stamp(host.open(), 1), "a", "one")
    pass(lease)
    host.sweep()
  }

  host.compact()
  expect host.disk.size == 1
  host.crash()
  expect host.open().serial == 1001
}

test "a restart forgets an abandoned request's contents" {
  var host = Host.new()
  request = stamp(host.open(), 1)
  attempt = host.start(request, "pay 5")
  _ = host.abandon(attempt)
  expect host.ask(request, "pay 500") == "refuse different_contents"

  if each(false, true) { host.compact() }
  host.crash()
  expect host.ask(request, "pay 500") == "execute"
}

test "a session whose opening was never saved splits a run of expired ones, and stays unknown" {
  var host = Host.new()
  _ = host.open()
  (unsaved, _) = host.server.open_session(Random.bytes(16))
  third = host.open()
  pass(lease)
  host.sweep()
  expect host.server.snapshot()
    == [:expired(Span { first: 1, last: 1 }), :expired(Span { first: 3, last: 3 })]

  host.compact()
  host.crash()
  expect host.ask(stamp(unsaved, 1), "pay 5") == "refuse unknown_session"
  expect host.ask(stamp(third, 1), "pay 5") == "refuse expired"
  expect host.open().serial == 4
}
