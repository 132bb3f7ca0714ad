// A server with a window refuses the requests that are too far ahead of the oldest one awaited.
import runonce { Acknowledgment, Client, Server, SessionId }
import sim
import tasks
import ./helpers { Host, lease, pass, stamp }

const too_far = "refuse too_far_ahead"

test "results don't pile up behind a stuck request" {
  set_time_limit(120s)
  var host = Host.new(window: 3)
  ann = host.open()
  stuck = host.start(stamp(ann, 1), "pay 5")
  for sequence in 2..=3 { host.run(stamp(ann, sequence), "pay 5", "paid") }
  for sequence in 4..=100_000 { expect host.ask(stamp(ann, sequence), "pay 5") == too_far }
  expect host.server.result_count(ann) == 2
  expect host.server.running_requests().map(request => (request.serial, request.sequence))
    == [(ann.serial, stuck.stamp.id.sequence)]
}

test "a client retries a refused request under its number, once earlier ones have finished" {
  var host = Host.new(window: 3)
  ann = host.open()
  var client = Client<Text>.new(ann)
  sent = List.filled_by(4, _ => client.start("pay 5"))
  for request in sent[1..3] {
    host.run(request, "pay 5", "paid")
    _ = client.finish(request.id)
  }

  expect sent[3] == stamp(ann, 4, 1) and host.ask(sent[3], "pay 5") == too_far

  expect client.retry(sent[0].id) == (stamp(ann, 1, 1), "pay 5")
  host.run(stamp(ann, 1, 1), "pay 5", "paid")
  _ = client.finish(sent[0].id)

  expect client.retry(sent[3].id) == (stamp(ann, 4, 4), "pay 5")
  host.run(stamp(ann, 4, 4), "pay 5", "paid")
  expect host.server.result_count(ann) == 1
}

test "the contents of a request that's too far ahead aren't remembered" {
  var host = Host.new(window: 3)
  ann = host.open()
  expect host.ask(stamp(ann, 4, 1), "pay 5") == too_far
  expect host.ask(stamp(ann, 4, 2), "pay 6") == "execute"
}

test "the acknowledgment in a stamp that's too far ahead is ignored" {
  var host = Host.new(window: 3)
  ann = host.open()
  host.run(stamp(ann, 1, 1), "pay 5", "paid")
  expect host.ask(stamp(ann, 5, 2), "pay 5") == too_far
  expect host.server.result_count(ann) == 1
  expect host.ask(stamp(ann, 1, 1), "pay 5") == "replay paid"
}

test "a request that's too far ahead renews its session's lease" {
  var host = Host.new(window: 3)
  ann = host.open()
  pass(60s)
  expect host.ask(stamp(ann, 4, 1), "pay 5") == too_far
  pass(99s)
  expect host.named_for_expiry().is_empty()
  pass(1s)
  expect host.named_for_expiry() == [ann.serial]
}

test "an acknowledged request, or an expired or unknown session, keeps its own reason" {
  var host = Host.new(window: 3)
  ann = host.open()
  sent = Acknowledgment { session: ann, lowest_awaited: 10 }
  record = host.server.keep_alive(sent, Clock.monotonic()) else panic("there was no record")
  _ = host.commit(record)
  expect host.ask(stamp(ann, 9, 1), "pay 5") == "refuse acknowledged"
  expect host.ask(stamp(ann, 10, 1), "pay 5") == too_far  // Only the stamp counts.

  pass(lease)
  host.sweep()
  expect host.ask(stamp(ann, 10, 1), "pay 5") == "refuse expired"
  unopened = SessionId { ..ann, serial: 2 }
  expect host.ask(stamp(unopened, 10, 1), "pay 5") == "refuse unknown_session"
}

test "a window of 1 holds only the oldest request awaited" {
  var host = Host.new(window: 1)
  ann = host.open()
  expect host.ask(stamp(ann, 50, 50), "pay 5") == "execute"
  expect host.ask(stamp(ann, 51, 50), "pay 5") == too_far
}

test "with no window, no request is too far ahead" {
  var host = Host.new()
  expect host.ask(stamp(host.open(), each(1_000_000, Int.max_value()), 1), "pay 5") == "execute"
}

test "the largest numbers and windows don't overflow" {
  largest = Int.max_value()
  var host = Host.new(window: largest - 1)
  ann = host.open()
  expect host.ask(stamp(ann, largest, 1), "pay 5") == too_far
  expect host.ask(stamp(ann, largest, each(2, largest)), "pay 5") == "execute"

  host.restart_with(window: largest)
  expect host.ask(stamp(ann, largest, 1), "pay 5") == "execute"
}

test "a late copy of a running or saved request waits or replays, whatever its stamp" {
  var host = Host.new(window: 3)
  ann = host.open()
  late = stamp(ann, 4, 1)
  attempt = host.start(stamp(ann, 4, 2), "pay 5")
  expect host.ask(late, "pay 5", waiter: 1) == "wait"
  expect host.ask(late, "pay 6", waiter: 2) == "refuse different_contents"

  expect host.commit(attempt.record("paid")) == [1]
  expect host.ask(late, "pay 5") == "replay paid"
  expect host.ask(late, "pay 6") == "refuse different_contents"
}

test "an abandoned request only runs again inside the window, and keeps its contents" {
  var host = Host.new(window: 3)
  ann = host.open()
  attempt = host.start(stamp(ann, 4, 2), "pay 5")
  _ = host.abandon(attempt)
  expect host.ask(stamp(ann, 4, 1), "pay 5") == too_far
  expect host.ask(stamp(ann, 4, each(1, 2)), "pay 6") == "refuse different_contents"
  expect host.ask(stamp(ann, 4, 2), "pay 5") == "execute"
}

test "the window isn't saved, and a smaller one loses no result" {
  var host = Host.new(window: 10)
  ann = host.open()
  for sequence in 2..=6 { host.run(stamp(ann, sequence), "pay 5", "paid") }
  if each(false, true) { host.compact() }

  host.restart_with(window: 3)
  expect host.server.result_count(ann) == 5
  expect host.ask(stamp(ann, 6), "pay 5") == "replay paid"
  expect host.ask(stamp(ann, 7), "pay 5") == too_far

  host.restart_with(window: none)
  expect host.ask(stamp(ann, 11), "pay 5") == "execute"
}

fn window_of_new_server(idle: Duration, window: Int?) -> Int? {
  tasks.isolated(() => Server<Text, Int>.new(idle, Random.bytes(16), window).window)
}

test "a window below 1 panics, as a lease of zero does" {
  sim.allow_panics(2)
  expect window_of_new_server(lease, 1) == 1
  expect window_of_new_server(0s, none) fails tasks.StopReport { .. }
  expect window_of_new_server(lease, each(0, -1, Int.min_value())) fails tasks.StopReport { .. }
}
