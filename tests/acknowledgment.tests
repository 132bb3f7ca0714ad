import runonce { Acknowledgment, Client }
import ./helpers { Host, stamp }

test "a stamp discards just the results below its lowest awaited number" {
  var host = Host.new()
  ann = host.open()
  host.run(stamp(ann, 1), "a", "one")
  host.run(stamp(ann, 2), "b", "two")
  host.run(stamp(ann, 3, lowest_awaited: 2), "c", "three")
  if each(false, true) { host.crash() }
  expect host.server.result_count(ann) == 2
  expect host.ask(stamp(ann, 1), "a") == "refuse acknowledged"
  expect host.ask(stamp(ann, 2), "b") == "replay two"
}

test "an acknowledgment counts once it's applied, and needs no second record" {
  var host = Host.new()
  ann = host.open()
  host.run(stamp(ann, 1), "a", "one")
  acknowledgment = Acknowledgment { session: ann, lowest_awaited: 2 }
  record =
    host.server.keep_alive(acknowledgment, Clock.monotonic()) else panic("there was no record")
  expect host.ask(stamp(ann, 1), "a") == "replay one"

  _ = host.commit(record)
  expect host.ask(stamp(ann, 1), "a") == "refuse acknowledged"
  expect host.server.result_count(ann) == 0
  expect host.server.keep_alive(acknowledgment, Clock.monotonic()) is none
}

test "a request that's acknowledged while it runs hands back its waiters, and stays closed" {
  var host = Host.new()
  ann = host.open()
  slow = host.start(stamp(ann, 1), "a")
  host.run(stamp(ann, 2, lowest_awaited: 2), "b", "two")
  expect host.ask(stamp(ann, 1), "a", waiter: 7) == "wait"

  waiters = if each(false, true) { host.commit(slow.record("one")) } else { host.abandon(slow) }

  expect waiters == [7]
  expect host.ask(stamp(ann, 1), "a") == "refuse acknowledged"
  expect host.server.result_count(ann) == 1
}

test "the largest number works like any other" {
  var host = Host.new()
  ann = host.open()
  host.run(stamp(ann, 1), "a", "one")
  last = stamp(ann, Int.max_value(), Int.max_value())
  host.run(last, "z", "last")
  expect host.ask(last, "z") == "replay last"
  expect host.ask(stamp(ann, Int.max_value() - 1), "y") == "refuse acknowledged"
  expect host.server.result_count(ann) == 1
}

test "the acknowledgment in a copy that waits or replays is ignored" {
  var host = Host.new()
  ann = host.open()
  host.run(stamp(ann, 1, 1), "pay 5", "one")
  attempt = host.start(stamp(ann, 2, 1), "pay 5")
  expect host.ask(stamp(ann, 2, 2), "pay 5", waiter: 7) == "wait"
  expect host.commit(attempt.record("two")) == [7]
  expect host.ask(stamp(ann, 2, 2), "pay 5") == "replay two"
  expect host.ask(stamp(ann, 1, 1), "pay 5") == "replay one"
  expect host.server.result_count(ann) == 2
}

test "a request that its client gave up on may still run, until that's acknowledged" {
  var host = Host.new()
  ann = host.open()
  var client = Client<Text>.new(ann)
  late = client.start("pay 5")
  _ = client.finish(late.id)
  next = client.start("pay 6")
  expect late == stamp(ann, 1, 1) and next == stamp(ann, 2, 2)

  results = [
    host.start(next, "pay 6").record<Text>("two"),
    host.start(late, "pay 5").record<Text>("one"),
  ]
  for at in each([0, 1], [1, 0]) { _ = host.commit(results[at]) }
  expect host.ask(late, "pay 5") == "refuse acknowledged"
  expect host.server.result_count(ann) == 1
}
