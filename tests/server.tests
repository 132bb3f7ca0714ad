import runonce { Acknowledgment, Refusal, SessionId }
import ./helpers { Host, stamp }

test "a saved result is replayed, and only for the same contents" {
  var host = Host.new()
  request = stamp(host.open(), 1)
  host.run(request, "pay 5", "paid")
  if each(false, true) { host.crash() }
  expect host.ask(request, "pay 6") == "refuse different_contents"
  expect host.ask(request, "") == "refuse different_contents"
  expect host.ask(request, "pay 5") == "replay paid"
}

test "other numbers and other sessions are separate requests" {
  var host = Host.new()
  ann = host.open()
  bo = host.open()
  host.run(stamp(ann, 2), "pay", "paid")
  expect host.ask(stamp(ann, 1), "pay") == "execute"
  expect host.ask(stamp(bo, 2), "pay") == "execute"
}

test "duplicates are parked until the result is applied, and handed back once" {
  var host = Host.new()
  request = stamp(host.open(), 1)
  attempt = host.start(request, "pay 5")
  expect host.ask(request, "pay 5", waiter: 1) == "wait"
  expect host.ask(request, "pay 6", waiter: 2) == "refuse different_contents"

  record = attempt.record<Text>("paid")
  expect host.ask(request, "pay 5", waiter: 3) == "wait"
  expect host.commit(record) == [1, 3]
  expect host.commit(record).is_empty()
}

test "an abandoned request may run again, with the same contents" {
  var host = Host.new()
  request = stamp(host.open(), 1)
  attempt = host.start(request, "pay 5")
  expect host.ask(request, "pay 5", waiter: 1) == "wait"
  expect host.abandon(attempt) == [1]
  expect host.ask(request, "pay 6") == "refuse different_contents"
  expect host.ask(request, "pay 5") == "execute"
}

test "after a crash, a request runs again only if its record wasn't saved" {
  var host = Host.new()
  request = stamp(host.open(), 1)
  attempt = host.start(request, "pay")
  was_saved = each(false, true)
  if was_saved { host.save(attempt.record("paid")) }
  host.crash()
  expect host.ask(request, "pay") == if was_saved { "replay paid" } else { "execute" }
}

test "a session is unknown if it was guessed, or its record wasn't applied" {
  var host = Host.new()
  guessed = SessionId { ..host.open(), token: [0; 16] }
  (unsaved, _) = host.server.open_session(Random.bytes(16))
  expect host.ask(stamp(each(guessed, unsaved), 1), "pay") == "refuse unknown_session"
}

test "a token holds all the random bytes, and a guess that misses any one is refused" {
  var host = Host.new()
  random = List.filled_by(16, at => u8(100 + at))
  (ann, record) = host.server.open_session(random)
  _ = host.commit(record)
  expect ann.token[..] == random[..]
  host.run(stamp(ann, 1), "a", "one")
  _ = host.start(stamp(ann, 2), "b")

  var guess = ann
  guess.token[each(0..16)] ^= 1
  expect host.ask(stamp(guess, 1), "a") == "refuse unknown_session"
  expect host.ask(stamp(guess, 2), "b") == "refuse unknown_session"
  forged = Acknowledgment { session: guess, lowest_awaited: 2 }
  expect host.server.keep_alive(forged, Clock.monotonic()) fails :unknown_session
  expect host.ask(stamp(ann, 1), "a") == "replay one"
}

test "sessions that are opened at once get their own serials, whichever is applied first" {
  var host = Host.new()
  (ann, ann_opened) = host.server.open_session(Random.bytes(16))
  (bo, _) = host.server.open_session(Random.bytes(16))
  _ = host.commit(ann_opened)
  expect ann.serial == 1 and bo.serial == 2 and host.open().serial == 3
}

test "serials carry on after a crash" {
  var host = Host.new()
  expect host.open().serial == 1
  host.crash()
  expect host.open().serial == 2
}

test "each refusal says why in words" {
  expect Refusal.all.map(why => "{why}") == [
    "the request's number was already used for different contents",
    "the request was already acknowledged",
    "the session has expired",
    "the session is unknown",
    "the request is too far ahead of the oldest one awaited",
  ]
}
