// Looks at what the server keeps in private fields, which no caller can see except as memory.

test "a long session forgets its abandoned attempts as they're acknowledged" {
  now = Clock.monotonic()
  var server = Server<Text, Int>.new(60s, Random.bytes(16))
  (id, opened) = server.open_session(Random.bytes(16))
  _ = server.apply(opened, now)

  var client = Client<Text>.new(id)
  is_acknowledged_first = each(false, true)
  for _ in 0..100 {
    stamp = client.start("a")
    :execute(attempt) = server.begin(stamp, "a", 0, now) else panic("the request wasn't cleared")
    _ = client.finish(stamp.id)
    record = server.keep_alive(client.acknowledgment(), now) else panic("there was no record")
    if is_acknowledged_first { _ = server.apply(record, now) }
    _ = server.abandon(attempt, now)
    if not is_acknowledged_first { _ = server.apply(record, now) }
  }

  expect server.sessions.get(id) is some(session) and session.abandoned.is_empty()
  expect server.running.is_empty()
}
