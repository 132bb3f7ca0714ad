// Times a million requests or sessions in each of the shapes that strain the bookkeeping.
import random
import runonce {
  Acknowledgment, Attempt, Client, ClientRecord, SavingClient, Server, SessionId, Stamp,
}

const count = 1_000_000
const lease = 60s
const contents: [u8; 100] = [7; 100]
const any_session = SessionId { serial: 1, token: [7; 16] }

fn main() {
  now = Clock.monotonic()
  one_at_a_time(now)
  all_awaited_at_once(now)
  behind_a_stuck_request(now, window: 3)
  behind_a_stuck_request(now, window: count)
  many_sessions(now)
  all_running_at_once(now, session_count: 1)
  all_running_at_once(now, session_count: count)
  saved_behind_a_stuck_request()
  rebuilding("half a million starts and their finishes", starts: count / 2, finishes: count / 2)
  rebuilding("a million starts", starts: count, finishes: 0)
}

fn one_at_a_time(now: MonotonicTime) {
  var server = Server<Int, Int>.new(lease, Random.bytes(16))
  var client = Client<Int>.new(open(edit server, now))
  timed("requests, one at a time", () => {
    for number in 0..count {
      stamp = client.start(number)
      run(edit server, stamp, now)
      _ = client.finish(stamp.id)
    }
  })

  if server.result_count(client.session) != 1 { panic("results piled up") }
}

fn all_awaited_at_once(now: MonotonicTime) {
  var server = Server<Int, Int>.new(lease, Random.bytes(16)), rng = random.new(1)
  var client = Client<Int>.new(open(edit server, now))
  var stamps = List.filled_by(count, number => client.start(number))
  rng.shuffle(edit stamps)
  timed("requests, all awaited and shuffled", () => {
    for stamp in stamps { run(edit server, stamp, now) }
  })

  timed("rebuilding from their snapshot", () => { server = rebuilt(server, now) })
  timed("acknowledging them one by one", () => {
    for id in client.pending() {
      _ = client.finish(id)
      if server.keep_alive(client.acknowledgment(), now) is some(record) {
        _ = server.apply(record, now)
      }
    }
  })

  if server.result_count(client.session) != 0 { panic("results were left") }
}

fn behind_a_stuck_request(now: MonotonicTime, window: Int) {
  var server = Server<Int, Int>.new(lease, Random.bytes(16), window)
  var client = Client<Int>.new(open(edit server, now))
  _ = client.start(0)
  timed("requests behind a stuck one, with a window of {window}", () => {
    for number in 1..count {
      stamp = client.start(number)
      if server.begin(stamp, contents, 0, now) is :execute(attempt) {
        _ = server.apply(attempt.record(0), now)
        _ = client.finish(stamp.id)
      }
    }
  })

  if server.result_count(client.session) != window - 1 { panic("the wrong results were kept") }
  timed("retrying those that are left", () => {
    for id in client.pending() {
      (stamp, _) = client.retry(id) else panic("a pending request isn't awaited")
      run(edit server, stamp, now)
      _ = client.finish(id)
    }
  })

  if server.result_count(client.session) > window { panic("results piled up") }
}

fn many_sessions(now: MonotonicTime) {
  var server = Server<Int, Int>.new(lease, Random.bytes(16)), sessions = List<SessionId>()
  timed("opening sessions", () => {
    sessions = List.filled_by(count, _ => open(edit server, now))
  })

  for at in 0..count by 2 {
    _ = server.keep_alive(Acknowledgment { session: sessions[at], lowest_awaited: 1 }, now + 1s)
  }

  timed("expiring every other one", () => sweep(edit server, now + lease))
  timed("rebuilding from their snapshot", () => { server = rebuilt(server, now) })
  timed("expiring the rest", () => sweep(edit server, now + lease))
  if server.snapshot().size != 1 { panic("expired sessions were left") }
}

fn all_running_at_once(now: MonotonicTime, session_count: Size) {
  var server = Server<Int, Int>.new(lease, Random.bytes(16))
  var rng = random.new(1)
  var attempts = List<Attempt>()
  var clients = List.filled_by(session_count, _ => Client<Int>.new(open(edit server, now)))
  stamps = List.filled_by(count, number => clients[number % session_count].start(number))
  timed("starting requests in {session_count.with_noun("session", "sessions")}", () => {
    for stamp in stamps { attempts.push(start(edit server, stamp, now)) }
  })

  timed("looking for lapsed sessions 20 times", () => {
    for _ in 0..20 { sweep(edit server, now) }
  })

  timed("listing them", () => {
    if server.running_requests().size != count { panic("requests were left out") }
  })

  rng.shuffle(edit attempts)
  timed("saving or abandoning them, shuffled", () => {
    while attempts.pop() is some(attempt) {
      _ = if attempts.size % 2 == 0 {
        server.apply(attempt.record(0), now)
      } else {
        server.abandon(attempt, now)
      }
    }
  })

  sweep(edit server, now + lease)
  if server.session_count() != 0 { panic("idle sessions were left") }
}

// Every other start is withdrawn.
fn saved_behind_a_stuck_request() {
  var client = SavingClient<Int>.new(any_session, Random.bytes(16))
  client.apply(client.start(0).1)
  timed("saved requests behind a stuck one", () => {
    for number in 0..count {
      (_, unsaved) = client.start(number)
      (id, start) = client.start(number)
      client.apply(start)
      (_, finish) = client.finish(id) else panic("a request wasn't finished")
      client.apply(finish)
      client.withdraw(unsaved)
    }
  })

  if client.snapshot().size != 2 { panic("finished requests piled up") }
}

// A start is lost before each one that's saved, so no two finished numbers make a run.
fn rebuilding(what: Str, starts: Size, finishes: Size) {
  var original = SavingClient<Int>.new(any_session, Random.bytes(16)), rng = random.new(1)
  var saved = List<ClientRecord<Int>>()
  for number in 0..starts {
    _ = original.start(number)
    (id, start) = original.start(number)
    original.apply(start)
    saved.push(start)
    if number < finishes and original.finish(id) is some((_, finish)) { saved.push(finish) }
  }

  rng.shuffle(edit saved)
  var client = SavingClient<Int>.new(any_session, Random.bytes(16))
  timed("rebuilding a client from {what}, shuffled", () => {
    for record in saved { client.apply(record) }
    client.end_rebuild()
  })

  awaited = starts - finishes
  if client.pending().size != awaited { panic("the wrong requests are awaited") }
  timed("taking its snapshot", () => {
    if client.snapshot().size > 2 * awaited + 1 { panic("the snapshot is too large") }
  })
}

fn open(edit server: Server<Int, Int>, now: MonotonicTime) -> SessionId {
  (session, record) = server.open_session(Random.bytes(16))
  _ = server.apply(record, now)
  session
}

fn start(edit server: Server<Int, Int>, stamp: Stamp, now: MonotonicTime) -> Attempt {
  :execute(attempt) = server.begin(stamp, contents, 0, now) else panic("a request wasn't cleared")
  attempt
}

fn run(edit server: Server<Int, Int>, stamp: Stamp, now: MonotonicTime) {
  attempt = start(edit server, stamp, now)
  _ = server.apply(attempt.record(0), now)
}

fn sweep(edit server: Server<Int, Int>, now: MonotonicTime) {
  records = server.expiry_records(now)
  for record in take records { _ = server.apply(record, now) }
}

fn rebuilt(original: Server<Int, Int>, now: MonotonicTime) -> Server<Int, Int> {
  var server = Server<Int, Int>.new(lease, Random.bytes(16))
  for record in original.snapshot() { _ = server.apply(record, now) }
  server
}

fn timed<E>(what: Str, work: fn() fails E) fails E {
  began = Clock.monotonic()
  work()
  Console.print("{what}: {(Clock.monotonic() - began).ms()} ms")
}
