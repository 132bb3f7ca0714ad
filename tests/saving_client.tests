import bytes
import json
import runonce { ClientRecord, OtherSession, RequestId, SavingClient, Sequence, SessionId, Stamp }
import ./helpers { Host, fixed_session }

// A saving client, and the records that it has saved, which are all that survives a crash.
type App { client: SavingClient<Text>, disk: List<List<u8>> = [] }

fn App.new(session: SessionId) -> App {
  App { client: SavingClient.new(session, Random.bytes(16)) }
}

fn App.id(self, sequence: Sequence) -> RequestId {
  RequestId { session: @client.session, sequence }
}

fn App.start(edit self) -> ClientRecord<Text> { @client.start("pay 5").1 }

fn App.finish(edit self, sequence: Sequence) -> ClientRecord<Text> {
  (request, record) = @client.finish(@id(sequence)) else panic("the request wasn't finished")
  expect request == "pay 5"
  record
}

fn App.can_finish(edit self, sequence: Sequence) -> Bool {
  @client.finish(@id(sequence)) is not none
}

fn App.save(edit self, record: ClientRecord<Text>) {
  @disk.push(bytes.encode(record))
  @client.apply(record)
}

// Starts a request, saves that, and returns its number.
fn App.start_saved(edit self) -> Int {
  (id, record) = @client.start("pay 5")
  @save(record)
  id.sequence
}

fn App.saved(self) -> List<ClientRecord<Text>> {
  @disk.map(saved => bytes.try_decode<ClientRecord<Text>>(saved) else panic("it didn't read back"))
}

fn App.compact(edit self) {
  @disk = @client.snapshot().map(record => bytes.encode(record))
}

fn App.restart(edit self) { self = rebuilt(@client.session, @saved()) }

fn rebuilt(session: SessionId, records: [ClientRecord<Text>]) -> App {
  var app = App.new(session)
  for record in records { app.save(record) }
  app
}

fn App.pending(self) -> List<Int> { @client.pending().map(id => Int(id.sequence)) }

fn App.lowest_awaited(self) -> Int { @client.acknowledgment().lowest_awaited }

fn App.stamp(self, sequence: Sequence) -> Stamp {
  (stamp, request) = @client.retry(@id(sequence)) else panic("the request has no stamp")
  expect stamp.id == @id(sequence) and request == "pay 5"
  stamp
}

test "after a restart, a lost answer is replayed, and the next payment runs" {
  var host = Host.new()
  var app = App.new(host.open())
  (id, record) = app.client.start("pay 5")
  expect id == app.id(1) and app.client.retry(id) is none
  expect app.pending() == [] and not app.client.awaits(id)

  app.save(record)
  expect app.stamp(1).lowest_awaited == 1 and app.client.awaits(id)
  host.run(app.stamp(1), "pay 5", "paid")

  app.restart()
  expect app.pending() == [1] and app.stamp(1).lowest_awaited == 1
  expect host.ask(app.stamp(1), "pay 5") == "replay paid"
  expect app.start_saved() == 2 and app.stamp(2).lowest_awaited == 1
  expect host.ask(app.stamp(2), "pay 5") == "execute"
}

test "a start that isn't saved holds back the acknowledgment, until a restart loses it" {
  var app = App.new(fixed_session)
  _ = app.start()
  expect app.start_saved() == 2 and app.stamp(2).lowest_awaited == 1

  app.restart()
  expect app.pending() == [2] and app.stamp(2).lowest_awaited == 2
  expect app.start_saved() == 3
}

test "a session with the same serial and another token is another session" {
  var app = App.new(fixed_session), other = App.new(SessionId { ..fixed_session, token: [8; 16] })
  expect app.client.apply(other.start()) fails OtherSession { session: other.client.session }
  expect app.pending() == [] and app.start_saved() == 1
  expect app.client.retry(other.id(1)) is none and not app.client.awaits(other.id(1))
  expect app.client.finish(other.id(1)) is none and app.can_finish(1)
}

test "a request is finished once, and is awaited until that's saved" {
  var app = App.new(fixed_session)
  start = app.start()
  expect not app.can_finish(1)
  app.save(start)

  finish = app.finish(1)
  app.save(start)
  expect not app.can_finish(1) and app.pending() == [1] and app.stamp(1).lowest_awaited == 1

  app.save(finish)
  app.save(start)
  expect not app.can_finish(1) and app.pending() == []
  expect app.lowest_awaited() == 2
}

test "a client is rebuilt from records in reverse and repeated, and refuses another session's" {
  var app = App.new(fixed_session), other = App.new(SessionId { ..fixed_session, serial: 2 })
  for _ in 1..=3 { _ = app.start_saved() }
  for sequence in 2..=3 { app.save(app.finish(sequence)) }
  for _ in 1..=8 { _ = other.start() }
  ninth = other.start()
  expect ninth.session.serial == 2

  var after = rebuilt(fixed_session, app.saved().reversed().flat_map(record => [record, record]))
  expect after.client.apply(ninth) fails OtherSession { .. }
  expect after.pending() == [1] and after.start_saved() == 4
}

test "after a withdrawn finish, the request can be finished again" {
  var app = App.new(fixed_session)
  for _ in 1..=2 { _ = app.start_saved() }
  first = app.finish(1)
  expect not app.can_finish(1)
  expect app.pending() == [1, 2] and app.stamp(2).lowest_awaited == 1

  app.client.withdraw(first)
  second = app.finish(1)
  app.client.withdraw(first)  // This mustn't be taken for the second.
  expect not app.can_finish(1)

  app.save(second)
  expect app.pending() == [2] and app.stamp(2).lowest_awaited == 2
}

test "a withdrawn start's number isn't acknowledged, since a restart gives it out again" {
  var host = Host.new()
  var app = App.new(host.open())
  _ = app.start_saved()
  app.save(app.finish(1))
  app.client.withdraw(app.start())
  expect app.lowest_awaited() == 2 and app.client.retry(app.id(2)) is none
  kept_alive = host.server.keep_alive(app.client.acknowledgment(), Clock.monotonic())
  _ = host.commit(kept_alive else panic("nothing was acknowledged"))

  restarts = each(false, true)
  if restarts { app.restart() }
  next: Sequence = if restarts { 2 } else { 3 }
  expect app.start_saved() == next and app.stamp(next).lowest_awaited == next
  expect host.ask(app.stamp(next), "pay 5") == "execute"
}

test "withdrawing a replaced client's finish changes nothing" {
  var a = App.new(fixed_session)
  _ = a.start_saved()
  lost = a.finish(1)

  var b = rebuilt(fixed_session, a.saved())
  finish = b.finish(1)
  b.client.withdraw(lost)
  expect not b.can_finish(1)

  b.save(finish)
  expect b.pending() == [] and b.lowest_awaited() == 2
}

test "withdrawing changes nothing on a twin with the same records and calls" {
  var twins = [App.new(fixed_session), App.new(fixed_session)]
  for edit twin in twins { _ = twin.start_saved() }
  others = [twins[0].finish(1), twins[0].start()]
  _ = twins[1].finish(1)
  start = twins[1].start()

  for record in others { twins[1].client.withdraw(record) }
  twins[1].save(start)
  expect not twins[1].can_finish(1) and twins[1].pending() == [1, 2]
}

test "withdrawing what has been applied changes nothing" {
  var app = App.new(fixed_session)
  start = app.start()
  app.save(start)
  finish = app.finish(1)
  app.client.withdraw(start)
  expect app.pending() == [1] and not app.can_finish(1)

  app.save(finish)
  app.client.withdraw(finish)
  expect app.pending() == [] and not app.can_finish(1) and app.lowest_awaited() == 2
}

// By then it may have been acknowledged.
test "a withdrawn start is never sent, even if it's applied after all" {
  var app = App.new(fixed_session)
  start = app.start()
  app.client.withdraw(start)
  expect app.start_saved() == 2 and app.stamp(2).lowest_awaited == 2
  app.save(start)
  expect app.pending() == [2]
}

test "a start that wasn't applied when a snapshot was taken still counts" {
  var app = App.new(fixed_session)
  first = app.start()
  _ = app.start_saved()
  app.save(app.finish(2))
  snapshot = app.client.snapshot()

  var alone = rebuilt(fixed_session, snapshot)
  expect alone.pending() == []
  second_hand = alone.client.snapshot()
  expect alone.start_saved() == 3

  var after =
    rebuilt(fixed_session, each(snapshot + [first], [first] + snapshot, second_hand + [first]))
  expect after.pending() == [1] and after.stamp(1).lowest_awaited == 1
  expect after.start_saved() == 3
}

test "a snapshot leaves out a finish that wasn't applied, and a last start that was withdrawn" {
  var app = App.new(fixed_session)
  for _ in 1..=2 { _ = app.start_saved() }
  app.save(app.finish(2))
  finish = app.finish(1)
  app.client.withdraw(app.start())

  var after = rebuilt(fixed_session, app.client.snapshot())
  expect after.pending() == [1]
  after.save(finish)
  expect after.pending() == [] and after.lowest_awaited() == 3 and after.start_saved() == 3
}

test "a snapshot stays small behind a stuck request" {
  set_time_limit(120s)
  var app = App.new(fixed_session)
  _ = app.start_saved()
  var seventh = List<ClientRecord<Text>>()
  for sequence in 2..=1_000_000 {
    start = app.start()
    if sequence == 7 { seventh.push(start) }
    app.client.apply(start)
    app.client.apply(app.finish(sequence))
  }

  snapshot = app.client.snapshot()
  expect bytes.encode(snapshot).size < 1_000 and json.encode(snapshot).size < 1_000
  for records in [snapshot, snapshot + seventh, seventh + snapshot] {
    var after = rebuilt(fixed_session, records)
    expect after.pending() == [1] and after.start_saved() == 1_000_001
  }
}

test "a snapshot stays small when every other start is withdrawn" {
  var app = App.new(fixed_session)
  _ = app.start_saved()
  for _ in 0..100 {
    unsaved = app.start()
    app.save(app.finish(app.start_saved()))
    app.client.withdraw(unsaved)
  }

  expect app.client.snapshot().size == 2
}

test "a snapshot stays small when each crash loses a start" {
  var app = App.new(fixed_session)
  _ = app.start_saved()
  compacts_on_restart = each(false, true)
  for _ in 0..100 {
    _ = app.start()
    app.save(app.finish(app.start_saved()))
    if not compacts_on_restart { app.compact() }
    app.restart()
    if compacts_on_restart {
      app.client.end_rebuild()
      app.compact()
    }
  }

  // A snapshot from before the crash has a hole for the start that was then being saved.
  expect app.disk.size == if compacts_on_restart { 2 } else { 3 }
  expect app.pending() == [1] and app.start_saved() == 202
}

test "ending a rebuild again doesn't lose a start that's being saved" {
  var app = App.new(fixed_session)
  first = app.start()
  _ = app.start_saved()
  app.client.end_rebuild()
  app.save(first)
  expect app.pending() == [1, 2]
}

test "a start that's neither applied nor withdrawn holds later requests outside the window" {
  var host = Host.new(window: 3)
  var app = App.new(host.open())
  forgotten = app.start()
  for _ in 2..=4 { _ = app.start_saved() }
  expect app.pending() == [2, 3, 4] and app.stamp(4).lowest_awaited == 1
  expect host.ask(app.stamp(4), "pay 5") == "refuse too_far_ahead"

  app.client.withdraw(forgotten)
  expect app.stamp(4).lowest_awaited == 2
  expect host.ask(app.stamp(4), "pay 5") == "execute"
}

test "a start that turns up in a gap only counts until the rebuild ends" {
  var before = App.new(fixed_session)
  for _ in 1..=2 { _ = before.start_saved() }
  starts = before.saved()

  var after = rebuilt(fixed_session, [starts[1]])
  has_ended = each(false, true)
  if has_ended { after.client.end_rebuild() }
  after.save(starts[0])
  if has_ended {
    expect after.pending() == [2] and after.lowest_awaited() == 2
  } else {
    expect after.pending() == [1, 2] and after.lowest_awaited() == 1
  }

  expect after.start_saved() == 3
}
