import bytes
import codec
import runonce { Attempt, Record, RequestId, Sequence, Server, SessionId, Stamp }
import sim
import tasks

pub const lease = 100s

// For tests that don't open a session. The samples in upgrade.tests hold it, so never change it.
pub const fixed_session = SessionId { serial: 1, token: [7; 16] }

// A server, and the records that it has saved, which are all that survives a crash.
pub type Host { pub server: Server<Text, Int>, pub disk: List<List<u8>> = [] }

pub fn Host.new(window: Int? = none) -> Host {
  Host { server: Server.new(lease, Random.bytes(16), window) }
}

pub fn Host.save(edit self, record: Record<Text>) { @disk.push(bytes.encode(record)) }

pub fn Host.commit(edit self, record: Record<Text>) -> List<Int> {
  @save(record)
  @server.apply(record, Clock.monotonic())
}

pub fn Host.crash(edit self) { @restart_with(@server.window) }

pub fn Host.restart_with(edit self, window: Int?) {
  @server = Server.new(lease, Random.bytes(16), window)
  for saved in @disk {
    record = bytes.try_decode<Record<Text>>(saved) else panic("a record didn't read back")
    _ = @server.apply(record, Clock.monotonic())
  }
}

pub fn Host.open(edit self) -> SessionId {
  (id, record) = @server.open_session(Random.bytes(16))
  _ = @commit(record)
  id
}

pub fn Host.sweep(edit self) {
  records = @server.expiry_records(Clock.monotonic())
  for record in records { _ = @commit(record) }
}

// Returns the serials that a sweep would expire, and applies nothing.
pub fn Host.named_for_expiry(self) -> List<Int> {
  var serials = List<Int>()
  for record in @server.expiry_records(Clock.monotonic()) {
    :expired(span) = record else panic("the record isn't an expiry")
    for serial in span.first..=span.last { serials.push(serial) }
  }

  serials
}

pub fn Host.compact(edit self) {
  @disk = @server.snapshot().map(record => bytes.encode(record))
}

// Sends a request, and describes the decision. A request that's cleared is left running.
pub fn Host.ask(edit self, stamp: Stamp, contents: Str, waiter: Int = 0) -> Text {
  match @server.begin(stamp, contents, waiter, Clock.monotonic()) {
    :execute(_) => "execute"
    :wait => "wait"
    :replay(reply) => "replay {reply}"
    :refuse(refusal) => "refuse {refusal.name}"
  }
}

// Sends a request that has to be cleared.
pub fn Host.start(edit self, stamp: Stamp, contents: Str) -> Attempt {
  :execute(attempt) =
    @server.begin(stamp, contents, 0, Clock.monotonic()) else panic("the request wasn't cleared")
  attempt
}

pub fn Host.abandon(edit self, take attempt: Attempt) -> List<Int> {
  @server.abandon(attempt, Clock.monotonic())
}

pub fn Host.run(edit self, stamp: Stamp, contents: Str, take reply: Text) {
  attempt = @start(stamp, contents)
  _ = @commit(attempt.record(reply))
}

pub fn from_hex(hex: Str) -> List<u8> { codec.from_hex(hex) else panic("a sample isn't hex") }

pub fn pass(time: Duration) { _ = tasks.sleep(time) }

pub fn stamp(session: SessionId, sequence: Sequence, lowest_awaited: Sequence = 1) -> Stamp {
  Stamp { id: RequestId { session, sequence }, lowest_awaited }
}

// How a save ends in a simulation.
pub type Ending = saved | not_saved | crash_before_save | crash_after_save

pub fn choose_ending() -> Ending {
  if sim.should_fail("save") { return :not_saved }
  if sim.should_fail("before_save") { return :crash_before_save }
  if sim.should_fail("after_save") { :crash_after_save } else { :saved }
}
