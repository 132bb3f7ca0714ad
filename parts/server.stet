// The server's side: deciding what to do with each request, and applying saved records.
part of runonce

// A `Reply` is your result for a request. A `Waiter` is whatever lets you answer a caller later,
// such as a connection's id. A Server is unique because a copy would clear the same requests again.
pub unique type Server<Reply: Owned + Copy, Waiter: Owned> {
  last_serial: Int where it >= 0,
  sessions: SortedMap<SessionId, Session<Reply>>,
  running: Map<RequestId, Running<Waiter>>,
}
  claim @sessions.is_valid()

type Running<Waiter: Owned> { digest: Digest, parked: List<Waiter> }

pub unique type Decision<Reply: Owned> =
  | execute(Attempt)  // Do the work, and end the attempt as `Attempt` describes.
  | wait  // The request is already running, and the waiter has been parked until that ends.
  | replay(Reply)  // Answer with this saved result.
  | refuse(Refusal)

// A refusal doesn't say whether an earlier attempt took effect.
pub type Refusal = different_contents | acknowledged | unknown_session

pub Refusal is Bytes, Json

Refusal is Shown {
  fn text(self) -> Text {
    match self {
      :different_contents => "the request's number was already used for different contents"
      :acknowledged => "the request was already acknowledged"
      :unknown_session => "the session is unknown"
    }
  }
}

// Clearance to run one request. Its duplicates are parked until you either save and apply its
// `record`, or pass it to `Server.abandon`.
pub unique type Attempt { pub readonly stamp: Stamp, pub readonly digest: Digest }

// Returns the record to save in the same transaction as the request's own changes.
pub fn Attempt.record<Reply: Owned>(self, take reply: Reply) -> Record<Reply> {
  :completed(@stamp, Outcome { digest: @digest, reply })
}

// After a restart, `apply` every saved record before you call anything else.
pub fn Server.new() -> Server<Reply, Waiter> {
  Server { last_serial: 0, sessions: SortedMap.new(), running: Map() }
}

// Makes a session's id from 16 fresh random bytes, such as `Random.bytes(16)`. Save and apply the
// record before you give the id to the client.
pub fn Server.open_session(edit self, random: [u8]) -> (SessionId, Record<Reply>) {
  require random.size == 16

  var token: [u8; 16] = [0; 16]
  for at, byte in random { token[at] = byte }
  @last_serial += 1
  id = SessionId { serial: @last_serial, token }
  (id, :opened(id))
}

// Decides what to do with a request. `contents` has to cover all that the request means, such as
// its method and arguments. The waiter is kept only if the decision is `:wait`.
pub fn Server.begin(
  edit self,
  stamp: Stamp,
  contents: [u8],
  take waiter: Waiter,
) -> Decision<Reply> {
  id = stamp.id
  digest = sha256.sha256(contents)
  if edit @running.get(id) is some(running) {
    if running.digest != digest { return :refuse(:different_contents) }
    running.parked.push(waiter)
    return :wait
  }

  session = @sessions.get(id.session) else return :refuse(:unknown_session)
  if id.sequence < session.lowest_awaited { return :refuse(:acknowledged) }
  if session.results.get(id.sequence) is some(outcome) {
    if outcome.digest != digest { return :refuse(:different_contents) }
    return :replay(outcome.reply)
  }

  if session.abandoned.get(id.sequence) is some(earlier) and earlier != digest {
    return :refuse(:different_contents)
  }

  @running[id] = Running { digest, parked: [] }
  :execute(Attempt { stamp, digest })
}

// Takes an acknowledgment that came without a request. Returns a record to save and apply, unless
// it acknowledges nothing new.
pub fn Server.keep_alive(self, acknowledgment: Acknowledgment) -> Record<Reply>? fails Refusal {
  session = @sessions.get(acknowledgment.session) else fail :unknown_session
  if acknowledgment.lowest_awaited <= session.lowest_awaited { return none }
  :acknowledged(acknowledgment)
}

// Takes in a record that has been saved. If it holds a request's result, this returns the waiters
// that were parked on that request, oldest first, for you to answer with the same result.
pub fn Server.apply(edit self, take record: Record<Reply>) -> List<Waiter> {
  match take record {
    :opened(id) => {
      @admit(id)
      []
    }
    :completed(stamp, outcome) => {
      @admit(stamp.id.session)
      if edit @sessions.get(stamp.id.session) is some(session) {
        session.acknowledge(stamp.lowest_awaited)
        session.complete(stamp.id.sequence, outcome)
      }

      @release(stamp.id)
    }
    :acknowledged(acknowledgment) => {
      @admit(acknowledgment.session)
      if edit @sessions.get(acknowledgment.session) is some(session) {
        session.acknowledge(acknowledgment.lowest_awaited)
      }

      []
    }
  }
}

// Ends an attempt that certainly saved nothing, so that a retry may run. Returns the waiters that
// were parked on it, oldest first, for you to tell them to try again.
//
// Careful: a save that timed out may still have worked. Don't abandon it until you know.
pub fn Server.abandon(edit self, take attempt: Attempt) -> List<Waiter> {
  id = attempt.stamp.id
  if edit @sessions.get(id.session) is some(session) {
    session.abandon(id.sequence, attempt.digest)
  }

  @release(id)
}

// Returns how many results are being kept for a session, such as for a quota of your own.
pub fn Server.result_count(self, id: SessionId) -> Size {
  session = @sessions.get(id) else return 0
  session.results.size
}

// Any of a session's records shows that it was opened, so they can be applied in any order.
fn Server.admit(edit self, id: SessionId) {
  @last_serial = max(@last_serial, id.serial)
  if not @sessions.has(id) { _ = @sessions.put(id, Session.new()) }
}

fn Server.release(edit self, id: RequestId) -> List<Waiter> {
  running = @running.swap_remove(id) else return []
  running.parked
}
