// Runs a server beside a model that's written from the spec, with plain lists and no records.
import random
import runonce { Acknowledgment, Attempt, Record, RequestId, RunningRequest, SessionId, Stamp }
import ./helpers { Host, lease, pass, stamp }

type State = running(List<Int>) | abandoned | saved(Text)
data ModelRequest { id: RequestId, contents: Text, state: State }
data ModelSession { id: SessionId, idle: Duration = 0s, lowest: Int = 1, is_expired: Bool = false }

data Model {
  window: Int?,
  sessions: List<ModelSession> = [],
  requests: List<ModelRequest> = [],
  cleared: List<(RequestId, MonotonicTime)> = [],  // Each request's latest attempt, oldest first.
}

fn Model.session(self, id: SessionId) -> edit ModelSession {
  @sessions.first_where(session => session.id == id) else panic("no such session")
}

fn Model.hear(edit self, id: SessionId, lowest: Int) {
  edit session = @session(id)
  session.idle = 0s
  session.lowest = max(session.lowest, lowest)
}

fn Model.ask(edit self, sent: Stamp, contents: Str, waiter: Int) -> Text {
  id = sent.id
  is_too_far = @window is some(window) and id.sequence - sent.lowest_awaited >= window
  @hear(id.session, 1)
  if not @requests.any(request => request.id == id and request.state is :running(_)) {
    if @session(id.session).is_expired { return "refuse expired" }
    if id.sequence < @session(id.session).lowest { return "refuse acknowledged" }
  }

  edit known = @requests.first_where(request => request.id == id) else {
    if is_too_far { return "refuse too_far_ahead" }
    @requests.push(ModelRequest { id, contents, state: :running([]) })
    return "execute"
  }

  if known.contents != contents { return "refuse different_contents" }
  match copy known.state {
    :saved(reply) => "replay {reply}"
    :running(waiters) => {
      known.state = :running(waiters + [waiter])
      "wait"
    }
    :abandoned if is_too_far => "refuse too_far_ahead"
    :abandoned => {
      known.state = :running([])
      "execute"
    }
  }
}

fn Model.note_cleared(edit self, id: RequestId) {
  @cleared.retain(((other, _)) => other != id)
  @cleared.push((id, Clock.monotonic()))
}

fn Model.running_requests(self) -> List<RunningRequest> {
  @cleared.filter_map(((id, cleared_at)) => {
    request = try @requests.first_where(known => known.id == id)
    :running(waiters) = request.state else return none
    (serial, sequence) = (id.session.serial, id.sequence)
    some(RunningRequest { serial, sequence, cleared_at, waiter_count: waiters.size })
  })
}

fn Model.end(edit self, id: RequestId, take state: State) -> List<Int> {
  edit known = @requests.first_where(request => request.id == id) else panic("no such request")
  :running(waiters) = replace(edit known.state, state) else panic("it wasn't running")
  @hear(id.session, 1)
  waiters
}

fn Model.has_lapsed(self, session: ModelSession) -> Bool {
  not session.is_expired
    and session.idle >= lease
    and not @requests.any(
      request => request.id.session == session.id and request.state is :running(_)
    )
}

// A result counts whichever Server cleared it, and ends any attempt that's running for its request.
fn Model.save_late(edit self, id: RequestId, contents: Str, reply: Str) -> List<Int> {
  earlier = copy @requests.first_where(request => request.id == id)?.state
  @requests.retain(request => request.id != id)
  @requests.push(ModelRequest { id, contents, state: :saved(reply) })
  if earlier is some(:running(waiters)) { waiters } else { [] }
}

unique type Handler { attempt: Attempt, contents: Text }

type World {
  rng: random.Rng,
  host: Host,
  model: Model,
  running: List<Handler> = [],

  // These still hold an attempt, though it has ended or its Server has been replaced.
  stale: List<Handler> = [],
  expiries: List<Record<Text>> = [],  // These have been made, but not yet saved.
  step: Int = 0,
}

// Picks among the latest few sessions, so that steps often meet.
fn World.pick_session(edit self) -> SessionId {
  latest = @model.sessions.last_items(3)
  latest[@rng.below(latest.size)].id
}

fn World.open(edit self) { @model.sessions.push(ModelSession { id: @host.open() }) }

fn World.send(edit self) {
  sequence = 1 + @rng.below(4)
  lowest_awaited = if @rng.below(3) == 0 { 1 + @rng.below(sequence) } else { 1 }
  request = stamp(@pick_session(), sequence, lowest_awaited)
  contents = if @rng.below(5) == 0 { "odd" } else { "usual" }
  expected = @model.ask(request, contents, @step)
  if expected == "execute" {
    @model.note_cleared(request.id)
    @running.push(Handler { attempt: @host.start(request, contents), contents })
  } else {
    expect @host.ask(request, contents, @step) == expected
  }
}

fn World.end_attempt(edit self) {
  if @running.is_empty() { return }
  Handler { attempt, contents } = @running.swap_remove(@rng.below(@running.size))
  id = attempt.stamp.id
  if @rng.below(4) == 0 {
    expect @host.abandon(attempt) == @model.end(id, :abandoned)
    return
  }

  reply = "result {@step}"
  waiters = @model.end(id, :saved(reply))
  @model.hear(id.session, attempt.stamp.lowest_awaited)
  if @rng.below(10) == 0 {
    @host.save(attempt.record(reply))
    @crash()
  } else {
    expect @host.commit(attempt.record(reply)) == waiters
  }

  @stale.push(Handler { attempt, contents })
}

fn World.end_stale_attempt(edit self) {
  if @stale.is_empty() { return }
  latest = @stale.size - 1 - @rng.below(min(@stale.size, 4))
  Handler { attempt, contents } = @stale.remove(latest)
  id = attempt.stamp.id
  is_saved = @model.requests.any(request => request.id == id and request.state is :saved(_))
  if is_saved or @rng.below(4) > 0 {
    expect @host.abandon(attempt).is_empty()
    return
  }

  reply = "late result {@step}"
  @model.hear(id.session, attempt.stamp.lowest_awaited)
  expect @host.commit(attempt.record(reply)) == @model.save_late(id, contents, reply)
  if @running.find_where(handler => handler.attempt.stamp.id == id) is some(at) {
    @stale.push(@running.swap_remove(at))
  }
}

fn World.keep_alive(edit self) {
  sent = Acknowledgment { session: @pick_session(), lowest_awaited: 1 + @rng.below(3) }
  if @model.session(sent.session).is_expired {
    expect @host.server.keep_alive(sent, Clock.monotonic()) fails :expired
    return
  }

  record = @host.server.keep_alive(sent, Clock.monotonic())
  is_saved = @rng.below(2) == 0
  if is_saved and record is some(news) { _ = @host.commit(news) }
  @model.hear(sent.session, if is_saved { sent.lowest_awaited } else { 1 })
}

fn World.wait_and_sweep(edit self) {
  time = lease * 6 / 10
  pass(time)
  for edit session in @model.sessions { session.idle += time }
  lapsed = @model.sessions.filter(session => @model.has_lapsed(session))
  expect @host.named_for_expiry() == lapsed.map(session => session.id.serial)

  @expiries.append(@host.server.expiry_records(Clock.monotonic()))
  if @rng.below(2) == 0 { @save_expiries() }
}

// A record expires its sessions, whatever they have done since it was made.
fn World.save_expiries(edit self) {
  while @expiries.pop() is some(record) {
    expect @host.commit(record).is_empty()
    :expired(span) = record else panic("the record isn't an expiry")
    for edit session in @model.sessions {
      if span.first <= session.id.serial <= span.last { session.is_expired = true }
    }
  }
}

fn World.crash(edit self) {
  @rng.shuffle(edit @host.disk)
  @host.crash()
  @stale.append(replace(edit @running, []))
  @model.requests.retain(request => request.state is :saved(_))
  for edit session in @model.sessions { session.idle = 0s }
}

fn World.expect_nothing_extra(self) {
  expect @host.server.session_count() == @model.sessions.count(session => not session.is_expired)
  for session in @model.sessions {
    awaited = @model.requests.count(
      request => request.state is :saved(_)
        and request.id.session == session.id
        and request.id.sequence >= session.lowest
    )
    expect @host.server.result_count(session.id) == if session.is_expired { 0 } else { awaited }
    if @model.window is some(window) { expect @host.server.result_count(session.id) <= window }
  }
}

fn expect_agreement(seed: Int, window: Int?) {
  var world = World { rng: random.new(seed), host: Host.new(window), model: Model { window } }
  world.open()
  for step in 0..300 {
    world.step = step
    match world.rng.below(45) {
      0 => world.crash()
      1 => world.host.compact()
      2..=3 => world.open()
      4..=5 => world.wait_and_sweep()
      6..=7 => world.keep_alive()
      8..=15 => world.end_attempt()
      16..=19 => world.end_stale_attempt()
      20 => world.save_expiries()
      else => world.send()
    }

    world.expect_nothing_extra()
    expect world.host.server.running_requests() == world.model.running_requests()
  }
}

test "a server agrees with the model, through crashes and snapshots" (seed: Int) {
  expect_agreement(seed, window: none)
}

test "a server with a window agrees with the model, and keeps no more results" (seed: Int) {
  expect_agreement(seed, window: 1 + seed.floor_mod(3))
}
