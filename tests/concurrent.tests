// Several clients and their duplicates at once, while messages are lost, saves fail and the server
// crashes.
import runonce { Attempt, Client, Decision, RequestId, SessionId, Stamp }
import sim
import tasks
import ./helpers { Ending, Host, choose_ending, pass }

// Sells numbered tickets. `sold` is its own saved data, which changes along with each record.
type TicketOffice {
  host: Host,
  sold: List<RequestId> = [],
  crashes: Int = 0,
  calls: Int = 0,
  answers: Map<Int, Text> = Map(),
}

shared port Office = TicketOffice { open, receive, end, answer, sales }

unique type Call { number: Int, crashes_before: Int, decision: Decision<Text> }

fn TicketOffice.open(edit self) -> SessionId { @host.open() }

fn TicketOffice.receive(edit self, stamp: Stamp, contents: Str) -> Call {
  @calls += 1
  decision = @host.server.begin(stamp, contents, @calls, Clock.monotonic())
  Call { number: @calls, crashes_before: @crashes, decision }
}

fn TicketOffice.end(edit self, take call: Call, ending: Ending) {
  Call { number, crashes_before, decision } = take call
  if crashes_before != @crashes {
    // The Server was replaced, so the handler saves nothing, and only cleans up.
    if take decision is :execute(attempt) { expect @host.abandon(attempt).is_empty() }
    return
  }

  match take decision {
    :execute(attempt) => @sell(attempt, number, ending)
    :wait => {}
    :replay(reply) => @answers[number] = reply
    :refuse(refusal) => @answers[number] = refusal.name
  }
}

fn TicketOffice.sell(edit self, take attempt: Attempt, caller: Int, ending: Ending) {
  reply = "ticket {@sold.size}"
  match ending {
    :saved => {
      @sold.push(attempt.stamp.id)
      waiters = @host.commit(attempt.record(reply))
      for waiter in waiters + [caller] { @answers[waiter] = reply }
      if @host.server.window is some(window) {
        expect @host.server.result_count(attempt.stamp.id.session) <= window
      }
    }
    :not_saved => _ = @host.abandon(attempt)
    :crash_before_save => @crash()
    :crash_after_save => {
      @sold.push(attempt.stamp.id)
      @host.save(attempt.record(reply))
      @crash()
    }
  }
}

fn TicketOffice.crash(edit self) {
  @host.crash()
  @crashes += 1
}

fn TicketOffice.answer(self, caller: Int) -> Text? { @answers.get(caller) }

fn TicketOffice.sales(self) -> List<RequestId> { @sold }

fn send(stamp: Stamp, contents: Str, delay: Duration) -> Text? {
  pass(delay)
  if sim.should_fail("request") { return none }
  call = Office.receive(stamp, contents)
  caller = call.number
  pass(10ms)
  Office.end(call, choose_ending())
  pass(10ms)
  if sim.should_fail("reply") { none } else { Office.answer(caller) }
}

// Buys two tickets, and returns every answer that it heard.
fn buy(session: SessionId) -> List<(RequestId, Text)> {
  var client = Client<Text>.new(session), heard = List<(RequestId, Text)>()
  for _ in 0..2 {
    id = client.start("one ticket").id
    while client.retry(id) is some((stamp, contents)) {
      // One copy races the first, and one arrives after it has been saved.
      answers = tasks.map([0ms, 0ms, 15ms], delay => send(stamp, contents, delay))
      for answer in answers {
        reply = answer else continue
        heard.push((id, reply))
        _ = client.finish(id)
      }
    }
  }

  heard
}

// Each request has to have bought one ticket, which every answer to it names.
fn expect_one_ticket_each(heard: [List<(RequestId, Text)>], request_count: Size) {
  sold = Office.sales()
  expect sold.size == request_count and Set.of(sold).size == request_count
  for answers in heard {
    for (id, reply) in answers { expect sold.find(id) is some(at) and reply == "ticket {at}" }
  }
}

test "each request buys one ticket, and every answer names that ticket"
    with Office = TicketOffice { host: Host.new() } {
  sessions = List.filled_by(3, _ => Office.open())
  heard = simulate(() => tasks.map(sessions, session => buy(session)))
  expect_one_ticket_each(heard, request_count: 6)
}

// Asks for three tickets at once, twice over, and returns every ticket that it heard of.
fn buy_at_once(session: SessionId) -> List<(RequestId, Text)> {
  var client = Client<Text>.new(session), heard = List<(RequestId, Text)>()
  for _ in 0..3 { _ = client.start("one ticket") }
  while not client.pending().is_empty() {
    requests = client.pending().filter_map(id => client.retry(id))
    answers =
      tasks.map(requests + requests, ((stamp, contents)) => (stamp.id, send(stamp, contents, 0ms)))
    for (id, answer) in answers {
      reply = answer else continue
      if reply == "too_far_ahead" { continue }
      heard.push((id, reply))
      _ = client.finish(id)
    }
  }

  heard
}

test "clients that outrun the window still buy one ticket with each request"
    with Office = TicketOffice { host: Host.new(window: 2) } {
  sessions = List.filled_by(2, _ => Office.open())
  heard = simulate(() => tasks.map(sessions, session => buy_at_once(session)))
  expect_one_ticket_each(heard, request_count: 6)
}
