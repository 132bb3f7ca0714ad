import runonce { Client, RequestId, SessionId, Stamp }
import ./helpers { fixed_session }

test "the lowest awaited number stays at the oldest unanswered request" {
  var client = Client<Text>.new(fixed_session)
  first = client.start("a")
  second = client.start("b")
  expect first.id.sequence == 1 and second.id.sequence == 2

  expect client.finish(second.id) == "b"
  third = client.start("c")
  expect third.lowest_awaited == 1

  expect client.finish(first.id) == "a"
  expect client.retry(third.id) == (Stamp { id: third.id, lowest_awaited: 3 }, "c")

  expect client.finish(third.id) == "c"
  expect client.acknowledgment().lowest_awaited == 4
}

test "a second answer is ignored" {
  var client = Client<Text>.new(fixed_session)
  id = client.start("a").id
  expect client.finish(id) == "a"
  expect client.finish(id) is none
  expect client.retry(id) is none
}

test "an answer for another session is ignored" {
  var client = Client<Text>.new(fixed_session)
  id = client.start("a").id
  stale = RequestId { ..id, session: SessionId { ..fixed_session, token: [8; 16] } }
  expect client.finish(stale) is none
  expect client.retry(stale) is none
  expect client.awaits(id) and not client.awaits(stale)
}

type SmallSequence = Int where 1 <= it <= 6
type Step = start | finish(SmallSequence)

test "a client agrees with a plain list" (steps: List<Step>) {
  var client = Client<Text>.new(fixed_session), awaited = List<Int>(), started = 0
  for step in steps {
    match step {
      :start => {
        started += 1
        awaited.push(started)
        expect client.start("request {started}").id.sequence == started
      }
      :finish(sequence) => {
        request = client.finish(RequestId { session: fixed_session, sequence })
        expect request == if awaited.has(sequence) { some("request {sequence}") } else { none }
        awaited.retain(other => other != sequence)
      }
    }

    expect client.pending().map(id => Int(id.sequence)) == awaited
    expect client.acknowledgment().lowest_awaited == (awaited.min() else (started + 1))
  }
}
