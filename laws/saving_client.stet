// Laws about a saving client, through its crashes and snapshots.
part of proved

// A rebuilt client knows just what its session's records say, whatever their order, however often
// each is repeated, and whichever other sessions' records lie among them.
pub fn restart_client(
  session: SessionId,
  random: Token,
  saved: [ClientRecord<Text>],
) -> SavingClient<Text> {
  claim result.session == session and is_client_of(result, saved)

  var client = SavingClient<Text>.new(session, random)
  for at, record in saved {
    invariant client.session == session and is_client_of(client, saved[..at])

    client.apply(record) catch _ { continue }
  }

  client
}

pub spec fn is_client_of(client: SavingClient<Text>, saved: [ClientRecord<Text>]) -> Bool {
  (every id: RequestId {
    if id.session == client.session {
      client.is_closed(id) == is_finished_in(saved, id)
        and (client.request(id) is not none)
          == (is_started_in(saved, id) and not is_finished_in(saved, id))
        and (client.request(id) is none
          or any record in saved { record.request(id) == client.request(id) })
    }
  })
    and (every id: RequestId { not client.is_starting(id) and not client.is_finishing(id) })
    and client.last_number() == client.highest_number()
    and (every record in saved {
      record.session != client.session or record.highest() <= client.highest_number()
    })
    and (client.highest_number() == 0 or any record in saved {
      record.session == client.session and record.highest() == client.highest_number()
    })
}

pub spec fn is_started_in(saved: [ClientRecord<Text>], id: RequestId) -> Bool {
  any record in saved { record.request(id) is not none }
}

pub spec fn is_finished_in(saved: [ClientRecord<Text>], id: RequestId) -> Bool {
  any record in saved { record.finishes(id) }
}

// A snapshot rebuilds a client that awaits the same requests, with the same contents, and goes on
// from the highest number applied. It remembers each closed number up to that, so an old start
// changes nothing, and it closes no other, so a start that wasn't applied yet still counts.
pub fn client_from_snapshot(original: SavingClient<Text>, random: Token) -> SavingClient<Text> {
  claim every id: RequestId { result.request(id) == original.request(id) }
  claim result.last_number() == original.highest_number()
  claim every id: RequestId {
    result.is_closed(id) == (original.is_closed(id) and id.sequence <= original.highest_number())
  }

  claim every id: RequestId {
    if original.is_starting(id) { not result.is_closed(id) }
  }

  saved = original.snapshot()
  spec last = RequestId { session: original.session, sequence: max(1, original.highest_number()) }
  prove original.highest_number() == 0 or is_started_in(saved, last) or is_finished_in(saved, last)
  restart_client(original.session, random, saved)
}

// A session's whole life at its user's end. Its methods are all that the user may do with a saving
// client, so its claims hold after any run of them, with a crash anywhere.
pub unique type Life {
  client: SavingClient<Text>,
  unsaved: List<ClientRecord<Text>>,
  saved: List<ClientRecord<Text>>,

  // What a server could have heard, from this client or any before it.
  stamped: List<(RequestId, Text)>,
  acknowledged: Sequence,
}
  // No two requests are stamped with one number: each is the one start that was saved for its id.
  claim every sent in @stamped {
    any record in @saved { record.request(sent.0) == sent.1 }
  }
  claim every first in @saved {
    every second in @saved {
      every id: RequestId {
        first.request(id) is none or second.request(id) is none or first == second
      }
    }
  }

  // Nothing that can be stamped, now or later, has been acknowledged.
  claim @acknowledged <= @client.highest_number() + 1
  claim every id: RequestId {
    if @client.request(id) is not none or @client.is_starting(id) { id.sequence >= @acknowledged }
  }

  // A saved start is awaited with its contents, or is yet to be applied, until its finish is saved.
  claim every record in @saved {
    every id: RequestId {
      if record.request(id) is not none {
        @client.request(id) == record.request(id)
          or @client.is_starting(id)
          or (@client.is_closed(id) and is_finished_in(@saved, id))
      }
    }
  }

  // Once its finish is saved, it's only awaited until that's applied or the client restarts.
  claim every method {
    every id: RequestId {
      if is_finished_in(old @saved, id) and (old @client).request(id) is none {
        is_finished_in(@saved, id) and @client.request(id) is none
      }
    }
  }

  // The rest is what ties the client to its records, and keeps the claims above true.
  claim every id: RequestId {
    @client.request(id) is none
      or any record in @saved { record.request(id) == @client.request(id) }
  }
  claim @client.highest_number() == 0
    or any record in @saved { record.highest() >= @client.highest_number() }
  claim every record in @saved { is_known_to(@client, record) }
  claim every record in @unsaved { is_known_to(@client, record) }
  claim every record in @unsaved {
    every id: RequestId {
      if record.request(id) is not none {
        @client.is_starting(id)
          and not is_started_in(@saved, id)
          and every other in @unsaved { other.request(id) is none or other == record }
      }
    }
  }

// Whether a client has given out a record's numbers, and has awaited any request that it finishes.
pub spec fn is_known_to(client: SavingClient<Text>, record: ClientRecord<Text>) -> Bool {
  record.session == client.session
    and record.highest() <= client.last_number()
    and every id: RequestId {
      if record.finishes(id) { client.request(id) is not none or client.is_closed(id) }
    }
}

pub fn Life.new(session: SessionId, random: Token) -> Life {
  client = SavingClient<Text>.new(session, random)
  Life { client, unsaved: [], saved: [], stamped: [], acknowledged: 1 }
}

pub fn Life.start(edit self, request: Str) { @unsaved.push(@client.start(request).1) }

pub fn Life.finish(edit self, id: RequestId) {
  if @client.finish(id) is some((_, record)) { @unsaved.push(record) }
}

pub fn Life.save(edit self, record: ClientRecord<Text>) {
  if not @unsaved.has(record) { return }
  @unsaved.retain(other => other != record)
  @saved.push(record)
}

pub fn Life.apply(edit self, record: ClientRecord<Text>) {
  if @saved.has(record) {
    @client.apply(record) catch _ { return }
  }
}

pub fn Life.withdraw(edit self, record: ClientRecord<Text>) {
  if not @unsaved.has(record) { return }
  @unsaved.retain(other => other != record)
  @client.withdraw(record)
}

pub fn Life.end_rebuild(edit self) { @client.end_rebuild() }

pub fn Life.send(edit self, id: RequestId) {
  (stamp, request) = @client.retry(id) else return
  @stamped.push((stamp.id, request))
  @acknowledged = max(@acknowledged, stamp.lowest_awaited)
}

pub fn Life.keep_alive(edit self) {
  @acknowledged = max(@acknowledged, @client.acknowledgment().lowest_awaited)
}

// What wasn't saved never lands. The records are all applied, in the order that they were saved,
// though `restart_client` shows that their order doesn't matter.
pub fn Life.crash(edit self, random: Token) {
  claim every id: RequestId {
    if is_finished_in(@saved, id) { @client.request(id) is none }
  }

  @unsaved = []
  @client = restart_client(@client.session, random, @saved)
}
