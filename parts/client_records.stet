// What a saving client gives you to save.
part of runonce

// A change to what a client has to remember. Save it, and only then pass it to
// `SavingClient.apply`. Its session says which client it's for, so one log can serve several.
pub data ClientRecord<Request: Owned> {
  session: SessionId,
  change: ClientChange<Request>,
  origin: Origin? = none,  // Only `withdraw` reads this.
}

pub type ClientChange<Request: Owned> =
  | started(Sequence, Request)
  | finished(Span)  // No request with one of these numbers is ever awaited again.

// Counts the records that one client has made, from 1. It has nothing to do with a request's
// number.
pub type RecordCount = Int

// Which client made a start or a finish, and which of its records that was. Saved records hold the
// field's name `number`, so it can't change. Elsewhere in a client, a number is a `Sequence`.
pub data Origin { client: Token, number: RecordCount }

// With `is_saved`, a record says which version of a request it holds, so an old one is upgraded.
pub ClientRecord<Request: Owned + Bytes<For>> is Bytes { is_saved = true }
pub ClientRecord<Request: Owned + Json> is Json { is_saved = true }

// A client was given a record of this session, which isn't its own.
pub data OtherSession { session: SessionId }

OtherSession is Shown {
  fn text(self) -> Text { "the record belongs to another session" }
}

fn starts_of<Request: Owned + Copy>(
  session: SessionId,
  requests: SortedMap<Sequence, Request>,
) -> List<ClientRecord<Request>> {
  proved require requests.is_valid()
  claim every record in result {
    record.session == session
      and record.change is :started(sequence, request)
      and identical(requests.value_of(sequence), some(request))
  }

  claim every id: RequestId {
    if id.session == session and requests.value_of(id.sequence) is not none {
      any record in result { record.request(id) is not none }
    }
  }

  requests.iter()
    .map((sequence, request) => ClientRecord { session, change: :started(sequence, request) })
}

fn finishes_of<Request: Owned>(session: SessionId, runs: [Span]) -> List<ClientRecord<Request>> {
  claim every record in result {
    record.session == session and record.change is :finished(span) and runs.has(span)
  }

  claim every id: RequestId {
    (id.session == session and any span in runs { span.covers(id.sequence) })
      == any record in result { record.finishes(id) }
  }

  runs.map(span => ClientRecord { session, change: :finished(span) })
}

// The highest number that a record names.
pub spec fn ClientRecord.highest(self) -> Int {
  match @change {
    :started(sequence, _) => sequence
    :finished(span) => span.last
  }
}

// The contents that a record starts a request with.
pub spec fn ClientRecord.request(self, id: RequestId) -> Request? {
  if @session == id.session and @change is :started(sequence, request) and sequence == id.sequence {
    some(request)
  } else {
    none
  }
}

pub spec fn ClientRecord.finishes(self, id: RequestId) -> Bool {
  @session == id.session and @change is :finished(span) and span.covers(id.sequence)
}
