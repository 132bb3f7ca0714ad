// What a saving client gives you to save.
part of runonce

// A change to what a client has to remember. Save it, and only then pass it to
// `SavingClient.apply`. Its session says which client it's for, so one log can serve several.
pub data ClientRecord<Request: Owned> {
  session: SessionId,
  change: ClientChange<Request>,
  origin: Origin? = none,  // Only `withdraw` reads this.
}

pub type ClientChange<Request: Owned> =
  | started(Sequence, Request)
  | finished(Span)  // No request with one of these numbers is ever awaited again.

// Which client made a start or a finish, by its random bytes, and which of its records that was.
pub data Origin { client: [u8; 16], number: Int }

pub ClientRecord<Request: Owned + Bytes<For>> is Bytes
pub ClientRecord<Request: Owned + Json> is Json

// A client was given a record of this session, which isn't its own.
pub data OtherSession { session: SessionId }

OtherSession is Shown {
  fn text(self) -> Text { "the record belongs to another session" }
}

// The highest number that a record names.
pub spec fn ClientRecord.highest(self) -> Int {
  match @change {
    :started(sequence, _) => sequence
    :finished(span) => span.last
  }
}

// The contents that a record starts a request with.
pub spec fn ClientRecord.request(self, id: RequestId) -> Request? {
  if @session == id.session and @change is :started(sequence, request) and sequence == id.sequence {
    some(request)
  } else {
    none
  }
}

pub spec fn ClientRecord.finishes(self, id: RequestId) -> Bool {
  @session == id.session and @change is :finished(span) and span.covers(id.sequence)
}
