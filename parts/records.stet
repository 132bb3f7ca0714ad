// What a server gives you to save.
part of runonce

// The SHA-256 of a request's contents.
pub type Digest = [u8; 32]

// A request's result, and the contents that it's the result of.
pub data Outcome<Reply: Owned> { digest: Digest, reply: Reply }

// The serials of sessions, or the numbers of requests, from `first` to `last`, including both.
pub type Span = spans.Span

// A change to what a server has to remember. Save it, and only then pass it to `Server.apply`.
pub type Record<Reply: Owned> =
  | opened(SessionId)
  | completed(Stamp, Outcome<Reply>)
  | acknowledged(Acknowledgment)
  | expired(Span)

// With `is_saved`, a record says which version of a reply it holds, so an old one is upgraded.
pub Record<Reply: Owned + Bytes<For>> is Bytes { is_saved = true }
pub Record<Reply: Owned + Json> is Json { is_saved = true }

// Returns the records that expire just these sessions.
fn expiry_of<Reply: Owned>(serials: SpanSet) -> List<Record<Reply>> {
  claim every record in result { record is :expired(_) }
  claim every id: RequestId {
    serials.covers(id.session.serial) == any record in result { record.closes(id) }
  }

  claim every serial: Int {
    serials.covers(serial) == any record in result { record.expires(serial) }
  }

  serials.spans().map(span => :expired(span))
}
