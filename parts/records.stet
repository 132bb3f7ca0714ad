// What a server gives you to save.
part of runonce

// The SHA-256 of a request's contents.
pub type Digest = [u8; 32]

// A request's result, and the contents that it's the result of.
pub data Outcome<Reply: Owned> { digest: Digest, reply: Reply }

// The sessions whose serials are from `first` to `last`, including both.
pub type Span = spans.Span

// A change to what a server has to remember. Save it, and only then pass it to `Server.apply`.
pub type Record<Reply: Owned> =
  | opened(SessionId)
  | completed(Stamp, Outcome<Reply>)
  | acknowledged(Acknowledgment)
  | expired(Span)

pub Record<Reply: Owned + Bytes<For>> is Bytes
pub Record<Reply: Owned + Json> is Json
