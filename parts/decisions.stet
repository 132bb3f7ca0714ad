// What a server tells you to do with each request.
part of runonce

// `Server.begin` returns one of these.
pub unique type Decision<Reply: Owned> =
  | execute(Attempt)  // Do the work, and end the attempt as `Attempt` describes.
  | wait  // The request is already running, and the waiter has been parked until that ends.
  | replay(Reply)  // Answer with this saved result.
  | refuse(Refusal)

// A refusal doesn't say whether an earlier attempt took effect.
pub type Refusal =
  | different_contents
  | acknowledged
  | expired
  | unknown_session
  | too_far_ahead  // Keep the request, and retry it once earlier ones have finished.

pub Refusal is Bytes, Json

Refusal is Shown {
  fn text(self) -> Text {
    match self {
      :different_contents => "the request's number was already used for different contents"
      :acknowledged => "the request was already acknowledged"
      :expired => "the session has expired"
      :unknown_session => "the session is unknown"
      :too_far_ahead => "the request is too far ahead of the oldest one awaited"
    }
  }
}

// Clearance to run one request. Its duplicates are parked until you either save and apply its
// `record`, or pass it to `Server.abandon`.
pub unique type Attempt {
  pub readonly stamp: Stamp,
  pub readonly digest: Digest,
  server: Token,
  number: Int,  // Counts that Server's attempts, from 1.
}

// Returns the record to save in the same transaction as the request's own changes.
pub fn Attempt.record<Reply: Owned>(self, take reply: Reply) -> Record<Reply> {
  claim result is :completed(stamp, outcome)
    and stamp == @stamp
    and outcome.digest == @digest
    and identical(outcome.reply, old reply)

  :completed(@stamp, Outcome { digest: @digest, reply })
}
