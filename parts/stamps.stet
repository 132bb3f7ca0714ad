// What a client sends to a server.
part of runonce

// Counts a server's sessions, from 1.
pub type Serial = spans.Positive

// A request's number, which counts its session's requests from 1.
pub type Sequence = Int where it >= 1

// Random bytes that tell one session, Server or SavingClient from any other.
pub type Token = [u8; 16]

fn token_of(random: [u8]) -> Token {
  proved require random.size == 16

  var token: Token = [0; 16]
  for at, byte in random { token[at] = byte }
  token
}

// The serial lets a server remember any run of expired sessions as one range. The token is random,
// so that a client can't guess another's session, or be taken for a client of another server.
//
// Careful: anyone who has an id can use its session, so keep it, and whatever holds it, secret.
pub data SessionId { serial: Serial, token: Token }

pub SessionId is Ordered
pub SessionId is Bytes, Json

// Names a request, and is the same in each of its retries.
pub data RequestId { session: SessionId, sequence: Sequence }

pub RequestId is Bytes, Json

// Goes with each request. It also acknowledges every request below `lowest_awaited`.
pub data Stamp { id: RequestId, lowest_awaited: Sequence } where lowest_awaited <= id.sequence

pub Stamp is Bytes, Json

// Says that a client is still there, and is done with every request below `lowest_awaited`.
pub data Acknowledgment { session: SessionId, lowest_awaited: Sequence }

pub Acknowledgment is Bytes, Json
