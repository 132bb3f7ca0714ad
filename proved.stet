// Laws about many calls. This file is only here for its proofs, and users can't import it.

part laws/server, laws/server_restart, laws/saving_client

import sha256
import ./runonce {
  Acknowledgment, Attempt, ClientRecord, Decision, Outcome, Record, RequestId, SavingClient,
  Sequence, Server, SessionId, Stamp, Token,
}
