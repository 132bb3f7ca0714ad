// Client and server bookkeeping that makes it safe to retry a request.
//
// A `Client` stamps each request. A `Server` reads the stamp and decides whether to execute the
// request, wait for a running attempt, replay a saved result or refuse. A `SavingClient` is a
// client that survives its own restart. The package does no input or output: you send the messages,
// save the records and supply the time.

pub module

part parts/stamps, parts/client
part parts/decisions, parts/records, parts/server, parts/session, parts/server_terms
part parts/saving_client, parts/client_records

import bytes { Bytes }
import json { Json }
import sha256
import sorted { SortedMap }
import ./key_ranges
import ./spans { SpanSet }
