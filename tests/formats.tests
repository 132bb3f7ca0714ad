// Pins each form as it was first saved or sent. Records outlive a release, and clients are upgraded
// apart from their servers, so if one of these fails, mend the type and leave the sample alone.
// The tests at the end check that any other value reads back too.
import bytes { Bytes }
import codec
import json { Json }
import runonce {
  Acknowledgment, ClientRecord, Origin, Outcome, Record, Refusal, RequestId, SavingClient,
  SessionId, Span, Stamp,
}
import ./helpers { Host, from_hex, stamp }

const session = SessionId {
  serial: 3,
  token: [1, 2, 3, 4, 5, 6, 7, 8, 9, 10, 11, 12, 13, 14, 15, 16],
}

const session_hex = "82b4164b7e03500102030405060708090a0b0c0d0e0f10"
const session_json = `{"serial":3,"token":"AQIDBAUGBwgJCgsMDQ4PEA=="}`

const id = RequestId { session, sequence: 5 }
const id_hex = "82a88f2bd3" + session_hex + "05"
const id_json = `{"session":` + session_json + `,"sequence":5}`

const stamp_hex = "826c41d85d04" + id_hex
const stamp_json = `{"id":` + id_json + `,"lowest_awaited":4}`

const acknowledgment = Acknowledgment { session, lowest_awaited: 4 }
const acknowledgment_hex = "826c41a88f04" + session_hex
const acknowledgment_json = `{"session":` + session_json + `,"lowest_awaited":4}`

// This is what `sha256sum` prints for "pay 5".
const digest_hex = "6880dc3427b880e1d3e1fb8d50280c4551d2554fdc98ec428385f33aa8fe4313"
const outcome_json = `{"digest":"aIDcNCe4gOHT4fuNUCgMRVHSVU/cmOxCg4XzOqj+QxM=","reply":"paid"}`

const opened_hex = "c110a1" + session_hex
const completed_hex = "c26675" + stamp_hex + "82b43ff9ac44706169645820" + digest_hex
const acknowledged_hex = "c1eed4" + acknowledgment_hex
const expired_hex = "c1bc8582c090f8bb0102"

const origin = Origin { client: [9; 16], number: 7 }
const origin_hex = "828c13766b500909090909090909090909090909090907"
const origin_json = `{"client":"CQkJCQkJCQkJCQkJCQkJCQ==","number":7}`

// A client's start of request 5 and finish of 4, and a snapshot's records for 4 and for 1 to 3.
const start_hex = "8330432073a88f" + origin_hex + "c2c7db05457061792035" + session_hex
const finish_hex = "8330432073a88f" + origin_hex + "c142db82c090f8bb0404" + session_hex
const kept_start_hex = "8330432073a88fe0c2c7db04457061792034" + session_hex
const kept_run_hex = "8330432073a88fe0c142db82c090f8bb0103" + session_hex

fn expect_forms<T: Bytes<bytes.Anywhere> + Json + Equal + Owned>(value: T, hex: Str, text: Str) {
  expect bytes.try_decode<T>(from_hex(hex)) == value
  expect codec.hex(bytes.encode(value)) == hex
  expect json.try_decode<T>(text) == value
  expect json.encode(value) == text
}

test "each kind of record keeps its saved form" {
  digest = from_hex(digest_hex)
  var outcome = Outcome<Text> { digest: [0; 32], reply: "paid" }
  for at, byte in digest { outcome.digest[at] = byte }

  expect_forms<Record<Text>>(:opened(session), opened_hex, `{"opened":` + session_json + "}")
  expect_forms<Record<Text>>(
    :completed(Stamp { id, lowest_awaited: 4 }, outcome),
    completed_hex,
    `{"completed":[` + stamp_json + "," + outcome_json + "]}",
  )
  expect_forms<Record<Text>>(
    :acknowledged(acknowledgment),
    acknowledged_hex,
    `{"acknowledged":` + acknowledgment_json + "}",
  )
  expect_forms<Record<Text>>(
    :expired(Span { first: 1, last: 2 }),
    expired_hex,
    `{"expired":{"first":1,"last":2}}`,
  )
}

test "each message keeps its form" {
  expect_forms(session, session_hex, session_json)
  expect_forms(id, id_hex, id_json)
  expect_forms(Stamp { id, lowest_awaited: 4 }, stamp_hex, stamp_json)
  expect_forms(acknowledgment, acknowledgment_hex, acknowledgment_json)
  expect_forms(Refusal.different_contents, "c08765", `"different_contents"`)
  expect_forms(Refusal.acknowledged, "c0eed4", `"acknowledged"`)
  expect_forms(Refusal.expired, "c0bc85", `"expired"`)
  expect_forms(Refusal.unknown_session, "c0f18a", `"unknown_session"`)
  expect_forms(Refusal.too_far_ahead, "c0f820", `"too_far_ahead"`)
}

test "the first release's records still mean what they did" {
  var host = Host.new()
  host.disk = [opened_hex, completed_hex, acknowledged_hex, expired_hex].map(hex => from_hex(hex))
  host.crash()
  expect host.ask(stamp(session, 3), "pay 3") == "refuse acknowledged"
  expect host.ask(stamp(session, 4), "pay 4") == "execute"
  expect host.ask(stamp(session, 5), "pay 5") == "replay paid"
  expect host.ask(stamp(session, 5), "pay 6") == "refuse different_contents"
  expect host.ask(stamp(SessionId { ..session, serial: each(1, 2) }, 1), "pay") == "refuse expired"
  expect host.open().serial == 4
}

test "each kind of client record keeps its saved form" {
  head = `{"session":` + session_json + `,"change":`
  tail = `,"origin":` + origin_json + "}"
  expect_forms<ClientRecord<Text>>(
    ClientRecord { session, change: :started(5, "pay 5"), origin },
    start_hex,
    head + `{"started":[5,"pay 5"]}` + tail,
  )
  expect_forms<ClientRecord<Text>>(
    ClientRecord { session, change: :finished(Span { first: 4, last: 4 }), origin },
    finish_hex,
    head + `{"finished":{"first":4,"last":4}}` + tail,
  )
  expect_forms<ClientRecord<Text>>(
    ClientRecord { session, change: :started(4, "pay 4") },
    kept_start_hex,
    head + `{"started":[4,"pay 4"]}}`,
  )
  expect_forms<ClientRecord<Text>>(
    ClientRecord { session, change: :finished(Span { first: 1, last: 3 }) },
    kept_run_hex,
    head + `{"finished":{"first":1,"last":3}}}`,
  )
}

test "the first client records still mean what they did" {
  var client = SavingClient<Text>.new(session, Random.bytes(16))
  for hex in [kept_run_hex, kept_start_hex, start_hex, finish_hex] {
    client.apply(bytes.try_decode<ClientRecord<Text>>(from_hex(hex)) else panic("it can't be read"))
  }

  expect client.pending() == [id] and client.retry(id) == (stamp(session, 5, 5), "pay 5")
  expect client.start("pay 6").0.sequence == 6
}

fn expect_reads_back<T: Bytes<bytes.Anywhere> + Json + Equal + Owned>(value: T) {
  expect bytes.try_decode<T>(bytes.encode(value)) == value
  expect json.try_decode<T>(json.encode(value)) == value
}

test "any stamp reads back from bytes and from JSON" (sent: Stamp) { expect_reads_back(sent) }

test "any record reads back from bytes and from JSON" (record: Record<Text>) {
  expect_reads_back(record)
}

test "any client record reads back from bytes and from JSON" (record: ClientRecord<Text>) {
  expect_reads_back(record)
}

test "a stamp that acknowledges its own request can't be read" {
  text = json.encode(stamp(session, 1, lowest_awaited: 1))
  expect json.try_decode<Stamp>(text.replace(`"lowest_awaited":1`, `"lowest_awaited":2`)) is none
}
