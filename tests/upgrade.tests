// A program's first release counts dollars, and its second counts cents. The records that it saved
// have to be converted as its own data is.
import bytes { Bytes }
import json { Json }
import runonce { ClientRecord, Outcome, Record, SavingClient, Server }
import ./helpers { fixed_session, from_hex, lease, stamp }

data Dollars { amount: u32 }
Dollars is Bytes, Json { is_saved = true }

data Cents { amount: Int }

Cents is Bytes, Json {
  is_saved = true
  version = 2
  fn upgrade(take old: Dollars) -> Cents { Cents { amount: Int(old.amount) * 100 } }
}

// A saved type of the program's own.
data Entry<Money: Owned> { result: Record<Money>, start: ClientRecord<Money> }
Entry<Money: Owned + Bytes<For>> is Bytes { is_saved = true }
Entry<Money: Owned + Json> is Json { is_saved = true }

type Form = bytes | json

fn Form.write<T: Bytes<bytes.Anywhere> + Json>(self, value: T) -> List<u8> {
  match self {
    :bytes => bytes.encode(value)
    :json => json.encode(value).into_bytes()
  }
}

fn Form.try_read<T: Bytes<bytes.Anywhere> + Json + Owned>(self, saved: [u8]) -> T? {
  match self {
    :bytes => bytes.try_decode<T>(saved)
    :json => json.try_decode<T>(try saved.utf8())
  }
}

fn Form.read<T: Bytes<bytes.Anywhere> + Json + Owned>(self, saved: [u8]) -> T {
  @try_read<T>(saved) else panic("it can't be read")
}

// Both ends of one session.
type Ends<Money: Owned + Copy> { client: SavingClient<Money>, server: Server<Money, Int> }

fn Ends.new() -> Ends<Money> {
  var server = Server<Money, Int>.new(lease, Random.bytes(16))
  _ = server.apply(:opened(fixed_session), Clock.monotonic())
  Ends { client: SavingClient.new(fixed_session, Random.bytes(16)), server }
}

// Starts a request and runs it, with the amount as its result, and leaves it unfinished.
fn Ends.pay(edit self, amount: Money) -> Entry<Money> {
  (id, start) = @client.start(amount)
  @client.apply(start)
  :execute(attempt) = @server.begin(stamp(fixed_session, id.sequence), "pay", 0, Clock.monotonic())
    else panic("the request wasn't cleared")
  result = attempt.record(amount)
  _ = @server.apply(result, Clock.monotonic())
  Entry { result, start }
}

// Returns what the client retries and what the server replays, for each pending request.
fn Ends.amounts(edit self) -> List<(Money, Money)> {
  var amounts = List<(Money, Money)>()
  for id in @client.pending() {
    (sent, request) = @client.retry(id) else panic("it isn't awaited")
    :replay(reply) =
      @server.begin(sent, "pay", 0, Clock.monotonic()) else panic("it wasn't replayed")
    amounts.push((request, reply))
  }

  amounts
}

// Each record is written by itself.
data Logs { form: Form, server: List<List<u8>> = [], client: List<List<u8>> = [] }

fn Logs.save<Money: Bytes<bytes.Anywhere> + Json + Owned>(edit self, entry: Entry<Money>) {
  @server.push(@form.write(entry.result))
  @client.push(@form.write(entry.start))
}

fn Logs.restart(self) -> Ends<Cents> {
  var ends = Ends<Cents>.new()
  for saved in @server {
    _ = ends.server.apply(@form.read<Record<Cents>>(saved), Clock.monotonic())
  }

  for saved in @client { ends.client.apply(@form.read<ClientRecord<Cents>>(saved)) }
  ends
}

fn at_both_ends(amounts: [Int]) -> List<(Cents, Cents)> {
  amounts.map(amount => (Cents { amount }, Cents { amount }))
}

fn logs_of_five_dollars(form: Form) -> Logs {
  var first = Ends<Dollars>.new(), logs = Logs { form }
  logs.save(first.pay(Dollars { amount: 5 }))
  logs
}

test "a saved $5 is retried and replayed as 500 cents" {
  var second = logs_of_five_dollars(each(Form.all)).restart()
  expect second.amounts() == at_both_ends([500])
}

test "old and new amounts keep their worth through a restart, and through a snapshot" {
  form = each(Form.all)
  var logs = logs_of_five_dollars(form)
  var second = logs.restart()
  logs.save(second.pay(Cents { amount: 700 }))
  second = logs.restart()
  expect second.amounts() == at_both_ends([500, 700])

  logs.server = second.server.snapshot().map(record => form.write(record))
  logs.client = second.client.snapshot().map(record => form.write(record))
  second = logs.restart()
  expect second.amounts() == at_both_ends([500, 700])
}

test "the first release can't read 700 cents, so it never takes them for $700" {
  form = each(Form.all)
  var second = Ends<Cents>.new()
  entry = second.pay(Cents { amount: 700 })
  expect form.try_read<Record<Dollars>>(form.write(entry.result)) is none
  expect form.try_read<ClientRecord<Dollars>>(form.write(entry.start)) is none
}

test "records inside a saved type of the program's own are converted once" {
  form = each(Form.all)
  var first = Ends<Dollars>.new(), second = Ends<Cents>.new()
  entry = form.read<Entry<Cents>>(form.write(first.pay(Dollars { amount: 5 })))
  _ = second.server.apply(entry.result, Clock.monotonic())
  second.client.apply(entry.start)
  expect second.amounts() == at_both_ends([500])
}

// Holds any value as the program's own saved data does.
data Ledger<T: Owned> { value: T }
Ledger<T: Owned + Bytes<For>> is Bytes { is_saved = true }
Ledger<T: Owned + Json> is Json { is_saved = true }

// Saves a value by itself, and in a ledger.
fn Form.write_both<T: Bytes<bytes.Anywhere> + Json + Owned>(
  self,
  take value: T,
) -> (List<u8>, List<u8>) {
  (@write(value), @write(Ledger { value }))
}

// Both have to be read as the same value, or both be refused.
fn Form.expect_alike<T: Bytes<bytes.Anywhere> + Json + Owned + Equal>(
  self,
  saved: (List<u8>, List<u8>),
) {
  expect @try_read<T>(saved.0) == @try_read<Ledger<T>>(saved.1)?.value
}

// Here the versions lie deep inside a reply or a request.
type Order<Money: Owned> = single(Money) | several(List<Money?>) | named(Map<Text, Money>)
Order<Money: Owned + Bytes<For>> is Bytes { is_saved = true }
Order<Money: Owned + Json> is Json { is_saved = true }

test "any first release's record is read as the program's own data is" (
  form: Form,
  result: Record<Order<Dollars>>,
  start: ClientRecord<Order<Dollars>>,
) {
  form.expect_alike<Record<Order<Cents>>>(form.write_both(result))
  form.expect_alike<ClientRecord<Order<Cents>>>(form.write_both(start))
}

test "any second release's record reads back, and the first reads it as it does its own data" (
  form: Form,
  result: Record<Order<Cents>>,
  start: ClientRecord<Order<Cents>>,
) {
  expect form.read<Record<Order<Cents>>>(form.write(result)) == result
  expect form.read<ClientRecord<Order<Cents>>>(form.write(start)) == start
  form.expect_alike<Record<Order<Dollars>>>(form.write_both(result))
  form.expect_alike<ClientRecord<Order<Dollars>>>(form.write_both(start))
}

// The package wrote these before its records had versions. Never change them.
const result_hex = "c26675826c41d85d0182a88f2bd382b4164b7e0150070707070707070707070707070707070182"
  + "b43ff9ac81cc390558209350872d712a127c494d7dc35e46b0bc9e62e288239708e581dfc3a1400154a4"

const start_hex = "8330432073a88fe0c2c7db0181cc390582b4164b7e015007070707070707070707070707070707"
const session_json = `{"session":{"serial":1,"token":"BwcHBwcHBwcHBwcHBwcHBw=="},`
const start_json = session_json + `"change":{"started":[1,{"amount":5}]}}`

const result_json = `{"completed":[{"id":`
  + session_json
  + `"sequence":1},"lowest_awaited":1},`
  + `{"digest":"k1CHLXEqEnxJTX3DXkawvJ5i4ogjlwjlgd/DoUABVKQ=","reply":{"amount":5}}]}`

fn Form.sample(self, hex: Str, text: Str) -> List<u8> {
  match self {
    :bytes => from_hex(hex)
    :json => copy text.bytes
  }
}

test "records that hold first versions keep their form, and are read as first versions" {
  form = each(Form.all)
  (result, start) = (form.sample(result_hex, result_json), form.sample(start_hex, start_json))
  expect form.write(form.read<Record<Dollars>>(result)) == result
  expect form.write(form.read<ClientRecord<Dollars>>(start)) == start

  var second = Logs { form, server: [result], client: [start] }.restart()
  expect second.amounts() == at_both_ends([500])
}

// Cents, as the package saved them before its records had versions.
data UnmarkedCents { amount: Int }
UnmarkedCents is Bytes, Json

test "cents that were saved with no version are carried over as GUIDE.md says, and only once" {
  form = each(Form.all)
  var before = Ends<UnmarkedCents>.new(), old_logs = Logs { form }, logs = Logs { form }
  old_logs.save(before.pay(UnmarkedCents { amount: 700 }))
  var misread = old_logs.restart()
  expect misread.amounts() == at_both_ends([70_000])

  old_start = form.read<ClientRecord<UnmarkedCents>>(old_logs.client[0])
  :started(sequence, request) = old_start.change else panic("it isn't a start")
  :completed(sent, outcome) =
    form.read<Record<UnmarkedCents>>(old_logs.server[0]) else panic("it isn't a result")
  reply = Cents { amount: outcome.reply.amount }
  logs.save(Entry<Cents> {
    result: :completed(sent, Outcome { digest: outcome.digest, reply }),
    start: ClientRecord {
      session: fixed_session,
      change: :started(sequence, Cents { amount: request.amount }),
    },
  })

  var after = logs.restart()
  expect after.amounts() == at_both_ends([700])
  expect form.try_read<Record<UnmarkedCents>>(logs.server[0]) is none
  expect form.try_read<ClientRecord<UnmarkedCents>>(logs.client[0]) is none
}
