// A program's first release counts dollars, and its second counts cents. The records that it saved
// have to be converted as its own data is.
import bytes { Bytes }
import json { Json }
import runonce { ClientRecord, Record, RequestId, SavingClient, Server, SessionId }
import ./helpers { lease, stamp }

data Dollars { amount: u32 }
Dollars is Bytes, Json { is_saved = true }

data Cents { amount: Int }

Cents is Bytes, Json {
  is_saved = true
  version = 2
  fn upgrade(take old: Dollars) -> Cents { Cents { amount: Int(old.amount) * 100 } }
}

// A saved type of the program's own.
data Entry<Money: Owned> { result: Record<Money>, start: ClientRecord<Money> }
Entry<Money: Owned + Bytes<For>> is Bytes { is_saved = true }
Entry<Money: Owned + Json> is Json { is_saved = true }

type Form = bytes | json

fn Form.write<T: Bytes<bytes.Anywhere> + Json>(self, value: T) -> List<u8> {
  match self {
    :bytes => bytes.encode(value)
    :json => json.encode(value).into_bytes()
  }
}

fn Form.try_read<T: Bytes<bytes.Anywhere> + Json + Owned>(self, saved: [u8]) -> T? {
  match self {
    :bytes => bytes.try_decode<T>(saved)
    :json => json.try_decode<T>(try saved.utf8())
  }
}

fn Form.read<T: Bytes<bytes.Anywhere> + Json + Owned>(self, saved: [u8]) -> T {
  @try_read<T>(saved) else panic("it can't be read")
}

const session = SessionId { serial: 1, token: [7; 16] }

// Both ends of one session.
type Ends<Money: Owned + Copy> { client: SavingClient<Money>, server: Server<Money, Int> }

fn Ends.new() -> Ends<Money> {
  var server = Server<Money, Int>.new(lease, Random.bytes(16))
  _ = server.apply(:opened(session), Clock.monotonic())
  Ends { client: SavingClient.new(session, Random.bytes(16)), server }
}

// Starts a request and runs it, with the amount as its result, and leaves it unfinished.
fn Ends.pay(edit self, amount: Money) -> Entry<Money> {
  (id, start) = @client.start(amount)
  @client.apply(start)
  :execute(attempt) = @server.begin(stamp(session, id.sequence), "pay", 0, Clock.monotonic())
    else panic("the request wasn't cleared")
  result = attempt.record(amount)
  _ = @server.apply(result, Clock.monotonic())
  Entry { result, start }
}

// Returns what the client retries and what the server replays, for each pending request.
fn Ends.amounts(edit self) -> List<(Money, Money)> {
  var amounts = List<(Money, Money)>()
  for id in @client.pending() {
    (sent, request) = @client.retry(id) else panic("it isn't awaited")
    :replay(reply) =
      @server.begin(sent, "pay", 0, Clock.monotonic()) else panic("it wasn't replayed")
    amounts.push((request, reply))
  }

  amounts
}

// Each record is written by itself.
data Logs { form: Form, server: List<List<u8>> = [], client: List<List<u8>> = [] }

fn Logs.save<Money: Bytes<bytes.Anywhere> + Json + Owned>(edit self, entry: Entry<Money>) {
  @server.push(@form.write(entry.result))
  @client.push(@form.write(entry.start))
}

fn Logs.restart(self) -> Ends<Cents> {
  var ends = Ends<Cents>.new()
  for saved in @server {
    _ = ends.server.apply(@form.read<Record<Cents>>(saved), Clock.monotonic())
  }

  for saved in @client { ends.client.apply(@form.read<ClientRecord<Cents>>(saved)) }
  ends
}

fn at_both_ends(amounts: [Int]) -> List<(Cents, Cents)> {
  amounts.map(amount => (Cents { amount }, Cents { amount }))
}

fn logs_of_five_dollars(form: Form) -> Logs {
  var first = Ends<Dollars>.new(), logs = Logs { form }
  logs.save(first.pay(Dollars { amount: 5 }))
  logs
}

test "a saved $5 is retried and replayed as 500 cents" {
  var second = logs_of_five_dollars(each(Form.all)).restart()
  expect second.amounts() == at_both_ends([500])
}

test "old and new amounts keep their worth through a restart, and through a snapshot" {
  form = each(Form.all)
  var logs = logs_of_five_dollars(form)
  var second = logs.restart()
  logs.save(second.pay(Cents { amount: 700 }))
  second = logs.restart()
  expect second.amounts() == at_both_ends([500, 700])

  logs.server = second.server.snapshot().map(record => form.write(record))
  logs.client = second.client.snapshot().map(record => form.write(record))
  second = logs.restart()
  expect second.amounts() == at_both_ends([500, 700])
}

test "the first release can't read 700 cents, so it never takes them for $700" {
  form = each(Form.all)
  var second = Ends<Cents>.new()
  entry = second.pay(Cents { amount: 700 })
  expect form.try_read<Record<Dollars>>(form.write(entry.result)) is none
  expect form.try_read<ClientRecord<Dollars>>(form.write(entry.start)) is none
}

test "records inside a saved type of the program's own are converted once" {
  form = each(Form.all)
  var first = Ends<Dollars>.new(), second = Ends<Cents>.new()
  entry = form.read<Entry<Cents>>(form.write(first.pay(Dollars { amount: 5 })))
  _ = second.server.apply(entry.result, Clock.monotonic())
  second.client.apply(entry.start)
  expect second.amounts() == at_both_ends([500])
}
