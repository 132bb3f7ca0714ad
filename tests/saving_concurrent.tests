// Several tasks share one saving client, while answers race or are lost, saves fail, and both the
// client and the server crash.
import runonce { ClientRecord, RequestId, SavingClient }
import sim
import tasks
import ./helpers { Ending, Host, choose_ending, pass }

// The buyer's own data, which is saved along with each record.
type Note = ordered(order: Int, id: RequestId) | received(order: Int, ticket: Text)
data Save { note: Note, record: ClientRecord<Text>, crashes_before: Int }

type Trade {
  host: Host,
  sold: Int = 0,
  client: SavingClient<Text>,
  disk: List<Save> = [],
  crashes: Int = 0,
}

shared port Buyer = Trade { id_of, tickets, start, ask, finish, end, sales }

fn Trade.new() -> Trade {
  var host = Host.new()
  client = SavingClient<Text>.new(host.open(), Random.bytes(16))
  Trade { host, client }
}

fn Trade.id_of(self, order: Int) -> RequestId? {
  for save in @disk {
    if save.note is :ordered(same, id) and same == order { return id }
  }

  none
}

fn Trade.tickets(self, order: Int) -> List<Text> {
  @disk.filter_map(save => if save.note is :received(same, ticket) and same == order {
    some(ticket)
  } else {
    none
  })
}

fn Trade.sales(self) -> Int { @sold }

// Every order has the same contents, so only its number keeps it from getting another's ticket.
fn Trade.start(edit self, order: Int) -> Save {
  (id, record) = @client.start("one ticket")
  Save { note: :ordered(order, id), record, crashes_before: @crashes }
}

fn Trade.ask(edit self, id: RequestId) -> Text? {
  (stamp, contents) = try @client.retry(id)
  match @host.server.begin(stamp, contents, 0, Clock.monotonic()) {
    :execute(attempt) => {
      @sold += 1
      _ = @host.commit(attempt.record("ticket {@sold}"))
      "ticket {@sold}"
    }
    :replay(ticket) => ticket
    :wait | :refuse(_) => panic("an awaited request wasn't answered")
  }
}

fn Trade.finish(edit self, order: Int, id: RequestId, ticket: Str) -> Save? {
  (_, record) = try @client.finish(id)
  Save { note: :received(order, ticket), record, crashes_before: @crashes }
}

// A replaced client's save never lands, and its task withdraws it on the new one.
fn Trade.end(edit self, save: Save, ending: Ending) {
  match if save.crashes_before == @crashes { ending } else { Ending.not_saved } {
    :saved => {
      @disk.push(save)
      @client.apply(save.record) catch _ { panic("a record was refused") }
    }
    :not_saved => @client.withdraw(save.record)
    :crash_before_save => @crash()
    :crash_after_save => {
      @disk.push(save)
      @crash()
    }
  }
}

fn Trade.crash(edit self) {
  @crashes += 1
  @host.crash()
  @client = SavingClient.new(@client.session, Random.bytes(16))
  for save in @disk {
    @client.apply(save.record) catch _ { panic("a record was refused") }
  }
}

fn commit(save: Save) {
  pass(10ms)
  Buyer.end(save, choose_ending())
}

fn send(order: Int, id: RequestId, delay: Duration) {
  pass(delay)
  ticket = Buyer.ask(id) else return
  if sim.should_fail("reply") { return }
  pass(1ms)
  if Buyer.finish(order, id, ticket) is some(save) { commit(save) }
}

fn buy(order: Int) {
  pass(4ms * order)
  while Buyer.tickets(order).is_empty() {
    if Buyer.id_of(order) is some(id) {
      // One copy races the first, and one is answered while the finish is being saved.
      _ = tasks.map([0ms, 0ms, 7ms], delay => send(order, id, delay))
    } else {
      commit(Buyer.start(order))
    }
  }
}

test "each order buys one ticket of its own, which is received once" with Buyer = Trade.new() {
  orders = [0, 1, 2]
  _ = simulate(() => tasks.map(orders, order => buy(order)))
  expect Buyer.sales() == 3
  expect orders.flat_map(order => Buyer.tickets(order)).sorted()
    == ["ticket 1", "ticket 2", "ticket 3"]
}
