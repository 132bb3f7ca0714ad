// Makes a fixed list of deposits at the bank, which keeps its log in the folder that you name, as
// the payer does. Kill it at any moment and run it again, and each deposit is still made once.
import bytes { Bytes }
import error
import runonce { ClientRecord, RequestId, SavingClient, SessionId }
import server/wal
import ./bank { Bank, Deposit }

const amounts: List<u32> = [5, 5, 20, 70]
const connection = 1

// The payer's own data: how many of the list's deposits it has started, and what it's been told is
// paid.
data Progress { started: Size, paid: Int }

// One write to the log, so a crash keeps both the progress and the record, or neither.
type Entry = opened(SessionId) | changed(Progress, ClientRecord<Deposit>)

Entry is Bytes { is_saved = true }

type Payer { log: wal.BlockingLog, client: SavingClient<Deposit>, progress: Progress }

fn main() -> u8 {
  [folder] = Env.args() else {
    Log.line("usage: payer FOLDER")
    return 2
  }

  var branch = Bank.open("{folder}/bank")
  var payer = Payer.open("{folder}/payer", edit branch)
  payer.pay_all(edit branch)
  Console.print("Paid {payer.progress.paid}, and the bank's balance is {branch.balance}")
  0
}

// Goes on with the session in the log, or else opens one.
fn Payer.open(folder: Path, edit branch: Bank) -> Payer {
  var restored: SavingClient<Deposit>? = none, progress = Progress { started: 0, paid: 0 }
  var log = wal.open_blocking(folder, "payer", saved => {
    match bytes.try_decode<Entry>(saved) else return false {
      :opened(session) => restored = SavingClient<Deposit>.new(session, Random.bytes(16))
      :changed(latest, record) => {
        edit client = restored else return false
        client.apply(record) catch _ { return false }
        progress = latest
      }
    }

    true
  })

  // A restart can read entries that a power cut would still undo, so they mustn't be sent yet.
  if not log.repair() {
    fail error.unavailable("the payer's log is waiting for a repair")
  }

  if take restored is some(client) { return Payer { log, client, progress } }

  session = branch.open_session()
  log.append(bytes.encode(Entry.opened(session)))
  Payer { log, client: SavingClient.new(session, Random.bytes(16)), progress }
}

// Settles what an earlier run left pending, and then makes the rest of the deposits. If it fails, a
// save's outcome may be unknown, so run the program again and don't go on with this payer.
fn Payer.pay_all(edit self, edit branch: Bank) {
  claim if succeeds { branch.balance == @progress.paid }

  @client.end_rebuild()
  for id in @client.pending() { @settle(id, edit branch) }
  loop {
    // This has to come before the next start is saved. Once that deposit is pending, a balance
    // that's too high by just its amount would pass, and it could be paid a second time.
    @check_logs_agree(branch, pending: none)
    amount = amounts.get(@progress.started) else return
    (id, record) = @client.start(Deposit { amount })
    @commit(Progress { ..@progress, started: @progress.started + 1 }, record)
    @settle(id, edit branch)
  }
}

fn Payer.settle(edit self, id: RequestId, edit branch: Bank) {
  (stamp, deposit) = @client.retry(id) else panic("a saved start is awaited")
  @check_logs_agree(branch, pending: deposit)
  match branch.receive(connection, stamp, deposit) {
    [(_, :balance(_))] => {}

    // It may have been made, so it stays pending, and isn't sent again in a new session.
    [(_, :refused(why))] => fail error.conflict("check deposit {id.sequence} by hand: {why}")
    else => fail error.unavailable("the bank couldn't take a deposit, so run this again")
  }

  (_, record) = @client.finish(id) else panic("nothing else finishes a deposit")
  @commit(Progress { ..@progress, paid: @progress.paid + deposit.amount }, record)
}

// The logs agree when the balance is what's paid, or that plus the pending deposit, which an
// earlier run may have made before it could save the finish. Nobody else pays into this bank, so
// any other balance means that a log has lost records.
fn Payer.check_logs_agree(self, branch: Bank, pending: Deposit?) {
  (paid, balance) = (@progress.paid, branch.balance)
  if balance == paid or (pending is some(deposit) and balance == paid + deposit.amount) { return }
  fail error.conflict(
    "the logs disagree: the payer has paid {paid}, and the bank's balance is {balance}"
  )
}

fn Payer.commit(edit self, progress: Progress, record: ClientRecord<Deposit>) {
  @log.append(bytes.encode(Entry.changed(progress, record)))
  @progress = progress
  @client.apply(record)
  @log.checkpoint_if_due(put => {
    put(bytes.encode(Entry.opened(@client.session)))
    for kept in @client.snapshot() { put(bytes.encode(Entry.changed(progress, kept))) }
  })
}
