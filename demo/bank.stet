// A bank with one account, which keeps its balance and runonce's records in one log on disk.
import bytes { Bytes }
import error
import runonce { Acknowledgment, Attempt, Record, Refusal, Server, SessionId, Stamp }
import server/wal

pub type Connection = Int
pub type Answer = balance(Int) | refused(Refusal) | try_again

pub data Deposit { amount: u32 }
pub Deposit is Bytes { is_saved = true }

// A deposit as the first release had it. Saved results hold its bytes' digest, so never change it.
data FirstDeposit is Bytes { amount: u32 }

// Returns the bytes that tell a retry from another deposit, which have to be the same in every
// release. A Deposit's own bytes change with any new field, even one that's none.
//
// The pattern has no `..`, so a new field doesn't build until you say here how it counts. Add
// nothing while it has its default, and otherwise add its name and its value, as for this memo:
//
// ```
// first = bytes.encode(FirstDeposit { amount })
// if memo is some(text) { first + bytes.encode(("memo", text)) } else { first }
// ```
//
// test/memo.sh puts the code between those fences in place of this function's last line, and tests
// it. So run that script if you edit the sample, this function or `Deposit`.
fn Deposit.contents(self) -> List<u8> {
  Deposit { amount } = self
  bytes.encode(FirstDeposit { amount })
}

// One write to the log, so a crash keeps both the balance and the record, or neither.
data Entry { balance: Int, record: Record<Int> }
Entry is Bytes { is_saved = true }

pub type Bank {
  log: wal.BlockingLog,
  server: Server<Int, Connection>,
  pub readonly balance: Int,

  // An attempt whose save failed, but whose entry may be on disk until the log is repaired.
  uncertain: Attempt? = none,
}

pub fn Bank.open(folder: Path) -> Bank {
  var server = Server<Int, Connection>.new(lease: 10m, random: Random.bytes(16)), balance = 0
  log = wal.open_blocking(folder, "bank", saved => {
    entry = bytes.try_decode<Entry>(saved) else return false
    balance = entry.balance
    _ = server.apply(entry.record, Clock.monotonic())
    true
  })

  Bank { log, server, balance }
}

pub fn Bank.open_session(edit self) -> SessionId {
  (session, record) = @server.open_session(Random.bytes(16))
  _ = @commit(Entry { balance: @balance, record })
  session
}

// Returns the answers to send, each with its connection. Fails while it isn't known what's on disk,
// and then the client has to ask again later.
pub fn Bank.receive(
  edit self,
  from: Connection,
  stamp: Stamp,
  deposit: Deposit,
) -> List<(Connection, Answer)> {
  // A restart can read entries that a power cut would still undo, so their results have to wait.
  if not @repair() {
    @renew(stamp.id.session)
    fail error.unavailable("the log is waiting for a repair")
  }

  match @server.begin(stamp, deposit.contents(), from, Clock.monotonic()) {
    :execute(attempt) => {
      (answer, parked) = @execute(attempt, deposit)
      (parked + [from]).map(connection => (connection, answer))
    }
    :wait => []
    :replay(balance) => [(from, :balance(balance))]
    :refuse(refusal) => [(from, :refused(refusal))]
  }
}

// Repairs the log, expires idle sessions, and keeps the log short. A real server would call this
// about once a second.
pub fn Bank.tidy(edit self) {
  _ = @repair()
  records = @server.expiry_records(Clock.monotonic())
  for record in records { _ = @commit(Entry { balance: @balance, record }) }
  @log.checkpoint_if_due(put => {
    for record in @server.snapshot() { put(bytes.encode(Entry { balance: @balance, record })) }
  })
}

// Returns whether it's known what's on disk. If so, it ends any uncertain attempt, which would
// otherwise park its retries and keep its session.
fn Bank.repair(edit self) -> Bool {
  if not @log.repair() { return false }

  // Its entry is now gone for good. No request has begun meanwhile, so it has no waiters.
  if @uncertain.take() is some(attempt) { _ = @server.abandon(attempt, Clock.monotonic()) }
  true
}

// Keeps the session of a client that's turned away. One that's unknown or expired is refused later.
fn Bank.renew(edit self, session: SessionId) {
  nothing_new = Acknowledgment { session, lowest_awaited: 1 }
  _ = @server.keep_alive(nothing_new, Clock.monotonic()) catch _ { return }
}

fn Bank.execute(edit self, take attempt: Attempt, deposit: Deposit) -> (Answer, List<Connection>) {
  balance = @balance + deposit.amount
  parked = @commit(Entry { balance, record: attempt.record(balance) }) catch problem {
    if problem.had_no_effect() {
      return (:try_again, @server.abandon(attempt, Clock.monotonic()))
    }

    // The deposit mustn't run again while its entry may be on disk.
    @uncertain = attempt
    fail problem
  }

  (:balance(balance), parked)
}

fn Bank.commit(edit self, entry: Entry) -> List<Connection> {
  @log.append(bytes.encode(entry))
  @balance = entry.balance
  @server.apply(entry.record, Clock.monotonic())
}
