import runonce { Client }
import sim
import system { FakeDisk, FakeLog }
import tasks

with Fs, Disk, FileInfo, FileControl = FakeDisk.new(), Log = FakeLog.new()

const seventy = Deposit { amount: 70 }

// Returns a new bank, and a client that has a session there.
fn bank_and_client() -> (Bank, Client<Deposit>) {
  var branch = Bank.open("data")
  client = Client<Deposit>.new(branch.open_session())
  (branch, client)
}

// Returns a new bank, and the stamp of a deposit of 70 that it hasn't received yet.
fn bank_awaiting_seventy() -> (Bank, Stamp) {
  var (branch, client) = bank_and_client()
  (branch, client.start(seventy))
}

test "after a restart, a deposit is replayed, or refused if its session expired" {
  var (before, stamp) = bank_awaiting_seventy()
  expect before.receive(1, stamp, seventy) == [(1, :balance(70))]

  has_expired = each(false, true)
  if has_expired { _ = tasks.sleep(10m) }
  if each(false, true) { before.log.set_checkpoint_size(1) }
  before.tidy()
  wal.ended(before.log)

  var after = Bank.open("data")
  expected: Answer = if has_expired { :refused(:expired) } else { :balance(70) }
  expect after.receive(2, stamp, seventy) == [(2, expected)]
  why: Refusal = if has_expired { :expired } else { :different_contents }
  expect after.receive(3, stamp, Deposit { amount: 9 }) == [(3, :refused(why))]
  expect after.balance == 70
}

test "a deposit counts once, however the disk fails" {
  var (before, stamp) = bank_awaiting_seventy()
  simulate(() => {
    for _ in 0..2 {
      _ = before.receive(1, stamp, seventy) catch _ { continue }
    }
  })

  wal.ended(before.log)
  var after = Bank.open("data")
  expect after.receive(2, stamp, seventy) == [(2, :balance(70))]
  expect after.balance == 70
}

test "a deposit is only abandoned if it certainly wasn't saved" {
  var (before, stamp) = bank_awaiting_seventy()
  answers = simulate(() => before.receive(1, stamp, seventy) catch _ { [] })
  wal.ended(before.log)
  if answers == [(1, :try_again)] { expect Bank.open("data").balance == 0 }
}

test "each deposit counts once, through crashes, checkpoints and a power cut" {
  var (first, client) = bank_and_client()
  wal.ended(first.log)
  deposits = [1, 10].map(amount => Deposit { amount: u32(amount) })
  stamps = deposits.map(deposit => client.start(deposit))

  simulate(() => sim.with_crashes(() => {
    var branch = Bank.open("data") catch _ { return }
    branch.log.set_checkpoint_size(1)
    for at, stamp in stamps {
      _ = branch.receive(1, stamp, deposits[at]) catch _ { continue }
      branch.tidy() catch _ { continue }
    }

    wal.ended(branch.log)
  }))

  Disk.restart(Sim.below(9))
  var last = Bank.open("data")
  for at, stamp in stamps {
    expect last.receive(2, stamp, deposits[at]) is [(2, :balance(_))]
  }

  expect last.balance == 11
}

// Skipping the entry would forget a deposit's result, and let it run again.
test "a log with an entry that can't be read isn't opened" {
  var before = Bank.open("data")
  _ = before.open_session()
  before.log.append("not an entry")
  wal.ended(before.log)
  expect Bank.open("data") fails _
}

// The deposit's entry can be read back, but never reached the disk, and the restart has no room to
// write it again.
test "a deposit that a power cut would undo isn't confirmed after a restart" {
  var (before, client) = bank_and_client()

  // These leave the next entry lying across two of the disk's blocks.
  nothing = Deposit { amount: 0 }
  for _ in 0..38 { _ = before.receive(1, client.start(nothing), nothing) }

  stamp = client.start(seventy)
  Disk.failing_syncs = 1
  Disk.failing_changes = [1, 0]  // The write works, but its sync and its removal don't.
  expect before.receive(1, stamp, seventy) fails _
  wal.ended(before.log)
  Disk.kill_process()

  Disk.fullness = :full
  var after = Bank.open("data")
  answers = after.receive(2, stamp, seventy) catch _ { [] }
  wal.ended(after.log)
  Disk.restart(0)
  Disk.fullness = :not_full
  expect Bank.open("data").balance == 0
  expect answers.is_empty()
}

// Returns none unless the bank gives an answer that would stop a client from retrying.
fn Bank.final_answer(edit self, stamp: Stamp, deposit: Deposit) -> Answer? {
  answers = @receive(1, stamp, deposit) catch _ { return none }
  [(_, answer)] = answers else return none
  if answer is :try_again { none } else { answer }
}

test "an answer stays true through a power cut, wherever a save fails and whatever follows" {
  set_time_limit(120s)
  var (branch, client) = bank_and_client()

  // What a failed sync loses depends on where in a block the entry lies, so try a block's worth.
  nothing = Deposit { amount: 0 }
  for _ in 0..each(0..45) { _ = branch.receive(1, client.start(nothing), nothing) }

  stamp = client.start(seventy)
  Disk.failing_syncs = 1
  Disk.failing_changes = [each(0..4), 0]
  var heard: List<Answer?> = [branch.final_answer(stamp, seventy)]
  Disk.failing_syncs = 0
  Disk.failing_changes = []

  if each(false, true) { Disk.fullness = :full }
  if each(false, true) {
    wal.ended(branch.log)
    Disk.kill_process()
    branch = Bank.open("data")
  }

  heard.push(branch.final_answer(stamp, seventy))
  wal.ended(branch.log)
  Disk.restart(0)

  Disk.fullness = :not_full
  last = Bank.open("data")
  for answer in heard {
    expect answer is none or (answer == :balance(70) and last.balance == 70)
  }
}

// Returns a bank that was killed during a failed save, and has restarted with no room to repair its
// log, and a client that it knew before.
fn restarted_on_full_disk() -> (Bank, Client<Deposit>) {
  var (before, client) = bank_and_client()
  Disk.failing_changes = [1, 0]  // The write works, but its sync and its removal don't.
  expect before.open_session() fails _
  wal.ended(before.log)
  Disk.kill_process()

  Disk.fullness = :full
  after = Bank.open("data")
  expect not after.log.is_ok()
  (after, client)
}

test "a client that keeps asking through a long outage keeps its session" {
  var (branch, client) = restarted_on_full_disk()
  stamp = client.start(seventy)
  for _ in 0..20 {
    _ = tasks.sleep(1m)
    expect branch.final_answer(stamp, seventy) is none
  }

  expect branch.server.expiry_records(Clock.monotonic())
    .all(record => record is :expired(span) and span.first > stamp.id.session.serial)
}

test "a bank that restarted on a full disk takes new clients once there's room" {
  var (branch, _) = restarted_on_full_disk()
  Disk.fullness = :not_full
  for _ in 0..60 {
    _ = tasks.sleep(1s)
    branch.tidy()
  }

  var client = Client<Deposit>.new(branch.open_session())
  expect branch.receive(1, client.start(seventy), seventy) == [(1, :balance(70))]
}

test "a deposit whose save was uncertain is answered once the disk works again" {
  var (branch, client) = bank_and_client()
  stamp = client.start(seventy)
  Disk.syncs_before_failure = 0
  expect branch.receive(1, stamp, seventy) fails _
  Disk.syncs_before_failure = none

  another = Deposit { amount: 30 }
  expect branch.receive(2, client.start(another), another) == [(2, :balance(30))]
  expect branch.receive(3, stamp, seventy) == [(3, :balance(100))]
}

test "once the disk works again, each deposit is answered and counts once, with no restart" {
  var (branch, client) = bank_and_client()
  deposits = [1, 10].map(amount => Deposit { amount: u32(amount) })
  stamps = deposits.map(deposit => client.start(deposit))
  if each(false, true) { branch.log.set_checkpoint_size(1) }

  // With these, the simulation's own faults fall on the recovery from an uncertain save.
  if each(false, true) { Disk.failing_changes = [1, 0] }
  simulate(() => {
    for at in [0, 1, 0] {
      _ = branch.final_answer(stamps[at], deposits[at])
      branch.tidy() catch _ { continue }
    }
  })

  for _ in 0..60 {
    _ = tasks.sleep(1s)
    branch.tidy()
  }

  expect branch.server.running_requests().is_empty()
  answers = List.filled_by(2, at => branch.final_answer(stamps[at], deposits[at]))
  expect answers.all(answer => answer is some(:balance(_))) and branch.balance == 11

  wal.ended(branch.log)
  Disk.restart(Sim.below(9))
  var last = Bank.open("data")
  for at, stamp in stamps { expect last.final_answer(stamp, deposits[at]) == answers[at] }
  expect last.balance == 11
}

test "a session whose last save was uncertain expires, though no request follows" {
  var (branch, stamp) = bank_awaiting_seventy()
  Disk.syncs_before_failure = 0
  expect branch.receive(1, stamp, seventy) fails _
  Disk.syncs_before_failure = none

  for _ in 0..20 {
    _ = tasks.sleep(1m)
    branch.tidy()
  }

  expect branch.server.session_count() == 0
}

test "any deposit that the first release made is replayed to its retry" (amount: u32) {
  var (branch, client) = bank_and_client()
  deposit = Deposit { amount }
  stamp = client.start(deposit)

  // These are what that release gave `begin`: a record whose one field is named amount.
  contents = concat([[0x81, 0xcc, 0x39], bytes.encode(amount)])
  :execute(attempt) =
    branch.server.begin(stamp, contents, 1, Clock.monotonic()) else panic("it wasn't cleared")
  _ = branch.execute(attempt, deposit)
  expect branch.receive(2, stamp, deposit) == [(2, :balance(amount))]
}

test "a stamp is refused with a deposit that differs in any field" (
  first: Deposit,
  other: Deposit,
) {
  var (branch, client) = bank_and_client()
  stamp = client.start(first)
  made = branch.receive(1, stamp, first)

  // With the same amount, any other field has to tell them apart.
  var second = copy other
  if each(false, true) { second.amount = first.amount }
  expect branch.receive(1, stamp, second)
    == if second == first { made } else { [(1, :refused(:different_contents))] }
}
