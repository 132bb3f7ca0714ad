import runonce { Client }
import sim
import system { FakeDisk, FakeLog }
import tasks
import server/scenarios { CommandResult, read_file_bytes, remove_file, run_command, write_file }
import ./first_logs { write_first_logs }

const all_paid = "Paid 100, and the bank's balance is 100\n"

test "with no folder, the payer says how to run it" with scenarios {
  scenarios.run(main, autostart: false, () => {
    expect run_command("") == CommandResult { exit_code: 2, stderr: "usage: payer FOLDER\n" }
  })
}

test "running the payer again pays nothing more" with scenarios {
  scenarios.run(main, autostart: false, () => {
    first = run_command("data")  // This one also logs that it made each log.
    expect first.exit_code == 0 and first.stdout == all_paid
    expect run_command("data") == CommandResult { stdout: all_paid }
  })
}

test "each deposit is made once, through kills, power cuts and a failing disk" with scenarios {
  set_time_limit(120s)
  scenarios.run(main, autostart: false, () => {
    simulate(() => {
      for _ in 0..2 {
        outcome = run_command("data")
        if outcome.exit_code == 0 { expect outcome.stdout == all_paid }
      }
    })

    last = run_command("data")
    expect last.exit_code == 0 and last.stdout == all_paid
  })
}

test "each deposit is made once, through crashes while the payer takes snapshots"
    with Fs, Disk, FileInfo, FileControl = FakeDisk.new(), Log = FakeLog.new() {
  set_time_limit(120s)
  simulate(() => sim.with_crashes(() => {
    var branch = Bank.open("bank") catch _ { return }
    var payer = Payer.open("payer", edit branch) catch _ { return }
    payer.log.set_checkpoint_size(1)
    payer.pay_all(edit branch) catch _ {}
  }))

  Disk.restart(Sim.below(9))
  var branch = Bank.open("bank")
  var payer = Payer.open("payer", edit branch)
  payer.pay_all(edit branch)
  expect branch.balance == 100 and payer.progress == Progress { started: 4, paid: 100 }
  expect payer.client.pending().is_empty()
}

test "a deposit whose answer was lost is replayed, or left to check if its session expired"
    with Fs, Disk, FileInfo, FileControl = FakeDisk.new(), Log = FakeLog.new() {
  var branch = Bank.open("bank")
  var before = Payer.open("payer", edit branch)
  (id, record) = before.client.start(Deposit { amount: 5 })
  before.commit(Progress { started: 1, paid: 0 }, record)
  (stamp, deposit) = before.client.retry(id) else panic("it isn't awaited")
  expect branch.receive(connection, stamp, deposit) == [(connection, :balance(5))]
  wal.ended(before.log)

  has_expired = each(false, true)
  if has_expired { _ = tasks.sleep(10m) }
  branch.tidy()

  var after = Payer.open("payer", edit branch)
  if has_expired {
    expect after.pay_all(edit branch) fails error.Error { status: 409, .. }
    expect branch.balance == 5 and after.client.pending() == [id]
  } else {
    after.pay_all(edit branch)
    expect branch.balance == 100 and after.progress.paid == 100
  }
}

test "the first release's logs finish, though the bank has the deposit that's pending"
    with scenarios {
  scenarios.run(main, autostart: false, () => {
    write_first_logs(payer_count: 4, bank_count: 3)
    expect run_command("data") == CommandResult { stdout: all_paid }
  })
}

fn expect_disagreement(paid: Int, balance: Int) {
  complaint = "the logs disagree: the payer has paid {paid}, and the bank's balance is {balance}\n"
  for _ in 0..2 {
    outcome = run_command("data")
    expect outcome.exit_code == 1 and outcome.stdout == "" and outcome.stderr.ends_with(complaint)
  }
}

fn remove_log(name: Str) {
  for number in 0..2 { remove_file("data/{name}/{name}.{number}") }
}

test "a payer whose log was cut short or removed pays nothing again" with scenarios {
  scenarios.run(main, autostart: false, () => {
    expect run_command("data").stdout == all_paid
    if each(false, true) {
      remove_log("payer")
    } else {
      log = read_file_bytes("data/payer/payer.0") else panic("there's no log")
      write_file("data/payer/payer.0", log[..15])
    }

    expect_disagreement(paid: 0, balance: 100)
  })
}

test "a payer whose bank lost its log doesn't report success" with scenarios {
  scenarios.run(main, autostart: false, () => {
    expect run_command("data").stdout == all_paid
    remove_log("bank")
    expect_disagreement(paid: 100, balance: 0)
  })
}

test "a payer that lost its last finish recovers, unless it lost that start too" with scenarios {
  scenarios.run(main, autostart: false, () => {
    if each(false, true) {
      write_first_logs(payer_count: 7, bank_count: 5)
      expect_disagreement(paid: 30, balance: 100)
    } else {
      write_first_logs(payer_count: 8, bank_count: 5)
      expect run_command("data") == CommandResult { stdout: all_paid }
    }
  })
}

test "wherever each log is cut, the payer ends with 100 paid, or stops and sends nothing"
    with scenarios {
  set_time_limit(120s)
  scenarios.run(main, autostart: false, () => {
    (payer_count, bank_count) = (each(0..=9), each(0..=5))
    write_first_logs(payer_count, bank_count)
    paid = [0, 0, 0, 5, 5, 10, 10, 30, 30, 100][payer_count]
    pending = [0, 0, 5, 0, 5, 0, 20, 0, 70, 0][payer_count]
    balance = [0, 0, 5, 10, 30, 100][bank_count]
    if balance != paid and balance != paid + pending {
      expect_disagreement(paid, balance)
    } else if payer_count > 0 and bank_count == 0 {
      stderr = "error: check deposit 1 by hand: the session is unknown\n"
      expect run_command("data") == CommandResult { exit_code: 1, stderr }
    } else {
      expect run_command("data") == CommandResult { stdout: all_paid }
    }
  })
}

test "someone else's deposit that passes for the pending one is noticed once that's made"
    with scenarios {
  scenarios.run(main, autostart: false, () => {
    write_first_logs(payer_count: 4, bank_count: 2)
    var branch = Bank.open("data/bank")
    var stranger = Client<Deposit>.new(branch.open_session())
    deposit = Deposit { amount: 5 }
    _ = branch.receive(connection, stranger.start(deposit), deposit)
    wal.ended(branch.log)
    expect_disagreement(paid: 10, balance: 15)
  })
}
