// Sends one deposit several times to a bank that keeps its log in the folder that you name. Each
// run adds exactly 100 to the balance.
import runonce { Client }
import ./bank { Answer, Bank, Connection, Deposit }

const connection = 1

fn main() -> u8 {
  [folder] = Env.args() else {
    Log.line("usage: demo FOLDER")
    return 2
  }

  var branch = Bank.open("{folder}")
  var client = Client<Deposit>.new(branch.open_session())

  deposit = Deposit { amount: 70 }
  first = client.start(deposit)
  show("Deposit 70, whose answer gets lost", branch.receive(connection, first, deposit))
  if client.retry(first.id) is some((stamp, same)) {
    show("Its retry", branch.receive(connection, stamp, same))
    _ = client.finish(stamp.id)
  }

  show("Its number with another amount", branch.receive(connection, first, Deposit { amount: 9 }))

  another = Deposit { amount: 30 }
  second = client.start(another)
  show("Deposit 30", branch.receive(connection, second, another))
  _ = client.finish(second.id)

  show("A late copy of the first", branch.receive(connection, first, deposit))
  branch.tidy()
  0
}

fn show(what: Str, answers: [(Connection, Answer)]) {
  for (_, answer) in answers {
    match answer {
      :balance(balance) => Console.print("{what}: the balance is {balance}")
      :refused(refusal) => Console.print("{what}: {refusal}")
      :try_again => Console.print("{what}: it wasn't saved, so try again")
    }
  }
}
