import server/scenarios { CommandResult, run_command }

test "with no folder, the demo says how to run it" with scenarios {
  scenarios.run(main, autostart: false, () => {
    expect run_command("") == CommandResult { exit_code: 2, stderr: "usage: demo FOLDER\n" }
  })
}

test "each run of the demo adds 100, and says what became of each copy" with scenarios {
  scenarios.run(main, autostart: false, () => {
    for before in [0, 100] {
      outcome = run_command("data")
      expect outcome.exit_code == 0
      expect outcome.stdout == """
        Deposit 70, whose answer gets lost: the balance is {before + 70}
        Its retry: the balance is {before + 70}
        Its number with another amount: the request's number was already used for different contents
        Deposit 30: the balance is {before + 100}
        A late copy of the first: the request was already acknowledged

        """
    }
  })
}
