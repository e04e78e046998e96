// These tests run the command on a simulated machine, since --help exits without returning to main.
import server/scenarios { CommandResult, run_command }
import ./main

test "--help lists the options" with scenarios {
  scenarios.run(main.main, autostart: false, () => {
    help = run_command("--help")
    expect help.exit_code == 0
    expect help.stdout.contains("--seed N") and help.stdout.contains("--record FILE")
  })
}

test "an unknown option is refused, and so is an empty path" with scenarios {
  scenarios.run(main.main, autostart: false, () => {
    expect run_command("--bogus")
      == CommandResult { exit_code: 2, stderr: "waited: unknown option --bogus (see --help)\n" }
    expect run_command(`--record ""`) == CommandResult {
      exit_code: 2,
      stderr: "waited: --record: the path is empty (see --help)\n",
    }
  })
}
