// These tests run the real main on a simulated machine.
import server/scenarios { CommandResult, run_command }

const seed_2: [u8] = embed "../test/seed-2.out"

fn with_tool(scene: fn()) { scenarios.run(main, autostart: false, scene) }

test "it prints the incidents, the log and every repair" with scenarios {
  with_tool(() => {
    expect run_command("--seed 2 --lines 6 --writer-kills 2")
      == CommandResult { stdout: seed_2.utf8_lossy() }
  })
}

test "--service prints just that service's lines of the same run" with scenarios {
  stdout = "0  GET /orders/701 took 66 ms\n3  GET /orders/682 took 21 ms\n"
  with_tool(() => {
    expect run_command("--seed 2 --lines 6 --writer-kills 2 --service api")
      == CommandResult { stdout }
    expect run_command("--seed 2 --lines 6 --writer-kills 2 --service auth") == CommandResult {}
  })
}

test "an empty run says that it's empty" with scenarios {
  with_tool(() => {
    outcome = run_command("--lines 0 --writer-kills 0 --counter-kills 0")
    expect outcome.exit_code == 0
    expect outcome.stdout.starts_with("Incidents: none\n\nLog: none\n\nRepairs: none\n")
  })
}

test "options that make no sense are refused" with scenarios {
  (arguments, message) = each(
    ("--lines 2", "--writer-kills can't be more than --lines"),
    ("--loss 100", "--loss must be 0 to 99"),
    ("--chain-length 0", "--chain-length must be at least 1"),
  )
  with_tool(() => {
    expect run_command(arguments)
      == CommandResult { exit_code: 2, stderr: "sharedlog: {message} (see --help)\n" }
  })
}
