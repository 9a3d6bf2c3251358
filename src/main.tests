// These tests run the real main on a simulated machine, to check its options and exit statuses.
// script_reports.tests and script_text.tests run it on whole scripts.
import cli
import server/scenarios { CommandResult, run_command, start_command, write_file }
import ./samples
import ./settings { Settings }

const seed_2: [u8] = embed "../test/seed-2.out"
const seed_24: [u8] = embed "../test/seed-24.out"
pub const night: [u8] = embed "../test/night.txt"
pub const night_report: [u8] = embed "../test/night.out"

pub fn with_tool(scene: fn()) { scenarios.run(main, autostart: false, scene) }

pub fn expect_report(script: Str, report: Str, options: Str = "") {
  with_tool(() => {
    expect run_command("--script - {options}", input: script) == CommandResult { stdout: report }
  })
}

// Status 0: each job that the options can ask for.

test "it prints the incidents, the log and every repair" with scenarios {
  with_tool(() => {
    expect run_command("--seed 2 --lines 6 --writer-kills 2")
      == CommandResult { stdout: seed_2.utf8_lossy() }
  })
}

test "--service prints just that service's lines of the same run" with scenarios {
  stdout = "0  GET /orders/701 took 66 ms\n3  GET /orders/682 took 21 ms\n"
  with_tool(() => {
    expect run_command("--seed 2 --lines 6 --writer-kills 2 --service api")
      == CommandResult { stdout }
    expect run_command("--seed 2 --lines 6 --writer-kills 2 --service auth") == CommandResult {}
  })
}

test "a seed gives the same run with another layout, a lossy network and no patience"
    with scenarios {
  options = "--seed 24 --lines 6 --writers 3 --chains 2 --chain-length 2 --writer-kills 2 "
    + "--counter-kills 2 --patience 0 --loss 10"
  with_tool(() => {
    expect run_command(options) == CommandResult { stdout: seed_24.utf8_lossy() }
    expect run_command("{options} --service api")
      == CommandResult { stdout: "3  GET /orders/751 took 44 ms\n7  GET /orders/717 took 7 ms\n" }
  })
}

test "an empty run says that it's empty" with scenarios {
  with_tool(() => {
    outcome = run_command("--lines 0 --writer-kills 0 --counter-kills 0")
    expect outcome.exit_code == 0
    expect outcome.stdout.starts_with("Incidents: none\n\nLog: none\n\nRepairs: none\n")
  })
}

test "it rehearses a script from a file" with scenarios {
  with_tool(() => {
    write_file("night.txt", night)
    expect run_command(each("--script night.txt", "--script=night.txt"))
      == CommandResult { stdout: night_report.utf8_lossy() }
  })
}

test "--help prints the options, and runs nothing" with scenarios {
  with_tool(() => {
    outcome = run_command(each("--help", "-h"))
    expect outcome.exit_code == 0 and outcome.stderr == ""
    expect outcome.stdout.starts_with("usage: sharedlog [options]\nSimulates a shared log ")
    expect outcome.stdout.contains("\n  --seed N           the same seed and options give the ")
    expect outcome.stdout.ends_with("\n  -h, --help\n")
  })
}

// Status 1: a broken rule.

// No options make the machines break a rule, so this main spoils the record of a good run.
fn main_with_broken_rules() -> u8 {
  options = cli.read<Settings>("sharedlog") catch e { return cli.report(e) }
  var run = simulator.run(Settings { seed: 2, lines: 6, writer_kills: 2 })
  run.state.copies[1][0] = :junk
  run.state.receipts[0].position = 4
  print_and_audit(:simulated(run, options.service))
}

const broken_rules = """
  sharedlog: the nodes don't all hold the same thing at position 1
  sharedlog: a writer thinks that it won position 4, but it didn't

  """

test "it exits with 1 if a rule was broken, says which, and still prints the run" with scenarios {
  scenarios.run(main_with_broken_rules, autostart: false, () => {
    stdout = seed_2.utf8_lossy().replace("Broken rules: 0.", "Broken rules: 2.")
    expect run_command("") == CommandResult { exit_code: 1, stdout, stderr: broken_rules }
    expect run_command("--service auth") == CommandResult { exit_code: 1, stderr: broken_rules }
  })
}

fn main_that_gets_stuck() -> u8 {
  print_and_audit(:simulated(simulator.run_with_idle_readers(), none))
}

test "it exits with 1 if the run got stuck, and says where" with scenarios {
  scenarios.run(main_that_gets_stuck, autostart: false, () => {
    outcome = run_command("")
    expect outcome.exit_code == 1
    expect outcome.stderr == """
      sharedlog: the run was stopped, since it doesn't finish even on a perfect network
      sharedlog: reader 0 is still waiting at position 3
      sharedlog: reader 1 is still waiting at position 3
      sharedlog: the nodes don't all hold the same thing at position 3
      sharedlog: reader 1 didn't find exactly the lines that it was after

      """
  })
}

fn main_with_a_spoiled_script() -> u8 {
  var transcript = samples.rehearse("append ann api one") catch _ { return 2 }
  transcript.state.receipts.clear()
  print_and_audit(:rehearsed(transcript))
}

test "it exits with 1 if a script's run broke a rule, and still prints it" with scenarios {
  scenarios.run(main_with_a_spoiled_script, autostart: false, () => {
    outcome = run_command("")
    expect outcome.exit_code == 1 and outcome.stdout.ends_with(" one\n\nBroken rules: 1.\n")
    expect outcome.stderr
      == "sharedlog: writer ann is alive, and has a line that isn't in the log\n"
  })
}

// Status 2: a wrong option or script.

test "options that make no sense are refused" with scenarios {
  (arguments, message) = each(
    ("--lines 2", "--writer-kills can't be more than --lines"),
    ("--lines 3", "--writer-kills can't be more than --lines"),
    ("--loss 100", "--loss must be 0 to 99"),
    ("--chain-length 0", "--chain-length must be at least 1"),
  )
  with_tool(() => {
    expect run_command(arguments)
      == CommandResult { exit_code: 2, stderr: "sharedlog: {message} (see --help)\n" }
  })
}

test "no other option may go with a script, even at its default" with scenarios {
  (option, value) = each(
    ("--seed", " 1"),
    ("--seed", "=1"),
    ("--lines", " 2"),
    ("--writers", " 4"),
    ("--readers", " 2"),
    ("--writer-kills", " 30"),
    ("--counter-kills", " 1"),
    ("--patience", " 0"),
    ("--delay", " 2"),
    ("--loss", " 3"),
    ("--repeats", " 2"),
    ("--service", " api"),
  )
  arguments = each("--script - {option}{value}", "{option}{value} --script -")
  stderr = "sharedlog: {option} can't go with --script (see --help)\n"
  with_tool(() => {
    expect run_command(arguments, input: "append ann api one\n")
      == CommandResult { exit_code: 2, stderr }
  })
}

test "beside --script, an option that's wrong in itself is named first" with scenarios {
  (arguments, message) = each(
    ("--script - --seed 1 --bogus", "unknown option --bogus"),
    ("--script - --seed 1 --lines x", "--lines has to be an integer"),
    ("--script= --chains 0", "--chains must be at least 1"),
    ("--script= --chains 1", "--script: the path is empty"),
    ("--script= --lines 2 --seed 1", "--lines can't go with --script"),
  )
  with_tool(() => {
    expect run_command(arguments)
      == CommandResult { exit_code: 2, stderr: "sharedlog: {message} (see --help)\n" }
  })
}

test "a script that can't be read is named" with scenarios {
  stderr = "sharedlog: can't read the script: \"night.txt\": no such file or folder\n"
  with_tool(() => {
    expect run_command("--script night.txt") == CommandResult { exit_code: 2, stderr }
  })
}

test "the first step that's malformed or doesn't fit is named, and there's no report"
    with scenarios {
  (input, message) = each(
    (
      "append ann api one\n# Bob is still busy with his first line.\nbegin bob 1 api two\n"
        + "append bob api three\nnonsense\n",
      "line 4: writer bob is busy",
    ),
    ("read\n\nrestart now\nkill bob\n", "line 3: expected nothing more, but found \"now\""),
    ("begin ann 0 api one\nhandover ann bob\n", "line 2: writer ann is alive"),
    (
      "append ann api one\nkill ann\nhandover ann bob\n",
      "line 3: writer ann was idle when it was killed",
    ),
    (
      "begin ann 0 api one\nbegin bob 0 api two\nkill ann\nhandover ann bob\n",
      "line 4: writer bob is busy",
    ),
    (
      "begin ann 0 api one\nkill ann\nhandover ann bob\nappend bob api two\nappend ann api three\n",
      "line 5: writer ann is dead",
    ),
    (
      "begin ann 0 api one\nkill ann\nhandover ann bob\nhandover ann cy\n",
      "line 4: writer ann has handed its line over already",
    ),
  )
  with_tool(() => {
    expect run_command("--script -", input: input)
      == CommandResult { exit_code: 2, stderr: "sharedlog: {message}\n" }
  })
}

// Status 3: lost output.

const lost_output = "sharedlog: output was lost: \"standard output\": it's closed\n"

test "it exits with 3 if its output is lost" with scenarios {
  with_tool(() => {
    tool = start_command(each("", "--service api", "--help"))
    tool.close_output()
    expect tool.wait_for_exit(10s) == 3
    expect tool.stderr() == lost_output
  })
}

test "it exits with 3 if a script's report is lost" with scenarios {
  with_tool(() => {
    write_file("night.txt", night)
    tool = start_command("--script night.txt")
    tool.close_output()
    expect tool.wait_for_exit(10s) == 3
    expect tool.stderr() == lost_output
  })
}

test "lost output doesn't hide a broken rule" with scenarios {
  scenarios.run(main_with_broken_rules, autostart: false, () => {
    tool = start_command("")
    tool.close_output()
    expect tool.wait_for_exit(10s) == 3
    expect tool.stderr() == broken_rules + lost_output
  })
}
