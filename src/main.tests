// These tests run the real main on a simulated machine.
import server/scenarios { CommandResult, run_command, start_command, write_file }

const seed_2: [u8] = embed "../test/seed-2.out"
const lost_output = "sharedlog: output was lost: \"standard output\": it's closed\n"

fn with_tool(scene: fn()) { scenarios.run(main, autostart: false, scene) }

test "it prints the incidents, the log and every repair" with scenarios {
  with_tool(() => {
    expect run_command("--seed 2 --lines 6 --writer-kills 2")
      == CommandResult { stdout: seed_2.utf8_lossy() }
  })
}

test "--service prints just that service's lines of the same run" with scenarios {
  stdout = "0  GET /orders/701 took 66 ms\n3  GET /orders/682 took 21 ms\n"
  with_tool(() => {
    expect run_command("--seed 2 --lines 6 --writer-kills 2 --service api")
      == CommandResult { stdout }
    expect run_command("--seed 2 --lines 6 --writer-kills 2 --service auth") == CommandResult {}
  })
}

test "an empty run says that it's empty" with scenarios {
  with_tool(() => {
    outcome = run_command("--lines 0 --writer-kills 0 --counter-kills 0")
    expect outcome.exit_code == 0
    expect outcome.stdout.starts_with("Incidents: none\n\nLog: none\n\nRepairs: none\n")
  })
}

test "options that make no sense are refused" with scenarios {
  (arguments, message) = each(
    ("--lines 2", "--writer-kills can't be more than --lines"),
    ("--loss 100", "--loss must be 0 to 99"),
    ("--chain-length 0", "--chain-length must be at least 1"),
  )
  with_tool(() => {
    expect run_command(arguments)
      == CommandResult { exit_code: 2, stderr: "sharedlog: {message} (see --help)\n" }
  })
}

test "--help prints the options, and runs nothing" with scenarios {
  with_tool(() => {
    outcome = run_command(each("--help", "-h"))
    expect outcome.exit_code == 0 and outcome.stderr == ""
    expect outcome.stdout.starts_with("usage: sharedlog [options]\nSimulates a shared log ")
    expect outcome.stdout.contains("\n  --seed N           the same seed and options give the ")
    expect outcome.stdout.ends_with("\n  -h, --help\n")
  })
}

test "it exits with 3 if its output is lost" with scenarios {
  with_tool(() => {
    tool = start_command(each("", "--service api", "--help"))
    tool.close_output()
    expect tool.wait_for_exit(10s) == 3
    expect tool.stderr() == lost_output
  })
}

// No options make the machines break a rule, so this main spoils the record of a good run.
fn main_with_broken_rules() -> u8 {
  options = cli.read<Settings>("sharedlog") catch e { return cli.report(e) }
  var run = simulator.run(Settings { seed: 2, lines: 6, writer_kills: 2 })
  run.copies[1][0] = :junk
  run.receipts[0].position = 4
  print_and_audit(run, options.service)
}

const broken_rules = """
  sharedlog: the nodes don't all hold the same thing at position 1
  sharedlog: a writer thinks that it won position 4, but it didn't

  """

test "it exits with 1 if a rule was broken, says which, and still prints the run" with scenarios {
  scenarios.run(main_with_broken_rules, autostart: false, () => {
    stdout = seed_2.utf8_lossy().replace("Broken rules: 0.", "Broken rules: 2.")
    expect run_command("") == CommandResult { exit_code: 1, stdout, stderr: broken_rules }
    expect run_command("--service auth") == CommandResult { exit_code: 1, stderr: broken_rules }
  })
}

fn main_that_gets_stuck() -> u8 { print_and_audit(simulator.run_with_idle_readers(), none) }

test "it exits with 1 if the run got stuck, and says where" with scenarios {
  scenarios.run(main_that_gets_stuck, autostart: false, () => {
    outcome = run_command("")
    expect outcome.exit_code == 1
    expect outcome.stderr == """
      sharedlog: the run was stopped, since it doesn't finish even on a perfect network
      sharedlog: reader 0 is still waiting at position 3
      sharedlog: reader 1 is still waiting at position 3
      sharedlog: the nodes don't all hold the same thing at position 3
      sharedlog: reader 1 didn't find exactly the lines that it was after

      """
  })
}

test "lost output doesn't hide a broken rule" with scenarios {
  scenarios.run(main_with_broken_rules, autostart: false, () => {
    tool = start_command("")
    tool.close_output()
    expect tool.wait_for_exit(10s) == 3
    expect tool.stderr() == broken_rules + lost_output
  })
}

const night: [u8] = embed "../test/night.txt"
const night_report: [u8] = embed "../test/night.out"

test "it rehearses a script from a file" with scenarios {
  with_tool(() => {
    write_file("night.txt", night)
    expect run_command(each("--script night.txt", "--script=night.txt"))
      == CommandResult { stdout: night_report.utf8_lossy() }
  })
}

fn expect_report(script: Str, report: Str, options: Str = "") {
  with_tool(() => {
    expect run_command("--script - {options}", input: script) == CommandResult { stdout: report }
  })
}

test "a reader overtakes two slow writers" with scenarios {
  script = """
    begin ann 0 api slow one
    begin bob 2 api slow two
    read api
    resume ann
    resume bob
    read

    """
  report = """
    Steps
    step  what
       1  writer ann pauses at position 0
       2  writer bob pauses at position 1
       3  position 1: completed writer bob's entry on 1.2
       3  position 0: filled with junk on 0.0 0.1 0.2
       3  found 1 api slow two
       3  positions read: 2
       4  writer ann loses position 0 to junk
       4  writer ann wins position 2
       5  writer bob wins position 1
       6  found 1 api slow two
       6  found 2 api slow one
       6  positions read: 3

    Log
    position  link  writer  service  line
           0                (junk)
           1     0     bob  api      slow two
           2     1     ann  api      slow one

    Broken rules: 0.

    """
  expect_report(script, report)
}

test "a restarted counter repeats the positions of paused writers" with scenarios {
  script = """
    append ann db first
    begin bob 0 api second
    begin cy 0 api third
    restart
    append dee mail fourth
    resume bob
    resume cy
    read api

    """
  report = """
    Steps
    step  what
       1  writer ann wins position 0
       2  writer bob pauses at position 1
       3  writer cy pauses at position 2
       4  the counter has sealed the heads, and resumes at 1
       5  the counter hands out position 1 again
       5  writer dee wins position 1
       6  writer bob loses position 1 to writer dee
       6  the counter hands out position 2 again
       6  writer bob wins position 2
       7  writer cy loses position 2 to writer bob
       7  writer cy wins position 3
       8  found 2 api second
       8  found 3 api third
       8  positions read: 3

    Log
    position  link  writer  service  line
           0     -     ann  db       first
           1     0     dee  mail     fourth
           2     0     bob  api      second
           3     2      cy  api      third

    Broken rules: 0.

    """
  expect_report(script, report, "--chains 2 --chain-length 2")
}

test "nodes go down in the middle of repairs" with scenarios {
  script = """
    append ann api one
    begin bob 0 api two
    down 0.0
    down 1.1
    read
    append cy db three
    append dee db four
    up 1.1
    read
    up 0.0
    down 2.2
    read db

    """
  report = """
    Steps
    step  what
       1  writer ann wins position 0
       2  writer bob pauses at position 1
       5  position 1: filled with junk on 1.0
       5  the reader waits for node 1.1
       6  writer cy wins position 2
       7  writer dee waits for node 0.0
       9  position 1: completed the junk on 1.1 1.2
       9  the reader waits for node 0.0
      12  position 3: filled with junk on 0.0 0.1 0.2
      12  the reader waits for node 2.2

    Log
    position  link  writer  service  line
           0     -     ann  api      one
           1                (junk)
           2     -      cy  db       three
           3                (junk)

    Broken rules: 0.

    """
  expect_report(script, report)
}

test "everyone waits for a counter that's still sealing" with scenarios {
  script = """
    begin ann 0 api one
    begin bob 0 api two
    down 1.0
    down 2.0
    restart
    append cy db three
    read
    resume ann
    up 1.0
    resume bob
    resume counter
    up 2.0
    resume counter
    resume ann
    resume cy

    """
  report = """
    Steps
    step  what
       1  writer ann pauses at position 0
       2  writer bob pauses at position 1
       5  the counter waits for node 1.0
       6  writer cy waits for the counter
       7  the reader waits for the counter
       8  writer ann loses position 0 to the seal
       8  writer ann waits for the counter
      10  writer bob wins position 1
      11  the counter waits for node 2.0
      13  the counter has sealed the heads, and resumes at 2
      14  writer ann wins position 2
      15  writer cy wins position 3

    Log
    position  link  writer  service       line
           0                (unfinished)
           1     0     bob  api           two
           2     1     ann  api           one
           3     1      cy  db            three

    Broken rules: 0.

    """
  expect_report(script, report)
}

test "a script may leave positions unfinished" with scenarios {
  script = """
    begin ann 1 api one
    append bob api two
    down 2.2
    append bob db three

    """
  report = """
    Steps
    step  what
       1  writer ann pauses at position 0
       2  writer bob wins position 1
       4  writer bob waits for node 2.2

    Log
    position  link  writer  service       line
           0                (unfinished)
           1     0     bob  api           two
           2                (unfinished)

    Broken rules: 0.

    """
  expect_report(script, report)
}

test "a standby appends a killed writer's line" with scenarios {
  script = """
    append cy api GET /orders took 9 ms
    begin ann 0 billing invoice 7 paid
    kill ann
    handover ann bob
    read

    """
  report = """
    Steps
    step  what
       1  writer cy wins position 0
       2  writer ann pauses at position 1
       4  writer bob takes over writer ann's line
       4  writer bob wins position 2
       5  position 1: filled with junk on 1.0 1.1 1.2
       5  found 0 api GET /orders took 9 ms
       5  found 2 billing invoice 7 paid
       5  positions read: 3

    Log
    position  link  writer  service  line
           0     -      cy  api      GET /orders took 9 ms
           1                (junk)
           2     1     bob  billing  invoice 7 paid

    Broken rules: 0.

    """
  expect_report(script, report)
}

test "a line that's handed over keeps its text, and one that's typed again is another line"
    with scenarios {
  script = """
    append bob api one
    begin ann 0 api two  # as typed
    kill ann
    read api
    handover ann bob
    append bob api two  # as typed
    read api

    """
  report = """
    Steps
    step  what
       1  writer bob wins position 0
       2  writer ann pauses at position 1
       4  position 1: filled with junk on 1.0 1.1 1.2
       4  found 0 api one
       4  positions read: 2
       5  writer bob takes over writer ann's line
       5  writer bob wins position 2
       6  writer bob wins position 3
       7  found 0 api one
       7  found 2 api two  # as typed
       7  found 3 api two  # as typed
       7  positions read: 4

    Log
    position  link  writer  service  line
           0     -     bob  api      one
           1                (junk)
           2     1     bob  api      two  # as typed
           3     2     bob  api      two  # as typed

    Broken rules: 0.

    """
  expect_report(script, report)
}

test "a line is handed on again if the standby is killed too" with scenarios {
  script = """
    down 1.0
    restart
    append ann db checkpoint done
    kill ann
    handover ann bob
    kill bob
    up 1.0
    resume counter
    handover bob cy
    read db

    """
  report = """
    Steps
    step  what
       2  the counter waits for node 1.0
       3  writer ann waits for the counter
       5  writer bob takes over writer ann's line
       5  writer bob waits for the counter
       8  the counter has sealed the heads, and resumes at 0
       9  writer cy takes over writer bob's line
       9  writer cy wins position 0
      10  found 0 db checkpoint done
      10  positions read: 1

    Log
    position  link  writer  service  line
           0     -      cy  db       checkpoint done

    Broken rules: 0.

    """
  expect_report(script, report, "--chains 2 --chain-length 2")
}

test "a standby takes over two lines, and is resumed" with scenarios {
  script = """
    begin ann 0 api first
    begin bob 0 db second
    kill ann
    kill bob
    restart
    handover bob cy
    down 1.1
    handover ann cy
    up 1.1
    resume cy
    read

    """
  report = """
    Steps
    step  what
       1  writer ann pauses at position 0
       2  writer bob pauses at position 1
       5  the counter has sealed the heads, and resumes at 0
       6  writer cy takes over writer bob's line
       6  the counter hands out position 0 again
       6  writer cy wins position 0
       8  writer cy takes over writer ann's line
       8  the counter hands out position 1 again
       8  writer cy waits for node 1.1
      10  writer cy wins position 1
      11  found 0 db second
      11  found 1 api first
      11  positions read: 2

    Log
    position  link  writer  service  line
           0     -      cy  db       second
           1     -      cy  api      first

    Broken rules: 0.

    """
  expect_report(script, report)
}

test "a line that's handed over from a head is in the log once" with scenarios {
  script = """
    begin ann 1 api one
    kill ann
    handover ann bob
    append bob api two
    read api

    """
  report = """
    Steps
    step  what
       1  writer ann pauses at position 0
       3  writer bob takes over writer ann's line
       3  the line is already at position 0, so writer bob doesn't append it again
       4  writer bob wins position 1
       5  position 0: completed writer ann's entry on 0.1 0.2
       5  found 0 api one
       5  found 1 api two
       5  positions read: 2

    Log
    position  link  writer  service  line
           0     -     ann  api      one
           1     0     bob  api      two

    Broken rules: 0.

    """
  expect_report(script, report)
}

test "reads go the same way whatever earlier ones have passed over" with scenarios {
  script = """
    append ann mail one
    append ann api two
    begin bob 0 db three
    kill bob
    handover bob cy
    read db
    restart
    read mail
    read auth
    begin dee 0 api four
    down 1.0
    read
    read
    up 1.0
    read api
    resume dee
    read api

    """
  report = """
    Steps
    step  what
       1  writer ann wins position 0
       2  writer ann wins position 1
       3  writer bob pauses at position 2
       5  writer cy takes over writer bob's line
       5  writer cy wins position 3
       6  position 2: filled with junk on 2.0 2.1 2.2
       6  found 3 db three
       6  positions read: 4
       7  the counter has sealed the heads, and resumes at 4
       8  found 0 mail one
       8  positions read: 4
       9  positions read: 4
      10  writer dee pauses at position 4
      12  the reader waits for node 1.0
      13  the reader waits for node 1.0
      15  position 4: filled with junk on 1.0 1.1 1.2
      15  found 1 api two
      15  positions read: 4
      16  writer dee loses position 4 to junk
      16  writer dee wins position 5
      17  found 1 api two
      17  found 5 api four
      17  positions read: 5

    Log
    position  link  writer  service  line
           0     -     ann  mail     one
           1     -     ann  api      two
           2                (junk)
           3     2      cy  db       three
           4                (junk)
           5     4     dee  api      four

    Broken rules: 0.

    """
  expect_report(script, report)
}

test "direction marks in a line's text are printed as typed" with scenarios {
  script = """
    append ann api a\u{200f}b
    append ann api \u{200e}
    begin bob 0 billing \u{61c}12/3 \u{5e9}\u{5d5}\u{5dc}\u{5dd} \u{200f}
    kill bob
    handover bob cy
    read

    """
  report = """
    Steps
    step  what
       1  writer ann wins position 0
       2  writer ann wins position 1
       3  writer bob pauses at position 2
       5  writer cy takes over writer bob's line
       5  writer cy wins position 3
       6  position 2: filled with junk on 2.0 2.1 2.2
       6  found 0 api a\u{200f}b
       6  found 1 api \u{200e}
       6  found 3 billing \u{61c}12/3 \u{5e9}\u{5d5}\u{5dc}\u{5dd} \u{200f}
       6  positions read: 4

    Log
    position  link  writer  service  line
           0     -     ann  api      a\u{200f}b
           1     0     ann  api      \u{200e}
           2                (junk)
           3     2      cy  billing  \u{61c}12/3 \u{5e9}\u{5d5}\u{5dc}\u{5dd} \u{200f}

    Broken rules: 0.

    """
  expect_report(script, report)
}

test "a tab inside a line's text is printed, but not an escape or an override" with scenarios {
  script = """
    append ann api \tGET\t/x\t\t200\t
    append bob db \u{1b}[31mfailed\u{1b}[0m\t\u{202e}end\u{200f}
    read
    read db

    """
  report = """
    Steps
    step  what
       1  writer ann wins position 0
       2  writer bob wins position 1
       3  found 0 api GET\t/x\t\t200
       3  found 1 db \u{fffd}[31mfailed\u{fffd}[0m\t\u{fffd}end\u{200f}
       3  positions read: 2
       4  found 1 db \u{fffd}[31mfailed\u{fffd}[0m\t\u{fffd}end\u{200f}
       4  positions read: 1

    Log
    position  link  writer  service  line
           0     -     ann  api      GET\t/x\t\t200
           1     -     bob  db       \u{fffd}[31mfailed\u{fffd}[0m\t\u{fffd}end\u{200f}

    Broken rules: 0.

    """
  expect_report(script, report)
}

test "an empty script has an empty report" with scenarios {
  expect_report(each("", "\n# Nothing yet.\n"), "Steps: none\n\nLog: none\n\nBroken rules: 0.\n")
}

test "a script may have a byte-order mark, CR LF and no last newline" with scenarios {
  script = "\u{feff}" + night.utf8_lossy().trim().replace("\n", "\r\n")
  expect_report(script, night_report.utf8_lossy())
}

fn expect_stray_cr(script: Str, line: Int) {
  stderr = "sharedlog: line {line}: it has a CR inside it, but lines have to end in LF or CR LF\n"
  with_tool(() => {
    expect run_command("--script -", input: script) == CommandResult { exit_code: 2, stderr }
  })
}

test "a line with a CR inside it is malformed, even in a comment or in TEXT" with scenarios {
  (script, line) = each(
    ("# drill\rappend ann api one\rread\r", 1),
    ("append ann api one\r\n\r\nappend bob api two\rappend cy api three\nread\n", 3),
    ("read\rapi\n", 1),
  )
  expect_stray_cr(script, line)
}

test "a CR at either end of a line is trimmed" with scenarios {
  report = """
    Steps
    step  what
       2  writer ann wins position 0
       4  found 0 api one
       4  positions read: 1

    Log
    position  link  writer  service  line
           0     -     ann  api      one

    Broken rules: 0.

    """
  expect_report("# drill\r\n\rappend ann api one \r\r\n\r\nread\r", report)
}

table Phrase | written: Str {
  append     | "append ann api one"
  read       | "read"
  restart    | "restart"
  comment    | "# drill"
  blank      | ""
}

table Ending | written: Str {
  lf         | "\n"
  cr_lf      | "\r\n"
  lf_cr      | "\n\r"
  cr         | "\r"
  spaced_cr  | " \r\t"
}

// Rule 10.
test "whatever ends its lines, a script is run in full or refused" (lines: List<(Phrase, Ending)>)
    with scenarios {
  var script = "", line_number = 1, is_line_used = false, first_shared: Int? = none
  for (phrase, ending) in lines {
    script.add(phrase.written + ending.written)
    if phrase is not :blank {
      if is_line_used { first_shared = first_shared else line_number }
      is_line_used = true
    }

    if ending.written.has('\n') {
      line_number += 1
      is_line_used = false
    }
  }

  if first_shared is some(line) { return expect_stray_cr(script, line) }
  with_tool(() => {
    without_cr = run_command("--script -", input: script.replace("\r", ""))
    expect without_cr.exit_code == 0 and run_command("--script -", input: script) == without_cr
  })
}

test "the first step that's malformed or doesn't fit is named, and there's no report"
    with scenarios {
  (input, message) = each(
    (
      "append ann api one\n# Bob is still busy with his first line.\nbegin bob 1 api two\n"
        + "append bob api three\nnonsense\n",
      "line 4: writer bob is busy",
    ),
    ("read\n\nrestart now\nkill bob\n", "line 3: expected nothing more, but found \"now\""),
    ("begin ann 0 api one\nhandover ann bob\n", "line 2: writer ann is alive"),
    (
      "append ann api one\nkill ann\nhandover ann bob\n",
      "line 3: writer ann was idle when it was killed",
    ),
    (
      "begin ann 0 api one\nbegin bob 0 api two\nkill ann\nhandover ann bob\n",
      "line 4: writer bob is busy",
    ),
    (
      "begin ann 0 api one\nkill ann\nhandover ann bob\nappend bob api two\nappend ann api three\n",
      "line 5: writer ann is dead",
    ),
  )
  with_tool(() => {
    expect run_command("--script -", input: input)
      == CommandResult { exit_code: 2, stderr: "sharedlog: {message}\n" }
  })
}

test "no other option may go with a script, even at its default" with scenarios {
  (option, value) = each(
    ("--seed", " 1"),
    ("--seed", "=1"),
    ("--lines", " 2"),
    ("--writers", " 4"),
    ("--readers", " 2"),
    ("--writer-kills", " 30"),
    ("--counter-kills", " 1"),
    ("--patience", " 0"),
    ("--delay", " 2"),
    ("--loss", " 3"),
    ("--repeats", " 2"),
    ("--service", " api"),
  )
  arguments = each("--script - {option}{value}", "{option}{value} --script -")
  stderr = "sharedlog: {option} can't go with --script (see --help)\n"
  with_tool(() => {
    expect run_command(arguments, input: "append ann api one\n")
      == CommandResult { exit_code: 2, stderr }
  })
}

test "a script that can't be read is named" with scenarios {
  stderr = "sharedlog: can't read the script: \"night.txt\": no such file or folder\n"
  with_tool(() => {
    expect run_command("--script night.txt") == CommandResult { exit_code: 2, stderr }
  })
}

test "it exits with 3 if a script's report is lost" with scenarios {
  with_tool(() => {
    write_file("night.txt", night)
    tool = start_command("--script night.txt")
    tool.close_output()
    expect tool.wait_for_exit(10s) == 3
    expect tool.stderr() == lost_output
  })
}

fn main_with_a_spoiled_script() -> u8 {
  var transcript = rehearsal.rehearse("append ann api one") catch _ { return 2 }
  transcript.run.receipts.clear()
  print_and_audit_script(transcript)
}

test "it exits with 1 if a script's run broke a rule, and still prints it" with scenarios {
  scenarios.run(main_with_a_spoiled_script, autostart: false, () => {
    outcome = run_command("")
    expect outcome.exit_code == 1 and outcome.stdout.ends_with(" one\n\nBroken rules: 1.\n")
    expect outcome.stderr
      == "sharedlog: writer ann is alive, and has a line that isn't in the log\n"
  })
}
