// How the real main reads a script's line endings, and prints the characters of its text.
import server/scenarios { CommandResult, run_command }
import ./main { expect_report, night, night_report, with_tool }

// Line endings.

test "a script may have a byte-order mark, CR LF and no last newline" with scenarios {
  script = "\u{feff}" + night.utf8_lossy().trim().replace("\n", "\r\n")
  expect_report(script, night_report.utf8_lossy())
}

test "a CR at either end of a line is trimmed" with scenarios {
  report = """
    Steps
    step  what
       2  writer ann wins position 0
       4  found 0 api one
       4  positions read: 1

    Log
    position  link  writer  service  line
           0     -     ann  api      one

    Broken rules: 0.

    """
  expect_report("# drill\r\n\rappend ann api one \r\r\n\r\nread\r", report)
}

fn expect_stray_cr(script: Str, line: Int) {
  stderr = "sharedlog: line {line}: it has a CR inside it, but lines have to end in LF or CR LF\n"
  with_tool(() => {
    expect run_command("--script -", input: script) == CommandResult { exit_code: 2, stderr }
  })
}

test "a line with a CR inside it is malformed, even in a comment or in TEXT" with scenarios {
  (script, line) = each(
    ("# drill\rappend ann api one\rread\r", 1),
    ("append ann api one\r\n\r\nappend bob api two\rappend cy api three\nread\n", 3),
    ("read\rapi\n", 1),
  )
  expect_stray_cr(script, line)
}

table Phrase | written: Str {
  append     | "append ann api one"
  read       | "read"
  restart    | "restart"
  comment    | "# drill"
  blank      | ""
}

table Ending | written: Str {
  lf         | "\n"
  cr_lf      | "\r\n"
  lf_cr      | "\n\r"
  cr         | "\r"
  spaced_cr  | " \r\t"
}

// Rule 10.
test "whatever ends its lines, a script is run in full or refused" (lines: List<(Phrase, Ending)>)
    with scenarios {
  var script = "", line_number = 1, is_line_used = false, first_shared: Int? = none
  for (phrase, ending) in lines {
    script.add(phrase.written + ending.written)
    if phrase is not :blank {
      if is_line_used { first_shared = first_shared else line_number }
      is_line_used = true
    }

    if ending.written.has('\n') {
      line_number += 1
      is_line_used = false
    }
  }

  if first_shared is some(line) { return expect_stray_cr(script, line) }
  with_tool(() => {
    without_cr = run_command("--script -", input: script.replace("\r", ""))
    expect without_cr.exit_code == 0 and run_command("--script -", input: script) == without_cr
  })
}

// Characters in a line's text.

test "direction marks in a line's text are printed as typed" with scenarios {
  script = """
    append ann api a\u{200f}b
    append ann api \u{200e}
    begin bob 0 billing \u{61c}12/3 \u{5e9}\u{5d5}\u{5dc}\u{5dd} \u{200f}
    kill bob
    handover bob cy
    read

    """
  report = """
    Steps
    step  what
       1  writer ann wins position 0
       2  writer ann wins position 1
       3  writer bob pauses at position 2
       5  writer cy takes over writer bob's line
       5  writer cy wins position 3
       6  position 2: filled with junk on 2.0 2.1 2.2
       6  found 0 api a\u{200f}b
       6  found 1 api \u{200e}
       6  found 3 billing \u{61c}12/3 \u{5e9}\u{5d5}\u{5dc}\u{5dd} \u{200f}
       6  positions read: 4

    Log
    position  link  writer  service  line
           0     -     ann  api      a\u{200f}b
           1     0     ann  api      \u{200e}
           2                (junk)
           3     2      cy  billing  \u{61c}12/3 \u{5e9}\u{5d5}\u{5dc}\u{5dd} \u{200f}

    Broken rules: 0.

    """
  expect_report(script, report)
}

test "a tab inside a line's text is printed, but not an escape or an override" with scenarios {
  script = """
    append ann api \tGET\t/x\t\t200\t
    append bob db \u{1b}[31mfailed\u{1b}[0m\t\u{202e}end\u{200f}
    read
    read db

    """
  report = """
    Steps
    step  what
       1  writer ann wins position 0
       2  writer bob wins position 1
       3  found 0 api GET\t/x\t\t200
       3  found 1 db \u{fffd}[31mfailed\u{fffd}[0m\t\u{fffd}end\u{200f}
       3  positions read: 2
       4  found 1 db \u{fffd}[31mfailed\u{fffd}[0m\t\u{fffd}end\u{200f}
       4  positions read: 1

    Log
    position  link  writer  service  line
           0     -     ann  api      GET\t/x\t\t200
           1     -     bob  db       \u{fffd}[31mfailed\u{fffd}[0m\t\u{fffd}end\u{200f}

    Broken rules: 0.

    """
  expect_report(script, report)
}
