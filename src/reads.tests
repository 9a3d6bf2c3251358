// What a script keeps of its reads has to take little memory.
import bytes
import ./rehearsal { Rehearsal }
import ./report
import ./samples { take_lines, three_by_three }

// These steps `count` times over, each time with its number in place of N.
fn repeated(steps: Str, count: Size) -> Text {
  List.filled_by(count, number => steps.replace("N", "{number}") + ";").join("")
}

// What a rehearsal holds has to be in proportion to its script and its report, which has the log.
fn expect_little_memory(take rehearsal: Rehearsal) {
  held = bytes.memory_size(rehearsal) else panic("a rehearsal can be measured")
  steps = rehearsal.line_number()
  rows = report.scripted_run(rehearsal.into_transcript()).count("\n")
  expect held <= 4000 + 600 * (steps + rows)
}

test "reads that print almost nothing take almost no memory" {
  busy = repeated("append a api x", 300)
  quiet_reads = repeated("read sN", 100)
  var rehearsal = Rehearsal.new(three_by_three)
  take_lines(
    edit rehearsal,
    each(
      repeated("append a sN x", 100) + busy + "restart;" + quiet_reads,
      busy + "begin z 0 api x;down 0.0;" + repeated("read", 100),
      repeated("begin bN 0 sN x;kill bN;handover bN c", 100) + quiet_reads,
    ),
  )
  expect_little_memory(rehearsal)
}

// A stretch of a script, which fits after any other. Its writers' names begin with W.
table Stretch  | steps: Str {
  one_service  | "append WN api x"
  two_services | "append WaN api x;append WbN db y"
  new_services | "append WN sN x"
  handovers    | "begin WaN 0 sN x;kill WaN;handover WaN WbN"
  half_written | "begin WN 1 api x"
  restarts     | "restart"
}

type Reads = whole_log | busy_service | quiet_services

// With the heads down, a read waits if it comes to the hole, which is before or after the lines.
test "reads take little memory, whatever they pass over, and whether they finish or wait" (
  stretches: [Stretch; 3],
  reads: Reads,
  is_hole_first: Bool,
  are_heads_down: Bool,
) {
  var script = ""
  for at, stretch in stretches {
    script.add(repeated(stretch.steps.replace("W", "w{at}"), 40))
  }

  hole = "begin z 0 api x;"
  script = if is_hole_first { hole + script } else { script + hole }
  if are_heads_down { script.add("down 0.0;down 1.0;down 2.0;") }
  read = match reads {
    :whole_log => "read"
    :busy_service => "read api"
    :quiet_services => "read sN"
  }

  var rehearsal = Rehearsal.new(three_by_three)
  take_lines(edit rehearsal, script + repeated(read, 60))
  expect_little_memory(rehearsal)
}
