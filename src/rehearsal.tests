import ./audit
import ./log { Line, Position }
import ./network { Blocker }
import ./reads { Findings }
import ./samples { rehearse, take_lines, three_by_three }
import ./transcript { Happening }

// Appends this text without parsing it, and reads it back.
pub fn rehearse_with_text(text: Str) -> Transcript {
  var rehearsal = Rehearsal.new(three_by_three)
  rehearsal.driver.next_line()
  rehearsal.take_step(:append("ann", "api", text, none))
  rehearsal.take_line("read")
  rehearsal.into_transcript()
}

// What each step does.

// What the script's last line did.
fn last_step(script: Str) -> List<Happening> {
  rehearse(script).happenings
    .filter(((line, _)) => line == script.count(";") + 1)
    .map(((_, happening)) => copy happening)
}

fn node(chain: Size, rank: Size) -> Blocker { :node(NodeId { chain, rank }) }

// The reader has read a log that's empty, or has only this line.
fn finished(reader: Size, text: Str? = none) -> Happening {
  var lines = List<(Position, Line)>()
  if text is some(only) {
    lines.push((0, Line { writer: 0, number: 0, service: "s", text: only }))
  }

  :finished(Findings { reader, service: none, lines, positions_read: lines.size, end: lines.size })
}

test last_step {
  "append a s x;;# skipped;append a s y"     => [:won(0, 1)]
  "append a s x;begin b 2 s y"               => [:paused(1, 1)]
  "begin a 2 s x;resume a"                   => [:won(0, 0)]
  "begin a 0 s x;kill a"                     => []
  "down 0.1;begin a 1 s x"                   => [:paused(0, 0)]
  "down 0.1;begin a 2 s x"                   => [:waits(:writer(0), node(0, 1))]
  "down 0.1;begin a 2 s x;resume a"          => [:waits(:writer(0), node(0, 1))]
  "down 0.1;begin a 2 s x;up 0.1"            => []
  "down 0.1;begin a 2 s x;up 0.1;resume a"   => [:won(0, 0)]
  "begin a 0 s x;read;resume a"              => [:incident(:lost(0, 0, :to_junk)), :won(0, 1)]
  "append a s x;down 0.1;restart"            => [:incident(:counter_resumed(1))]
  "down 2.0;down 1.0;restart"                => [:waits(:counter, node(1, 0))]
  "down 1.0;restart;up 1.0;read"             => [:waits(:reader, :counter)]
  "down 1.0;restart;down 0.0;resume counter" => [:waits(:counter, node(1, 0))]
  "down 1.0;restart;down 0.0;restart"        => [:waits(:counter, node(0, 0))]
  "down 1.0;restart;up 1.0;resume counter"   => [:incident(:counter_resumed(0))]
  "read"                                     => [finished(0)]
  "read;append a s x;down 0.0;down 0.1;read" => [finished(1, "x")]
  "begin a 1 s x;down 0.1;read"              => [:waits(:reader, node(0, 1))]
}

test "a reader's writes at each position make one repair" {
  var repairs = List<(Position, Size?, List<Text>)>()
  for happening in last_step("begin a 1 s x;begin b 0 s y;down 1.1;read") {
    :repaired(position, writer, nodes) = happening else continue
    repairs.push((position, writer, nodes.map(id => id.name())))
  }

  expect repairs == [(0, some(0), ["0.1", "0.2"]), (1, none, ["1.0"])]
}

// Handovers.

test "a handover goes on as an append does" {
  (before, then) = each(
    ("begin a 0 s x;kill a", Happening.won(1, 1)),
    ("begin a 0 s x;kill a;append b s y", :won(1, 2)),
    ("down 0.0;append a s x;kill a", :won(1, 1)),
    ("begin a 0 s x;kill a;down 1.2", :waits(:writer(1), node(1, 2))),
    ("down 0.0;restart;append a s x;kill a", :waits(:writer(1), :counter)),
  )
  expect last_step("{before};handover a b") == [:took_over(1, 0, none), then]
}

test "a line that has reached its head isn't appended again" {
  before = each(
    "begin a 1 s x",
    "begin a 2 s x",
    "down 0.1;append a s x",
    "begin a 1 s x;read",
    "begin a 1 s x;restart",
    "begin a 1 s x;down 0.0",
  )
  expect last_step("{before};kill a;handover a b") == [:took_over(1, 0, 0)]
}

test "a line that reached a head after an earlier handover isn't appended again" {
  script = "begin a 0 s x;kill a;down 1.1;handover a b;kill b;handover b c"
  expect last_step(script) == [:took_over(2, 1, 1)]
}

// Steps that don't fit, or don't end.

test "a step that doesn't fit is refused" {
  (script, message) = each(
    ("begin a 3 s x", "N has to be less than the chain's length, which is 3"),
    ("begin a 0 s x;append a s y", "writer a is busy"),
    ("down 0.0;append a s x;up 0.0;begin a 0 s y", "writer a is busy"),
    ("append a s x;resume a", "writer a has nothing to resume"),
    ("restart;resume counter", "the counter has nothing to resume"),
    ("append a s x;resume A", "there's no writer A"),
    ("kill a", "there's no writer a"),
    ("append a s x;kill a;append a s y", "writer a is dead"),
    ("begin a 0 s x;kill a;resume a", "writer a is dead"),
    ("append a s x;kill a;kill a", "writer a is dead"),
    ("handover a a", "there's no writer a"),
    ("begin a 0 s x;handover a b", "writer a is alive"),
    ("append a s x;kill a;handover a b", "writer a was idle when it was killed"),
    ("begin a 0 s x;kill a;handover a b;handover a c", "writer a has handed its line over already"),
    ("begin a 1 s x;kill a;handover a b;handover a c", "writer a has handed its line over already"),
    ("begin a 0 s x;kill a;handover a a", "writer a is dead"),
    ("begin a 0 s x;begin b 0 s y;kill a;handover a b", "writer b is busy"),
    ("begin a 1 s x;begin b 0 s y;kill a;handover a b", "writer b is busy"),
    ("begin a 0 s x;kill a;handover a b;resume a", "writer a is dead"),
    ("down 3.0", "there's no node 3.0"),
    ("up 0.3", "there's no node 0.3"),
    ("down 1.2;down 1.2", "node 1.2 is already down"),
    ("up 1.2", "node 1.2 is already up"),
  )
  var rehearsal = Rehearsal.new(three_by_three)
  expect take_lines(edit rehearsal, script) fails Mistake { message }
  expect rehearsal.line_number() == script.count(";") + 1
}

fn rehearse_with_heads_that_refuse(script: Str) -> Transcript {
  var rehearsal = Rehearsal { driver: driver.sealed_for_good(three_by_three) }
  take_lines(edit rehearsal, script)
  rehearsal.into_transcript()
}

test "a step that would never end is stopped, and is the last" {
  transcript = rehearse_with_heads_that_refuse("append a s x;read")
  expect transcript.state.is_stuck and transcript.happenings.all(((line, _)) => line == 1)
}

test "a step that had to be stopped breaks a rule" {
  expect audit.script_violations(rehearse_with_heads_that_refuse("append a s x"))
    == [audit.Violation.stuck, :unfinished(0)]
}

test "the longest steps aren't stopped" {
  holes = List.filled_by(60, id => "begin w{id} 0 s x;").join("")
  transcript = rehearse("{holes}read;resume w0", Layout { chains: 1, length: 150 })
  expect not transcript.state.is_stuck and transcript.happenings.last() == (62, :won(0, 60))
}
