import ./history { Repair }
import ./log { Value }
import ./rehearsal
import ./samples { Scenario, entry, rehearse, rows_of }
import ./simulator

// A random run's report, section by section.

// No two numbers in a case are equal, so none can stand in for another.
test describe {
  :writer_killed(7, 30, 0)     => "writer 7 is killed, with position 30 confirmed by 0 nodes"
  :writer_killed(7, 30, 1)     => "writer 7 is killed, with position 30 confirmed by 1 node"
  :counter_killed              => "the counter is killed"
  :counter_resumed(30)         => "the counter has sealed the heads, and resumes at 30"
  :repeated(30)                => "the counter hands out position 30 again"
  :lost(7, 30, :to_junk)       => "writer 7 loses position 30 to junk"
  :lost(7, 30, :to_writer(12)) => "writer 7 loses position 30 to writer 12"
  :lost(7, 30, :to_seal)       => "writer 7 loses position 30 to the seal"
}

test "the incidents and the log are printed whole, and in order" (scenario: Scenario) {
  run = simulator.run(scenario.settings())
  text = whole_run(run)
  expect rows_of(text, "Incidents")
    == run.history.incidents.map(((tick, incident)) => "{tick} {describe(incident)}")

  rows = rows_of(text, "Log")
  expect rows.size == run.state.copies.size
  for position, chain in run.state.copies {
    expect rows[position]
      == if chain[0] is some(:entry(entry)) {
        link = entry.link.map(target => "{target}") else "-"
        "{position} {link} {entry.line.writer} {entry.line.service} {entry.line.text}"
      } else {
        "{position} (junk)"
      }
  }
}

test "a stuck run's unfinished position isn't called junk, nor its line lost" {
  text = whole_run(simulator.run_with_idle_readers())
  expect rows_of(text, "Log")[3] == "3 (unfinished)"
  expect text.contains("""
    Positions: 3 with lines, 0 junk.
    Confirmed lines: 2.
    The run got stuck, so the other lines are undecided.
    """)
}

fn repair(tick: Size, reader: Size, position: Position, rank: Size, value: Value) -> Repair {
  Repair { tick, reader, node: NodeId { chain: position % 3, rank }, position, value }
}

test "readers that share a repair each get a row, with the nodes that they wrote" {
  history = History {
    repairs: [
      repair(tick: 50, reader: 4, position: 8, rank: 0, value: :junk),
      repair(tick: 51, reader: 5, position: 9, rank: 1, value: entry(7)),
      repair(tick: 52, reader: 5, position: 9, rank: 2, value: entry(7)),
      repair(tick: 53, reader: 6, position: 8, rank: 1, value: :junk),
      repair(tick: 54, reader: 4, position: 8, rank: 2, value: :junk),
      repair(tick: 55, reader: 4, position: 9, rank: 3, value: entry(7)),
    ],
  }

  expect repairs(history) == """
    Repairs
    tick  position  reader  what                        nodes written
      50         8       4  filled with junk            2.0 2.2
      51         9       5  completed writer 7's entry  0.1 0.2
      53         8       6  completed the junk          2.1
      55         9       4  completed writer 7's entry  0.3

    """
}

test "every write of a repair is printed once, and no other" (scenario: Scenario) {
  run = simulator.run(scenario.settings())
  var unprinted = copy run.history.repairs
  for row in rows_of(whole_run(run), "Repairs") {
    // A row is about the earliest write that's left, and all the others of that reader there.
    first = copy unprinted[0]
    what = match run.state.copies[first.position][0] {
      some(:entry(entry)) => "completed writer {entry.line.writer}'s entry"
      else => if first.node.rank == 0 { "filled with junk" } else { "completed the junk" }
    }

    var expected = "{first.tick} {first.position} {first.reader} {what}"
    for write in unprinted {
      if write.position == first.position and write.reader == first.reader {
        expected.add(" {write.node.chain}.{write.node.rank}")
      }
    }

    expect row == expected
    unprinted.retain(write => write.position != first.position or write.reader != first.reader)
  }

  expect unprinted == []
}

test "each service's row counts its lines, and the positions read for them" (scenario: Scenario) {
  run = simulator.run(scenario.settings())
  var expected = List<Text>()
  for reader in run.readers {
    service = reader.service else continue
    lines = run.state.lines().count(((_, line)) => line.service == service)
    positions = Set.of(reader.seen.map(sighting => sighting.position)).size
    expected.push("{reader.id} {lines} {positions} {service}")
  }

  expect rows_of(whole_run(run), "Services, by their links") == expected
}

// A script's report.

expect scripted_run(rehearse("down 0.0")) == "Steps: none\n\nLog: none\n\n"

test "a script's steps and log call the writers by their names" {
  script = "begin ann 0 api a;restart;begin bob 1 db b  c;resume ann;down 2.0;append cy db d;read"
  expect scripted_run(rehearse(script)) == """
    Steps
    step  what
       1  writer ann pauses at position 0
       2  the counter has sealed the heads, and resumes at 0
       3  the counter hands out position 0 again
       3  writer bob pauses at position 0
       4  writer ann loses position 0 to writer bob
       4  writer ann wins position 1
       6  writer cy waits for node 2.0
       7  position 0: completed writer bob's entry on 0.1 0.2
       7  the reader waits for node 2.0

    Log
    position  link  writer  service  line
           0     -     bob  db       b  c
           1     -     ann  api      a


    """
}

test "a finished read lists its lines in the log's order, though it found them backward" {
  text = scripted_run(rehearse("append a s x;append a t y;append a s z\t!;read s"))
  expect text.lines()[5..8]
    == ["   4  found 0 s x", "   4  found 2 s z\t!", "   4  positions read: 2"]
}

// The characters of a line's text.

// The characters that README.md says are printed as U+FFFD.
fn is_replaced(character: Char) -> Bool {
  code = Int(character)
  is_control = code is 0..=8 | 0xa..=0x1f | 0x7f..=0x9f
  is_control or code is 0x2028..=0x202e | 0x2066..=0x2069 | 0x10fe80..=0x10feff
}

// Rule 9. It's tried on any text, even one that a script couldn't give.
fn expect_printed_whole(characters: [Char]) {
  var text = "", printed = ""
  for character in characters {
    text.push_char(character)
    printed.push_char(if is_replaced(character) { '\u{fffd}' } else { character })
  }

  expect scripted_run(rehearsal.rehearse_with_text(text)) == """
    Steps
    step  what
       1  writer ann wins position 0
       2  found 0 api {printed}
       2  positions read: 1

    Log
    position  link  writer  service  line
           0     -     ann  api      {printed}


    """
}

test "every character of a text is printed, as itself or as U+FFFD" {
  plane = each(0..=16)
  codes = List.filled_by(0x10000, at => u32(plane * 0x10000 + at))
  expect_printed_whole(codes.filter_map(code => Char.of(code)))
}

test "a character is printed even if it's alone, first or last" (first: Char, rest: List<Char>) {
  expect_printed_whole([first] + rest)
}
