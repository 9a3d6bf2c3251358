import ./reads { Findings }
import ./samples { Scenario, rehearse }
import ./settings { Settings }
import ./simulator

// main.tests has the other messages.
test Violation.message {
  :misread(7, 30)  => "reader 7 read what isn't at position 30"
  :invented(30)    => "nobody wrote the line at position 30"
  :out_of_turn(30) => "the line at position 30 is a repeat, or is out of order"
  :unfinished(7)   => "writer 7 is alive, and has a line that isn't in the log"
}

expect Violation.unfinished(1).message(:given(["ann", "bob"]))
  == "writer bob is alive, and has a line that isn't in the log"

expect Violation.wrong_handover(0).message(:given(["ann", "bob"]))
  == "the line that writer ann handed over was sent twice, or was dropped"

// The audit of a random run: its chains, its readers, its receipts and its lines.

test "no run breaks a rule" (scenario: Scenario) {
  expect random_run_violations(simulator.run(scenario.settings())) == []
}

// One writer puts three lines at positions 0 to 2, and the tests below then tamper with the record.
fn calm_run() -> Run {
  simulator.run(Settings {
    lines: 3,
    writers: 1,
    writer_kills: 0,
    counter_kills: 0,
    delay: 1,
    loss: 0,
    repeats: 0,
  })
}

test "it notices a chain that's half-written, or whose nodes disagree" {
  var run = calm_run()
  run.state.copies[1][each(0, 1)] = each(none, some(Value.junk))
  expect random_run_violations(run) == [Violation.unsettled(1)]
}

test "it notices an entry that turned to junk" {
  var run = calm_run()
  for edit held in run.state.copies[2] { held = :junk }
  expect random_run_violations(run).has(:misread(0, 2))
  expect random_run_violations(run).has(:false_receipt(2))
}

test "it notices a service's reader that missed its lines" {
  var run = calm_run()
  run.readers.push(Reader.new(9, patience: 0, service: run.state.submitted[0].service))
  expect random_run_violations(run) == [Violation.wrong_lines(9)]
}

test "it notices a receipt for another line's position" {
  var run = calm_run()
  run.state.receipts[0].position = 1
  expect random_run_violations(run) == [Violation.false_receipt(1)]
}

test "a kill excuses only the writer that was killed" {
  var run = calm_run()
  _ = run.state.receipts.pop()
  run.history.incidents.push((9, :writer_killed(1, 2, 0)))
  expect random_run_violations(run) == [Violation.unfinished(0)]
  run.history.incidents.push((9, :writer_killed(0, 2, 0)))
  expect random_run_violations(run) == []
}

test "it notices a line that nobody submitted, and a live writer that never finished" {
  var run = calm_run()
  _ = run.state.submitted.remove(0)
  _ = run.state.receipts.pop()
  expect random_run_violations(run) == [Violation.unfinished(0), :invented(0)]
}

test "it notices a line whose text or service isn't what its writer was given" {
  var run = calm_run()
  edit given = run.state.submitted[1]
  if each(true, false) { given.text = "other" } else { given.service = "other" }
  expect random_run_violations(run) == [Violation.invented(1)]
}

test "it notices a line that's there twice, and that readers didn't find" {
  var run = calm_run()
  run.state.copies.push(copy run.state.copies[2])
  expect random_run_violations(run).has(:out_of_turn(3))
  expect random_run_violations(run).has(:wrong_lines(0))
}

test "it notices a writer's lines out of order" {
  var run = calm_run()
  run.state.copies.swap(1, 2)
  expect random_run_violations(run).has(:out_of_turn(1))
}

// The audit of a script: its chains, its reads, its handovers, its receipts and its lines.

// Readers 0 and 1 finish when the log ends at 2, and reader 2 waits after reading 0 to 2. Position
// 3 is only at its head, and position 4 is empty. Writers c, d and e are paused, dead and waiting.
fn incident() -> Transcript {
  rehearse(
    "append a s 0;begin b 1 t 1;read;read s;resume b;append a s 2;begin c 1 s 3;begin d 0 s 4;kill d;"
      + "down 0.1;read;append a t 5;append e s 6"
  )
}

test "what a script leaves unfinished breaks no rule" { expect script_violations(incident()) == [] }

test "it notices a node that holds what the one before it doesn't" {
  var transcript = incident()
  (position, rank, value) = each((3, 1, Value.junk), (4, 1, Value.junk), (4, 2, Value.junk))
  transcript.state.copies[position][rank] = value
  expect script_violations(transcript) == [Violation.unsettled(position)]
}

test "it notices a copy that skipped a node" {
  var transcript = incident()
  transcript.state.copies[3].swap(1, 0)
  transcript.state.copies[5][1] = none
  expect script_violations(transcript) == [Violation.unsettled(3), :unsettled(5)]
}

test "it notices what a waiting reader misread, and a false receipt" {
  var transcript = incident()
  for edit held in transcript.state.copies[2] { held = :junk }
  expect script_violations(transcript)
    == [Violation.misread(2, 2), :false_receipt(2), :out_of_turn(5)]
}

test "it notices a position that changed after reads had only passed over it" {
  outage = each("", "down 0.2")
  var transcript = rehearse("read;append a s x;begin b 1 s y;restart;{outage};read t;read t")
  expect script_violations(transcript) == []
  for edit held in transcript.state.copies[1] { held = :junk }
  expect script_violations(transcript) == [Violation.misread(1, 1)]
}

test "it notices each later reader that read something else than the first" {
  var transcript = incident()
  for reader in [3, 4] {
    transcript.sightings.add(reader, [Sighting { position: 0, value: :junk }])
  }

  expect script_violations(transcript) == [Violation.misread(3, 0), :misread(4, 0)]
}

test "it notices a read that stopped short of a line, even one that's only at a head" {
  var transcript = incident()
  reader = each(0, 1)
  for edit row in transcript.happenings {
    if edit row.1 is :finished(findings) and findings.reader == reader { findings.end = 3 }
  }

  expect script_violations(transcript) == [Violation.wrong_lines(reader)]

  transcript = incident()
  lines = transcript.state.lines().filter(((position, _)) => position < 3)
  so_far = Findings { reader: 2, service: none, lines, positions_read: 3, end: 3 }
  transcript.happenings.push((99, :finished(so_far)))
  expect script_violations(transcript) == []
  transcript.happenings.push((99, :finished(Findings { ..so_far, end: 4 })))
  expect script_violations(transcript) == [Violation.wrong_lines(2)]
}

test "it notices a line that was appended again from a head, or was dropped, in a handover" {
  (confirmed, wrong): (Int, Position?) = each((1, none), (1, some(0)), (0, some(1)))
  var transcript = rehearse("append a s x;begin a {confirmed} s x;kill a;handover a b")
  expect script_violations(transcript) == []
  transcript.happenings[2] = (4, :took_over(1, 0, wrong))
  expect script_violations(transcript) == [Violation.wrong_handover(0)]
}

test "a pause excuses a writer only until it has won" {
  var transcript = incident()
  transcript.state.receipts.retain(receipt => receipt.line.text != "1")
  expect script_violations(transcript) == [Violation.unfinished(1)]
}

test "it notices a half-written line that nobody gave, or that's there twice" {
  var transcript = incident()
  transcript.state.copies[4] = copy transcript.state.copies[3]
  transcript.state.submitted.retain(line => line.text != "3")
  expect script_violations(transcript) == [Violation.invented(3), :invented(4), :out_of_turn(4)]
}
