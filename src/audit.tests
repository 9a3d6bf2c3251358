import ./log { Entry }
import ./samples { Scenario }
import ./settings { Settings }

test "no run breaks a rule" (scenario: Scenario) {
  expect violations(simulator.run(scenario.settings())) == []
}

// One writer puts three lines at positions 0 to 2, and the tests below then tamper with the record.
fn calm_run() -> Run {
  simulator.run(Settings {
    lines: 3,
    writers: 1,
    writer_kills: 0,
    counter_kills: 0,
    delay: 1,
    loss: 0,
    repeats: 0,
  })
}

test "it notices a chain that's half-written, or whose nodes disagree" {
  var run = calm_run()
  run.copies[1][each(0, 1)] = each(none, some(Value.junk))
  expect violations(run) == [Violation.unsettled(1)]
}

test "it notices an entry that turned to junk" {
  var run = calm_run()
  for edit held in run.copies[2] { held = :junk }
  expect violations(run).has(:misread(0, 2))
  expect violations(run).has(:false_receipt(2))
}

test "it notices a line that's there twice, and that readers didn't find" {
  var run = calm_run()
  run.copies.push(copy run.copies[2])
  expect violations(run).has(:out_of_turn(3))
  expect violations(run).has(:wrong_lines(0))
}

test "it notices a line that nobody submitted, and a live writer that never finished" {
  var run = calm_run()
  _ = run.history.submitted.remove(0)
  _ = run.receipts.pop()
  expect violations(run) == [Violation.unfinished(0), :invented(0)]
}
