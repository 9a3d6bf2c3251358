import ./log { Entry }
import ./settings { Settings }

type Few = Int where 1 <= it <= 4
type UpTo40 = Int where 0 <= it <= 40
type UpTo12 = Int where 1 <= it <= 12

data Weather { patience: UpTo40, delay: UpTo12, loss: UpTo40, repeats: UpTo40 }
data Shape { writers: UpTo12, readers: Few, chains: Few, chain_length: Few }

test "no run breaks a rule" (
  seed: Int,
  shape: Shape,
  weather: Weather,
  spared_lines: UpTo40,
  writer_kills: UpTo40,
  counter_kills: UpTo40,
) {
  settings = Settings {
    seed,
    lines: spared_lines + writer_kills,
    writers: shape.writers,
    readers: shape.readers,
    chains: shape.chains,
    chain_length: shape.chain_length,
    writer_kills,
    counter_kills,
    patience: weather.patience,
    delay: weather.delay,
    loss: weather.loss,
    repeats: weather.repeats,
  }

  expect violations(simulator.run(settings)) == []
}

// One writer puts three lines at positions 0 to 2, and the tests below then tamper with the record.
fn calm_run() -> Run {
  simulator.run(Settings {
    lines: 3,
    writers: 1,
    writer_kills: 0,
    counter_kills: 0,
    delay: 1,
    loss: 0,
    repeats: 0,
  })
}

test "it notices a chain that's half-written, or whose nodes disagree" {
  var run = calm_run()
  run.copies[1][each(0, 1)] = each(none, some(Value.junk))
  expect violations(run) == [Violation.unsettled(1)]
}

test "it notices an entry that turned to junk" {
  var run = calm_run()
  for edit held in run.copies[2] { held = :junk }
  expect violations(run).has(:misread(0, 2))
  expect violations(run).has(:false_receipt(2))
}

test "it notices a line that's there twice, and that readers didn't find" {
  var run = calm_run()
  run.copies.push(copy run.copies[2])
  expect violations(run).has(:out_of_turn(3))
  expect violations(run).has(:wrong_lines(0))
}

test "it notices a line that nobody submitted, and a live writer that never finished" {
  var run = calm_run()
  _ = run.history.submitted.remove(0)
  _ = run.receipts.pop()
  expect violations(run) == [Violation.unfinished(0), :invented(0)]
}
