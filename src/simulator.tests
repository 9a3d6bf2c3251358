const no_kills = Settings { writer_kills: 0, counter_kills: 0 }
const calm = Settings { ..no_kills, delay: 1, loss: 0, repeats: 0 }

test "on a calm network every line takes one position, and nothing is repaired" {
  outcome = run(calm)
  expect outcome.copies.size == 24 and outcome.receipts.size == 24
  expect outcome.history.repairs.is_empty() and outcome.history.incidents.is_empty()
}

test "on a bad network every line still gets in, and the positions that went astray are junk" {
  outcome = run(Settings { ..no_kills, loss: 30, repeats: 30, delay: 4 })
  expect outcome.history.traffic.lost > 0 and outcome.history.traffic.repeated > 0
  expect outcome.receipts.size == 24 and outcome.copies.size > 24
  expect outcome.copies.count(chain => chain.all(held => held == :junk)) == outcome.copies.size - 24
}

test "a seed repeats its run, and another seed gives another" {
  expect run(Settings { seed: 5 }).history == run(Settings { seed: 5 }).history
  expect run(Settings { seed: 5 }).history != run(Settings { seed: 6 }).history
}

expect run(Settings { lines: 0, writer_kills: 0 }).copies.is_empty()

fn Run.count(self, is_wanted: fn(Incident) -> Bool) -> Int {
  @history.incidents.count(((_, incident)) => is_wanted(incident))
}

test "it kills as often as it's told to, and the lines of the living all get in" {
  writer_kills = each(0, 5, 24)
  counter_kills = each(0, 1, 30)
  outcome = run(Settings { writer_kills, counter_kills })
  expect outcome.count(incident => incident is :writer_killed(_, _, _)) == writer_kills
  expect outcome.count(incident => incident is :counter_killed) == counter_kills
  expect outcome.receipts.size == 24 - writer_kills
}

test "a stormy run has both kinds of repair, repeated positions, and each way to lose one" {
  outcome = run(Settings { lines: 300, writer_kills: 60, counter_kills: 60, loss: 20, patience: 0 })
  expect outcome.history.repairs.any(repair => repair.value is :junk)
  expect outcome.history.repairs.any(repair => repair.value is :entry(_))
  expect outcome.count(incident => incident is :repeated(_)) > 0
  expect outcome.count(incident => incident is :lost(_, _, :to_junk)) > 0
  expect outcome.count(incident => incident is :lost(_, _, :to_seal)) > 0
  expect outcome.count(incident => incident is :lost(_, _, :to_writer(_))) > 0
}
