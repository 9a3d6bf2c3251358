const calm = Settings { delay: 1, loss: 0, repeats: 0 }

test "on a calm network every line takes one position, and nothing is repaired" {
  outcome = run(calm)
  expect outcome.copies.size == 24 and outcome.receipts.size == 24
  expect outcome.history.repairs.is_empty() and outcome.history.incidents.is_empty()
}

test "on a bad network every line still gets in, and the positions that went astray are junk" {
  outcome = run(Settings { loss: 30, repeats: 30, delay: 4 })
  expect outcome.history.traffic.lost > 0 and outcome.history.traffic.repeated > 0
  expect outcome.receipts.size == 24 and outcome.copies.size > 24
  expect outcome.copies.count(chain => chain.all(held => held == :junk)) == outcome.copies.size - 24
}

test "a seed repeats its run, and another seed gives another" {
  expect run(Settings { seed: 5 }).history == run(Settings { seed: 5 }).history
  expect run(Settings { seed: 5 }).history != run(Settings { seed: 6 }).history
}

expect run(Settings { lines: 0 }).copies.is_empty()
