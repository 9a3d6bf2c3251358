import sim
import ./samples { Scenario }

const no_kills = Settings { writer_kills: 0, counter_kills: 0 }
const calm = Settings { ..no_kills, delay: 1, loss: 0, repeats: 0 }

// The machines, the network and the seed.

test "on a calm network every line takes one position, and nothing is repaired" {
  outcome = run(calm)
  expect outcome.state.copies.size == 24 and outcome.state.receipts.size == 24
  expect outcome.history.repairs.is_empty() and outcome.history.incidents.is_empty()
}

test "on a bad network every line still gets in, and the positions that went astray are junk" {
  outcome = run(Settings { ..no_kills, loss: 30, repeats: 30, delay: 4 })
  expect outcome.history.traffic.lost > 0 and outcome.history.traffic.repeated > 0
  expect outcome.state.receipts.size == 24 and outcome.state.copies.size > 24
  expect outcome.state.copies.count(chain => chain.all(held => held == :junk))
    == outcome.state.copies.size - 24
}

test "it has as many machines as the settings say" (scenario: Scenario) {
  settings = scenario.settings()
  cluster = Simulator.new(settings).cluster
  expect cluster.layout == Layout { chains: settings.chains, length: settings.chain_length }
  expect cluster.writers.size == settings.writers
  expect cluster.readers.count(reader => reader.service is none) == settings.readers
}

// The audit finds a position's nodes as the machines do, so this looks at the nodes themselves.
test "each position ends up on every node of its own chain, and on no other" (scenario: Scenario) {
  settings = Settings { ..scenario.settings(), chains: each(1, 7), chain_length: each(1, 6) }
  var simulator = Simulator.new(settings)
  while not simulator.is_finished() { simulator.tick() }

  expect simulator.cluster.nodes.size == settings.chains * settings.chain_length
  for position in 0..simulator.cluster.counter.next {
    for id, node in simulator.cluster.nodes {
      expect node.slots.has(position) == (id.chain == position % settings.chains)
    }
  }
}

// Were the network milder than it's told to be, every other test would pass more easily.
test "the network loses and repeats as many packets as the settings say" {
  traffic = run(Settings { ..no_kills, lines: 400, loss: 30, repeats: 20 }).history.traffic
  expect 28 <= traffic.lost * 100 / (traffic.lost + traffic.delivered) < 32
  expect 18 <= traffic.repeated * 100 / traffic.delivered < 22
}

test "a packet takes --delay ticks, on average" {
  var simulator = Simulator.new(Settings { ..calm, lines: 200, delay: 8 })
  var ticks_in_flight = 0
  while not simulator.is_finished() {
    ticks_in_flight += simulator.cluster.in_flight.size
    simulator.tick()
  }

  // A request, unlike a reply, has its first turn in the tick that sends it, which isn't counted.
  expect 7 * simulator.history.traffic.delivered
    < ticks_in_flight
    < 8 * simulator.history.traffic.delivered
}

test "a seed repeats its run, and another seed gives another" {
  expect run(Settings { seed: 5 }) == run(Settings { seed: 5 })
  expect run(Settings { seed: 5 }).history != run(Settings { seed: 6 }).history
}

expect run(Settings { lines: 0, writer_kills: 0 }).state.copies.is_empty()

// Kills and other incidents.

fn Run.count(self, is_wanted: fn(Incident) -> Bool) -> Int {
  @history.incidents.count(((_, incident)) => is_wanted(incident))
}

test "it kills as often as it's told to, and the lines of the living all get in" {
  writer_kills = each(0, 5, 24)
  counter_kills = each(0, 1, 30)
  outcome = run(Settings { writer_kills, counter_kills })
  expect outcome.count(incident => incident is :writer_killed(_, _, _)) == writer_kills
  expect outcome.count(incident => incident is :counter_killed) == counter_kills
  expect outcome.state.receipts.size == 24 - writer_kills
}

test "a stormy run has both kinds of repair, repeated positions, and each way to lose one" {
  outcome = run(Settings { lines: 300, writer_kills: 60, counter_kills: 60, loss: 20, patience: 0 })
  expect outcome.history.repairs.any(repair => repair.value is :junk)
  expect outcome.history.repairs.any(repair => repair.value is :entry(_))
  expect outcome.count(incident => incident is :repeated(_)) > 0
  expect outcome.count(incident => incident is :lost(_, _, :to_junk)) > 0
  expect outcome.count(incident => incident is :lost(_, _, :to_seal)) > 0
  expect outcome.count(incident => incident is :lost(_, _, :to_writer(_))) > 0
}

// The incidents that a tick must have had, judging only by the machines before and after it. Lost
// positions are left out, since a writer can get one and lose it within a tick.
fn evident_incidents(
  before: Simulator,
  after: Simulator,
  edit handed_out: Set<Position>,
) -> List<Incident> {
  var found = List<Incident>()
  (was, now) = (before.cluster.counter, after.cluster.counter)
  if now.epoch > was.epoch { found.push(:counter_killed) }
  for slot, worker in before.workers {
    if after.workers[slot].id == worker.id { continue }
    :writing(_, write) = before.cluster.writers[worker.id].stage else panic("it wasn't writing")
    found.push(:writer_killed(worker.id, write.position, write.rank))
  }

  if not now.is_serving() { return found }
  if not was.is_serving() { found.push(:counter_resumed(now.first)) }
  for position in max(was.next, now.first)..now.next {
    if handed_out.has(position) { found.push(:repeated(position)) }
    handed_out.add(position)
  }

  found
}

test "every kill, restart and repeat is noted in its tick, and the dead stay dead" (
  scenario: Scenario,
) {
  var simulator = Simulator.new(scenario.settings()), handed_out = Set<Position>()
  while not simulator.is_finished() {
    before = copy simulator
    simulator.tick()
    var noted = List<Incident>()
    for (tick, incident) in simulator.history.incidents[before.history.incidents.size..] {
      expect tick == simulator.history.ticks
      if incident is not :lost(_, _, _) { noted.push(incident) }
    }

    expect noted == evident_incidents(before, simulator, edit handed_out)
    for id in before.dead_writers {
      expect simulator.cluster.writers[id] == before.cluster.writers[id]
    }
  }
}

// Runs that are stuck. The machines keep rule 6, so these tests have to break it for them.

// Here the readers never repair anything, as they wait far longer than the settings say.
pub fn run_with_idle_readers() -> Run {
  settings = Settings { ..calm, seed: 1, lines: 4, writers: 1, readers: 1, writer_kills: 2 }
  var simulator = Simulator.new(Settings { ..settings, patience: 1 << 40 })
  simulator.settings = settings
  simulator.run_to_end()
}

test "a run is stopped if its readers never get past a dead writer" {
  outcome = run_with_idle_readers()
  expect outcome.state.is_stuck and outcome.state.receipts.size == 2
}

test "a run is stopped if one writer never finishes, but not until the others have" {
  var simulator = Simulator.new(no_kills)
  simulator.dead_writers.add(0)  // It goes on asking, and hears nothing.
  outcome = simulator.run_to_end()
  expect outcome.state.is_stuck and outcome.state.receipts.size == 23
}

test "a run is stopped if the counter never comes back" {
  var simulator = Simulator.new(no_kills)
  simulator.counter_downtime = 1 << 40
  expect simulator.run_to_end().state.is_stuck
}

test "a run is stopped if writers lose every position, though the readers keep reading" {
  var simulator = Simulator.new(Settings { ..calm, writers: 1, readers: 1 })
  cluster.seal_for_good(edit simulator.cluster)
  outcome = simulator.run_to_end()
  expect outcome.state.is_stuck and outcome.state.receipts.is_empty()
  expect outcome.readers[0].seen.size > 100
}

test "a run is stopped if a writer goes on taking positions after the last line" {
  var simulator = Simulator.new(calm)
  while not simulator.is_finished() { simulator.tick() }
  simulator.submit_line(0)
  simulator.dead_writers.add(0)  // It goes on asking, and hears nothing.

  // The readers fill each of its holes, but that brings the end no nearer.
  expect not simulator.makes_progress(1000)
  expect simulator.run_to_end().state.is_stuck
}

test "a run is stuck even if its stuck writer takes no position while the readers catch up" {
  var simulator = Simulator.new(Settings { ..calm, lines: 400, writers: 400 })
  while simulator.is_writing() or simulator.cluster.readers[0].seen.is_empty() { simulator.tick() }
  simulator.submit_line(0)
  simulator.dead_writers.add(0)
  simulator.counter_downtime = 2 * simulator.ticks_to_progress()
  expect simulator.is_stuck()
}

// Ways in which a writer can be kept from ever finishing. All but the last keep the readers busy.
type Fault = it_hears_nothing | heads_refuse_entries | counter_stays_down
type Tick = Int where 0 <= it <= 500

test "a run that can't finish is stopped, whatever keeps it going and whenever that began" (
  scenario: Scenario,
  fault: Fault,
  fault_tick: Tick,
) {
  var simulator = Simulator.new(scenario.settings())
  _ = simulator.makes_progress(fault_tick)

  // If the lines have run out by now, this is one that the run isn't counting on.
  victim = simulator.cluster.add_writer()
  simulator.workers.push(Worker { id: victim })
  simulator.submit_line(victim)
  match fault {
    :it_hears_nothing => simulator.dead_writers.add(victim)
    :heads_refuse_entries => cluster.seal_for_good(edit simulator.cluster)
    :counter_stays_down => simulator.counter_downtime = 1 << 40
  }

  expect simulator.run_to_end().state.is_stuck
}

// Runs that aren't stuck.

test "a run that's only slow isn't stopped, and being suspected doesn't change it" {
  short = Settings { lines: 2, writers: 1, readers: 1, writer_kills: 1, chain_length: 2 }
  settings =
    each(Settings { ..short, loss: 95 }, Settings { ..short, patience: 3 * suspicious_ticks })
  var unwatched = Simulator.new(settings)
  while not unwatched.is_finished() { unwatched.tick() }
  expect unwatched.history.ticks > 3 * suspicious_ticks

  outcome = run(settings)
  expect not outcome.state.is_stuck and outcome.history == unwatched.history
  expect outcome.state.submitted == unwatched.submitted
}

test "a good run never looks stuck, wherever it's tried" (scenario: Scenario) {
  var simulator = Simulator.new(scenario.settings())
  while not simulator.is_finished() {
    expect not simulator.is_stuck()
    _ = simulator.makes_progress(1 + Sim.below(100))
  }
}

test "a run doesn't look stuck if requests for positions arrive after the last line" {
  var simulator = Simulator.new(Settings { ..no_kills, lines: 2, chain_length: 1, delay: 500 })
  while simulator.is_writing() { simulator.tick() }
  expect simulator.cluster.in_flight.any(packet => packet.message is :ask_position(_))
  expect not simulator.is_stuck()
}

test "a run doesn't look stuck if its counter repeats many positions that are now junk" {
  var simulator = Simulator.new(Settings { ..calm, lines: 1, writers: 1, patience: 0 })

  // Its tickets are lost for a while. The readers hear how far they go, but haven't filled them.
  simulator.dead_writers.add(0)
  simulator.submit_line(0)
  for _ in 0..1200 {
    simulator.tick_worker(0)
    while not simulator.cluster.in_flight.is_empty() { simulator.carry(0) }
  }

  simulator.cluster.tick_reader(0)
  for _ in 0..2 { simulator.carry(0) }

  // So the counter resumes at 0, and they fill them all before the writer is back.
  simulator.cluster.restart_counter()
  simulator.cluster.tick_counter()
  while not simulator.cluster.in_flight.is_empty() { simulator.carry(0) }
  while simulator.cluster.readers[0].covered < 100 {
    simulator.cluster.tick_reader(0)
    simulator.carry(0)
    simulator.carry(0)
  }

  simulator.dead_writers.clear()
  expect not simulator.is_stuck()
  expect simulator.run_to_end().state.receipts.map(receipt => receipt.position) == [100]
}
