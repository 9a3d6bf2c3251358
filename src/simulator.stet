// Runs a cluster on a simulated network, a tick at a time, until every line has been dealt with and
// the readers have caught up, or until it's stuck. It kills writers and the counter along the way.
// All of its choices come from the seed.
import random { Rng }
import ./cluster { Cluster, Event }
import ./end_state { EndState }
import ./history { History, Repair, Run }
import ./incidents { Incident, Lookout }
import ./log { Layout, Line, NodeId, Position }
import ./messages { Address }
import ./reader { Reader }
import ./settings { Percent, Settings }
import ./workload { Source }
import ./terms/true_record { gained, gave_up, is_true_loss }

const max_downtime_ticks = 4

// How long a run goes without progress before it's suspected of being stuck. A shorter time would
// give the same verdicts, but each suspicion costs a copy of the whole run.
const suspicious_ticks = 10_000

// A live writer. If its line is doomed, it dies when it gets to the node of that rank.
data Worker { id: Size, dies_at_rank: Size? = none }

type Simulator {
  settings: Settings,
  rng: Rng,
  cluster: Cluster,
  workers: List<Worker>,
  dead_writers: Set<Size> = Set(),
  lines_to_doom: Size,
  // For each kill of the counter that's to come, how many lines are submitted first. Latest first.
  counter_kills: List<Int>,
  counter_downtime: Size = 0,
  lookout: Lookout = Lookout.new(),
  submitted: List<Line> = [],
  history: History = History {},
}

pub fn run(settings: Settings) -> Run { Simulator.new(settings).run_to_end() }

fn Simulator.new(settings: Settings) -> Simulator {
  var cluster = Cluster.new(Layout { chains: settings.chains, length: settings.chain_length })
  var workers = List<Worker>()
  for _ in 0..settings.writers { workers.push(Worker { id: cluster.add_writer() }) }
  for _ in 0..settings.readers { _ = cluster.add_reader(settings.patience) }
  for source in Source.all { _ = cluster.add_reader(settings.patience, source.name) }

  var rng = random.new(settings.seed)
  var counter_kills = List<Int>()
  for _ in 0..settings.counter_kills { counter_kills.push(rng.between(0, settings.lines)) }
  counter_kills.sort_by_int(lines => -lines)
  Simulator { settings, rng, cluster, workers, lines_to_doom: settings.writer_kills, counter_kills }
}

fn Simulator.run_to_end(take self) -> Run {
  var ticks = suspicious_ticks + @ticks_to_progress()
  while not @is_finished() {
    if @makes_progress(ticks) { continue }
    if @is_stuck() { break }
    ticks *= 2
  }

  @into_run()
}

// Runs for this many ticks or to the end, and returns whether it got anywhere. It didn't if new
// positions were handed out after the last line, since the readers could chase those for good.
fn Simulator.makes_progress(edit self, ticks: Int) -> Bool {
  (before, was_writing, positions) = (@progress(), @is_writing(), @lookout.first_fresh)
  for _ in 0..ticks {
    if @is_finished() { return true }
    @tick()
  }

  @progress() > before and (was_writing or @lookout.first_fresh == positions)
}

// Grows as the run gets nearer to its end. Reading doesn't count until the writers are done, since
// one that lost every position would keep the readers busy for good. Nor does reading more
// positions than there are, since that's going round in circles.
fn Simulator.progress(self) -> Int {
  done = @lines_done() + @settings.counter_kills - @counter_kills.size
  if @is_writing() { return done }
  done + @cluster.readers.sum(reader => min(reader.seen.size, @lookout.first_fresh))
}

// No time limit could tell a stuck run from an unlucky one, since at --loss 99 a good run takes
// hundreds of millions of ticks. So this takes luck out of it, by trying a copy on a perfect
// network.
fn Simulator.is_stuck(self) -> Bool {
  var trial = copy self
  trial.settings = Settings { ..@settings, delay: 1, loss: 0, repeats: 0 }
  trial.tick()  // A good run may have late requests in flight, and they take their positions now.

  // After the last line it has to get to the end, since positions might be handed out at any time.
  while trial.makes_progress(trial.ticks_to_progress()) {
    if trial.is_writing() or trial.is_finished() { return false }
  }

  true
}

// More than a perfect network needs, from any state. That may take a restart of the counter, a few
// resends, a reader's patience and a trip down a chain. A writer may also lose every position that
// the counter has yet to repeat, since readers could have filled them all.
fn Simulator.ticks_to_progress(self) -> Int {
  to_repeat = max(@lookout.first_fresh - @cluster.counter.next, 0)
  100 + @settings.patience + 10 * (@settings.chain_length + to_repeat)
}

fn Simulator.busy_writers(self) -> Int {
  @workers.count(worker => @cluster.writers[worker.id].stage is not :idle)
}

fn Simulator.lines_done(self) -> Int { @submitted.size - @busy_writers() }

fn Simulator.is_writing(self) -> Bool { @lines_done() < @settings.lines }

fn Simulator.lines_left(self) -> Int { @settings.lines - @submitted.size }

fn Simulator.is_finished(self) -> Bool {
  @lines_left() == 0
    and @counter_kills.is_empty()
    and @cluster.counter.is_serving()
    and @busy_writers() == 0
    and @cluster.readers.all(reader => @has_caught_up(reader))
}

fn Simulator.has_caught_up(self, reader: Reader) -> Bool {
  if reader.stage is not :asking { return false }
  last = @cluster.counter.last_position(reader.service) else return true
  last < reader.covered
}

fn Simulator.tick(edit self) {
  @history.ticks += 1
  @tick_counter()
  for slot in 0..@workers.size { @tick_worker(slot) }
  for id in 0..@cluster.readers.size { @cluster.tick_reader(id) }

  // Going backward, each packet gets one turn, and those that are sent meanwhile get none.
  for index in reverse 0..@cluster.in_flight.size {
    if @rng.below(@settings.delay) == 0 { @carry(index) }
  }
}

fn Simulator.tick_counter(edit self) {
  if @counter_downtime > 0 {
    @counter_downtime -= 1
    return
  }

  @cluster.tick_counter()

  // The coin spreads kills out, so that one may come at any point of a recovery from another.
  if @counter_kills.last() is some(lines) and lines <= @submitted.size and @happens(50) {
    _ = @counter_kills.pop()
    @cluster.restart_counter()
    @counter_downtime = @rng.between(1, max_downtime_ticks)
    @note(:counter_killed)
  }
}

fn Simulator.tick_worker(edit self, slot: Size) {
  id = @workers[slot].id
  if @cluster.writers[id].stage is :idle and @lines_left() > 0 {
    @workers[slot].dies_at_rank = @draw_doom()
    @submit_line(id)
  }

  if @cluster.writers[id].stage is :writing(_, write)
      and @workers[slot].dies_at_rank == write.rank {
    @note(:writer_killed(id, write.position, write.rank))
    @kill_writer(slot)
  } else {
    @cluster.tick_writer(id)
  }
}

// Dooms exactly as many lines as were asked for, and any line as likely as another.
fn Simulator.draw_doom(edit self) -> Size? {
  if @rng.below(@lines_left()) >= @lines_to_doom { return none }
  @lines_to_doom -= 1

  // Half die at the head, so that holes are as common on a long chain as on a short one.
  if @happens(50) { 0 } else { @rng.below(@settings.chain_length) }
}

// Its last request may already have left. A new writer takes its place, but not its line.
fn Simulator.kill_writer(edit self, slot: Size) {
  id = @workers[slot].id
  if @happens(30) { @cluster.tick_writer(id) }
  @dead_writers.add(id)
  @workers[slot] = Worker { id: @cluster.add_writer() }
}

fn Simulator.is_dead(self, address: Address) -> Bool {
  match address {
    :counter => @counter_downtime > 0
    :writer(id) => @dead_writers.has(id)
    :node(_) | :reader(_) => false
  }
}

fn Simulator.submit_line(edit self, writer: Size) {
  (service, text) = workload.next_line(edit @rng)
  number = @cluster.writers[writer].receipts.size
  @submitted.push(Line { writer, number, service, text })
  @cluster.append(writer, service, text)
}

// Ends a packet's journey, one way or another.
fn Simulator.carry(edit self, index: Size) {
  spec before = old @cluster
  spec repairs = old @history.repairs
  spec incidents = old @history.incidents

  // Whatever a reader gives a node is recorded as a repair, and nothing else is.
  claim every node: NodeId {
    every position: Position {
      if gained(before.nodes, @cluster.nodes, node, position) is some(value)
          and before.in_flight[index].from is :reader(reader) {
        @history.repairs
          == repairs + [Repair { tick: @history.ticks, reader, node, position, value }]
      }
    }
  }

  claim @history.repairs == repairs
    or (@history.repairs.last() is some(repair)
      and before.in_flight[index].from == :reader(repair.reader)
      and gained(before.nodes, @cluster.nodes, repair.node, repair.position) == repair.value)

  // Each position that a writer gives up is recorded as lost, once, and each recorded loss is true.
  claim incidents.is_prefix_of(@history.incidents)
  claim every (tick, _) in @history.incidents[incidents.size..] { tick == @history.ticks }
  claim @history.incidents.size <= incidents.size + 1
  claim every id, writer in @cluster.writers {
    if gave_up(before.writers[id], writer) {
      @history.incidents.get(incidents.size) is some((_, :lost(loser, _, _))) and loser == id
    }
  }

  claim every (_, incident) in @history.incidents[incidents.size..] {
    if incident is :lost(id, position, loss) {
      gave_up(before.writers[id], @cluster.writers[id])
        and is_true_loss(@cluster.layout, @cluster.nodes, before.writers[id], position, loss)
    }
  }

  if @is_dead(@cluster.in_flight[index].to) or @happens(@settings.loss) {
    @history.traffic.lost += 1
    @cluster.lose(index)
    return
  }

  if @happens(@settings.repeats) {
    @history.traffic.repeated += 1
    @cluster.repeat(index)
  }

  @history.traffic.delivered += 1
  if @cluster.deliver(index) is some(event) { @record(event) }
}

fn Simulator.happens(edit self, chance: Percent) -> Bool { @rng.below(100) < chance }

fn Simulator.record(edit self, event: Event) {
  if @lookout.spot(event) is some(incident) { @note(incident) }
  if event is :stored(:reader(reader), node, position, value) {
    @history.repairs.push(Repair { tick: @history.ticks, reader, node, position, value })
  }
}

fn Simulator.note(edit self, incident: Incident) {
  @history.incidents.push((@history.ticks, incident))
}

fn Simulator.into_run(take self) -> Run {
  is_stuck = not @is_finished()
  state = EndState.of(@cluster, @submitted, is_stuck)
  Run { state, readers: @cluster.readers, history: @history }
}
