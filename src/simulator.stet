// Runs a cluster on a simulated network, a tick at a time, until every line has been dealt with and
// the readers have caught up. All of its choices come from the seed.
import random { Rng }
import ./cluster { Cluster, Event }
import ./log { Layout, Line, NodeId, Position, Value }
import ./reader { Reader }
import ./settings { Percent, Settings }
import ./workload { Source }
import ./writer { Loss, Receipt }

pub type Incident = lost(writer: Size, Position, Loss)

// A reader gave a node a value that it lacked.
pub data Repair { tick: Size, reader: Size, node: NodeId, position: Position, value: Value }

pub data Traffic { delivered: Size = 0, lost: Size = 0, repeated: Size = 0 }

// What happened along the way.
pub data History {
  ticks: Size = 0,
  traffic: Traffic = Traffic {},
  submitted: List<Line> = [],
  incidents: List<(Size, Incident)> = [],  // each with its tick
  repairs: List<Repair> = [],
}

pub data Run {
  history: History,
  copies: List<List<Value?>>,  // for each position, what its chain holds from head to tail
  receipts: List<Receipt>,
  readers: List<Reader>,
}

type Simulator {
  settings: Settings,
  rng: Rng,
  cluster: Cluster,
  writers: List<Size>,
  history: History = History {},
}

pub fn run(settings: Settings) -> Run {
  var simulator = Simulator.new(settings)
  while not simulator.is_finished() { simulator.tick() }
  simulator.into_run()
}

fn Simulator.new(settings: Settings) -> Simulator {
  var cluster = Cluster.new(Layout { chains: settings.chains, length: settings.chain_length })
  var writers = List<Size>()
  for _ in 0..settings.writers { writers.push(cluster.add_writer()) }
  for _ in 0..settings.readers { _ = cluster.add_reader(settings.patience) }
  for source in Source.all { _ = cluster.add_reader(settings.patience, source.name) }
  Simulator { settings, rng: random.new(settings.seed), cluster, writers }
}

fn Simulator.lines_left(self) -> Int { @settings.lines - @history.submitted.size }

fn Simulator.is_finished(self) -> Bool {
  @lines_left() == 0
    and @writers.all(id => @cluster.writers[id].stage is :idle)
    and @cluster.readers.all(reader => @has_caught_up(reader))
}

fn Simulator.has_caught_up(self, reader: Reader) -> Bool {
  if reader.stage is not :asking { return false }
  last = @cluster.counter.last_position(reader.service) else return true
  last < reader.covered
}

fn Simulator.tick(edit self) {
  @history.ticks += 1
  @cluster.tick_counter()
  for slot in 0..@writers.size { @tick_writer(slot) }
  for id in 0..@cluster.readers.size { @cluster.tick_reader(id) }

  // Going backward, each packet gets one turn, and those that are sent meanwhile get none.
  for index in reverse 0..@cluster.in_flight.size {
    if @rng.below(@settings.delay) == 0 { @carry(index) }
  }
}

fn Simulator.tick_writer(edit self, slot: Size) {
  id = @writers[slot]
  if @cluster.writers[id].stage is :idle and @lines_left() > 0 { @submit_line(id) }
  @cluster.tick_writer(id)
}

fn Simulator.submit_line(edit self, writer: Size) {
  (service, text) = workload.next_line(edit @rng)
  number = @cluster.writers[writer].receipts.size
  @history.submitted.push(Line { writer, number, service, text })
  @cluster.append(writer, service, text)
}

// Ends a packet's journey, one way or another.
fn Simulator.carry(edit self, index: Size) {
  if @happens(@settings.loss) {
    @history.traffic.lost += 1
    @cluster.lose(index)
    return
  }

  if @happens(@settings.repeats) {
    @history.traffic.repeated += 1
    @cluster.repeat(index)
  }

  @history.traffic.delivered += 1
  if @cluster.deliver(index) is some(event) { @record(event) }
}

fn Simulator.happens(edit self, chance: Percent) -> Bool { @rng.below(100) < chance }

fn Simulator.record(edit self, event: Event) {
  match event {
    :stored(:reader(reader), node, position, value) =>
      @history.repairs.push(Repair { tick: @history.ticks, reader, node, position, value })
    :tried(writer, :lost(position, loss)) => @note(:lost(writer, position, loss))
    else => {}
  }
}

fn Simulator.note(edit self, incident: Incident) {
  @history.incidents.push((@history.ticks, incident))
}

fn Simulator.into_run(take self) -> Run {
  var end = 0
  for _, node in @cluster.nodes { end = max(end, node.end) }
  Run {
    copies: List.filled_by(end, position => @cluster.copies(position)),
    receipts: @cluster.writers.flat_map(writer => copy writer.receipts),
    readers: @cluster.readers,
    history: @history,
  }
}
