import ./log { Entry, Line }
import ./samples { entry }
import ./workload { Source }

const layout = Layout { chains: 2, length: 3 }

fn Cluster.deliver_all(edit self) -> List<Event> {
  var events = List<Event>()
  while not @in_flight.is_empty() {
    if @deliver(0) is some(event) { events.push(event) }
  }

  events
}

// Lets a writer make this many requests, and delivers them and their replies.
fn Cluster.run_writer(edit self, id: Size, requests: Size) -> ignorable List<Event> {
  var events = List<Event>()
  for _ in 0..requests {
    @tick_writer(id)
    events.append(@deliver_all())
  }

  events
}

// Starts a writer. Its first request is for a position, and the next three write the chain.
fn Cluster.start_writer(edit self, service: Str, requests: Size) -> ignorable Size {
  id = @add_writer()
  @append(id, service, "up")
  @run_writer(id, requests)
  id
}

// What a new reader reads, in the order that it reads it.
fn Cluster.read(edit self, service: Service? = none) -> List<Value> {
  id = @add_reader(patience: 3, service: service)
  for _ in 0..200 {
    @tick_reader(id)
    _ = @deliver_all()
  }

  @readers[id].seen.map(sighting => sighting.value)
}

fn Cluster.recover_counter(edit self) -> List<Event> {
  @restart_counter()
  @tick_counter()
  @deliver_all()
}

// A fault for the tests of runs and steps that never end: every head will refuse every entry. It
// forges the counter's packets, which only this module may do.
pub fn seal_for_good(edit cluster: Cluster) {
  for chain in 0..cluster.layout.chains {
    head = NodeId { chain, rank: 0 }
    cluster.in_flight.push(Packet { from: :counter, to: :node(head), message: :seal(1_000_000) })
  }

  _ = cluster.deliver_all()
}

test "a position whose writer died before writing becomes junk, and the next is read" {
  var cluster = Cluster.new(layout)
  cluster.start_writer("api", requests: 1)
  cluster.start_writer("api", requests: 4)
  expect cluster.read() == [Value.junk, entry(1, link: 0)]
  expect cluster.copies(0) == [some(Value.junk), :junk, :junk]
}

test "an entry whose writer died partway down the chain is completed" {
  var cluster = Cluster.new(layout)
  cluster.start_writer("api", requests: each(2, 3))
  expect cluster.copies(0)[2] is none
  expect cluster.read() == [entry(0)]
  expect cluster.copies(0).all(held => held == entry(0))
}

test "a slow writer whose position became junk appends at another" {
  var cluster = Cluster.new(layout)
  slow = cluster.start_writer("api", requests: 1)
  expect cluster.read() == [Value.junk]
  expect cluster.run_writer(slow, 1) == [Event.tried(slow, :lost(0, :to_junk))]
  cluster.run_writer(slow, 4)
  expect cluster.read() == [Value.junk, entry(slow, link: 0)]
}

test "a slow writer whose entry a reader completed still wins, once" {
  var cluster = Cluster.new(layout)
  slow = cluster.start_writer("api", requests: 2)
  expect cluster.read() == [entry(slow)]
  cluster.run_writer(slow, 10)
  expect cluster.writers[slow].receipts.map(receipt => receipt.position) == [0]
  expect cluster.read() == [entry(slow)]
}

test "a repeated position has one winner, whichever of its writers gets to the head first" {
  var cluster = Cluster.new(layout)
  early = cluster.start_writer("api", requests: 1)
  expect cluster.recover_counter() == [Event.resumed(0)]
  late = cluster.start_writer("db", requests: 1)
  if each(true, false) {
    expect cluster.run_writer(early, 1) == [Event.tried(early, :lost(0, :to_seal))]
    cluster.run_writer(late, 3)
  } else {
    cluster.run_writer(late, 3)
    expect cluster.run_writer(early, 1) == [Event.tried(early, :lost(0, :to_writer(late)))]
  }

  cluster.run_writer(early, 4)
  expect cluster.read() == [entry(late, "db", epoch: 1), entry(early, "api", epoch: 1)]
}

test "links lead back past a restart to a line that was half-written at the time" {
  var cluster = Cluster.new(layout)
  cluster.start_writer("api", requests: 2)
  cluster.start_writer("db", requests: 4)
  expect cluster.recover_counter() == [Event.resumed(2)]
  cluster.start_writer("db", requests: 4)
  cluster.start_writer("api", requests: 4)
  expect cluster.read("api")
    == [entry(3, "api", epoch: 1, link: 1), entry(1, "db"), entry(0, "api")]
}

type OfThree = Int where 0 <= it <= 2
type Burst = Int where 1 <= it <= 30

type Step =
  | append(writer: OfThree, Source)
  | tick_writer(OfThree)
  | tick_reader(OfThree)
  | tick_counter
  | restart_counter
  | deliver(u8)
  | lose(u8)
  | repeat(u8)
  | calm(ticks: Burst, writer: OfThree, reader: OfThree)

fn Cluster.take_step(edit self, step: Step) {
  packets = @in_flight.size
  match step {
    :append(writer, source) => if @writers[writer].stage is :idle {
      @append(writer, source.name, "up")
    }
    :tick_writer(id) => @tick_writer(id)
    :tick_reader(id) => @tick_reader(id)
    :tick_counter => @tick_counter()
    :restart_counter => @restart_counter()
    :deliver(choice) => if packets > 0 { _ = @deliver(Int(choice) % packets) }
    :lose(choice) => if packets > 0 { @lose(Int(choice) % packets) }
    :repeat(choice) => if packets > 0 { @repeat(Int(choice) % packets) }
    :calm(ticks, writer, reader) => @run_calmly(ticks, [writer], [reader])
  }
}

fn Cluster.run_calmly(edit self, ticks: Size, writers: [Size], readers: [Size]) {
  for _ in 0..ticks {
    @tick_counter()
    for id in writers { @tick_writer(id) }
    for id in readers { @tick_reader(id) }
    _ = @deliver_all()
  }
}

// Unlike the simulator, this stalls machines for any time, and kills readers in mid-repair too.
test "whatever has happened, the living finish once the network is calm" (steps: List<Step>) {
  var cluster = Cluster.new(layout)
  for _ in 0..3 { cluster.start_writer("api", requests: 0) }
  for service in [none, some("api"), none] { _ = cluster.add_reader(patience: 1, service: service) }
  for step in steps { cluster.take_step(step) }

  // Writers 1 and 2 and reader 2 are dead. The last line goes after any that they left.
  settling_ticks = 200 + 20 * steps.size
  cluster.run_calmly(settling_ticks, writers: [0], readers: [0, 1])
  expect cluster.writers[0].stage is :idle
  cluster.append(0, "api", "last")
  cluster.run_calmly(settling_ticks, writers: [0], readers: [0, 1])

  last = cluster.writers[0].receipts.last() else panic("no line was confirmed")
  expect last.line.text == "last"
  var lines = List<(Position, Line)>()
  for position in 0..=last.position {
    copies = cluster.copies(position)
    expect copies.all(value => value is not none and value == copies[0])
    if copies[0] is some(:entry(entry)) { lines.push((position, entry.line)) }
  }

  expect cluster.readers[0].lines() == lines
  expect cluster.readers[1].lines() == lines.filter(((_, line)) => line.service == "api")
}
