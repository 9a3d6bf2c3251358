// Drives a cluster for a script. It lets one machine run by itself, until that has done what was
// asked or has to wait. A paused, waiting or dead machine is one that gets no ticks.
import ./cluster { Cluster }
import ./guarantees
import ./log { Layout, Line, NodeId, Position, Service }
import ./messages { Address }
import ./names { Names }
import ./network
import ./notebook { Notebook, adds_no_ending, keeps_notes }
import ./reads { Findings, is_complete }
import ./transcript { Actor, Transcript }
import ./terms/caught_up { has_caught_up, is_under_way }
import ./terms/fair_steps {
  finds_everything, is_fair, is_turn_of, moves_no_writer, notes_no_findings,
  notes_no_wait_for_counter,
}
import ./terms/safe_handover { changes_hands, writers_know }

pub type Driver {
  pub readonly cluster: Cluster,
  pub readonly down: Set<NodeId> = Set(),
  pub readonly notebook: Notebook = Notebook.new(),
  // A machine neither finished nor waited, and was stopped.
  pub readonly is_stuck: Bool = false,
}
  // A step leaves no packet behind, which could move its machine during another's step.
  claim @cluster.in_flight.is_empty()
  // A writer that's paused, waiting or dead knows whether its line has reached the head.
  claim writers_know(@cluster)
  // Rule 1. What any read has seen, whether it finished or waited, is still there.
  claim @notebook.sightings.agree_with(@cluster.layout, @cluster.nodes)
  claim every method { is_fair(old self, self) }

pub fn Driver.new(layout: Layout) -> Driver { Driver { cluster: Cluster.new(layout) } }

pub fn Driver.into_transcript(take self, take names: Names) -> Transcript {
  @notebook.into_transcript(@cluster, names, @is_stuck)
}

pub fn Driver.next_line(edit self) { @notebook.next_line() }

pub fn Driver.add_writer(edit self) { _ = @cluster.add_writer() }

pub fn Driver.is_idle(self, writer: Size) -> Bool { @cluster.writers[writer].stage is :idle }

pub fn Driver.take_down(edit self, id: NodeId) { @down.add(id) }

pub fn Driver.bring_up(edit self, id: NodeId) { @down.swap_remove(id) }

pub fn Driver.restart_counter(edit self) {
  @cluster.restart_counter()
  @run(:counter)
}

pub fn Driver.resume_counter(edit self) { @run(:counter) }

pub fn Driver.resume_writer(edit self, id: Size) { @run(:writer(id)) }

// With `pause_at`, the writer pauses once that many nodes have confirmed its position.
pub fn Driver.append(edit self, id: Size, service: Service, text: Text, pause_at: Size? = none) {
  claim is_turn_of(old @cluster, @cluster, :writer(id))
  claim @cluster.given
    == old @cluster.given
      + [Line { writer: id, number: (old @cluster).writers[id].receipts.size, service, text }]

  number = @cluster.writers[id].receipts.size
  @notebook.note_submitted(Line { writer: id, number, service, text })
  @cluster.append(id, service, text)
  @run(:writer(id), pause_at)
}

// Gives a dead writer's unfinished line to an idle one.
pub fn Driver.hand_over(edit self, giver: Size, taker: Size) {
  claim (old @cluster).writers[giver].stage is :asking(unfinished) | :writing(unfinished, _)
    and changes_hands(old @cluster, @cluster, unfinished, taker)

  // Once the head has confirmed a line, readers will complete it, so another copy would break
  // rule 4.
  (line, stored_at): (Line, Position?) = match copy @cluster.writers[giver].stage {
    :idle => panic("the giver has an unfinished line")
    :writing(line, write) if write.rank > 0 => (line, write.position)
    :asking(line) | :writing(line, _) => (line, none)
  }

  @notebook.note(:took_over(taker, giver, stored_at))
  if stored_at is none { @append(taker, line.service, line.text) }
}

// Lets a new reader run, and keeps only what the report and the audit need of it.
pub fn Driver.read(edit self, service: Service?) {
  claim moves_no_writer(old @cluster, @cluster)
  claim finds_everything(old self, self, service)

  // Rule 1. All that the reader saw is kept for the audit, whether it finished or waited.
  claim after Cluster.remove_reader(_) returned reader {
    reads.Sightings.add(seen: reader.seen) called
  }

  id = @cluster.add_reader(patience: 0, service: service)
  if @run(:reader) { @notebook.note(:finished(@findings(id))) }
  @notebook.close_read(@cluster.remove_reader().seen)
}

fn Driver.findings(self, id: Size) -> Findings {
  proved require id < @cluster.readers.size
  proved require has_caught_up(@cluster.counter, @cluster.readers[id])
  claim is_complete(result, @cluster)

  reader = @cluster.readers[id]
  proof guarantees.finished_reads_are_exact(@cluster, id)
  Findings {
    reader: @notebook.reads_done,
    service: reader.service,
    lines: reader.lines(),
    positions_read: reader.seen.size,
    end: @cluster.end(),
  }
}

// Gives this machine ticks until it's done, pauses or waits. Returns whether it's done.
fn Driver.run(edit self, actor: Actor, pause_at: Size? = none) -> ignorable Bool {
  proved require if actor is :reader {
    @cluster.readers.size > 0 and is_under_way(@cluster, @cluster.readers.size - 1)
  }

  claim notes_no_findings(old @notebook, @notebook)
  claim if actor is :counter { notes_no_wait_for_counter(old @notebook, @notebook) }
  claim is_turn_of(old @cluster, @cluster, @address_of(actor))
  claim @cluster.given == old @cluster.given
  claim if result and @address_of(actor) is :reader(id) {
    has_caught_up(@cluster.counter, @cluster.readers[id])
      and @cluster.readers[id].service == (old @cluster).readers[id].service
  }

  machine = @address_of(actor)
  for _ in 0..@ticks_to_finish() {
    invariant adds_no_ending(old @notebook, @notebook)
    invariant keeps_notes(old @notebook, @notebook)
    invariant if machine is :reader(id) {
      is_under_way(@cluster, id)
        and @cluster.readers[id].service == (old @cluster).readers[id].service
    }

    exchange = network.tick(edit @cluster, @down, machine)
    for event in exchange.events { @notebook.note_event(event) }

    if exchange.waits_for is some(blocker) {
      @notebook.note(:waits(actor, blocker))
      return false
    }

    match machine {
      :writer(id) => match @cluster.writers[id].stage {
        :idle => return true
        :writing(_, write) if write.rank == pause_at => {
          @notebook.note(:paused(id, write.position))
          return false
        }
        else => {}
      }
      :reader(id) => if @cluster.readers[id].stage is :asking { return true }
      :counter | :node(_) => if @cluster.counter.is_serving() { return true }
    }
  }

  @is_stuck = true
  false
}

// The reader is the one that was added last.
fn Driver.address_of(self, actor: Actor) -> Address {
  proved require if actor is :reader { @cluster.readers.size > 0 }

  match actor {
    :counter => :counter
    :writer(id) => :writer(id)
    :reader => :reader(@cluster.readers.size - 1)
  }
}

// More than any step needs. A machine may wait to send again, and then takes a tick for each
// request. A reader may repair every position, and a writer may lose one before it wins another.
fn Driver.ticks_to_finish(self) -> Int {
  100 + (@notebook.lookout.first_fresh + 2) * (@cluster.layout.length + 1)
}
