// Runs a cluster by a script. Each step lets one machine run by itself, until it has done what was
// asked or has to wait. A paused, waiting or dead machine is one that gets no ticks.
import ./catch_up { has_caught_up, is_under_way }
import ./cluster { Cluster }
import ./guarantees
import ./handover { adds_only_own_lines, changes_hands, line_at_head, writers_know }
import ./isolation { is_out, keeps_sealing, moves_only, spares }
import ./log { Layout, Line, NodeId, Position, Service }
import ./messages { Address }
import ./network
import ./notebook { Notebook, adds_no_ending, keeps_notes }
import ./reads { Findings, Sightings, is_complete }
import ./roster { Roster }
import ./script { Mistake, Step }
import ./transcript { Actor, Transcript }

pub type Rehearsal {
  cluster: Cluster,
  roster: Roster = Roster.new(),
  down: Set<NodeId> = Set(),
  notebook: Notebook = Notebook.new(),
  is_stuck: Bool = false,
}
  // A step leaves no packet behind, which could move its machine during another's step.
  claim @cluster.in_flight.is_empty()
  // A writer that's paused, waiting or dead knows whether its line has reached the head.
  claim writers_know(@cluster)
  // Rule 1. What any read has seen, whether it finished or waited, is still there.
  claim @notebook.sightings.agree_with(@cluster.layout, @cluster.nodes)
  // Each writer has a name of its own.
  claim @roster.size() == @cluster.writers.size

pub fn Rehearsal.new(layout: Layout) -> Rehearsal { Rehearsal { cluster: Cluster.new(layout) } }

// How many lines of the script it has taken.
pub fn Rehearsal.line_number(self) -> Size { @notebook.line_number }

// Fails if the line is malformed, or its step doesn't fit.
pub fn Rehearsal.take_line(edit self, line: [u8]) {
  if @is_stuck { return }
  @notebook.next_line()
  if script.parse(line) is some(step) { @take_step(step) }
}

pub fn Rehearsal.into_transcript(take self) -> Transcript {
  @notebook.into_transcript(@cluster, @roster.names(), @is_stuck)
}

fn Rehearsal.take_step(edit self, step: Step) {
  spec before = old @cluster

  // Rule 8. It moves no writer but the live one that it names, and leaves no reader behind.
  claim every id, writer in before.writers {
    identical(@cluster.writers.get(id), some(writer))
      or (step is :append(name, _, _, _) | :resume(name) | :handover(_, name)
        and (old @roster).find(name) == id
        and not (old @roster).is_dead(id))
  }

  claim identical(@cluster.readers, before.readers)
  claim if step is not :restart | :resume_counter { keeps_sealing(before, @cluster) }
  claim if step is :kill(_) | :down(_) | :up(_) { identical(@cluster, before) }

  // Rule 8. A node gains nothing from its `down` until its `up`.
  claim spares(before, @cluster, old @down)
  claim if succeeds {
    every id: NodeId {
      @down.has(id) == (step == :down(id) or ((old @down).has(id) and step != :up(id)))
    }
  }

  // Rule 6. It waits only for a node that was down, or a counter that was already sealing.
  claim every at in (old @notebook).happenings.size..@notebook.happenings.size {
    if @notebook.happenings[at].1 is :waits(_, other) { is_out(before, old @down, other) }
  }

  // Rule 4. A dead writer's line that hasn't reached a head never will, so it can be sent again.
  claim every id: Size {
    (if (old @roster).is_dead(id) { @roster.is_dead(id) })
      and if (old @roster).has_handed_over(id) { @roster.has_handed_over(id) }
  }

  claim every position: Position {
    if line_at_head(@cluster, position) is some(line) and (old @roster).is_dead(line.writer) {
      line_at_head(before, position) == line
    }
  }

  // Rules 1 and 8. What earlier reads saw and found stays as it was.
  claim keeps_notes(old @notebook, @notebook)

  // Rule 5. A read that finishes has found all that it asked for.
  claim if step is :read(service) {
    every at in (old @notebook).happenings.size..@notebook.happenings.size {
      if @notebook.happenings[at].1 is :finished(findings) {
        findings.service == service and is_complete(findings, @cluster)
      }
    }
  }

  match step {
    :append(name, service, text, pause_at) => {
      length = @cluster.layout.length
      if pause_at is some(count) and count >= length {
        fail Mistake { message: "N has to be less than the chain's length, which is {length}" }
      }

      @append(@new_or_idle_writer(name), service, text, pause_at)
    }
    :resume(name) => {
      id = @roster.live_writer(name)
      if @is_idle(id) {
        fail Mistake { message: "writer {name} has nothing to resume" }
      }

      @run(:writer(id))
    }
    :kill(name) => @roster.kill(name)
    :handover(from, to) => @hand_over(from, to)
    :restart => {
      @cluster.restart_counter()
      @run(:counter)
    }
    :resume_counter => {
      if @cluster.counter.is_serving() {
        fail Mistake { message: "the counter has nothing to resume" }
      }

      @run(:counter)
    }
    :down(id) => {
      if @is_down(id) { fail Mistake { message: "node {id.name()} is already down" } }
      @down.add(id)
    }
    :up(id) => {
      if not @is_down(id) { fail Mistake { message: "node {id.name()} is already up" } }
      @down.swap_remove(id)
    }
    :read(service) => @read(service)
  }
}

// Lets a new reader run, and keeps only what the report and the audit need of it.
fn Rehearsal.read(edit self, service: Service?) {
  claim identical(@cluster.readers, old @cluster.readers)
  claim identical(@cluster.writers, old @cluster.writers)
  claim keeps_sealing(old @cluster, @cluster) and spares(old @cluster, @cluster, @down)
  claim every position: Position {
    if line_at_head(@cluster, position) is some(line) {
      line_at_head(old @cluster, position) == line
    }
  }

  claim every at in (old @notebook).happenings.size..@notebook.happenings.size {
    match @notebook.happenings[at].1 {
      :waits(_, other) => is_out(old @cluster, @down, other)
      :finished(findings) => findings.service == service and is_complete(findings, @cluster)
      else => true
    }
  }

  claim keeps_notes(old @notebook, @notebook)

  // Rule 1. All that the reader saw is kept for the audit, whether it finished or waited.
  claim after Cluster.remove_reader(_) returned reader { Sightings.add(seen: reader.seen) called }

  _ = @cluster.add_reader(patience: 0, service: service)
  @run(:reader)
  @notebook.close_read(@cluster.remove_reader().seen)
}

fn Rehearsal.append(edit self, id: Size, service: Service, text: Text, pause_at: Size? = none) {
  claim is_turn_of(old self, self, :writer(id))
  claim @cluster.given
    == old @cluster.given
      + [Line { writer: id, number: (old @cluster).writers[id].receipts.size, service, text }]

  number = @cluster.writers[id].receipts.size
  @notebook.note_submitted(Line { writer: id, number, service, text })
  @cluster.append(id, service, text)
  @run(:writer(id), pause_at)
}

fn Rehearsal.hand_over(edit self, from: Str, to: Str) {
  // Rules 4, 5 and 7. A dead writer's line changes hands once, and is sent again exactly if no
  // head has it.
  claim if succeeds {
    (old @roster).find(from) is some(giver)
      and (old @roster).is_dead(giver)
      and not (old @roster).has_handed_over(giver)
      and @roster.has_handed_over(giver)
      and (old @cluster).writers[giver].stage is :asking(unfinished) | :writing(unfinished, _)
      and @roster.find(to) is some(taker)
      and changes_hands(old @cluster, @cluster, unfinished, taker)
  }

  claim spares(old @cluster, @cluster, @down)
  claim keeps_notes(old @notebook, @notebook)
  claim every at in (old @notebook).happenings.size..@notebook.happenings.size {
    if @notebook.happenings[at].1 is :waits(_, other) { is_out(old @cluster, @down, other) }
  }

  dead = @roster.giver(from)

  // Once the head has confirmed a line, readers will complete it, so another copy would break
  // rule 4.
  (line, stored_at): (Line, Position?) = match copy @cluster.writers[dead].stage {
    :idle => fail Mistake { message: "writer {from} was idle when it was killed" }
    :writing(line, write) if write.rank > 0 => (line, write.position)
    :asking(line) | :writing(line, _) => (line, none)
  }

  id = @new_or_idle_writer(to)
  @roster.note_handover(dead)
  @notebook.note(:took_over(id, dead, stored_at))
  if stored_at is none { @append(id, line.service, line.text) }
}

fn Rehearsal.new_or_idle_writer(edit self, name: Str) -> Size {
  if @roster.find(name) is none {
    @roster.add(name)
    _ = @cluster.add_writer()
  }

  id = @roster.live_writer(name)
  if not @is_idle(id) { fail Mistake { message: "writer {name} is busy" } }
  id
}

fn Rehearsal.is_idle(self, writer: Size) -> Bool { @cluster.writers[writer].stage is :idle }

fn Rehearsal.is_down(self, id: NodeId) -> Bool {
  if not @cluster.nodes.has(id) { fail Mistake { message: "there's no node {id.name()}" } }
  @down.has(id)
}

// Gives this machine ticks until it's done, pauses or waits.
fn Rehearsal.run(edit self, actor: Actor, pause_at: Size? = none) {
  proved require if actor is :reader { is_under_way(@cluster, @cluster.readers.size - 1) }
  claim is_turn_of(old self, self, (old self).address_of(actor))
  claim @cluster.given == old @cluster.given
  claim every at in (old @notebook).happenings.size..@notebook.happenings.size {
    if @notebook.happenings[at].1 is :finished(findings) {
      (old self).address_of(actor) is :reader(id)
        and findings.service == (old @cluster).readers[id].service
        and is_complete(findings, @cluster)
    }
  }

  machine = @address_of(actor)
  for _ in 0..@ticks_to_finish() {
    invariant adds_no_ending(old @notebook, @notebook)
    invariant keeps_notes(old @notebook, @notebook)
    invariant if machine is :reader(id) {
      is_under_way(@cluster, id)
        and @cluster.readers[id].service == (old @cluster).readers[id].service
    }

    exchange = network.tick(edit @cluster, @down, machine)
    for event in exchange.events { @notebook.note_event(event) }

    if exchange.waits_for is some(other) { return @notebook.note(:waits(actor, other)) }

    match machine {
      :writer(id) => match @cluster.writers[id].stage {
        :idle => return
        :writing(_, write) if write.rank == pause_at =>
          return @notebook.note(:paused(id, write.position))
        else => {}
      }
      :reader(id) => if @cluster.readers[id].stage is :asking {
        return @notebook.note(:finished(@findings(id)))
      }
      :counter | :node(_) => if @cluster.counter.is_serving() { return }
    }
  }

  @is_stuck = true
}

// The reader is the one that was added last.
fn Rehearsal.address_of(self, actor: Actor) -> Address {
  match actor {
    :counter => :counter
    :writer(id) => :writer(id)
    :reader => :reader(@cluster.readers.size - 1)
  }
}

fn Rehearsal.findings(self, id: Size) -> Findings {
  proved require id < @cluster.readers.size
  proved require has_caught_up(@cluster.counter, @cluster.readers[id])
  claim is_complete(result, @cluster)

  reader = @cluster.readers[id]
  proof guarantees.finished_reads_are_exact(@cluster, id)
  Findings {
    reader: @notebook.reads_done,
    service: reader.service,
    lines: reader.lines(),
    positions_read: reader.seen.size,
    end: @cluster.end(),
  }
}

// More than any step needs. A machine may wait to send again, and then takes a tick for each
// request. A reader may repair every position, and a writer may lose one before it wins another.
fn Rehearsal.ticks_to_finish(self) -> Int {
  100 + (@notebook.lookout.first_fresh + 2) * (@cluster.layout.length + 1)
}

// Only this machine has moved, and it has waited only for another that was out.
spec fn is_turn_of(before: Rehearsal, after: Rehearsal, machine: Address) -> Bool {
  moves_only(before.cluster, after.cluster, machine)
    and adds_only_own_lines(before.cluster, after.cluster, machine)
    and spares(before.cluster, after.cluster, before.down)
    and keeps_notes(before.notebook, after.notebook)
    and every at in before.notebook.happenings.size..after.notebook.happenings.size {
      if after.notebook.happenings[at].1 is :waits(_, other) {
        is_out(before.cluster, before.down, other)
          and not (machine is :counter and other is :counter)
      }
    }
}
