// Follows a script. It checks that each step fits what came before, and has the driver take it.
import ./driver { Driver }
import ./log { Layout, NodeId }
import ./roster { Roster }
import ./script { Mistake, Step }
import ./transcript { Transcript }
import ./terms/fair_steps {
  finds_everything, is_fair, keeps_fates, moves_only_its_own, stores_no_dead_line, tracks_outages,
}
import ./terms/safe_handover { changes_hands }

pub type Rehearsal { driver: Driver, roster: Roster = Roster.new() }
  // The roster's ids are the cluster's, so each writer has a name of its own.
  claim @roster.size() == @driver.cluster.writers.size

pub fn Rehearsal.new(layout: Layout) -> Rehearsal { Rehearsal { driver: Driver.new(layout) } }

// How many lines of the script it has taken.
pub fn Rehearsal.line_number(self) -> Size { @driver.notebook.line_number }

// Fails if the line is malformed, or its step doesn't fit.
pub fn Rehearsal.take_line(edit self, line: [u8]) {
  if @driver.is_stuck { return }
  @driver.next_line()
  if script.parse(line) is some(step) { @take_step(step) }
}

pub fn Rehearsal.into_transcript(take self) -> Transcript {
  @driver.into_transcript(@roster.names())
}

fn Rehearsal.take_step(edit self, step: Step) {
  // Rules 1, 6 and 8.
  claim is_fair(old @driver, @driver)
  claim moves_only_its_own(step, old @roster, old @driver.cluster, @driver.cluster)
  claim if succeeds { tracks_outages(step, old @driver.down, @driver.down) }

  // Rule 4. A dead writer's line that hasn't reached a head never will, so it can be sent again.
  claim keeps_fates(old @roster, @roster)
  claim stores_no_dead_line(old @roster, old @driver.cluster, @driver.cluster)

  // Rule 5.
  claim if step is :read(service) { finds_everything(old @driver, @driver, service) }

  match step {
    :append(name, service, text, pause_at) => {
      length = @driver.cluster.layout.length
      if pause_at is some(count) and count >= length {
        fail Mistake { message: "N has to be less than the chain's length, which is {length}" }
      }

      id = @new_or_idle_writer(name)
      @driver.append(id, service, text, pause_at)
    }
    :resume(name) => {
      id = @roster.live_writer(name)
      if @driver.is_idle(id) {
        fail Mistake { message: "writer {name} has nothing to resume" }
      }

      @driver.resume_writer(id)
    }
    :kill(name) => @roster.kill(name)
    :handover(from, to) => @hand_over(from, to)
    :restart => @driver.restart_counter()
    :resume_counter => {
      if @driver.cluster.counter.is_serving() {
        fail Mistake { message: "the counter has nothing to resume" }
      }

      @driver.resume_counter()
    }
    :down(id) => {
      if @is_down(id) { fail Mistake { message: "node {id.name()} is already down" } }
      @driver.take_down(id)
    }
    :up(id) => {
      if not @is_down(id) { fail Mistake { message: "node {id.name()} is already up" } }
      @driver.bring_up(id)
    }
    :read(service) => @driver.read(service)
  }
}

fn Rehearsal.hand_over(edit self, from: Str, to: Str) {
  // Rules 4, 5 and 7. A dead writer's line changes hands once, and is sent again exactly if no head
  // has it.
  claim if succeeds {
    (old @roster).find(from) is some(giver)
      and (old @roster).is_dead(giver)
      and not (old @roster).has_handed_over(giver)
      and @roster.has_handed_over(giver)
      and (old @driver).cluster.writers[giver].stage is :asking(line) | :writing(line, _)
      and @roster.find(to) is some(taker)
      and changes_hands(old @driver.cluster, @driver.cluster, line, taker)
  }

  giver = @roster.giver(from)
  if @driver.is_idle(giver) {
    fail Mistake { message: "writer {from} was idle when it was killed" }
  }

  taker = @new_or_idle_writer(to)
  @roster.note_handover(giver)
  @driver.hand_over(giver, taker)
}

fn Rehearsal.new_or_idle_writer(edit self, name: Str) -> Size {
  if @roster.find(name) is none {
    @roster.add(name)
    @driver.add_writer()
  }

  id = @roster.live_writer(name)
  if not @driver.is_idle(id) { fail Mistake { message: "writer {name} is busy" } }
  id
}

fn Rehearsal.is_down(self, id: NodeId) -> Bool {
  if not @driver.cluster.nodes.has(id) { fail Mistake { message: "there's no node {id.name()}" } }
  @driver.down.has(id)
}
