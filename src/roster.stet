// A script's writers: what each is called, and what has become of it.
import ./names { Names }
import ./script { Mistake }

// A writer that has handed its line over is dead too.
type Fate = alive | dead | handed_over

// A writer's id is its position in `fates`, so each has a name of its own.
pub type Roster { fates: Map<Text, Fate> = Map() }

pub fn Roster.new() -> Roster { Roster {} }

pub fn Roster.size(self) -> Size { @fates.size }

pub fn Roster.names(self) -> Names { :given(@fates.keys()) }

pub fn Roster.find(self, name: Str) -> Size? {
  // The claims about steps find a writer through this, and would hold if two names shared an id.
  claim (result is none) == not @fates.has(name)
  claim if result is some(id) { id < @fates.size and @fates.key_at(id) == name }

  @fates.position(name)
}

pub fn Roster.is_dead(self, id: Size) -> Bool {
  id < @fates.size and @fates.value_at(id) is not :alive
}

pub fn Roster.has_handed_over(self, id: Size) -> Bool {
  id < @fates.size and @fates.value_at(id) is :handed_over
}

// The new writer gets the next id.
pub fn Roster.add(edit self, name: Str) {
  require @find(name) is none

  @fates[name] = :alive
}

pub fn Roster.kill(edit self, name: Str) { @fates.value_at(@live_writer(name)) = :dead }

pub fn Roster.note_handover(edit self, giver: Size) { @fates.value_at(giver) = :handed_over }

pub fn Roster.live_writer(self, name: Str) -> Size {
  id = @known_writer(name)
  if @is_dead(id) { fail Mistake { message: "writer {name} is dead" } }
  id
}

// A dead writer that hasn't handed a line over yet.
pub fn Roster.giver(self, name: Str) -> Size {
  id = @known_writer(name)
  match @fates.value_at(id) {
    :alive => fail Mistake { message: "writer {name} is alive" }
    :dead => id
    :handed_over => fail Mistake { message: "writer {name} has handed its line over already" }
  }
}

fn Roster.known_writer(self, name: Str) -> Size {
  @find(name) else fail Mistake { message: "there's no writer {name}" }
}

test "writers keep their ids, in the order that they were added, whatever becomes of them" {
  var roster = Roster.new()
  for name in ["cy", "ann", "bob"] { roster.add(name) }
  roster.kill("cy")
  roster.kill("ann")
  roster.note_handover(roster.giver("cy"))
  expect roster.names() == :given(["cy", "ann", "bob"])
  expect roster.giver("ann") == 1 and roster.live_writer("bob") == 2
  expect roster.is_dead(0) and roster.has_handed_over(0) and not roster.has_handed_over(1)
}
