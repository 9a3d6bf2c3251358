// A reader keeps up with the log in rounds. It asks the counter how far the log goes, and then
// reads each position that's new, repairing any that its writer seems to have abandoned.
import ./log { Layout, Position, Value }
import ./lookup { Lookup }
import ./messages { Packet }
import ./timer { ResendTimer }

// A round covers the positions up to `last`.
pub type Stage = asking | reading(Lookup, last: Position)

// What a position was read as.
pub data Sighting { position: Position, value: Value }

pub type Reader {
  pub readonly id: Size,
  pub readonly stage: Stage = :asking,
  pub readonly seen: List<Sighting> = [],
  // Its finished rounds have covered all the positions before this one.
  pub readonly covered: Position = 0,
  patience: Size,
  timer: ResendTimer = ResendTimer.new(),
}

// It waits `patience` ticks for a position's writer before it repairs that position.
pub fn Reader.new(id: Size, patience: Size) -> Reader { Reader { id, patience } }

// Lets a tick pass, and returns the packet to send, if any.
pub fn Reader.tick(edit self, layout: Layout) -> Packet? {
  if edit @stage is :reading(lookup, _) { lookup.tick() }
  if not @timer.tick() { return none }
  match @stage {
    :asking => Packet { from: :reader(@id), to: :counter, message: :ask_last(none) }
    :reading(lookup, _) => lookup.request(layout, :reader(@id))
  }
}

pub fn Reader.receive(edit self, layout: Layout, packet: Packet) {
  match @stage {
    :asking => if packet.message is :last(some(last)) and last >= @covered {
      @look_up(@covered, last)
    }
    :reading(lookup, last) => match lookup.after(layout, packet) {
      some(:more(next)) => @enter(:reading(next, last))
      some(:found(position, value)) => @move_on(Sighting { position, value }, last)
      none => {}
    }
  }
}

fn Reader.move_on(edit self, sighting: Sighting, last: Position) {
  @seen.push(sighting)
  if sighting.position < last {
    @look_up(sighting.position + 1, last)
  } else {
    @covered = last + 1
    @enter(:asking)
  }
}

fn Reader.look_up(edit self, position: Position, last: Position) {
  @enter(:reading(:looking(position, @patience), last))
}

fn Reader.enter(edit self, take stage: Stage) {
  @stage = stage
  @timer = ResendTimer.new()
}
