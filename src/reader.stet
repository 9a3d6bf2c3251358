// A reader keeps up with the log in rounds. It asks the counter how far the log goes, and then
// reads each position that's new, repairing any that its writer seems to have abandoned.
// A reader of the whole log goes forward. A reader of one service goes backward, along its links.
import ./log { Layout, Line, Link, Position, Service, Value, position_before }
import ./lookup { Lookup }
import ./messages { Packet }
import ./timer { ResendTimer }

// A round covers the positions up to `last`.
pub type Stage = asking | reading(Lookup, last: Position)

// What a position was read as.
pub data Sighting { position: Position, value: Value }

pub type Reader {
  pub readonly id: Size,
  pub readonly service: Service?,  // none for the whole log
  pub readonly stage: Stage = :asking,
  pub readonly seen: List<Sighting> = [],
  // Its finished rounds have covered all the positions before this one.
  pub readonly covered: Position = 0,
  patience: Size,
  timer: ResendTimer = ResendTimer.new(),
}

// It waits `patience` ticks for a position's writer before it repairs that position.
pub fn Reader.new(id: Size, patience: Size, service: Service? = none) -> Reader {
  Reader { id, service, patience }
}

// The lines that it was after, in the log's order.
pub fn Reader.lines(self) -> List<(Position, Line)> {
  var lines = List<(Position, Line)>()
  for sighting in @seen {
    if sighting.value is :entry(entry) and (@service is none or @service == entry.line.service) {
      lines.push((sighting.position, entry.line))
    }
  }

  lines.sort_by_int(((position, _)) => position)
  lines
}

// Lets a tick pass, and returns the packet to send, if any.
pub fn Reader.tick(edit self, layout: Layout) -> Packet? {
  if edit @stage is :reading(lookup, _) { lookup.tick() }
  if not @timer.tick() { return none }
  match @stage {
    :asking => Packet { from: :reader(@id), to: :counter, message: :ask_last(@service) }
    :reading(lookup, _) => lookup.request(layout, :reader(@id))
  }
}

pub fn Reader.receive(edit self, layout: Layout, packet: Packet) {
  match @stage {
    :asking => if packet.message is :last(some(last)) and last >= @covered {
      @look_up(if @service is none { @covered } else { last }, last)
    }
    :reading(lookup, last) => match lookup.after(layout, packet) {
      some(:more(next)) => @enter(:reading(next, last))
      some(:found(position, value)) => @move_on(Sighting { position, value }, last)
      none => {}
    }
  }
}

fn Reader.move_on(edit self, sighting: Sighting, last: Position) {
  next: Position? = match @service {
    some(service) => step_back(sighting, service)
    none => sighting.position + 1
  }

  @seen.push(sighting)
  if next is some(position) and @covered <= position <= last {
    @look_up(position, last)
  } else {
    @covered = last + 1
    @enter(:asking)
  }
}

// Junk has no link, and another service's is no use. The trail then has to be picked up again by
// going back one position at a time.
fn step_back(sighting: Sighting, service: Service) -> Link {
  if sighting.value is :entry(entry) and entry.line.service == service { return entry.link }
  position_before(sighting.position)
}

fn Reader.look_up(edit self, position: Position, last: Position) {
  @enter(:reading(:looking(position, @patience), last))
}

fn Reader.enter(edit self, take stage: Stage) {
  @stage = stage
  @timer = ResendTimer.new()
}
