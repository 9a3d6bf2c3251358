// A reader keeps up with the log in rounds. It asks the counter how far the log goes, and then
// reads each position that's new, repairing any that its writer seems to have abandoned.
// A reader of the whole log goes forward. A reader of one service goes backward, along its links.
import ./log { Layout, Line, Link, Position, Service, Value, is_at_or_before, position_before }
import ./lookup { Lookup }
import ./messages { Packet }
import ./timer { ResendTimer }

// A round covers the positions up to `last`.
pub type Stage = asking | reading(Lookup, last: Position)

// What a position was read as.
pub data Sighting { position: Position, value: Value }

pub type Reader {
  pub readonly id: Size,
  pub readonly service: Service?,  // none for the whole log
  pub readonly stage: Stage = :asking,
  pub readonly seen: List<Sighting> = [],
  // Its finished rounds have covered all the positions before this one.
  pub readonly covered: Position = 0,
  patience: Size,
  timer: ResendTimer = ResendTimer.new(),
}
  // It leaves out no position, unless a link has told it to.
  claim every position in 0..@covered { accounts_for(@seen, @service, position) }
  claim if @stage is :reading(lookup, last) {
    is_on_course(@seen, @service, lookup.position(), last)
  }
  // It never forgets or revises what it has read.
  claim every method { (old @seen).is_prefix_of(@seen) }

// It's of this position, or has a link of this service that leads past it.
pub spec fn settles(sighting: Sighting, service: Service?, position: Position) -> Bool {
  if sighting.position <= position { return sighting.position == position }
  sighting.value is :entry(entry)
    and service == entry.line.service
    and not is_at_or_before(position, entry.link)
}

pub spec fn accounts_for(seen: [Sighting], service: Service?, position: Position) -> Bool {
  any sighting in seen { settles(sighting, service, position) }
}

pub spec fn has_no_repeats(seen: [Sighting]) -> Bool {
  seen.all_distinct(sighting => sighting.position)
}

// A round that has got to `at` has accounted for all that's behind it.
spec fn is_on_course(seen: [Sighting], service: Service?, at: Position, last: Position) -> Bool {
  every position: Position {
    is_behind = if service is none { position < at } else { at < position <= last }
    if is_behind { accounts_for(seen, service, position) }
  }
}

// It waits `patience` ticks for a position's writer before it repairs that position.
pub fn Reader.new(id: Size, patience: Size, service: Service? = none) -> Reader {
  Reader { id, service, patience }
}

pub fn Reader.wants(self, line: Line) -> Bool { @service is none or @service == line.service }

// The lines that it was after, in the log's order.
pub fn Reader.lines(self) -> List<(Position, Line)> {
  claim every sighting in @seen {
    if sighting.value is :entry(entry) and @wants(entry.line) {
      result.has((sighting.position, entry.line))
    }
  }

  claim every (position, line) in result {
    @wants(line) and any sighting in @seen {
      sighting.position == position and sighting.value is :entry(entry) and entry.line == line
    }
  }

  claim every at in 1..result.size { result[at - 1].0 <= result[at].0 }
  claim if has_no_repeats(@seen) {
    every at in 1..result.size { result[at - 1].0 < result[at].0 }
  }

  var lines = List<(Position, Line)>()
  for sighting in @seen {
    invariant if has_no_repeats(@seen) { lines.all_distinct(((position, _)) => position) }

    if sighting.value is :entry(entry) and @wants(entry.line) {
      lines.push((sighting.position, entry.line))
    }
  }

  lines.sort_by_int(((position, _)) => position)
  lines
}

// Lets a tick pass, and returns the packet to send, if any.
pub fn Reader.tick(edit self, layout: Layout) -> Packet? {
  if edit @stage is :reading(lookup, _) { lookup.tick() }
  if not @timer.tick() { return none }
  match @stage {
    :asking => Packet { from: :reader(@id), to: :counter, message: :ask_last(@service) }
    :reading(lookup, _) => lookup.request(layout, :reader(@id))
  }
}

pub fn Reader.receive(edit self, layout: Layout, packet: Packet) {
  // It takes every step that its lookup offers.
  claim if old @stage is :reading(lookup, last) and lookup.after(layout, packet) is some(progress) {
    match progress {
      :more(next) => @stage == :reading(next, last)
      :found(position, value) => @seen == old @seen + [Sighting { position, value }]
    }
  }

  match @stage {
    :asking => if packet.message is :last(some(last)) and last >= @covered {
      @look_up(if @service is none { @covered } else { last }, last)
    }
    :reading(lookup, last) => match lookup.after(layout, packet) {
      some(:more(next)) => @enter(:reading(next, last))
      some(:found(position, value)) => @move_on(Sighting { position, value }, last)
      none => {}
    }
  }
}

fn Reader.move_on(edit self, sighting: Sighting, last: Position) {
  proved require is_on_course(@seen, @service, sighting.position, last)

  @seen.push(sighting)
  if @next_position(sighting, last) is some(position) {
    @look_up(position, last)
  } else {
    @covered = last + 1
    @enter(:asking)
  }
}

// Returns none at the end of the round.
fn Reader.next_position(self, sighting: Sighting, last: Position) -> Position? {
  if @service is some(service) {
    position = try step_back(sighting, service)
    if position >= @covered { position } else { none }
  } else {
    if sighting.position < last { sighting.position + 1 } else { none }
  }
}

// Junk has no link, and another service's is no use. The trail then has to be picked up again by
// going back one position at a time.
fn step_back(sighting: Sighting, service: Service) -> Link {
  if sighting.value is :entry(entry) and entry.line.service == service { return entry.link }
  position_before(sighting.position)
}

fn Reader.look_up(edit self, position: Position, last: Position) {
  proved require is_on_course(@seen, @service, position, last)

  @enter(:reading(:looking(position, @patience), last))
}

fn Reader.enter(edit self, take stage: Stage) {
  proved require if stage is :reading(lookup, last) {
    is_on_course(@seen, @service, lookup.position(), last)
  }

  @stage = stage
  @timer = ResendTimer.new()
}
