// Checks a random run or a script against the rules, using only its record and none of the
// machines' logic.
import ./end_state { EndState }
import ./history { History, Run }
import ./log { Line, Position, Service, Value }
import ./names { Names }
import ./reader { Reader, Sighting }
import ./reads { Sightings }
import ./transcript { Transcript }

pub type Violation =
  | stuck
  | blocked(reader: Size, Position)
  | unsettled(Position)
  | misread(reader: Size, Position)
  | false_receipt(Position)
  | invented(Position)
  | out_of_turn(Position)
  | wrong_lines(reader: Size)
  | unfinished(writer: Size)
  | wrong_handover(from: Size)

pub fn Violation.message(self, names: Names = :numbers) -> Text {
  match self {
    :stuck => "the run was stopped, since it doesn't finish even on a perfect network"
    :blocked(reader, position) => "reader {reader} is still waiting at position {position}"
    :unsettled(position) => "the nodes don't all hold the same thing at position {position}"
    :misread(reader, position) => "reader {reader} read what isn't at position {position}"
    :false_receipt(position) => "a writer thinks that it won position {position}, but it didn't"
    :invented(position) => "nobody wrote the line at position {position}"
    :out_of_turn(position) => "the line at position {position} is a repeat, or is out of order"
    :wrong_lines(reader) => "reader {reader} didn't find exactly the lines that it was after"
    :unfinished(writer) =>
      "writer {names.writer(writer)} is alive, and has a line that isn't in the log"
    :wrong_handover(from) =>
      "the line that writer {names.writer(from)} handed over was sent twice, or was dropped"
  }
}

// A random run has to finish everything, but for the lines of the writers that were killed. So its
// chains have to be full, no reader may still be reading, and the log is what the tails hold.
pub fn random_run_violations(run: Run) -> List<Violation> {
  lines = run.state.lines()
  check_not_stuck(run.state)
    + check_not_blocked(run.readers)
    + check_chains(run.state, must_be_full: true)
    + check_readers(run.state, run.readers, lines)
    + check_receipts(run.state, excused: killed_writers(run.history))
    + check_lines(run.state, lines)
}

// A script may leave chains half-written, and writers and readers partway. So the log is what the
// heads hold. It keeps no readers, only what they saw and found, and only it has handovers.
pub fn script_violations(transcript: Transcript) -> List<Violation> {
  lines = lines_at_heads(transcript.state)
  check_not_stuck(transcript.state)
    + check_chains(transcript.state, must_be_full: false)
    + check_sightings(transcript.state, transcript.sightings)
    + check_handovers(transcript, lines)
    + check_findings(transcript, lines)
    + check_receipts(transcript.state, excused: held_up_writers(transcript))
    + check_lines(transcript.state, lines)
}

// What both audits use.

fn check_not_stuck(state: EndState) -> List<Violation> {
  if state.is_stuck { [:stuck] } else { [] }
}

fn check_chains(state: EndState, must_be_full: Bool) -> List<Violation> {
  var found = List<Violation>()
  for position, copies in state.copies {
    if not is_copied_down(copies) or (must_be_full and copies.any(held => held is none)) {
      found.push(:unsettled(position))
    }
  }

  found
}

// Each node after the head holds nothing, or what the node before it holds.
fn is_copied_down(copies: [Value?]) -> Bool {
  for rank in 1..copies.size {
    if copies[rank] is not none and copies[rank] != copies[rank - 1] { return false }
  }

  true
}

// The `excused` writers needn't have finished.
fn check_receipts(state: EndState, excused: Set<Size>) -> List<Violation> {
  var found = List<Violation>()
  var confirmed = Set<(Size, Size)>()
  for receipt in state.receipts {
    confirmed.add((receipt.line.writer, receipt.line.number))
    if not (state.value_at(receipt.position) is some(:entry(entry))
        and entry.line == receipt.line) {
      found.push(:false_receipt(receipt.position))
    }
  }

  for line in state.submitted {
    if not confirmed.has((line.writer, line.number)) and not excused.has(line.writer) {
      found.push(:unfinished(line.writer))
    }
  }

  found
}

// Each writer's lines have to be ones that it was given, and to count up from 0.
fn check_lines(state: EndState, lines: [(Position, Line)]) -> List<Violation> {
  var found = List<Violation>()
  submitted = Set.of(state.submitted)
  var next_numbers = Map<Size, Int>()
  for (position, line) in lines {
    if not submitted.has(line) { found.push(:invented(position)) }
    edit next = next_numbers.get_or_insert(line.writer, 0)
    if line.number == next { next += 1 } else { found.push(:out_of_turn(position)) }
  }

  found
}

// What a reader saw at a position has to be there still.
fn check_sighting(edit found: List<Violation>, state: EndState, reader: Size, sighting: Sighting) {
  if state.value_at(sighting.position) != sighting.value {
    found.push(:misread(reader, sighting.position))
  }
}

// The log's lines, and each service's, in order.
type Index { all: [(Position, Line)], by_service: Map<Service, List<(Position, Line)>> }

fn Index.of(lines: [(Position, Line)]) -> Index {
  Index { all: lines, by_service: lines.group_by(((_, line)) => copy line.service) }
}

// What a read of this service, or with none of the whole log, has to have found before `end`.
fn Index.wanted(self, service: Service?, end: Position) -> [(Position, Line)] {
  lines: [(Position, Line)] = if service is some(name) {
    @by_service.get(name) else []
  } else {
    @all
  }

  lines[..lines.partition_point(((position, _)) => position < end)]
}

// What only a random run's audit uses.

fn check_not_blocked(readers: [Reader]) -> List<Violation> {
  var found = List<Violation>()
  for reader in readers {
    if reader.stage is :reading(lookup, _) { found.push(:blocked(reader.id, lookup.position())) }
  }

  found
}

// Each reader has to have found its lines as far as the very end of the log.
fn check_readers(state: EndState, readers: [Reader], lines: [(Position, Line)]) -> List<Violation> {
  var found = List<Violation>()
  index = Index.of(lines)
  for reader in readers {
    for sighting in reader.seen { check_sighting(edit found, state, reader.id, sighting) }
    if reader.lines() != index.wanted(reader.service, end: state.copies.size) {
      found.push(:wrong_lines(reader.id))
    }
  }

  found
}

fn killed_writers(history: History) -> Set<Size> {
  var killed = Set<Size>()
  for (_, incident) in history.incidents {
    if incident is :writer_killed(writer, _, _) { killed.add(writer) }
  }

  killed
}

// What only a script's audit uses.

fn lines_at_heads(state: EndState) -> List<(Position, Line)> {
  var lines = List<(Position, Line)>()
  for position, copies in state.copies {
    if copies[0] is some(:entry(entry)) { lines.push((position, entry.line)) }
  }

  lines
}

fn check_sightings(state: EndState, sightings: Sightings) -> List<Violation> {
  var found = List<Violation>()
  sightings.for_each((reader, sighting) => check_sighting(edit found, state, reader, sighting))
  found
}

// A read that finished has to have found its lines as far as the log went then, even any that only
// got there later.
fn check_findings(transcript: Transcript, lines: [(Position, Line)]) -> List<Violation> {
  var found = List<Violation>()
  index = Index.of(lines)
  for (_, happening) in transcript.happenings {
    :finished(findings) = happening else continue
    if findings.lines != index.wanted(findings.service, findings.end) {
      found.push(:wrong_lines(findings.reader))
    }
  }

  found
}

// A line that was handed over is the last that its dead writer was given. That writer's copy has to
// be where the handover said, or nowhere if the line was appended again.
fn check_handovers(transcript: Transcript, lines: [(Position, Line)]) -> List<Violation> {
  var said = Map<Size, Position?>(), numbers = Map<Size, Size>(), actual = Map<Size, Position>()
  for (_, happening) in transcript.happenings {
    if happening is :took_over(_, from, stored_at) { said[from] = stored_at }
  }

  for line in transcript.state.submitted {
    if said.has(line.writer) { numbers[line.writer] = line.number }
  }

  for (position, line) in lines {
    if numbers.get(line.writer) == line.number { actual[line.writer] = position }
  }

  var found = List<Violation>()
  for from, stored_at in said {
    if actual.get(from) != stored_at { found.push(:wrong_handover(from)) }
  }

  found
}

// The writers that paused or waited, and haven't won since. That includes any killed meanwhile.
fn held_up_writers(transcript: Transcript) -> Set<Size> {
  var held_up = Set<Size>()
  for (_, happening) in transcript.happenings {
    if happening is :paused(writer, _) | :waits(:writer(writer), _) { held_up.add(writer) }
    if happening is :won(writer, _) { held_up.swap_remove(writer) }
  }

  held_up
}
