// Checks a run against the rules, using only its record and none of the machines' logic.
import ./end_state { EndState }
import ./history { Run }
import ./log { Line, Position, Value }
import ./names { Names }
import ./reader { Sighting }
import ./transcript { Transcript }

pub type Violation =
  | stuck
  | blocked(reader: Size, Position)
  | unsettled(Position)
  | misread(reader: Size, Position)
  | false_receipt(Position)
  | invented(Position)
  | out_of_turn(Position)
  | wrong_lines(reader: Size)
  | unfinished(writer: Size)
  | wrong_handover(from: Size)

pub fn Violation.message(self, names: Names = :numbers) -> Text {
  match self {
    :stuck => "the run was stopped, since it doesn't finish even on a perfect network"
    :blocked(reader, position) => "reader {reader} is still waiting at position {position}"
    :unsettled(position) => "the nodes don't all hold the same thing at position {position}"
    :misread(reader, position) => "reader {reader} read what isn't at position {position}"
    :false_receipt(position) => "a writer thinks that it won position {position}, but it didn't"
    :invented(position) => "nobody wrote the line at position {position}"
    :out_of_turn(position) => "the line at position {position} is a repeat, or is out of order"
    :wrong_lines(reader) => "reader {reader} didn't find exactly the lines that it was after"
    :unfinished(writer) =>
      "writer {names.writer(writer)} is alive, and has a line that isn't in the log"
    :wrong_handover(from) =>
      "the line that writer {names.writer(from)} handed over was sent twice, or was dropped"
  }
}

pub fn violations(run: Run) -> List<Violation> {
  var found = List<Violation>()
  if run.state.is_stuck { found.push(:stuck) }
  for reader in run.readers {
    if reader.stage is :reading(lookup, _) { found.push(:blocked(reader.id, lookup.position())) }
  }

  for position, copies in run.state.copies {
    if copies.any(held => held is none or held != copies[0]) { found.push(:unsettled(position)) }
  }

  lines = run.state.lines()
  for reader in run.readers {
    for sighting in reader.seen {
      if is_misread(run.state, sighting) { found.push(:misread(reader.id, sighting.position)) }
    }

    wanted = lines.filter(((_, line)) => reader.service is none or reader.service == line.service)
    if reader.lines() != wanted { found.push(:wrong_lines(reader.id)) }
  }

  var killed = Set<Size>()
  for (_, incident) in run.history.incidents {
    if incident is :writer_killed(writer, _, _) { killed.add(writer) }
  }

  found + check_receipts(run.state, killed) + check_lines(run.state, lines)
}

// A script may leave chains half-written, and writers and readers partway. So a line counts as in
// the log once it's at a head.
pub fn script_violations(transcript: Transcript) -> List<Violation> {
  state = transcript.state
  var found = List<Violation>(), lines = List<(Position, Line)>()
  if state.is_stuck { found.push(:stuck) }
  for position, copies in state.copies {
    filled = copies.count(held => held is not none)
    if copies[..filled].any(held => held is none or held != copies[0]) {
      found.push(:unsettled(position))
    }

    if copies[0] is some(:entry(entry)) { lines.push((position, entry.line)) }
  }

  transcript.sightings.for_each((reader, sighting) => {
    if is_misread(state, sighting) { found.push(:misread(reader, sighting.position)) }
  })

  var held_up = Set<Size>()
  for (_, happening) in transcript.happenings {
    if happening is :paused(writer, _) | :waits(:writer(writer), _) { held_up.add(writer) }
    if happening is :won(writer, _) { held_up.swap_remove(writer) }
  }

  found.append(check_handovers(transcript, lines))
  found
    + check_reads(transcript, lines)
    + check_receipts(state, held_up)
    + check_lines(state, lines)
}

// A line that was handed over is the last that its dead writer was given. That writer's copy has to
// be where the handover said, or nowhere if the line was appended again.
fn check_handovers(transcript: Transcript, lines: [(Position, Line)]) -> List<Violation> {
  var said = Map<Size, Position?>(), numbers = Map<Size, Size>(), actual = Map<Size, Position>()
  for (_, happening) in transcript.happenings {
    if happening is :took_over(_, from, stored_at) { said[from] = stored_at }
  }

  for line in transcript.state.submitted {
    if said.has(line.writer) { numbers[line.writer] = line.number }
  }

  for (position, line) in lines {
    if numbers.get(line.writer) == line.number { actual[line.writer] = position }
  }

  var found = List<Violation>()
  for from, stored_at in said {
    if actual.get(from) != stored_at { found.push(:wrong_handover(from)) }
  }

  found
}

// A read that finished has to have found its lines as far as the log went then, even any that only
// got there later.
fn check_reads(transcript: Transcript, lines: [(Position, Line)]) -> List<Violation> {
  var found = List<Violation>()
  by_service = lines.group_by(((_, line)) => copy line.service)
  for (_, happening) in transcript.happenings {
    :finished(findings) = happening else continue
    wanted: [(Position, Line)] = if findings.service is some(service) {
      by_service.get(service) else []
    } else {
      lines
    }

    count = wanted.partition_point(((position, _)) => position < findings.end)
    if findings.lines != wanted[..count] { found.push(:wrong_lines(findings.reader)) }
  }

  found
}

fn is_misread(state: EndState, sighting: Sighting) -> Bool {
  state.value_at(sighting.position) != sighting.value
}

// The `excused` writers needn't have finished.
fn check_receipts(state: EndState, excused: Set<Size>) -> List<Violation> {
  var found = List<Violation>()
  var confirmed = Set<(Size, Size)>()
  for receipt in state.receipts {
    confirmed.add((receipt.line.writer, receipt.line.number))
    if not (state.value_at(receipt.position) is some(:entry(entry))
        and entry.line == receipt.line) {
      found.push(:false_receipt(receipt.position))
    }
  }

  for line in state.submitted {
    if not confirmed.has((line.writer, line.number)) and not excused.has(line.writer) {
      found.push(:unfinished(line.writer))
    }
  }

  found
}

// Each writer's lines have to be ones that it was given, and to count up from 0.
fn check_lines(state: EndState, lines: [(Position, Line)]) -> List<Violation> {
  var found = List<Violation>()
  submitted = Set.of(state.submitted)
  var next_numbers = Map<Size, Int>()
  for (position, line) in lines {
    if not submitted.has(line) { found.push(:invented(position)) }
    edit next = next_numbers.get_or_insert(line.writer, 0)
    if line.number == next { next += 1 } else { found.push(:out_of_turn(position)) }
  }

  found
}
