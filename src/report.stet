// Turns a run's record into text.
import ./columns
import ./end_state { EndState }
import ./history { History, Run }
import ./incidents { Incident }
import ./log { NodeId, Position, Service }
import ./names { Names }
import ./network { Blocker }
import ./reads { Findings }
import ./transcript { Actor, Happening, Transcript }
import ./writer { Loss }

pub fn whole_run(run: Run) -> Text {
  [incidents(run), positions(run.state), repairs(run.history), services(run), summary(run)].join(
    "\n"
  )
}

// The lines that this service's reader found.
pub fn one_service(run: Run, service: Service) -> Text {
  reader = run.readers.first_where(each => each.service == service)
    else panic("every service has a reader")
  rows: List<List<Text>> = reader.lines().map(((position, line)) => ["{position}", line.text])
  columns.format(rows, number_columns: 1)
}

pub fn scripted_run(transcript: Transcript) -> Text {
  "{steps(transcript)}\n{positions(transcript.state, transcript.names)}\n"
}

// A titled table, whose first `number_columns` columns are aligned right.
fn section(title: Str, header: List<Text>, number_columns: Size, rows: List<List<Text>>) -> Text {
  if rows.is_empty() { return "{title}: none\n" }
  "{title}\n{columns.format([header] + rows, number_columns)}"
}

fn incidents(run: Run) -> Text {
  rows: List<List<Text>> =
    run.history.incidents.map(((tick, incident)) => { ["{tick}", describe(incident)] })
  section("Incidents", ["tick", "what"], 1, rows)
}

fn steps(transcript: Transcript) -> Text {
  var rows = List<List<Text>>()
  for (step, happening) in transcript.happenings {
    for what in narrate(happening, transcript.names) { rows.push(["{step}", what]) }
  }

  section("Steps", ["step", "what"], 1, rows)
}

fn narrate(happening: Happening, names: Names) -> List<Text> {
  match happening {
    :won(writer, position) => ["writer {names.writer(writer)} wins position {position}"]
    :paused(writer, position) => ["writer {names.writer(writer)} pauses at position {position}"]
    :took_over(writer, from, stored_at) => {
      taker = "writer {names.writer(writer)}"
      first = "{taker} takes over writer {names.writer(from)}'s line"
      position = stored_at else return [first]
      [first, "the line is already at position {position}, so {taker} doesn't append it again"]
    }
    :waits(actor, blocker) => ["{actor_name(actor, names)} waits for {blocker_name(blocker)}"]
    :incident(incident) => [describe(incident, names)]
    :repaired(position, writer, nodes) => [
      "position {position}: {what_was_done(writer, nodes, names)} on {node_names(nodes)}",
    ]
    :finished(Findings { lines, positions_read, .. }) => {
      found = lines.map(((position, line)) => "found {position} {line.service} {line.text}")
      found + ["positions read: {positions_read}"]
    }
  }
}

fn actor_name(actor: Actor, names: Names) -> Text {
  match actor {
    :counter => "the counter"
    :writer(id) => "writer {names.writer(id)}"
    :reader => "the reader"
  }
}

fn blocker_name(blocker: Blocker) -> Text {
  match blocker {
    :counter => "the counter"
    :node(id) => "node {id.name()}"
  }
}

fn describe(incident: Incident, names: Names = :numbers) -> Text {
  match incident {
    :writer_killed(writer, position, rank) => {
      nodes = rank.with_noun("node", "nodes")
      "writer {names.writer(writer)} is killed, with position {position} confirmed by {nodes}"
    }
    :counter_killed => "the counter is killed"
    :counter_resumed(position) => "the counter has sealed the heads, and resumes at {position}"
    :repeated(position) => "the counter hands out position {position} again"
    :lost(writer, position, loss) =>
      "writer {names.writer(writer)} loses position {position} to {winner(loss, names)}"
  }
}

fn winner(loss: Loss, names: Names) -> Text {
  match loss {
    :to_junk => "junk"
    :to_writer(writer) => "writer {names.writer(writer)}"
    :to_seal => "the seal"
  }
}

fn positions(state: EndState, names: Names = :numbers) -> Text {
  rows = List.filled_by(state.copies.size, position => position_row(state, position, names))
  section("Log", ["position", "link", "writer", "service", "line"], 3, rows)
}

fn position_row(state: EndState, position: Position, names: Names) -> List<Text> {
  match state.value_at(position) {
    some(:entry(entry)) => [
      "{position}",
      if entry.link is some(link) { "{link}" } else { "-" },
      names.writer(entry.line.writer),
      entry.line.service,
      entry.line.text,
    ]
    some(:junk) => ["{position}", "", "", "(junk)"]
    none => ["{position}", "", "", "(unfinished)"]
  }
}

// One row for all that a reader wrote at a position, with the tick of its first write.
fn repairs(history: History) -> Text {
  var rows = List<List<Text>>()
  for _, writes in history.repairs.group_by(repair => (repair.position, repair.reader)) {
    first = writes[0]
    nodes = writes.map(write => write.node)
    what = what_was_done(first.value.writer(), nodes)
    rows.push(["{first.tick}", "{first.position}", "{first.reader}", what, node_names(nodes)])
  }

  section("Repairs", ["tick", "position", "reader", "what", "nodes written"], 3, rows)
}

fn node_names(nodes: [NodeId]) -> Text { nodes.map(node => node.name()).join(" ") }

// A repair gave these nodes this writer's entry, or junk if there's no writer.
fn what_was_done(writer: Size?, nodes: [NodeId], names: Names = :numbers) -> Text {
  match writer {
    some(id) => "completed writer {names.writer(id)}'s entry"
    none => if nodes[0].rank == 0 { "filled with junk" } else { "completed the junk" }
  }
}

fn services(run: Run) -> Text {
  var rows = List<List<Text>>()
  for reader in run.readers {
    if reader.service is some(service) {
      rows.push(["{reader.id}", "{reader.lines().size}", "{reader.seen.size}", service])
    }
  }

  section("Services, by their links", ["reader", "lines", "positions read", "service"], 3, rows)
}

fn summary(run: Run) -> Text {
  logged = run.state.lines().size
  junk = run.state.copies.count(chain => chain.last() is some(some(:junk)))
  traffic = run.history.traffic
  """
    Positions: {logged} with lines, {junk} junk.
    Confirmed lines: {run.state.receipts.size}.
    {unconfirmed_lines(run.state, logged)}
    Packets: {traffic.delivered} delivered, {traffic.lost} lost, {traffic.repeated} repeated.
    Ticks: {run.history.ticks}.

    """
}

fn unconfirmed_lines(state: EndState, logged: Size) -> Text {
  if state.is_stuck {
    return "The run got stuck, so the other lines are undecided."
  }

  missing = state.submitted.size - logged
  "Lines cut short by a kill: {logged - state.receipts.size} in the log, {missing} lost."
}
