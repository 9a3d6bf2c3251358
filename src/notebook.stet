// Takes notes while a script runs, and makes its transcript of them.
import ./cluster { Cluster, Event }
import ./end_state { EndState }
import ./incidents { Lookout }
import ./log { Line, NodeId, Position, Value }
import ./names { Names }
import ./reader { Sighting }
import ./reads { Sightings }
import ./transcript { Happening, Transcript }

pub type Notebook {
  // The line of the script that it's taking notes on.
  pub readonly line_number: Size = 0,
  pub readonly happenings: List<(Size, Happening)> = [],
  pub readonly sightings: Sightings = Sightings.new(),
  pub readonly reads_done: Size = 0,
  pub readonly lookout: Lookout = Lookout.new(),
  submitted: List<Line> = [],
}
  claim every method { keeps_notes(old self, self) }

// All that was noted or seen is still there as it was, except that a repair may have grown.
pub spec fn keeps_notes(before: Notebook, after: Notebook) -> Bool {
  after.sightings.includes(before.sightings) and every at, row in before.happenings {
    at < after.happenings.size
      and if row.1 is :repaired(_, _, _) {
        after.happenings[at].1 is :repaired(_, _, _)
      } else {
        after.happenings[at] == row
      }
  }
}

// No wait or finished read has been noted.
pub spec fn adds_no_ending(before: Notebook, after: Notebook) -> Bool {
  every at, (_, happening) in after.happenings {
    if happening is :waits(_, _) | :finished(_) {
      at < before.happenings.size and before.happenings[at].1 == happening
    }
  }
}

pub fn Notebook.new() -> Notebook { Notebook {} }

pub fn Notebook.next_line(edit self) { @line_number += 1 }

pub fn Notebook.note(edit self, take happening: Happening) {
  @happenings.push((@line_number, happening))
}

pub fn Notebook.note_submitted(edit self, take line: Line) { @submitted.push(line) }

// Keeps what a reader saw, at the end of its read.
pub fn Notebook.close_read(edit self, take seen: List<Sighting>) {
  @sightings.add(@reads_done, seen)
  @reads_done += 1
}

pub fn Notebook.note_event(edit self, event: Event) {
  claim adds_no_ending(old self, self)

  if @lookout.spot(event) is some(incident) { @note(:incident(incident)) }
  match event {
    :stored(:reader(_), node, position, value) => @note_repair(node, position, value)
    :tried(writer, :won(receipt)) => @note(:won(writer, receipt.position))
    else => {}
  }
}

// A read ends by waiting or finishing, so a repair that was noted last is this reader's.
fn Notebook.note_repair(edit self, node: NodeId, position: Position, value: Value) {
  if edit @happenings.last() is some((_, :repaired(at, _, nodes))) and at == position {
    nodes.push(node)
  } else {
    @note(:repaired(position, value.writer(), [node]))
  }
}

pub fn Notebook.into_transcript(
  take self,
  cluster: Cluster,
  take names: Names,
  is_stuck: Bool,
) -> Transcript {
  state = EndState.of(cluster, @submitted, is_stuck)
  Transcript { state, names, happenings: @happenings, sightings: @sightings }
}
