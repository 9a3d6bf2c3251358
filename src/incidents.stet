// The mishaps that a report tells of, and how they're spotted among a cluster's events.
import ./cluster { Event }
import ./log { Position }
import ./writer { Loss }

pub type Incident =
  // Only a random run notes its kills, since a script has a step for each.
  | writer_killed(writer: Size, Position, rank: Size)  // `rank` nodes had confirmed its entry
  | counter_killed
  | counter_resumed(at: Position)
  | repeated(Position)
  | lost(writer: Size, Position, Loss)

// It has to be shown every event, since a restarted counter forgets what it has handed out.
pub type Lookout {
  // No position from here on has been handed out in any epoch.
  pub readonly first_fresh: Position = 0,
}

pub fn Lookout.new() -> Lookout { Lookout {} }

// Returns the incident that this event amounts to, if any.
pub fn Lookout.spot(edit self, event: Event) -> Incident? {
  match event {
    :granted(ticket) => {
      if ticket.position < @first_fresh { return :repeated(ticket.position) }
      @first_fresh = ticket.position + 1
      none
    }
    :resumed(position) => :counter_resumed(position)
    :tried(writer, :lost(position, loss)) => :lost(writer, position, loss)
    :tried(_, :won(_)) | :stored(_, _, _, _) => none
  }
}

test "a position is a repeat if it or a later one has been handed out" {
  var lookout = Lookout.new(), repeats = List<Incident>()
  for position in [0, 1, 2, 1, 2, 3, 0] {
    ticket = log.Ticket { position, epoch: 0, link: none }
    if lookout.spot(:granted(ticket)) is some(incident) { repeats.push(incident) }
  }

  expect repeats == [Incident.repeated(1), :repeated(2), :repeated(0)]
  expect lookout.first_fresh == 4
}
