// The record of a script, which the report prints and the audit checks.
import ./end_state { EndState }
import ./incidents { Incident }
import ./log { NodeId, Position }
import ./names { Names }
import ./network { Blocker }
import ./reads { Findings, Sightings }

pub data Transcript {
  state: EndState,
  names: Names,
  happenings: List<(Size, Happening)>,  // each with its step's line number
  sightings: Sightings,
}

// The machine that a step lets run. A script never has more than one reader at a time.
pub type Actor = counter | writer(Size) | reader

pub type Happening =
  | won(writer: Size, Position)
  | paused(writer: Size, Position)
  // With `stored_at`, the line was at that position's head already, and isn't appended again.
  | took_over(writer: Size, from: Size, stored_at: Position?)
  | waits(Actor, Blocker)
  | incident(Incident)
  // All that a read wrote at one position. That's `writer`'s entry, or junk if there's no writer.
  | repaired(Position, writer: Size?, nodes: List<NodeId>)
  | finished(Findings)
