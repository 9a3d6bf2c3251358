// How a reader finds out what one position holds. Only the tail's word counts, since whatever is
// there is on the whole chain. If the tail stays empty, the reader offers junk to the head, and
// copies down whatever the head then holds: the junk, or a half-written entry.
import ./chain_write { ChainWrite }
import ./log { Layout, Position, Value }
import ./messages { Address, Packet }

pub type Lookup =
  // `patience` is how many more ticks the position's writer has to finish.
  | looking(Position, patience: Size)
  | repairing(ChainWrite)

pub type Progress = more(Lookup) | found(Position, Value)

pub fn Lookup.position(self) -> Position {
  match self {
    :looking(position, _) => position
    :repairing(write) => write.position
  }
}

pub fn Lookup.request(self, layout: Layout, from: Address) -> Packet {
  match self {
    :looking(position, _) => Packet {
      from,
      to: :node(layout.tail(position)),
      message: :look(position),
    }
    :repairing(write) => write.request(layout, from)
  }
}

pub fn Lookup.tick(edit self) {
  claim if old self is :looking(position, patience) {
    self == :looking(position, max(patience - 1, 0))
  }

  if self is :looking(position, patience) and patience > 0 {
    self = :looking(position, patience - 1)
  }
}

// Returns none if this packet changes nothing.
pub fn Lookup.after(self, layout: Layout, reply: Packet) -> Progress? {
  // It gives up on a position's writer exactly when its patience has run out.
  claim if self is :looking(position, patience)
      and reply.from == :node(layout.tail(position))
      and reply.message == :empty(position) {
    (result is some(:more(:repairing(_)))) == (patience == 0)
  }

  // Each answer takes a repair one node further, so it needs nothing more of the writer.
  claim if self is :repairing(write)
      and reply.from == :node(layout.node(write.position, write.rank))
      and reply.message is :holds(position, _)
      and position == write.position {
    if write.rank + 1 < layout.length {
      result is some(:more(:repairing(next))) and next.rank == write.rank + 1
    } else {
      result is some(:found(_, _))
    }
  }

  match self {
    :looking(position, patience) => {
      if reply.from != :node(layout.tail(position)) { return none }
      match reply.message {
        :holds(at, value) if at == position => :found(position, value)
        :empty(at) if at == position and patience == 0 =>
          :more(:repairing(ChainWrite { position, value: :junk }))
        else => none
      }
    }
    :repairing(write) => {
      next = try write.after(layout, reply)
      if next.is_done(layout) { :found(next.position, next.value) } else { :more(:repairing(next)) }
    }
  }
}
