// All that the machines say to each other. A packet may be lost, repeated or overtaken, so each
// reply says what it's about.
import ./log { Epoch, NodeId, Position, Value }

pub type Address = counter | node(NodeId) | writer(Size) | reader(Size)

pub type Message =
  // To a storage node.
  | write(Position, Value)
  | look(Position)
  | seal(Epoch)
  // From a storage node.
  | holds(Position, Value)
  | empty(Position)
  | refused(Position, Epoch)      // the position is empty, but this epoch's entries are too late
  | sealed(Epoch, end: Position)  // nothing is stored at or after `end`

pub data Packet { from: Address, to: Address, message: Message }
