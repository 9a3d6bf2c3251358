// All that the machines say to each other. A packet may be lost, repeated or overtaken, so each
// reply says what it's about.
import ./log { Epoch, Link, NodeId, Position, Service, Ticket, Value }

pub type Address = counter | node(NodeId) | writer(Size) | reader(Size)

// A writer's request for a position. It numbers them, so that it can ignore a late reply.
pub data Ask { number: Size, service: Service }

pub type Message =
  // To the counter.
  | ask_position(Ask)
  | ask_last(Service?)
  // From the counter.
  | ticket(Ask, Ticket)
  | last(Link)
  // To a storage node.
  | write(Position, Value)
  | look(Position)
  | seal(Epoch)
  // From a storage node.
  | holds(Position, Value)
  | empty(Position)
  | refused(Position, Epoch)      // the position is empty, but this epoch's entries are too late
  | sealed(Epoch, end: Position)  // nothing is stored at or after `end`

pub data Packet { from: Address, to: Address, message: Message }

pub fn Packet.reply(self, take message: Message) -> Packet {
  Packet { from: @to, to: @from, message }
}
