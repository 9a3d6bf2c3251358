// How any client writes a position: one node at a time, from the head of its chain to the tail.
// The head decides what the position holds, and each other node is given what the one before holds.
import ./log { Layout, Position, Value }
import ./messages { Address, Packet }

// `rank` is the node whose turn it is. While that's the head, `value` is only a proposal.
pub data ChainWrite { position: Position, value: Value, rank: Size = 0 }

pub fn ChainWrite.request(self, layout: Layout, from: Address) -> Packet {
  Packet { from, to: :node(layout.node(@position, @rank)), message: :write(@position, @value) }
}

// Returns the next step, or none if this packet isn't the awaited node saying what it holds.
pub fn ChainWrite.after(self, layout: Layout, reply: Packet) -> ChainWrite? {
  :holds(position, held) = reply.message else return none
  if position != @position or reply.from != :node(layout.node(position, @rank)) { return none }
  ChainWrite { position, value: held, rank: @rank + 1 }
}

pub fn ChainWrite.is_done(self, layout: Layout) -> Bool { @rank >= layout.length }
