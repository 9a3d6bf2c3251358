// What the log is made of, and where each position is kept.

pub type Position = Size
pub type Service = Text
pub type Count = Int where it >= 1

// How many times the counter has restarted.
pub type Epoch = Size

// `writer` and `number` tell a line from every other, even one with the same text.
pub data Line { writer: Size, number: Size, service: Service, text: Text }

// Where to look next for a service's lines: none of them lies between here and the link's owner.
// The position itself may have become junk, or hold another service's line.
pub type Link = Position?

pub spec fn is_at_or_before(position: Position, link: Link) -> Bool {
  link is some(target) and position <= target
}

pub spec fn leads_back(link: Link, from: Position) -> Bool { not is_at_or_before(from, link) }

// The counter's permission to try for a position.
pub data Ticket { position: Position, epoch: Epoch, link: Link }

pub data Entry { line: Line, epoch: Epoch, link: Link }

pub type Value = entry(Entry) | junk

// Returns none for junk.
pub fn Value.writer(self) -> Size? {
  if self is :entry(entry) { entry.line.writer } else { none }
}

// A storage node. The one with rank 0 is the head of its chain.
pub data NodeId { chain: Size, rank: Size }

pub fn NodeId.name(self) -> Text { "{@chain}.{@rank}" }

// Neighboring positions go to different chains, so that no node sees every line.
pub data Layout { chains: Count, length: Count }

pub fn Layout.node(self, position: Position, rank: Size) -> NodeId {
  // The other claims find a chain through this function, and would hold if its nodes were all one.
  claim result.rank == rank and result.chain == position % @chains

  NodeId { chain: position % @chains, rank }
}

pub fn Layout.head(self, position: Position) -> NodeId { @node(position, 0) }

pub fn Layout.tail(self, position: Position) -> NodeId { @node(position, @length - 1) }

pub fn position_before(position: Position) -> Position? { Position.of(position - 1) }

expect Layout { chains: 3, length: 2 }.head(7) == NodeId { chain: 1, rank: 0 }
expect Layout { chains: 3, length: 2 }.tail(6) == NodeId { chain: 0, rank: 1 }
expect position_before(0) is none and position_before(5) == 4
