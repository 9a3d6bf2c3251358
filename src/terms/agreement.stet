// The terms in which cluster.stet claims that everyone agrees on each position. They assume nothing
// of the counter, which could hand out any position any number of times.
import ../chain_write { ChainWrite }
import ../log { Layout, NodeId, Position, Value }
import ../messages { Packet }
import ../reader { Reader }
import ../writer { Receipt, Writer }
import ./stored { Nodes, held, keeps_all }

// The first `count` nodes of the position's chain all hold this value there.
pub spec fn reaches(
  layout: Layout,
  nodes: Nodes,
  position: Position,
  value: Value,
  count: Int,
) -> Bool {
  every rank: Size {
    if rank < count { held(nodes, layout.node(position, rank), position) == value }
  }
}

// This node is in the position's chain, and all those ahead of it hold the value.
pub spec fn may_hold(
  layout: Layout,
  nodes: Nodes,
  id: NodeId,
  position: Position,
  value: Value,
) -> Bool {
  id == layout.node(position, id.rank) and reaches(layout, nodes, position, value, id.rank)
}

pub spec fn chains_agree(layout: Layout, nodes: Nodes) -> Bool {
  every id: NodeId {
    every position: Position {
      if held(nodes, id, position) is some(value) { may_hold(layout, nodes, id, position, value) }
    }
  }
}

pub spec fn packet_agrees(layout: Layout, nodes: Nodes, packet: Packet) -> Bool {
  match packet.message {
    :write(position, value) =>
      packet.to is :node(id) and may_hold(layout, nodes, id, position, value)
    :holds(position, value) => packet.from is :node(id) and held(nodes, id, position) == value
    else => true
  }
}

pub spec fn write_agrees(layout: Layout, nodes: Nodes, write: ChainWrite) -> Bool {
  reaches(layout, nodes, write.position, write.value, write.rank)
}

// The position's whole chain holds the line.
pub spec fn receipt_agrees(layout: Layout, nodes: Nodes, receipt: Receipt) -> Bool {
  held(nodes, layout.head(receipt.position), receipt.position) is some(value)
    and value is :entry(entry)
    and entry.line == receipt.line
    and reaches(layout, nodes, receipt.position, value, layout.length)
}

pub spec fn writer_agrees(layout: Layout, nodes: Nodes, writer: Writer) -> Bool {
  (every receipt in writer.receipts { receipt_agrees(layout, nodes, receipt) })
    and if writer.stage is :writing(line, write) {
      write.value is :entry(entry) and entry.line == line and write_agrees(layout, nodes, write)
    }
}

pub spec fn reader_agrees(layout: Layout, nodes: Nodes, reader: Reader) -> Bool {
  (every seen in reader.seen {
    reaches(layout, nodes, seen.position, seen.value, layout.length)
  })
    and if reader.stage is :reading(:repairing(write), _) {
      write_agrees(layout, nodes, write) and (write.rank > 0 or write.value is :junk)
    }
}

// Whatever agreed with the nodes still does once they've stored more.
pub proof fn agreement_lasts(layout: Layout, before: Nodes, after: Nodes) {
  require keeps_all(before, after)

  claim every packet: Packet {
    if packet_agrees(layout, before, packet) { packet_agrees(layout, after, packet) }
  }

  claim every writer: Writer {
    if writer_agrees(layout, before, writer) { writer_agrees(layout, after, writer) }
  }

  claim every reader: Reader {
    if reader_agrees(layout, before, reader) { reader_agrees(layout, after, reader) }
  }
}
