// The terms in which cluster.stet claims that no line is stored twice. The idea is that of all the
// entries that a writer has sent for a line, only its latest can be at a head, now or ever.
import ../log { Entry, Epoch, Layout, NodeId, Position, Value }
import ../messages { Packet }
import ../writer { Writer }
import ./stored { Nodes, held }

pub spec fn epoch_of(nodes: Nodes, id: NodeId) -> Int {
  if nodes.get(id) is some(node) { node.epoch } else { 0 }
}

// Seals were only raised, and no entry got past one.
pub spec fn keeps_seals(before: Nodes, after: Nodes) -> Bool {
  every id: NodeId {
    epoch_of(after, id) >= epoch_of(before, id) and every position: Position {
      if held(before, id, position) is none and held(after, id, position) is some(:entry(entry)) {
        entry.epoch >= epoch_of(before, id)
      }
    }
  }
}

// This node will never hold an entry of this epoch at this position.
pub spec fn is_closed(nodes: Nodes, id: NodeId, position: Position, epoch: Epoch) -> Bool {
  epoch < epoch_of(nodes, id)
    and not (held(nodes, id, position) is some(:entry(entry)) and entry.epoch == epoch)
}

// The position's head will never hold this entry.
pub spec fn has_lost(layout: Layout, nodes: Nodes, position: Position, entry: Entry) -> Bool {
  head = layout.head(position)
  is_closed(nodes, head, position, entry.epoch)
    or (held(nodes, head, position) is some(value) and value != :entry(entry))
}

// The line's writer has a receipt for it at this position, or is still writing this very entry.
pub spec fn is_latest_try(writers: [Writer], position: Position, entry: Entry) -> Bool {
  writer = writers.get(entry.line.writer) else return false
  if writer.receipts.get(entry.line.number) is some(receipt) { return receipt.position == position }
  writer.stage is :writing(line, write)
    and line == entry.line
    and write.position == position
    and write.value == :entry(entry)
}

pub spec fn is_lost_or_latest(
  layout: Layout,
  nodes: Nodes,
  writers: [Writer],
  position: Position,
  value: Value,
) -> Bool {
  if value is :entry(entry) {
    has_lost(layout, nodes, position, entry) or is_latest_try(writers, position, entry)
  }
}

pub spec fn heads_hold_latest_tries(layout: Layout, nodes: Nodes, writers: [Writer]) -> Bool {
  every position: Position {
    if held(nodes, layout.head(position), position) is some(:entry(entry)) {
      is_latest_try(writers, position, entry)
    }
  }
}

pub spec fn packet_adds_no_twin(
  layout: Layout,
  nodes: Nodes,
  writers: [Writer],
  packet: Packet,
) -> Bool {
  match packet.message {
    :write(position, value) => is_lost_or_latest(layout, nodes, writers, position, value)
    :refused(position, epoch) => packet.from is :node(id) and is_closed(nodes, id, position, epoch)
    else => true
  }
}
