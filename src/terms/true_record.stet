// The terms in which cluster.stet and simulator.stet claim that the record of a run is true.
import ../log { Layout, NodeId, Position, Value }
import ../writer { Loss, Writer }
import ./no_duplicates { is_closed }
import ./stored { Nodes, held }

// What the node now holds at this position, if it held nothing there before.
pub spec fn gained(before: Nodes, after: Nodes, id: NodeId, position: Position) -> Value? {
  if held(before, id, position) is none { held(after, id, position) } else { none }
}

// The writer had a position, and is now asking for another.
pub spec fn gave_up(before: Writer, after: Writer) -> Bool {
  before.stage is :writing(_, _) and after.stage is :asking(_)
}

// The writer was trying for this position, and the head bears out why it can't have it.
pub spec fn is_true_loss(
  layout: Layout,
  nodes: Nodes,
  writer: Writer,
  position: Position,
  loss: Loss,
) -> Bool {
  :writing(_, write) = writer.stage else return false
  head = layout.head(position)
  write.position == position and write.value is :entry(own) and match loss {
    :to_junk => held(nodes, head, position) is some(:junk)
    :to_writer(winner) => held(nodes, head, position) is some(:entry(entry))
      and entry != own
      and entry.line.writer == winner
    :to_seal => is_closed(nodes, head, position, own.epoch)
  }
}
