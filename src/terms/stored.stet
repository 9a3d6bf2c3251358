// The terms for what the nodes hold, which the rest of this folder builds on. Nothing in the folder
// runs: it only defines the words that claims are written in.
import ../cluster { Cluster }
import ../log { Line, NodeId, Position, Value }
import ../storage { Node }

pub type Nodes = Map<NodeId, Node>

pub spec fn held(nodes: Nodes, id: NodeId, position: Position) -> Value? {
  node = try nodes.get(id)
  node.slots.get(position)
}

// Nothing that was stored has changed or gone.
pub spec fn keeps_all(before: Nodes, after: Nodes) -> Bool {
  every id: NodeId {
    every position: Position {
      if held(before, id, position) is some(value) { held(after, id, position) == value }
    }
  }
}

// A line is in the log once it's at the head of its chain, since readers will complete it.
pub spec fn line_at_head(cluster: Cluster, position: Position) -> Line? {
  :entry(entry) = try held(cluster.nodes, cluster.layout.head(position), position) else return none
  entry.line
}
