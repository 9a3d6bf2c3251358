// The terms in which network.stet and driver.stet claim that a step moves only one machine.
import ../cluster { Cluster }
import ../log { NodeId }
import ../messages { Address }
import ../network { Blocker }

// No writer or reader but this machine has changed. The counter may have handed out positions, but
// unless it's this machine, it hasn't restarted or got on with its sealing.
pub spec fn moves_only(before: Cluster, after: Cluster, machine: Address) -> Bool {
  after.writers.size == before.writers.size
    and after.readers.size == before.readers.size
    and (every id, writer in before.writers {
      machine == :writer(id) or identical(after.writers[id], writer)
    })
    and (every id, reader in before.readers {
      machine == :reader(id) or identical(after.readers[id], reader)
    })
    and (machine is :counter or keeps_sealing(before, after))
}

pub spec fn keeps_sealing(before: Cluster, after: Cluster) -> Bool {
  after.counter.epoch == before.counter.epoch
    and after.counter.first == before.counter.first
    and identical(after.counter.unsealed, before.counter.unsealed)
}

// These nodes have gained nothing, not even a seal.
pub spec fn spares(before: Cluster, after: Cluster, nodes: Set<NodeId>) -> Bool {
  every id in nodes { identical(after.nodes.get(id), before.nodes.get(id)) }
}

// It's a node that's down, or a counter that's still sealing.
pub spec fn is_out(cluster: Cluster, down: Set<NodeId>, blocker: Blocker) -> Bool {
  match blocker {
    :node(id) => down.has(id)
    :counter => not cluster.counter.is_serving()
  }
}
