// The network that scripts run on. It's perfect, except that a storage node may be down.
import ./cluster { Cluster, Event }
import ./log { NodeId }
import ./messages { Address }

// What came of one machine's tick. `waits_for` didn't answer it, and if several nodes didn't,
// that's the one in the lowest chain.
pub data Exchange { events: List<Event>, waits_for: Address? }

// Lets a tick pass for this machine alone, and carries its requests and their replies.
pub fn tick(edit cluster: Cluster, down: Set<NodeId>, machine: Address) -> Exchange {
  match machine {
    :counter => cluster.tick_counter()
    :writer(id) => cluster.tick_writer(id)
    :reader(id) => cluster.tick_reader(id)
    :node(_) => {}  // Nodes only answer.
  }

  var events = List<Event>(), silent = List<NodeId>(), waits_for: Address? = none
  while not cluster.in_flight.is_empty() {
    to = cluster.in_flight[0].to
    if to is :node(id) and down.has(id) {
      silent.push(id)
      cluster.lose(0)
      continue
    }

    if to is :counter and machine is not :counter and not cluster.counter.is_serving() {
      waits_for = :counter
    }

    if cluster.deliver(0) is some(event) { events.push(event) }
  }

  if silent.min_by(id => id.chain) is some(id) { waits_for = :node(id) }
  Exchange { events, waits_for }
}
