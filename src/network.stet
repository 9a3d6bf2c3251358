// The network that scripts run on. It's perfect, except that a storage node may be down.
import ./cluster { Cluster, Event }
import ./log { NodeId }
import ./messages { Address, Packet }
import ./terms/caught_up { is_catching_up, is_under_way, will_catch_up }
import ./terms/isolation { is_out, moves_only, spares }
import ./terms/safe_handover {
  adds_only_own_lines, confirms, is_unaware, offered_writer, writers_know,
}
import ./terms/stored { keeps_all }

// What a machine may have to wait for.
pub type Blocker = counter | node(NodeId)

// What came of one machine's tick. `waits_for` didn't answer it, and if several nodes didn't,
// that's the one in the lowest chain.
pub data Exchange { events: List<Event>, waits_for: Blocker? }

// Lets a tick pass for this machine alone, and carries its requests and their replies.
pub fn tick(edit cluster: Cluster, down: Set<NodeId>, machine: Address) -> Exchange {
  proved require cluster.in_flight.is_empty()
  proved require writers_know(cluster)
  claim cluster.in_flight.is_empty()
  claim writers_know(cluster)
  claim adds_only_own_lines(old cluster, cluster, machine)
  claim cluster.layout == old cluster.layout and keeps_all(old cluster.nodes, cluster.nodes)
  claim moves_only(old cluster, cluster, machine)
  claim spares(old cluster, cluster, down)
  claim if result.waits_for is some(other) {
    is_out(old cluster, down, other) and not (machine is :counter and other is :counter)
  }

  // A reader that isn't kept waiting has learned how far the log goes.
  spec was_under_way = machine is :reader(reader) and is_under_way(old cluster, reader)
  claim if was_under_way and machine is :reader(id) and result.waits_for is none {
    is_catching_up(cluster.counter, cluster.readers[id])
  }

  claim if machine is :reader(id) {
    cluster.readers[id].service == (old cluster).readers[id].service
  }

  // A down node is given nothing to answer.
  claim before Cluster.deliver(state, index) {
    not (state.in_flight[index].to is :node(id) and down.has(id))
  }

  match machine {
    :counter => cluster.tick_counter()
    :writer(id) => cluster.tick_writer(id)
    :reader(id) => cluster.tick_reader(id)
    :node(_) => {}  // Nodes only answer.
  }

  var events = List<Event>(), silent = List<NodeId>(), waits_for: Blocker? = none
  while not cluster.in_flight.is_empty() {
    invariant every packet in cluster.in_flight { is_part_of(packet, machine) }
    invariant if machine is :node(_) { cluster.in_flight.is_empty() }
    invariant machine is :counter or cluster.in_flight.size <= 1
    invariant every packet in cluster.in_flight {
      if offered_writer(packet) is some(id) { machine == :writer(id) and packet.from == machine }
    }

    invariant every writer in cluster.writers {
      if is_unaware(cluster, writer) {
        machine == :writer(writer.id)
          and cluster.in_flight.first() is some(packet)
          and confirms(cluster, packet, writer)
      }
    }

    invariant if was_under_way and machine is :reader(id) and waits_for is none {
      will_catch_up(cluster, cluster.readers[id])
    }

    invariant spares(old cluster, cluster, down)

    to = cluster.in_flight[0].to
    if to is :node(id) and down.has(id) {
      silent.push(id)
      cluster.lose(0)
      continue
    }

    if to is :counter and machine is not :counter and not cluster.counter.is_serving() {
      waits_for = :counter
    }

    if cluster.deliver(0) is some(event) { events.push(event) }
  }

  if silent.min_by(id => id.chain) is some(id) { waits_for = :node(id) }
  Exchange { events, waits_for }
}

// It's one of this machine's requests, or a reply to one.
spec fn is_part_of(packet: Packet, machine: Address) -> Bool {
  (packet.from == machine and packet.to is :node(_) | :counter)
    or (packet.to == machine and packet.from is :node(_) | :counter)
}
