import ./log { Layout, Ticket }
import ./samples { entry }

const head = NodeId { chain: 0, rank: 0 }
const nothing = Exchange { events: [], waits_for: none }

fn cluster_with_a_line() -> Cluster {
  var cluster = Cluster.new(Layout { chains: 4, length: 2 })
  cluster.append(cluster.add_writer(), "api", "up")
  cluster
}

test "a tick carries one request and its reply" {
  var cluster = cluster_with_a_line()
  expect tick(edit cluster, Set(), :writer(0))
    == Exchange { ..nothing, events: [:granted(Ticket { position: 0, epoch: 0, link: none })] }
  expect tick(edit cluster, Set(), :writer(0))
    == Exchange { ..nothing, events: [:stored(:writer(0), head, 0, entry(0))] }
  expect cluster.in_flight.is_empty() and cluster.copies(0) == [some(entry(0)), none]
}

test "what's sent to a down node is lost, and doesn't arrive once it's up" {
  var cluster = cluster_with_a_line()
  _ = tick(edit cluster, Set.of([head]), :writer(0))
  expect tick(edit cluster, Set.of([head]), :writer(0))
    == Exchange { ..nothing, waits_for: :node(head) }
  expect tick(edit cluster, Set(), :counter) == nothing
  expect cluster.nodes[head].slots.is_empty()
}

test "the counter waits for its lowest silent head, and a writer waits for the counter" {
  var cluster = cluster_with_a_line()
  cluster.restart_counter()
  down = Set.of([NodeId { chain: 3, rank: 0 }, NodeId { chain: 1, rank: 0 }])
  expect tick(edit cluster, down, :counter)
    == Exchange { ..nothing, waits_for: :node(NodeId { chain: 1, rank: 0 }) }
  expect cluster.counter.unsealed == Set.of([1, 3])
  expect tick(edit cluster, Set(), :writer(0)) == Exchange { ..nothing, waits_for: :counter }
}
