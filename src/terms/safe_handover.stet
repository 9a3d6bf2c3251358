// The terms in which network.stet and driver.stet claim that a handover neither repeats nor
// loses its line. The idea is that a script's network loses no answer. So between steps, a writer
// knows whether its line is at a head, and only that writer could put it there.
import ../cluster { Cluster }
import ../log { Line, Position }
import ../messages { Address, Packet }
import ../writer { Writer }
import ./stored { held, line_at_head }

// If a head had the line, no writer was given anything. Otherwise the taker was given one line,
// with the same service and text.
pub spec fn changes_hands(before: Cluster, after: Cluster, line: Line, taker: Size) -> Bool {
  is_stored = any position: Position { line_at_head(before, position) == line }
  if is_stored { return after.given == before.given }
  after.given.last() is some(new)
    and after.given == before.given + [new]
    and new.writer == taker
    and new.service == line.service
    and new.text == line.text
}

// The head holds this writer's entry, and the writer hasn't heard so.
pub spec fn is_unaware(cluster: Cluster, writer: Writer) -> Bool {
  writer.stage is :writing(_, write)
    and write.rank == 0
    and held(cluster.nodes, cluster.layout.head(write.position), write.position) == write.value
}

// This packet is the head's word that it holds the writer's entry.
pub spec fn confirms(cluster: Cluster, packet: Packet, writer: Writer) -> Bool {
  writer.stage is :writing(_, write)
    and packet.from == :node(cluster.layout.head(write.position))
    and packet.to == :writer(writer.id)
    and packet.message == :holds(write.position, write.value)
}

// The writer whose line this packet offers to a head.
pub spec fn offered_writer(packet: Packet) -> Size? {
  :write(_, :entry(entry)) = packet.message else return none
  if packet.to is :node(id) and id.rank == 0 { entry.line.writer } else { none }
}

pub spec fn writers_know(cluster: Cluster) -> Bool {
  every writer in cluster.writers { not is_unaware(cluster, writer) }
}

// No head has gained a line, unless it's this machine's.
pub spec fn adds_only_own_lines(before: Cluster, after: Cluster, machine: Address) -> Bool {
  every position: Position {
    if line_at_head(after, position) is some(line) {
      line_at_head(before, position) == line or machine == :writer(line.writer)
    }
  }
}
