// All the machines, and the packets between them. Its methods are the steps that can happen, and
// the caller chooses their order. A dead machine is one that takes no more steps.
// Every step keeps the claims below, and guarantees.stet says what follows from them.
import ./counter { Counter }
import ./log { Layout, Line, NodeId, Position, Service, Ticket, Value }
import ./messages { Address, Message, Packet }
import ./reader { Reader }
import ./storage { Node }
import ./writer { Outcome, Writer }
import ./terms/agreement { chains_agree, packet_agrees, reader_agrees, writer_agrees }
import ./terms/line_order { has_line, has_only, numbers_rise, packet_keeps_order, positions_rise }
import ./terms/no_duplicates { heads_hold_latest_tries, packet_adds_no_twin }
import ./terms/no_rereading { never_turns_back }
import ./terms/safe_handover { confirms, is_unaware, offered_writer }
import ./terms/sound_links {
  Grant, heads_hold_grants, is_remembered, links_skip_nothing, packet_keeps_links, seals_are_real,
  writer_has_grant,
}
import ./terms/stored { held, keeps_all, line_at_head }
import ./terms/true_record { gained, gave_up, is_true_loss }

pub type Cluster {
  pub readonly layout: Layout,
  pub readonly nodes: Map<NodeId, Node>,
  pub readonly counter: Counter = Counter.new(),
  pub readonly writers: List<Writer> = [],
  pub readonly readers: List<Reader> = [],
  pub readonly in_flight: List<Packet> = [],
  // Every ticket that has been handed out, which only proofs can see.
  pub readonly grants: ProofOnly<List<Grant>> = proof_only([]),
  // Every line that `append` has been given, in order, which only proofs can see.
  pub readonly given: ProofOnly<List<Line>> = proof_only([]),
}
  claim every id, writer in @writers { writer.id == id }
  claim every id, reader in @readers { reader.id == id }
  // Nothing that's stored ever changes, and all that anyone has said or heard of it is true.
  claim every method { @layout == old @layout and keeps_all(old @nodes, @nodes) }
  claim chains_agree(@layout, @nodes)
  claim every packet in @in_flight { packet_agrees(@layout, @nodes, packet) }
  claim every writer in @writers { writer_agrees(@layout, @nodes, writer) }
  claim every reader in @readers { reader_agrees(@layout, @nodes, reader) }
  // A line can only end up where its writer last tried to put it.
  claim heads_hold_latest_tries(@layout, @nodes, @writers)
  claim every packet in @in_flight { packet_adds_no_twin(@layout, @nodes, @writers, packet) }
  // Every entry was made from a ticket, and no ticket's link skips another that could be used.
  claim links_skip_nothing(@layout, @nodes, @grants)
  claim every grant in @grants { log.leads_back(grant.ticket.link, grant.ticket.position) }
  claim heads_hold_grants(@layout, @nodes, @grants)
  claim seals_are_real(@layout, @nodes, @counter)
  claim every grant in @grants { is_remembered(@counter, grant) }
  claim every writer in @writers { writer_has_grant(@grants, writer) }
  claim every packet in @in_flight { packet_keeps_links(@nodes, @grants, packet) }
  // No reader reads a position twice.
  claim every reader in @readers { never_turns_back(reader) }
  // The writers have exactly the lines that they were given.
  claim every method except [append] { @given == old @given }
  claim numbers_rise(@given)
  claim every line in @given {
    line.writer < @writers.size and has_line(@writers[line.writer], line)
  }
  claim every writer in @writers { has_only(writer, @given) }
  // Each of a writer's lines goes to a later position than the one before.
  claim every writer in @writers { positions_rise(writer) }
  claim every packet in @in_flight { packet_keeps_order(@writers, packet) }

// What a delivery did, for the record. No machine sees these.
pub type Event =
  | granted(Ticket)
  | resumed(at: Position)  // the counter has finished sealing
  | stored(client: Address, node: NodeId, position: Position, value: Value)
  | tried(writer: Size, Outcome)

pub fn Cluster.new(layout: Layout) -> Cluster {
  var nodes = Map<NodeId, Node>()
  for chain in 0..layout.chains {
    invariant every _, node in nodes { node.slots.is_empty() }

    for rank in 0..layout.length { nodes[NodeId { chain, rank }] = Node.new() }
  }

  Cluster { layout, nodes }
}

// What each node of a position's chain holds, from head to tail.
pub fn Cluster.copies(self, position: Position) -> List<Value?> {
  claim result.size == @layout.length
  claim every rank, value in result {
    value == held(@nodes, @layout.node(position, rank), position)
  }

  List.filled_by(
    @layout.length,
    rank => copy @nodes[@layout.node(position, rank)].slots.get(position),
  )
}

// No node holds anything at or after this position.
pub fn Cluster.end(self) -> Position {
  var end = 0
  for _, node in @nodes { end = max(end, node.end) }
  end
}

// Returns its id.
pub fn Cluster.add_writer(edit self) -> Size {
  id = @writers.size
  @writers.push(Writer.new(id))
  id
}

// Returns its id.
pub fn Cluster.add_reader(edit self, patience: Size, service: Service? = none) -> Size {
  id = @readers.size
  @readers.push(Reader.new(id, patience, service))
  id
}

// Removes the reader that was added last.
pub fn Cluster.remove_reader(edit self) -> Reader {
  @readers.pop() else panic("there's a reader to remove")
}

// Gives an idle writer a line to append.
pub fn Cluster.append(edit self, writer: Size, service: Service, text: Text) {
  spec line = Line { writer, number: (old @writers)[writer].receipts.size, service, text }
  claim @given == old @given + [line]

  @writers[writer].append(service, text)
  @given = proof_only(@given + [line])
}

pub fn Cluster.restart_counter(edit self) { @counter.restart(@layout) }

pub fn Cluster.tick_counter(edit self) { @in_flight.append(@counter.tick()) }

pub fn Cluster.tick_writer(edit self, id: Size) {
  if @writers[id].tick(@layout) is some(packet) { @in_flight.push(packet) }
}

pub fn Cluster.tick_reader(edit self, id: Size) {
  if @readers[id].tick(@layout) is some(packet) { @in_flight.push(packet) }
}

// The last packet in flight takes the lost one's index.
pub fn Cluster.lose(edit self, index: Size) { _ = @in_flight.swap_remove(index) }

pub fn Cluster.repeat(edit self, index: Size) { @in_flight.push(copy @in_flight[index]) }

// The last packet in flight takes the delivered one's index, and any reply goes at the end.
pub fn Cluster.deliver(edit self, index: Size) -> Event? {
  // It reports a store exactly when a node gains a value, and says who sent it.
  spec sender = (old @in_flight)[index].from
  claim every id: NodeId {
    every position: Position {
      if gained(old @nodes, @nodes, id, position) is some(value) {
        result == :stored(sender, id, position, value)
      }
    }
  }

  claim if result is some(:stored(client, id, position, value)) {
    client == sender and gained(old @nodes, @nodes, id, position) == value
  }

  // It reports a loss exactly when a writer gives up a position, and gives the true reason.
  claim @writers.size == old @writers.size
  claim every id, writer in @writers {
    gave_up((old @writers)[id], writer)
      == (result is some(:tried(loser, :lost(_, _))) and loser == id)
  }

  claim if result is some(:tried(id, :lost(position, loss))) {
    id < @writers.size and is_true_loss(@layout, @nodes, (old @writers)[id], position, loss)
  }

  // A head gains a line only by being offered it, and then tells whoever offered it.
  spec delivered = (old @in_flight)[index]
  claim every position: Position {
    if line_at_head(self, position) is some(line) and line_at_head(old self, position) != line {
      offered_writer(delivered) == line.writer
    }
  }

  claim every id, writer in @writers {
    if is_unaware(self, writer) {
      if is_unaware(old self, (old @writers)[id]) {
        not confirms(old self, delivered, (old @writers)[id])
      } else {
        offered_writer(delivered) == id
          and if sender == :writer(id) {
            @in_flight.last() is some(reply) and confirms(self, reply, writer)
          }
      }
    }
  }

  packet = @in_flight.swap_remove(index)
  match packet.to {
    :counter => @deliver_to_counter(packet)
    :node(id) => @deliver_to_node(id, packet)
    :writer(id) => @deliver_to_writer(id, packet)
    :reader(id) => {
      @readers[id].receive(@layout, packet)
      none
    }
  }
}

fn Cluster.deliver_to_counter(edit self, packet: Packet) -> Event? {
  proved require packet_keeps_links(@nodes, @grants, packet)
  proved require packet_keeps_order(@writers, packet)

  was_serving = @counter.is_serving()
  reply = @counter.answer(packet)
  if reply is some(message) { @in_flight.push(packet.reply(message)) }
  if reply is some(:ticket(ask, ticket)) {
    @grants = proof_only(@grants + [Grant { service: ask.service, ticket }])
    return :granted(ticket)
  }

  if @counter.is_serving() and not was_serving { :resumed(@counter.first) } else { none }
}

fn Cluster.deliver_to_node(edit self, id: NodeId, packet: Packet) -> Event? {
  proved require packet_agrees(@layout, @nodes, packet) and packet.to == :node(id)
  proved require packet_adds_no_twin(@layout, @nodes, @writers, packet)
  proved require packet_keeps_links(@nodes, @grants, packet)

  had = @nodes[id].slots.size
  spec before = @nodes
  answer = @nodes[id].answer(packet.message)
  proof agreement.agreement_lasts(@layout, before, @nodes)
  prove no_duplicates.keeps_seals(before, @nodes)
  reply = try answer
  @in_flight.push(packet.reply(reply))
  if reply is :holds(position, value) and @nodes[id].slots.size > had {
    return :stored(packet.from, id, position, value)
  }

  none
}

fn Cluster.deliver_to_writer(edit self, id: Size, packet: Packet) -> Event? {
  proved require packet_agrees(@layout, @nodes, packet)
  proved require packet_adds_no_twin(@layout, @nodes, @writers, packet)
  proved require packet_keeps_links(@nodes, @grants, packet)
  proved require packet_keeps_order(@writers, packet) and packet.to == :writer(id)

  :tried(id, try @writers[id].receive(@layout, packet))
}
