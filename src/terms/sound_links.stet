// The terms in which cluster.stet claims that no link skips a line of its service. Within an epoch
// that's the counter's bookkeeping. Across a restart it's the seals: by the time that the counter
// serves again, each older ticket has either been used, before its first position, or is void.
import ../counter { Counter }
import ../log { Epoch, Layout, NodeId, Position, Service, Ticket, Value, is_at_or_before }
import ../messages { Packet }
import ../writer { Writer }
import ./no_duplicates { epoch_of, is_closed }
import ./stored { Nodes, held }

// A ticket that the counter has handed out.
pub data Grant { service: Service, ticket: Ticket }

// Its entry is at the head, or could still get there.
pub spec fn is_live(layout: Layout, nodes: Nodes, grant: Grant) -> Bool {
  position = grant.ticket.position
  not is_closed(nodes, layout.head(position), position, grant.ticket.epoch)
}

pub spec fn links_skip_nothing(layout: Layout, nodes: Nodes, grants: [Grant]) -> Bool {
  every earlier in grants {
    every later in grants {
      if is_live(layout, nodes, earlier)
          and is_live(layout, nodes, later)
          and earlier.service == later.service
          and earlier.ticket.position < later.ticket.position {
        is_at_or_before(earlier.ticket.position, later.ticket.link)
      }
    }
  }
}

// From `end` on, this node will never hold an entry from before `epoch`.
pub spec fn is_sealed(nodes: Nodes, id: NodeId, epoch: Epoch, end: Position) -> Bool {
  epoch_of(nodes, id) >= epoch and every position: Position {
    if position >= end and held(nodes, id, position) is some(:entry(entry)) { entry.epoch >= epoch }
  }
}

pub spec fn seals_are_real(layout: Layout, nodes: Nodes, counter: Counter) -> Bool {
  every chain: Size {
    if chain < layout.chains and not counter.unsealed.has(chain) {
      is_sealed(nodes, NodeId { chain, rank: 0 }, counter.epoch, counter.first)
    }
  }
}

// The counter remembers this grant, unless it has restarted since.
pub spec fn is_remembered(counter: Counter, grant: Grant) -> Bool {
  grant.ticket.epoch < counter.epoch
    or (grant.ticket.epoch == counter.epoch
      and counter.latest.get(grant.service) is some(latest)
      and grant.ticket.position <= latest)
}

pub spec fn is_granted(grants: [Grant], position: Position, value: Value) -> Bool {
  if value is :entry(entry) {
    ticket = Ticket { position, epoch: entry.epoch, link: entry.link }
    grants.has(Grant { service: entry.line.service, ticket })
  } else {
    true
  }
}

pub spec fn heads_hold_grants(layout: Layout, nodes: Nodes, grants: [Grant]) -> Bool {
  every position: Position {
    if held(nodes, layout.head(position), position) is some(value) {
      is_granted(grants, position, value)
    }
  }
}

pub spec fn writer_has_grant(grants: [Grant], writer: Writer) -> Bool {
  if writer.stage is :writing(_, write) { is_granted(grants, write.position, write.value) }
}

pub spec fn packet_keeps_links(nodes: Nodes, grants: [Grant], packet: Packet) -> Bool {
  match packet.message {
    :ticket(ask, ticket) => grants.has(Grant { service: ask.service, ticket })
    :write(position, value) => is_granted(grants, position, value)
    :seal(_) => packet.to is :node(id) and id.rank == 0
    :sealed(epoch, end) =>
      packet.from is :node(id) and id.rank == 0 and is_sealed(nodes, id, epoch, end)
    else => true
  }
}
