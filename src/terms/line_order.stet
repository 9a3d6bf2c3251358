// The terms in which cluster.stet claims that a writer's lines keep their text and their order.
// The idea for the order is that a writer only takes a ticket that answers its latest request, so
// the counter handed it out after the writer's earlier lines were stored.
import ../log { Line, Position }
import ../messages { Packet }
import ../writer { Receipt, Writer }

// The writer has a receipt for this very line, or is working on it.
pub spec fn has_line(writer: Writer, line: Line) -> Bool {
  if writer.receipts.get(line.number) is some(receipt) { return receipt.line == line }
  writer.stage is :asking(current) | :writing(current, _) and current == line
}

// The writer has made up no line, and altered none.
pub spec fn has_only(writer: Writer, given: [Line]) -> Bool {
  (every receipt in writer.receipts { given.has(receipt.line) })
    and if writer.stage is :asking(line) | :writing(line, _) { given.has(line) }
}

// Each writer's numbers rise in the order that it was given its lines.
pub spec fn numbers_rise(given: [Line]) -> Bool {
  every later in 0..given.size {
    every earlier in 0..later {
      if given[earlier].writer == given[later].writer {
        given[earlier].number < given[later].number
      }
    }
  }
}

pub spec fn is_past(receipts: [Receipt], position: Position) -> Bool {
  every receipt in receipts { receipt.position < position }
}

pub spec fn positions_rise(writer: Writer) -> Bool {
  (every later in 0..writer.receipts.size {
    every earlier in 0..later {
      writer.receipts[earlier].position < writer.receipts[later].position
    }
  }) and if writer.stage is :writing(_, write) { is_past(writer.receipts, write.position) }
}

pub spec fn packet_keeps_order(writers: [Writer], packet: Packet) -> Bool {
  match packet.message {
    :ask_position(ask) =>
      packet.from is :writer(id) and writers.get(id) is some(writer) and ask.number <= writer.asks
    :ticket(ask, ticket) => packet.to is :writer(id)
      and writers.get(id) is some(writer)
      and ask.number <= writer.asks
      and if ask.number == writer.asks and writer.stage is :asking(_) {
        is_past(writer.receipts, ticket.position)
      }
    else => true
  }
}
