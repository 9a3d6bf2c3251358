import ./messages { Ask }

const layout = Layout { chains: 2, length: 2 }

fn Counter.ticket_for(edit self, service: Str) -> Ticket? {
  message = Message.ask_position(Ask { number: 0, service })
  reply = @answer(Packet { from: :writer(0), to: :counter, message })
  if reply is some(:ticket(_, ticket)) { ticket } else { none }
}

fn Counter.last_for(edit self, service: Service?) -> Message? {
  @answer(Packet { from: :reader(0), to: :counter, message: :ask_last(service) })
}

fn Counter.confirm(edit self, chain: Size, epoch: Epoch, end: Position) {
  head = NodeId { chain, rank: 0 }
  _ = @answer(Packet { from: :node(head), to: :counter, message: :sealed(epoch, end) })
}

test "positions count up, and each links to its service's previous one" {
  var counter = Counter.new()
  expect counter.last_for(none) == :last(none)
  expect counter.ticket_for("api") == Ticket { position: 0, epoch: 0, link: none }
  expect counter.ticket_for("db") == Ticket { position: 1, epoch: 0, link: none }
  expect counter.ticket_for("api") == Ticket { position: 2, epoch: 0, link: 0 }
  expect counter.last_for(none) == :last(2)
  expect counter.last_for("db") == :last(1)
  expect counter.last_for("auth") == :last(none)
}

test "after a restart it serves nobody until every head has confirmed this epoch's seal" {
  var counter = Counter.new()
  counter.restart(layout)
  counter.restart(layout)
  expect counter.tick().map(packet => packet.message) == [Message.seal(2), :seal(2)]
  counter.confirm(0, epoch: 2, end: 3)
  counter.confirm(0, epoch: 2, end: 3)
  counter.confirm(1, epoch: 1, end: 0)
  expect counter.ticket_for("api") is none and counter.last_for(none) is none
  counter.confirm(1, epoch: 2, end: 2)
  expect counter.ticket_for("api") == Ticket { position: 3, epoch: 2, link: 2 }
}

test "it repeats a position that was never stored, and a late confirmation doesn't set it back" {
  var counter = Counter.new()
  expect counter.ticket_for("api")?.position == 0
  counter.restart(layout)
  for chain in 0..2 { counter.confirm(chain, epoch: 1, end: 0) }
  expect counter.ticket_for("db") == Ticket { position: 0, epoch: 1, link: none }
  counter.confirm(1, epoch: 1, end: 0)
  expect counter.ticket_for("db") == Ticket { position: 1, epoch: 1, link: 0 }
}
