import ./log { Epoch, Ticket }
import ./messages { Message }
import ./samples { entry }

const layout = Layout { chains: 2, length: 2 }

fn Writer.hear(edit self, position: Position, rank: Size, message: Message) -> Outcome? {
  @receive(layout, Packet { from: :node(layout.node(position, rank)), to: :writer(@id), message })
}

fn Writer.grant(edit self, number: Size, position: Position, epoch: Epoch = 0) {
  message = Message.ticket(Ask { number, service: "api" }, Ticket { position, epoch, link: none })
  _ = @receive(layout, Packet { from: :counter, to: :writer(@id), message })
}

fn writer_at(position: Position) -> Writer {
  var writer = Writer.new(0)
  writer.append("api", "up")
  writer.grant(1, position)
  writer
}

test "it writes from head to tail, and has won only when the tail holds its line" {
  var writer = writer_at(5)
  for rank in 0..2 {
    expect writer.receipts.is_empty()
    expect writer.tick(layout)
      == Packet { from: :writer(0), to: :node(layout.node(5, rank)), message: :write(5, entry(0)) }
    outcome = writer.hear(5, rank, :holds(5, entry(0)))
    expect (outcome is some(:won(_))) == (rank == 1)
  }

  expect writer.stage is :idle and writer.receipts.map(receipt => receipt.position) == [5]
}

test "a repeated reply, or one about another position, doesn't move it on" {
  var writer = writer_at(5)
  _ = writer.hear(5, 0, :holds(5, entry(0)))
  expect writer.hear(5, 0, :holds(5, entry(0))) is none
  expect writer.hear(3, 1, :holds(3, entry(0))) is none
  expect writer.stage is :writing(_, ChainWrite { rank: 1, .. })
}

test "after a silence it tries the same position again" {
  var writer = writer_at(5)
  var sent = List<Message>()
  for _ in 0..30 {
    if writer.tick(layout) is some(packet) { sent.push(packet.message) }
  }

  expect sent == List.filled(3, Message.write(5, entry(0)))
}

test "it asks for a new position when it loses one, and ignores the old ticket" {
  (message, loss) = each(
    (Message.holds(5, :junk), Loss.to_junk),
    (Message.holds(5, entry(1)), Loss.to_writer(1)),
    (Message.refused(5, 0), Loss.to_seal),
  )
  var writer = writer_at(5)
  expect writer.hear(5, 0, message) == :lost(5, loss)
  writer.grant(1, 5)
  expect writer.tick(layout)?.message == :ask_position(Ask { number: 2, service: "api" })
}

test "a late refusal doesn't cost it the same position in a later epoch" {
  var writer = writer_at(5)
  _ = writer.hear(5, 0, :refused(5, 0))
  writer.grant(2, 5, epoch: 1)
  expect writer.hear(5, 0, :refused(5, 0)) is none
  expect writer.tick(layout)?.message == :write(5, entry(0, epoch: 1))
}
