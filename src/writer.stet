// A writer appends one line at a time. It asks the counter for a position and writes that
// position's chain itself. It moves to another position only when the head has said that this one
// can never be its own, and not after a silence, which could put the line in the log twice.
import ./chain_write { ChainWrite }
import ./log { Entry, Layout, Line, Position, Service, Value }
import ./messages { Ask, Packet }
import ./timer { ResendTimer }

pub type Stage = idle | asking(Line) | writing(Line, ChainWrite)

// Says that a line is in the log.
pub data Receipt { position: Position, line: Line }

pub type Loss = to_junk | to_writer(Size) | to_seal
pub type Outcome = won(Receipt) | lost(Position, Loss)

pub type Writer {
  pub readonly id: Size,
  pub readonly stage: Stage = :idle,
  pub readonly receipts: List<Receipt> = [],
  pub readonly asks: Size = 0,
  timer: ResendTimer = ResendTimer.new(),
}
  // Its lines carry its id, and are numbered from 0.
  claim every number, receipt in @receipts { is_numbered(receipt.line, @id, number) }
  claim if @stage is :asking(line) | :writing(line, _) { is_numbered(line, @id, @receipts.size) }
  // It never forgets or revises a receipt.
  claim every method { (old @receipts).is_prefix_of(@receipts) }

spec fn is_numbered(line: Line, writer: Int, number: Int) -> Bool {
  line.writer == writer and line.number == number
}

pub fn Writer.new(id: Size) -> Writer { Writer { id } }

pub fn Writer.append(edit self, service: Service, text: Text) {
  require @stage is :idle

  @ask_for(Line { writer: @id, number: @receipts.size, service, text })
}

// Lets a tick pass, and returns the packet to send, if any.
pub fn Writer.tick(edit self, layout: Layout) -> Packet? {
  if not @timer.tick() { return none }
  match @stage {
    :idle => none
    :asking(line) => Packet { from: :writer(@id), to: :counter, message: :ask_position(@ask(line)) }
    :writing(_, write) => write.request(layout, :writer(@id))
  }
}

// Returns how the try for a position ended, if this packet ended it.
pub fn Writer.receive(edit self, layout: Layout, packet: Packet) -> Outcome? {
  // It says that it has won exactly when it keeps a receipt, which is what the proofs are about.
  claim @receipts
    == if result is some(:won(receipt)) { old @receipts + [receipt] } else { old @receipts }

  match @stage {
    :idle => none
    :asking(line) => {
      if packet.message is :ticket(ask, ticket) and ask == @ask(line) {
        value = Value.entry(Entry { line, epoch: ticket.epoch, link: ticket.link })
        @enter(:writing(line, ChainWrite { position: ticket.position, value }))
      }

      none
    }
    :writing(line, write) => @go_on_writing(layout, line, write, packet)
  }
}

fn Writer.go_on_writing(
  edit self,
  layout: Layout,
  line: Line,
  write: ChainWrite,
  packet: Packet,
) -> Outcome? {
  proved require is_numbered(line, @id, @receipts.size)

  if is_refusal(layout, packet, write) { return @lose(line, write.position, :to_seal) }
  next = try write.after(layout, packet)
  if next.value != write.value { return @lose(line, write.position, loss_to(next.value)) }
  if not next.is_done(layout) {
    @enter(:writing(line, next))
    return none
  }

  receipt = Receipt { position: write.position, line }
  @enter(:idle)
  @receipts.push(receipt)
  :won(receipt)
}

// The epoch matters, since a restarted counter may give a writer the position that it was refused.
fn is_refusal(layout: Layout, packet: Packet, write: ChainWrite) -> Bool {
  packet.message is :refused(position, epoch)
    and position == write.position
    and packet.from == :node(layout.head(position))
    and write.value is :entry(entry)
    and entry.epoch == epoch
}

fn loss_to(winner: Value) -> Loss {
  match winner {
    :entry(entry) => :to_writer(entry.line.writer)
    :junk => :to_junk
  }
}

fn Writer.lose(edit self, line: Line, position: Position, loss: Loss) -> Outcome {
  proved require is_numbered(line, @id, @receipts.size)

  @ask_for(line)
  :lost(position, loss)
}

fn Writer.ask(self, line: Line) -> Ask { Ask { number: @asks, service: line.service } }

fn Writer.ask_for(edit self, line: Line) {
  proved require is_numbered(line, @id, @receipts.size)

  @asks += 1
  @enter(:asking(line))
}

fn Writer.enter(edit self, take stage: Stage) {
  proved require if stage is :asking(line) | :writing(line, _) {
    is_numbered(line, @id, @receipts.size)
  }

  @stage = stage
  @timer = ResendTimer.new()
}
