// The counter hands out positions, each with a link to its service's previous one. No line passes
// through it, and the only thing that survives its restart is its epoch.
import ./log { Epoch, Layout, Link, NodeId, Position, Service, Ticket, position_before }
import ./messages { Message, Packet }
import ./timer { ResendTimer }

pub type Counter {
  pub readonly epoch: Epoch = 0,
  // The chains whose heads haven't confirmed this epoch's seal. It serves once there are none.
  pub readonly unsealed: Set<Size> = Set(),
  // Where this epoch began. It doesn't know whose lines are before that.
  pub readonly first: Position = 0,
  pub readonly next: Position = 0,
  pub readonly latest: Map<Service, Position> = Map(),
  timer: ResendTimer = ResendTimer.new(),
}
  claim @first <= @next
  claim every _, position in @latest { @first <= position < @next }
  claim @unsealed.is_empty() or @latest.is_empty()

// The counter of an empty log, which has nothing to seal.
pub fn Counter.new() -> Counter { Counter {} }

// It will go on from the last position that's stored, so it may repeat some that it handed out. The
// seals keep their first holders from winning those. Otherwise links would skip such a line, and a
// writer's lines could be out of order. Rules 1 to 3 don't depend on the seals.
pub fn Counter.restart(edit self, layout: Layout) {
  var unsealed = Set<Size>()
  for chain in 0..layout.chains { unsealed.add(chain) }

  self = Counter { epoch: @epoch + 1, unsealed }
}

pub fn Counter.is_serving(self) -> Bool { @unsealed.is_empty() }

// The last position that may hold a line of this service, or with none, of any service.
pub fn Counter.last_position(self, service: Service?) -> Link {
  name = service else return position_before(@next)
  if @latest.get(name) is some(position) { position } else { position_before(@first) }
}

// Lets a tick pass, and returns the packets to send.
pub fn Counter.tick(edit self) -> List<Packet> {
  if not @timer.tick() { return [] }
  @unsealed.keys().map(chain => {
    Packet { from: :counter, to: :node(NodeId { chain, rank: 0 }), message: :seal(@epoch) }
  })
}

// Returns the reply, if there is one. Clients that ask while it's sealing will ask again.
pub fn Counter.answer(edit self, packet: Packet) -> Message? {
  // What it tells a reader is what guarantees.stet proves to hide no line.
  claim if result is some(:last(last)) {
    @is_serving() and packet.message is :ask_last(service) and last == @last_position(service)
  }

  // Once it's serving, it turns nobody away.
  claim if (old self).is_serving() {
    (result is some(:ticket(_, _))) == (packet.message is :ask_position(_))
      and (result is some(:last(_))) == (packet.message is :ask_last(_))
  }

  match packet.message {
    :ask_position(ask) if @is_serving() => :ticket(ask, @hand_out(ask.service))
    :ask_last(service) if @is_serving() => :last(@last_position(service))
    :sealed(epoch, end) if epoch == @epoch and packet.from is :node(head) => {
      @note_sealed(head.chain, end)
      none
    }
    else => none
  }
}

fn Counter.hand_out(edit self, service: Service) -> Ticket {
  proved require @is_serving()

  ticket = Ticket { position: @next, epoch: @epoch, link: @last_position(service) }
  @latest[service] = @next
  @next += 1
  ticket
}

fn Counter.note_sealed(edit self, chain: Size, end: Position) {
  if not @unsealed.has(chain) { return }
  @unsealed.swap_remove(chain)
  @first = max(@first, end)
  @next = @first
}
