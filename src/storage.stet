// A storage node. It keeps the first value that it accepts for each position, and it needn't know
// its place in a chain, since clients do the copying.
import ./log { Epoch, Position, Value }
import ./messages { Message }

pub type Node {
  pub readonly slots: Map<Position, Value> = Map(),
  pub readonly epoch: Epoch = 0,  // entries from earlier epochs are refused
  pub readonly end: Position = 0,
}
  claim every position, _ in @slots { position < @end }
  // What's stored is never changed or removed, and a seal is never lifted.
  claim every method {
    @epoch >= old @epoch and every position, value in old @slots { @slots.get(position) == value }
  }

pub fn Node.new() -> Node { Node {} }

// Returns the reply, or none if the message isn't a request to a storage node.
pub fn Node.answer(edit self, request: Message) -> Message? {
  // Junk is never refused, so a hole can always be filled. Nor is an entry of the current epoch.
  claim if request is :write(position, value)
      and not (value is :entry(entry) and entry.epoch < old @epoch) {
    result == :holds(position, (old @slots).get(position) else value)
  }

  match request {
    :write(position, value) => @write(position, value)
    :look(position) => @look(position)
    :seal(epoch) => {
      @epoch = max(@epoch, epoch)
      :sealed(epoch, @end)
    }
    else => none
  }
}

fn Node.look(self, position: Position) -> Message {
  if @slots.get(position) is some(value) { :holds(position, value) } else { :empty(position) }
}

fn Node.write(edit self, position: Position, value: Value) -> Message {
  // This comes before the seal. Otherwise a writer that had won, and lost the reply, would be
  // refused, and would append its line again.
  if @slots.get(position) is some(held) { return :holds(position, held) }
  if value is :entry(entry) and entry.epoch < @epoch { return :refused(position, entry.epoch) }

  @slots[position] = value
  @end = max(@end, position + 1)
  :holds(position, value)
}
