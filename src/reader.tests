import ./messages { Message }
import ./samples { entry }

const layout = Layout { chains: 2, length: 3 }

fn Reader.hear(edit self, position: Position, rank: Size, message: Message) {
  @receive(layout, Packet { from: :node(layout.node(position, rank)), to: :reader(@id), message })
}

fn Reader.hear_last(edit self, last: Link) {
  @receive(layout, Packet { from: :counter, to: :reader(@id), message: :last(last) })
}

fn to_node(position: Position, rank: Size, message: Message) -> Packet {
  Packet { from: :reader(0), to: :node(layout.node(position, rank)), message }
}

test "it reads each new position once, in order, from the tails" {
  var reader = Reader.new(0, patience: 5)
  for first in [0, 2] {
    expect reader.tick(layout)?.message == :ask_last(none)
    reader.hear_last(Position.of(first - 1))  // nothing new
    reader.hear_last(first + 1)
    for position in first..first + 2 {
      expect reader.tick(layout) == to_node(position, 2, :look(position))
      reader.hear(position, 2, :holds(position, entry(position)))
    }
  }

  expect reader.seen == List.filled_by(4, at => Sighting { position: at, value: entry(at) })
}

test "it takes no other node's word for a position" {
  var reader = Reader.new(0, patience: 5)
  reader.hear_last(0)
  reader.hear(0, each(0, 1), :holds(0, entry(0)))
  expect reader.seen.is_empty()
}

test "it leaves an empty position alone until its patience runs out" {
  var reader = Reader.new(0, patience: 5)
  reader.hear_last(0)
  for _ in 0..5 {
    reader.hear(0, 2, :empty(0))
    expect reader.stage is :reading(:looking(_, _), _)
    _ = reader.tick(layout)
  }

  reader.hear(0, 2, :empty(0))
  expect reader.tick(layout) == to_node(0, 0, :write(0, :junk))
}

test "a repair copies down whatever the head holds" {
  at_head = each(Value.junk, entry(7))
  var reader = Reader.new(0, patience: 0)
  reader.hear_last(0)
  reader.hear(0, 2, :empty(0))
  reader.hear(0, 0, :holds(0, at_head))
  for rank in 1..3 {
    expect reader.seen.is_empty()
    expect reader.tick(layout) == to_node(0, rank, :write(0, at_head))
    reader.hear(0, rank, :holds(0, at_head))
  }

  expect reader.seen == [Sighting { position: 0, value: at_head }]
}

// Answers its looks from `values` for one round, and returns the positions that it looked at.
fn Reader.walk(edit self, values: [Value], last: Position) -> List<Position> {
  var visited = List<Position>()
  @hear_last(last)
  while @tick(layout)?.message is some(:look(position)) {
    visited.push(position)
    @hear(position, 2, :holds(position, values[position]))
  }

  visited
}

test "a service's reader follows links, and steps back over junk and other services' lines" {
  values = [
    entry(0, "api"),
    entry(1, "db"),
    entry(2, "api", link: 0),
    entry(3, "db", link: 1),
    Value.junk,
    entry(5, "db", link: 3),
    entry(6, "api", link: 4),
    entry(7, "db", link: 5),
    entry(8, "api", link: 6),
  ]
  var reader = Reader.new(0, patience: 5, service: "api")
  expect reader.walk(values, last: 6) == [6, 4, 3, 2, 0]

  // The next round stops where it meets the first.
  expect reader.walk(values, last: 8) == [8]
  expect reader.lines().map(((position, _)) => position) == [0, 2, 6, 8]
}
