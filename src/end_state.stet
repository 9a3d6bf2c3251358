// What the nodes and the writers ended up with. A random run and a script both leave one.
import ./cluster { Cluster }
import ./log { Line, Position, Value }
import ./writer { Receipt }

pub data EndState {
  copies: List<List<Value?>>,  // for each position, what its chain holds from head to tail
  submitted: List<Line>,       // every line that a writer was given
  receipts: List<Receipt>,
  is_stuck: Bool,  // it was stopped, since it would never have finished
}

pub fn EndState.of(cluster: Cluster, take submitted: List<Line>, is_stuck: Bool) -> EndState {
  EndState {
    copies: List.filled_by(cluster.end(), position => cluster.copies(position)),
    submitted,
    receipts: cluster.writers.flat_map(writer => copy writer.receipts),
    is_stuck,
  }
}

// What the position's tail holds.
pub fn EndState.value_at(self, position: Position) -> read Value? {
  try (try @copies.get(position)).last()
}

// The log as its tails hold it, without its junk.
pub fn EndState.lines(self) -> List<(Position, Line)> {
  var lines = List<(Position, Line)>()
  for position in 0..@copies.size {
    if @value_at(position) is some(:entry(entry)) { lines.push((position, entry.line)) }
  }

  lines
}
