// The rules of NOTES.md, as they follow from a Cluster's claims. So they hold after any steps in
// any order: whatever is lost, repeated or late, whoever dies, and however often the counter
// restarts.
import ./cluster { Cluster }
import ./log { Line, NodeId, Position, Service }
import ./reader { has_no_repeats }
import ./writer { Receipt }
import ./terms/caught_up { has_caught_up }
import ./terms/stored { held, keeps_all, line_at_head }

// A Cluster claims this of each step, and by `steps_add_up` it's true of any run of steps.
pub spec fn leads_to(earlier: Cluster, later: Cluster) -> Bool {
  later.layout == earlier.layout and keeps_all(earlier.nodes, later.nodes)
}

pub proof fn steps_add_up(first: Cluster, second: Cluster, third: Cluster) {
  claim leads_to(first, first)
  claim if leads_to(first, second) and leads_to(second, third) { leads_to(first, third) }
}

// Rule 1. Whoever reads a position, then or later, reads the same thing.
pub proof fn reads_never_change(earlier: Cluster, later: Cluster, one: Size, other: Size) {
  require leads_to(earlier, later), one < earlier.readers.size, other < later.readers.size

  claim every first in earlier.readers[one].seen {
    every second in later.readers[other].seen {
      if first.position == second.position { first.value == second.value }
    }
  }
}

// Rule 2. No node holds anything but what the head of the position's chain holds.
pub proof fn copies_come_from_the_head(cluster: Cluster, id: NodeId, position: Position) {
  claim if held(cluster.nodes, id, position) is some(value) {
    held(cluster.nodes, cluster.layout.head(position), position) == value
  }
}

// Rule 2. By the time that a position has been read, its whole chain holds what was read.
pub proof fn reading_completes(cluster: Cluster, reader: Size, rank: Size) {
  require reader < cluster.readers.size, rank < cluster.layout.length

  claim every seen in cluster.readers[reader].seen {
    held(cluster.nodes, cluster.layout.node(seen.position, rank), seen.position) == seen.value
  }
}

// Rule 3. No two writers are ever told that they won the same position.
pub proof fn one_winner(earlier: Cluster, later: Cluster, one: Size, other: Size) {
  require leads_to(earlier, later), one < earlier.writers.size, other < later.writers.size

  claim every first in earlier.writers[one].receipts {
    every second in later.writers[other].receipts {
      if first.position == second.position { one == other and first.line == second.line }
    }
  }
}

// Rule 3. Whoever reads a position that a writer has won finds that writer's line.
pub proof fn receipts_are_true(cluster: Cluster, writer: Size, reader: Size) {
  require writer < cluster.writers.size, reader < cluster.readers.size

  claim every receipt in cluster.writers[writer].receipts {
    every seen in cluster.readers[reader].seen {
      if seen.position == receipt.position {
        seen.value is :entry(entry) and entry.line == receipt.line
      }
    }
  }
}

// Rule 4. No line is stored at two positions.
pub proof fn no_line_twice(cluster: Cluster, one: Position, other: Position) {
  claim if line_at_head(cluster, one) is some(first)
      and line_at_head(cluster, other) is some(second)
      and first.writer == second.writer
      and first.number == second.number {
    one == other
  }
}

// Rule 5. A read that has caught up lists exactly the lines at the heads that it's after.
pub proof fn finished_reads_are_exact(cluster: Cluster, id: Size) {
  require id < cluster.readers.size, has_caught_up(cluster.counter, cluster.readers[id])

  spec reader = cluster.readers[id]
  claim every position: Position {
    every line: Line {
      reader.lines().has((position, line))
        == (line_at_head(cluster, position) == line
          and (reader.service is none or reader.service == line.service))
    }
  } by {
    // Each of its lines is in the part that the reader has covered, where it has missed none.
    counter_hides_no_line(cluster, reader.service, position)
    if position < reader.covered { readers_find_their_lines(cluster, id, position, line) }
  }
}

// Rule 5, after a handover. A later read that's after the line finds it, whichever way it went.
pub proof fn handed_over_lines_are_found(earlier: Cluster, later: Cluster, id: Size, line: Line) {
  require leads_to(earlier, later)
  require id < later.readers.size, has_caught_up(later.counter, later.readers[id])
  require later.readers[id].service is none or later.readers[id].service == line.service

  // A head had it, so it wasn't sent again.
  spec found = later.readers[id].lines()
  claim every position: Position {
    if line_at_head(earlier, position) == line { found.has((position, line)) }
  }

  // Or it was given to another writer, which has since been idle.
  spec is_finished = earlier.given.has(line)
    and earlier.writers.get(line.writer) is some(writer)
    and writer.stage is :idle
  claim if is_finished {
    any position: Position { found.has((position, line)) }
  }

  finished_reads_are_exact(later, id)

  // An idle writer's lines are all at their heads, so the second case follows from the first.
  if is_finished {
    no_line_is_dropped(earlier, line, 0)
    position = earlier.writers[line.writer].receipts[line.number].position
    prove line_at_head(later, position) == line
    prove found.has((position, line))
  }
}

// Rule 7. A node holds only lines that a writer was given, with the same service and text.
pub proof fn lines_keep_their_text(cluster: Cluster, id: NodeId, position: Position) {
  claim if held(cluster.nodes, id, position) is some(:entry(entry)) {
    cluster.given.has(entry.line)
  }
}

// Rule 7. Once a writer is idle, a whole chain holds each line that it was given.
pub proof fn no_line_is_dropped(cluster: Cluster, line: Line, rank: Size) {
  require cluster.given.has(line), rank < cluster.layout.length

  claim line.writer < cluster.writers.size
  claim if cluster.writers[line.writer].stage is :idle {
    cluster.writers[line.writer].receipts.get(line.number) is some(Receipt { position, .. })
      and held(cluster.nodes, cluster.layout.node(position, rank), position) is some(:entry(entry))
      and entry.line == line
  }
}

// Rule 7. Of two lines that a writer was given, the first is at the earlier position.
pub proof fn lines_keep_their_order(
  cluster: Cluster,
  first: Size,
  second: Size,
  one: Position,
  other: Position,
) {
  require first < second < cluster.given.size

  claim if line_at_head(cluster, one) == cluster.given[first]
      and line_at_head(cluster, other) == cluster.given[second]
      and cluster.given[first].writer == cluster.given[second].writer {
    one < other
  }
}

// The rest are steps toward rule 5, or say more about how a read goes. They hold of any reader,
// however far it has got.

// No entry's link skips an earlier line of its service, however late that line arrives.
pub proof fn links_skip_no_line(cluster: Cluster, earlier: Position, later: Position) {
  require earlier < later

  claim if line_at_head(cluster, earlier) is some(line)
      and held(cluster.nodes, cluster.layout.head(later), later) is some(:entry(entry))
      and line.service == entry.line.service {
    entry.link is some(target) and earlier <= target
  }
}

// Every link leads to an earlier position, so that following them comes to an end.
pub proof fn links_lead_back(cluster: Cluster, id: NodeId, position: Position) {
  claim if held(cluster.nodes, id, position) is some(:entry(entry)) and entry.link is some(target) {
    target < position
  }
}

// The counter never tells a reader to stop short of a line that it's after.
pub proof fn counter_hides_no_line(cluster: Cluster, service: Service?, position: Position) {
  require cluster.counter.is_serving()

  claim if line_at_head(cluster, position) is some(line)
      and (service is none or service == line.service) {
    cluster.counter.last_position(service) is some(last) and position <= last
  }
}

// As far as a reader has got, it has found its service's lines and no others. That includes a line
// that's only at the head. A reader with no service has found every line.
pub proof fn readers_find_their_lines(cluster: Cluster, id: Size, position: Position, line: Line) {
  require id < cluster.readers.size, position < cluster.readers[id].covered

  spec reader = cluster.readers[id]
  claim reader.lines().has((position, line))
    == (line_at_head(cluster, position) == line
      and (reader.service is none or reader.service == line.service))
}

// A reader reads no position twice, and lists each of its lines once, in the log's order.
pub proof fn readers_repeat_nothing(cluster: Cluster, id: Size) {
  require id < cluster.readers.size

  spec reader = cluster.readers[id]
  claim has_no_repeats(reader.seen)
  claim every at in 1..reader.lines().size { reader.lines()[at - 1].0 < reader.lines()[at].0 }
}
