// What a script keeps of its reads. Any number of them may pass over the whole log, so a reader
// isn't kept beyond its step.
import ./cluster { Cluster }
import ./log { Layout, Line, Position, Service }
import ./reader { Sighting }
import ./terms/agreement { reaches }
import ./terms/stored { Nodes, line_at_head }

// What a read that finished has to show. Readers are numbered from 0, in the script's order.
pub data Findings {
  reader: Size,
  service: Service?,
  lines: List<(Position, Line)>,
  positions_read: Size,
  end: Position,  // no node held anything at or after this
}

// It lists exactly the lines at the heads that it was after, once each and in the log's order.
pub spec fn is_complete(findings: Findings, cluster: Cluster) -> Bool {
  opaque
  (every position: Position {
    every line: Line {
      findings.lines.has((position, line))
        == (line_at_head(cluster, position) == line
          and (findings.service is none or findings.service == line.service))
    }
  }) and every at in 1..findings.lines.size { findings.lines[at - 1].0 < findings.lines[at].0 }
}

// All that any position has been read as, and by which reader. One that reads the same thing as the
// position's first reader adds nothing.
pub type Sightings {
  first: List<(Size, Sighting)?> = [],  // by position
  differing: List<(Size, Sighting)> = [],
}

pub fn Sightings.new() -> Sightings { Sightings {} }

pub spec fn Sightings.has(self, sighting: Sighting) -> Bool {
  opaque
  (@first.get(sighting.position) is some(some((_, first))) and first == sighting)
    or any (_, other) in @differing { other == sighting }
}

pub spec fn Sightings.includes(self, earlier: Sightings) -> Bool {
  every sighting: Sighting {
    if earlier.has(sighting) { @has(sighting) }
  }
}

// Each position's whole chain holds what it was read as, so all readers have read the same there.
pub spec fn Sightings.agree_with(self, layout: Layout, nodes: Nodes) -> Bool {
  every sighting: Sighting {
    if @has(sighting) {
      reaches(layout, nodes, sighting.position, sighting.value, layout.length)
    }
  }
}

pub fn Sightings.add(edit self, reader: Size, take seen: List<Sighting>) {
  claim every sighting: Sighting {
    @has(sighting) == ((old self).has(sighting) or (old seen).has(sighting))
  }

  for sighting in take seen {
    @first.grow_to(sighting.position + 1, none)
    match @first[sighting.position] {
      none => @first[sighting.position] = (reader, sighting)
      some((_, first)) => if sighting != first { @differing.push((reader, sighting)) }
    }
  }
}

pub fn Sightings.for_each(self, visit: fn(Size, Sighting)) {
  for kept in @first {
    if kept is some((reader, sighting)) { visit(reader, sighting) }
  }

  for (reader, sighting) in @differing { visit(reader, sighting) }
}
