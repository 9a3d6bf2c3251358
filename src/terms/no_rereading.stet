// The terms in which cluster.stet claims that no reader reads a position twice. The idea is that a
// round starts where the last one ended, and only moves one way, since every link leads back.
import ../log { Position }
import ../reader { Reader, has_no_repeats }

// The reader has left this position behind, in an earlier round or in this one.
spec fn has_passed(reader: Reader, position: Position) -> Bool {
  if position < reader.covered { return true }
  :reading(lookup, last) = reader.stage else return false
  at = lookup.position()
  if reader.service is none { position < at } else { at < position <= last }
}

pub spec fn never_turns_back(reader: Reader) -> Bool {
  has_no_repeats(reader.seen)
    and (every sighting in reader.seen { has_passed(reader, sighting.position) })
    and if reader.stage is :reading(lookup, last) { reader.covered <= lookup.position() <= last }
}
