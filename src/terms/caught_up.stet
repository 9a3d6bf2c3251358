// The terms in which network.stet and driver.stet claim that a script's read gets to the end of
// the log. The idea is that the counter stands still meanwhile, so its one answer stays true.
import ../cluster { Cluster }
import ../counter { Counter }
import ../log { is_at_or_before }
import ../messages { Packet }
import ../reader { Reader }

// The reader has covered every position that the counter says could hold one of its lines.
pub spec fn has_caught_up(counter: Counter, reader: Reader) -> Bool {
  counter.is_serving()
    and not is_at_or_before(reader.covered, counter.last_position(reader.service))
}

// The reader has caught up, or is in a round that goes that far.
pub spec fn is_catching_up(counter: Counter, reader: Reader) -> Bool {
  :reading(_, last) = reader.stage else return has_caught_up(counter, reader)
  counter.is_serving() and counter.last_position(reader.service) == last
}

// The reader is about to ask the counter for the first time, or is in the round that follows.
pub spec fn is_under_way(cluster: Cluster, id: Size) -> Bool {
  reader = cluster.readers.get(id) else return false
  identical(reader, Reader.new(id, 0, reader.service))
    or (reader.stage is :reading(_, _) and is_catching_up(cluster.counter, reader))
}

// The reader is catching up, or will be once the counter's answer has reached it.
pub spec fn will_catch_up(cluster: Cluster, reader: Reader) -> Bool {
  packet = cluster.in_flight.first() else return is_catching_up(cluster.counter, reader)
  if reader.stage is :asking { return is_about_the_end(cluster.counter, reader, packet) }
  is_catching_up(cluster.counter, reader) and packet.to is not :counter
}

// The packet asks the counter how far this reader has to go, or is the true answer.
spec fn is_about_the_end(counter: Counter, reader: Reader, packet: Packet) -> Bool {
  match packet.message {
    :ask_last(service) =>
      packet.from == :reader(reader.id) and packet.to is :counter and service == reader.service
    :last(last) => packet.to == :reader(reader.id)
      and counter.is_serving()
      and last == counter.last_position(reader.service)
    else => false
  }
}
