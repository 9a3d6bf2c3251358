// The record of a random run, which the report prints and the audit checks.
import ./end_state { EndState }
import ./incidents { Incident }
import ./log { NodeId, Position, Value }
import ./reader { Reader }

pub data Run { state: EndState, readers: List<Reader>, history: History }

// What happened along the way.
pub data History {
  ticks: Size = 0,
  traffic: Traffic = Traffic {},
  incidents: List<(Size, Incident)> = [],  // each with its tick
  repairs: List<Repair> = [],
}

pub data Traffic { delivered: Size = 0, lost: Size = 0, repeated: Size = 0 }

// A reader gave a node a value that it lacked.
pub data Repair { tick: Size, reader: Size, node: NodeId, position: Position, value: Value }
