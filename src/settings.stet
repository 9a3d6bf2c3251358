import cli
import ./log { Count }
import ./workload { Source }

// At 100, no run would ever end.
pub type Percent = Int where 0 <= it <= 99

// Simulates a shared log while its writers and its counter are killed, and prints the log and every
// repair.
pub data Settings {
  seed: Int = 1,            // the same seed and options give the same run
  lines: Size = 24,         // how many lines to append
  writers: Count = 4,       // how many writers work at once
  readers: Count = 2,       // readers of the whole log, besides one for each service
  chains: Count = 3,        // how many chains of storage nodes
  chain_length: Count = 3,  // nodes in each chain
  writer_kills: Size = 4,   // how many lines have their writer killed partway
  counter_kills: Size = 1,  // how many times the counter is killed
  patience: Size = 40,      // ticks that a reader waits before it repairs a position
  delay: Count = 2,         // ticks that a packet takes, on average
  loss: Percent = 3,        // the percentage of packets that are lost
  repeats: Percent = 2,     // the percentage of packets that arrive again later
  service: Source? = none,  // print only this service's lines, as its backward links find them
  // rehearse its steps (- is standard input), with only --chains and --chain-length
  script: Text? = none,
}
  // Beside --script both options are refused anyway, and the message has to say that instead.
  where script is not none or writer_kills <= lines, "--writer-kills can't be more than --lines"

pub Settings is cli.Cli { service as "--service", script as "--script FILE" }
