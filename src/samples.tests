// Values that several modules' tests use.
import ./log { Entry, Epoch, Line, Link, Value }
import ./settings { Settings }

// The first line of a writer.
pub fn entry(writer: Size, service: Str = "api", epoch: Epoch = 0, link: Link = none) -> Value {
  :entry(Entry { line: Line { writer, number: 0, service, text: "up" }, epoch, link })
}

type Few = Int where 1 <= it <= 4
type UpTo40 = Int where 0 <= it <= 40
type UpTo12 = Int where 1 <= it <= 12

data Weather { patience: UpTo40, delay: UpTo12, loss: UpTo40, repeats: UpTo40 }
data Shape { writers: UpTo12, readers: Few, chains: Few, chain_length: Few }

// Settings to generate, whose runs are short enough for a test.
pub type Scenario {
  seed: Int,
  shape: Shape,
  weather: Weather,
  spared_lines: UpTo40,
  writer_kills: UpTo40,
  counter_kills: UpTo40,
}

pub fn Scenario.settings(self) -> Settings {
  Settings {
    seed: @seed,
    lines: @spared_lines + @writer_kills,
    writers: @shape.writers,
    readers: @shape.readers,
    chains: @shape.chains,
    chain_length: @shape.chain_length,
    writer_kills: @writer_kills,
    counter_kills: @counter_kills,
    patience: @weather.patience,
    delay: @weather.delay,
    loss: @weather.loss,
    repeats: @weather.repeats,
  }
}
