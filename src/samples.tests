// The values and helpers that several modules' tests use. Only one that needs a module's private
// parts, to force a fault or to run main, is kept in that module's tests, and marked `pub` there.
import ./log { Entry, Epoch, Layout, Line, Link, Value }
import ./rehearsal { Rehearsal }
import ./settings { Settings }
import ./transcript { Transcript }

// The first line of a writer.
pub fn entry(writer: Size, service: Str = "api", epoch: Epoch = 0, link: Link = none) -> Value {
  :entry(Entry { line: Line { writer, number: 0, service, text: "up" }, epoch, link })
}

type Few = Int where 1 <= it <= 4
type UpTo40 = Int where 0 <= it <= 40
type UpTo12 = Int where 1 <= it <= 12

data Weather { patience: UpTo40, delay: UpTo12, loss: UpTo40, repeats: UpTo40 }
data Shape { writers: UpTo12, readers: Few, chains: Few, chain_length: Few }

// Settings to generate, whose runs are short enough for a test.
pub type Scenario {
  seed: Int,
  shape: Shape,
  weather: Weather,
  spared_lines: UpTo40,
  writer_kills: UpTo40,
  counter_kills: UpTo40,
}

pub fn Scenario.settings(self) -> Settings {
  Settings {
    seed: @seed,
    lines: @spared_lines + @writer_kills,
    writers: @shape.writers,
    readers: @shape.readers,
    chains: @shape.chains,
    chain_length: @shape.chain_length,
    writer_kills: @writer_kills,
    counter_kills: @counter_kills,
    patience: @weather.patience,
    delay: @weather.delay,
    loss: @weather.loss,
    repeats: @weather.repeats,
  }
}

pub const three_by_three = Layout { chains: 3, length: 3 }

// The script's lines are separated by semicolons.
pub fn take_lines(edit rehearsal: Rehearsal, script: Str) {
  for line in script.split(';') { rehearsal.take_line(line) }
}

pub fn rehearse(script: Str, layout: Layout = three_by_three) -> Transcript {
  var rehearsal = Rehearsal.new(layout)
  take_lines(edit rehearsal, script)
  rehearsal.into_transcript()
}

// The rows below a section's header, with one space between words.
pub fn rows_of(report: Str, title: Str) -> List<Text> {
  for part in report.split_text("\n\n") {
    lines = part.lines()
    if lines.first() == title { return lines[2..].map(line => line.words().list().join(" ")) }
  }

  expect report.lines().has("{title}: none")
  []
}
