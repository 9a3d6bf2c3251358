// Values that several modules' tests use.
import ./log { Entry, Epoch, Line, Link, Value }

// The first line of a writer.
pub fn entry(writer: Size, service: Str = "api", epoch: Epoch = 0, link: Link = none) -> Value {
  :entry(Entry { line: Line { writer, number: 0, service, text: "up" }, epoch, link })
}
