// The steps that a script is made of, and how each is written.
import ./log { NodeId, Service }

pub type Step =
  // With `pause_at`, the writer pauses once that many nodes have confirmed its position.
  | append(writer: Text, service: Service, text: Text, pause_at: Size?)
  | resume(writer: Text)
  | kill(writer: Text)
  | handover(from: Text, to: Text)
  | restart
  | resume_counter
  | down(NodeId)
  | up(NodeId)
  | read(Service?)

// Why a step is malformed, or doesn't fit.
pub data Mistake { message: Text }

const white_space = ascii_set(" \t\n\r\u{c}")
const name_characters = ascii_set_where(c => c is 'a'..='z' | 'A'..='Z' | '0'..='9' | '-' | '_')

// Returns none for a blank line or a comment.
pub fn parse(line: [u8]) -> Step? {
  // Rule 10. Whatever is accepted has only white space on one side of each CR.
  claim if succeeds {
    every at, byte in line {
      if byte == '\r' { is_white_space(line[..at]) or is_white_space(line[at..]) }
    }
  }

  trimmed = line.trim()
  if trimmed.has('\r') {
    fail Mistake { message: "it has a CR inside it, but lines have to end in LF or CR LF" }
  }

  if trimmed.is_empty() or trimmed.starts_with("#") { return none }

  (verb, rest) = cut_word(trimmed.utf8() else fail Mistake { message: "it isn't UTF-8" })
  match verb {
    "append" => {
      (writer, entry) = cut_word(rest)
      parse_append(writer, entry, none)
    }
    "begin" => {
      (writer, after_writer) = cut_word(rest)
      (count, entry) = cut_word(after_writer)
      parse_append(
        writer,
        entry,
        parse_number(count) else fail expected("a number of nodes", count),
      )
    }
    "resume" => if rest == "counter" { :resume_counter } else { :resume(parse_writer(rest)) }
    "kill" => :kill(parse_writer(rest))
    "handover" => {
      (from, to) = cut_word(rest)
      :handover(parse_writer(from), parse_writer(to))
    }
    "restart" => if rest.is_empty() { :restart } else { fail expected("nothing more", rest) }
    "down" => :down(parse_node(rest) else fail expected("a node such as 1.2", rest))
    "up" => :up(parse_node(rest) else fail expected("a node such as 1.2", rest))
    "read" => :read(if rest.is_empty() { none } else { parse_name("a service", rest) })
    else => fail expected("append, begin, resume, kill, handover, restart, down, up or read", verb)
  }
}

spec fn is_white_space(text: [u8]) -> Bool {
  every byte in text { byte is ' ' | '\t' | '\n' | '\r' | '\u{c}' }
}

fn cut_word(text: Str) -> (Str, Str) {
  end = text.bytes.find_in(white_space) else text.size
  (text[..end], text[end..].trim_start())
}

fn parse_append(writer: Str, entry: Str, pause_at: Size?) -> Step {
  (service, text) = cut_word(entry)
  step = Step.append(parse_writer(writer), parse_name("a service", service), text, pause_at)
  if text.is_empty() { fail expected("the text to append", text) }
  step
}

fn parse_writer(word: Str) -> Text {
  if word == "counter" { fail expected("a writer", word) }
  parse_name("a writer", word)
}

fn parse_name(kind: Str, word: Str) -> Text {
  if word.is_empty() or not word.bytes.all(byte => name_characters.has(byte)) {
    fail expected("{kind}, in ASCII letters, digits, - and _", word)
  }

  word
}

fn parse_node(word: Str) -> NodeId? {
  (chain, rank) = word.cut('.')
  NodeId { chain: try parse_number(chain), rank: try parse_number(try rank) }
}

fn parse_number(word: Str) -> Size? { Size.of(try word.parse_digits(10)) }

fn expected(what: Str, found: Str) -> Mistake {
  Mistake {
    message: "expected {what}" + if found.is_empty() { "" } else { ", but found \"{found}\"" },
  }
}
