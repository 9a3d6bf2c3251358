// The terms in which cluster.stet claims that a writer's lines keep their text and their order.
import ./log { Line }
import ./writer { Writer }

// The writer has a receipt for this very line, or is working on it.
pub spec fn has_line(writer: Writer, line: Line) -> Bool {
  if writer.receipts.get(line.number) is some(receipt) { return receipt.line == line }
  writer.stage is :asking(current) | :writing(current, _) and current == line
}

// The writer has made up no line, and altered none.
pub spec fn has_only(writer: Writer, given: [Line]) -> Bool {
  (every receipt in writer.receipts { given.has(receipt.line) })
    and if writer.stage is :asking(line) | :writing(line, _) { given.has(line) }
}

// Each writer's numbers rise in the order that it was given its lines.
pub spec fn numbers_rise(given: [Line]) -> Bool {
  every later in 0..given.size {
    every earlier in 0..later {
      if given[earlier].writer == given[later].writer {
        given[earlier].number < given[later].number
      }
    }
  }
}
