import ./samples { entry }

test "the first value for a position is the one that stays" {
  first = each(entry(0), :junk)
  var node = Node.new()
  expect node.answer(:look(4)) == :empty(4)
  expect node.answer(:write(4, first)) == :holds(4, first)
  expect node.answer(:write(4, each(entry(0), entry(1), :junk))) == :holds(4, first)
  expect node.answer(:look(4)) == :holds(4, first)
  expect node.answer(:look(3)) == :empty(3)
}

test "a seal reports the end of what's stored" {
  var node = Node.new()
  expect node.answer(:seal(1)) == :sealed(1, 0)
  _ = node.answer(:write(6, :junk))
  _ = node.answer(:write(2, :junk))
  expect node.answer(:seal(2)) == :sealed(2, 7)
}

test "a sealed node refuses older entries, even after a late seal, but takes junk" {
  var node = Node.new()
  _ = node.answer(:seal(2))
  _ = node.answer(:seal(1))
  expect node.answer(:write(0, entry(0, epoch: 1))) == :refused(0, 1)
  expect node.answer(:write(0, entry(1, epoch: 2))) == :holds(0, entry(1, epoch: 2))
  expect node.answer(:write(1, :junk)) == :holds(1, :junk)
}

test "a writer that won before the seal is still told so after it" {
  var node = Node.new()
  _ = node.answer(:write(0, entry(0)))
  _ = node.answer(:seal(1))
  expect node.answer(:write(0, entry(0))) == :holds(0, entry(0))
}
