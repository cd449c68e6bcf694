fn label(name: Str, left: Int, top: Int) -> Label {
  block = lettering.Style { size: 10 }.wrapped(name, 100)
  Label { name, block, align: :left, box: Box { left, top, right: left + 50, bottom: top + 20 } }
}

test "a name is taken if it's new and has clear space" {
  var board = Board()
  expect board.try_add(label("Bank", 0, 0))
  expect not board.try_add(label("Dentist", 50, 20))
  expect not board.try_add(label("Bank", 500, 500))
  expect board.try_add(label("Dentist", 60, 0))
  expect board.try_add(label("Library", 0, 30))
}
