import ./lettering { Block, Style }
import ./station { Spot }

// Its name is 48 pixels wide and 24 high, which is two cells by one.
fn named(name: Str, x: Int, y: Int) -> Station {
  block = Block { rows: [name], style: Style { size: 10 }, width: 48, height: 24 }
  Station(name, block, Spot { at: Point { x, y }, kind: :interchange, side: :east }, 0)
}

test "a name is taken if it's new and has clear space" {
  var board = Board()
  expect board.try_add(named("Bank", 0, 0))
  expect not board.try_add(named("Dentist", 2, 1))  // Their corners would touch.
  expect not board.try_add(named("Bank", 20, 20))
  expect board.try_add(named("Dentist", 3, 0))
  expect board.try_add(named("Library", 0, 2))
}
