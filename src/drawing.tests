import ./growth { Rules }
import ./lettering { Style }
import ./samples { network_of }
import ./station { Spot }

// It takes over a hundred long errands to crowd a real map like this.
test "a numbered ring and both discs give way to another station's name" {
  map = network_of(2, Rules {})
  (class, point) =
    each(("start", map.doormat), ("change", map.scenic.changes()[0]), ("finish", map.open_air()))
  spot = Spot { at: point.step(:west), kind: :interchange, side: :east }
  var signs = Board()
  expect signs.try_add(Station("Near", Style { size: 12 }.wrapped("Near", 99), spot, 21))

  at = page.pixel(point)
  expect signs.stations[0].box.left == at.x + 9
  drawn: Html = "{journey_marks(map.scenic, map, signs)}"
  expect drawn.xml().contains("class=\"{class}\" cx=\"{at.x}\" cy=\"{at.y}\" r=\"7\"")
}
