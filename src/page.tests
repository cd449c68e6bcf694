test "a line strikes a box just when one of its pixels is in the margin" {
  box = Box { left: -2, top: -1, right: 2, bottom: 1 }
  heading = each(Heading.all)
  for x in -8..=8 {
    for y in -8..=8 {
      pixels =
        List.filled_by(5, gone => Pixel { x: x + heading.dx * gone, y: y + heading.dy * gone })
      expect box.is_struck_by(pixels[0], pixels[4], 1)
        == pixels.any(at => at.x.abs() <= 3 and at.y.abs() <= 2)
    }
  }
}
