test "a mark is as large as it can be without touching a name" {
  at = Pixel { x: 0, y: 0 }
  for left in 6..20 {
    for top in 0..20 {
      radius = fitted_radius(at, full_radius, [Box { left, top, right: 90, bottom: 90 }])
      gap = F64(left * left + top * top).sqrt()
      expect 4 <= radius <= full_radius and F64(radius) + 1.25 < gap
      expect radius == full_radius or F64(radius) + 2.25 > gap
    }
  }
}
