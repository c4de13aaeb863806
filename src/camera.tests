test "a corner stops at the screen's edges" {
  (screen, frame) = (Extent { width: 100, height: 50 }, Extent { width: 40, height: 20 })
  expect corner_near(500, -3, screen, frame) == (60, 0)
  expect corner_near(5, 5, Extent { width: 10, height: 10 }, frame) == (0, 0)
}
