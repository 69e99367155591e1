test "a rectangle is cut square" {
  line = cutting_line(Panel { shape: :rectangle, top: 200, depth: 500 }, 8)
  expect [0, 16, 32, 48].map(corner => (line[corner].x, line[corner].y))
    == [(-100.0, 0.0), (100.0, 0.0), (100.0, 500.0), (-100.0, 500.0)]
}

test "a quarter of a circle has its sides at right angles" {
  line = cutting_line(Panel { shape: :circle, top: 168, depth: 600 }, 4)
  (right, left) = (line[32] - line[16], line[48] - line[0])
  expect right.length().is_near(600.0, 1e-6) and left.length().is_near(600.0, 1e-6)
  expect (right.dot(left) / 360_000.0).abs() < 0.002
}

test "a trumpet has most of its width near the hem" {
  line = cutting_line(Panel { shape: :trumpet, top: 100, depth: 800 }, 8)
  expect line[24].x < 0.6 * (line[16].x + line[32].x) / 2.0
}
