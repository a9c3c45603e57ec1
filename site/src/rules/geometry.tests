import ./helpers { ell, points, square }

expect square().acres() == 40
expect ell().acres() == 99

test "each edge faces out of its field" {
  facing = square().edges().map(edge => (edge.outward().x, edge.outward().y))
  expect facing == [(0, -440), (440, 0), (0, 440), (-440, 0)]
}

test "the notch of an L is outside it" {
  expect ell().encloses(Point { x: 2200, y: 1800 })
  expect ell().encloses(Point { x: 2200, y: 2000 })
  expect ell().encloses(Point { x: 2600, y: 2200 })
  expect not ell().encloses(Point { x: 2600, y: 1800 })
  expect not ell().encloses(Point { x: 1000, y: 2000 })
}

test "a boundary that's crossed, flat, doubled back or inside out is refused" {
  expect Outline.of(points([(0, 0), (900, 0), (0, 100), (100, 100)])) is none
  expect Outline.of(points([(0, 0), (100, 0), (200, 0)])) is none
  expect Outline.of(points([(0, 0), (200, 0), (100, 0), (100, 100)])) is none
  expect Outline.of(points([(0, 0), (100, 0), (100, 0), (100, 100)])) is none
  expect Outline.of(points([(0, 0), (0, 100), (100, 0)])) is none
  expect Outline.of(points([(0, 0), (100, 0)])) is none
  expect Outline.of(points([(0, 0), (100, 0), (0, 100)])) is not none
}

test "a corner may lie along a straight side" {
  expect Outline.of(points([(0, 0), (50, 0), (100, 0), (0, 100)])) is not none
}
