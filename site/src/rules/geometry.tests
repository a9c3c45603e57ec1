import random
import ./helpers { any_outline, any_spot, ell, points, square, turns_around }

expect square().acres() == 40
expect ell().acres() == 99

test "each edge faces out of its field" {
  facing = square().edges().map(edge => (edge.outward().x, edge.outward().y))
  expect facing == [(0, -440), (440, 0), (0, 440), (-440, 0)]
}

test "the notch of an L is outside it" {
  expect ell().encloses(Point { x: 2200, y: 1800 })
  expect ell().encloses(Point { x: 2200, y: 2000 })
  expect ell().encloses(Point { x: 2600, y: 2200 })
  expect not ell().encloses(Point { x: 2600, y: 1800 })
  expect not ell().encloses(Point { x: 1000, y: 2000 })
}

test "a boundary that's crossed, flat, doubled back or inside out is refused" {
  expect Outline.of(points([(0, 0), (900, 0), (0, 100), (100, 100)])) is none
  expect Outline.of(points([(0, 0), (100, 0), (200, 0)])) is none
  expect Outline.of(points([(0, 0), (200, 0), (100, 0), (100, 100)])) is none
  expect Outline.of(points([(0, 0), (100, 0), (100, 0), (100, 100)])) is none
  expect Outline.of(points([(0, 0), (0, 100), (100, 0)])) is none
  expect Outline.of(points([(0, 0), (100, 0)])) is none
  expect Outline.of(points([(0, 0), (100, 0), (0, 100)])) is not none
}

test "a corner may lie along a straight side" {
  expect Outline.of(points([(0, 0), (50, 0), (100, 0), (0, 100)])) is not none
}

test "every edge of every outline has the field behind it, and none in front" (seed: u64) {
  var rng = random.new(seed)
  field = any_outline(edit rng)
  for edge in field.edges() {
    (x, y) = (F64(edge.from.x + edge.to.x) / 2.0, F64(edge.from.y + edge.to.y) / 2.0)
    (east, south) = (F64(edge.outward().x) / 1e5, F64(edge.outward().y) / 1e5)
    expect turns_around(field, x - east, y - south) == 1
    expect turns_around(field, x + east, y + south) == 0
  }
}

// A spot on the boundary may go either way here, and smoke.tests has it in the smoke.
test "a spot is inside a field if the boundary goes round it" (seed: u64) {
  var rng = random.new(seed)
  field = any_outline(edit rng)
  for _ in 0..40 {
    spot = any_spot(edit rng)
    if field.edges().any(edge => edge.has(spot)) { continue }
    expect field.encloses(spot) == (turns_around(field, F64(spot.x), F64(spot.y)) == 1)
  }
}
