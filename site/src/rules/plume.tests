import ./helpers { ell, outline, square, wind }
import ./smoke { leaves_sketch, smoke_reaches }

fn covers(pieces: [List<Vertex>], vertex: Vertex) -> Bool {
  pieces.any(piece => {
    var is_inside = true
    for i, corner in piece {
      if turns_clockwise(piece[(i + 1) % piece.size], corner, vertex) { is_inside = false }
    }

    is_inside
  })
}

// The drawing is rounded to whole yards, so it's compared with the check a few yards to each side.
test "the smoke that's drawn is the smoke that's checked" (range: WindRange, east: u8, south: u8) {
  (x, y) = (1005 + Int(east) * 10, 605 + Int(south) * 10)
  if ell().encloses(Point { x, y }) { return }
  around = [(-3, -3), (3, -3), (3, 3), (-3, 3)].map(((dx, dy)) => Point { x: x + dx, y: y + dy })
  checked = around.map(point => smoke_reaches(ell(), range, 900, [point]))
  expect checked.has(covers(plume(ell(), range, 900), (x, y)))
}

test "smoke that runs off the sketch is noticed" {
  expect leaves_sketch(square(), wind("N"), 1100)
  expect not leaves_sketch(square(), wind("N"), 1000)
  expect not leaves_sketch(square(), wind("S"), 1100)
}

test "smoke is followed to each of the sketch's four sides" {
  (from, room) = each(("N", 1080), ("E", 2000), ("S", 2000), ("W", 2840))
  strip = outline([(2000, 1700), (2440, 1700), (2440, 1800), (2000, 1800)])
  field = if from is "N" | "S" { square() } else { strip }
  expect leaves_sketch(field, wind(from), room + 1)
  expect not leaves_sketch(field, wind(from), room - 10)
}

expect path_of([[(0, 0), (5, 0), (0, -5)]]) == "M0 0L5 0L0 -5Z"
