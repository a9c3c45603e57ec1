import random
import ./compass { variable_wind }
import ./helpers { any_outline, ell, points, square, turns_around, wind }

fn reaches(typed: Str, place: [(Int, Int)]) -> Bool {
  smoke_reaches(square(), wind(typed), 880, points(place))
}

test "each ray points where its number says, and is just over a yard long" {
  expect ray(0) == Vector { x: 0, y: -10_025 } and ray(12) == Vector { x: 10_025, y: 0 }
  for step in 0..slice_count {
    bearing = F64(ray(step).x).atan2(F64(-ray(step).y)).to_degrees()
    error = bearing - F64(step) * 7.5
    expect error.abs() < 0.005 or (error + 360.0).abs() < 0.005

    chord_middle = Vector { x: ray(step).x + ray(step + 1).x, y: ray(step).y + ray(step + 1).y }
    expect 20_000.0 < chord_middle.length() < 20_010.0
  }
}

test "smoke goes away from where the wind comes from" {
  expect reaches("S", [(2200, 1500)]) and not reaches("N", [(2200, 1500)])
  expect reaches("W", [(3000, 2200)]) and not reaches("E", [(3000, 2200)])
}

test "smoke travels as far as the plan says, from the near edge" {
  expect reaches("S", [(2200, 1120)])
  expect not reaches("S", [(2200, 1115)])
}

test "smoke fans out by 30 degrees, from the field's corners" {
  // 600 yards north of the southeast corner, the fan is 346 yards wide.
  expect reaches("S", [(2440 + 345, 1840)])
  expect not reaches("S", [(2440 + 348, 1840)])
}

test "a home that's clear at both ends of the range is caught in the middle of it" {
  home = [(2220, 1150)]
  expect not reaches("ESE", home) and not reaches("WSW", home)
  expect reaches("ESE-WSW", home)
}

test "a road is caught where it crosses the smoke, though both of its ends are clear" {
  expect reaches("S", [(0, 1500), (5280, 1500)])
  expect not reaches("S", [(0, 2441), (5280, 2441)])
  expect reaches("S", [(0, 3000), (100, 1500), (5280, 1500)])
}

test "a home inside the field is in the smoke, and one in its notch may not be" {
  expect smoke_reaches(square(), wind("S"), 10, points([(2200, 2200)]))
  expect not smoke_reaches(ell(), wind("NE"), 880, points([(2500, 1900)]))
  expect smoke_reaches(ell(), wind("SW"), 880, points([(2500, 1900)]))
}

fn downwind_sides(range: WindRange) -> Text {
  sides = ["north", "east", "south", "west"]
  var found = List<Text>()
  for i, edge in square().edges() {
    if is_downwind(edge, range) { found.push(sides[i]) }
  }

  found.join(" ")
}

expect downwind_sides(wind("S")) == "north"
expect downwind_sides(wind("SW")) == "north east"
expect downwind_sides(wind("SSE-SSW")) == "north east west"
expect downwind_sides(wind("NW-N")) == "east south"
expect downwind_sides(variable_wind) == "north east south west"

// The model drops an ember on the middle of an edge, lets each wind carry it an inch, and looks at
// where it lands. It knows nothing of which side is which. `nudge` moves the two ends of the range.
fn ember_escapes(field: Outline, edge: Segment, range: WindRange, nudge: (F64, F64)) -> Bool {
  (x, y) = (F64(edge.from.x + edge.to.x) / 2.0, F64(edge.from.y + edge.to.y) / 2.0)
  for tick in 0..=30 {
    swing = (F64(range.width) * 22.5 + nudge.1 - nudge.0) * F64(tick) / 30.0
    from = (range.first.degrees() + nudge.0 + swing).to_radians()
    if turns_around(field, x - from.sin() / 36.0, y + from.cos() / 36.0) == 0 { return true }
  }

  false
}

// A wind that blows right along an edge could go either way in the model, so it's tried both ways.
test "an edge is downwind if an ember that's dropped on it can leave the field" (
  seed: u64,
  range: WindRange,
) {
  var rng = random.new(seed)
  field = any_outline(edit rng)
  for edge in field.edges() {
    nudges = [(-0.005, -0.005), (-0.005, 0.005), (0.005, -0.005), (0.005, 0.005)]
    escapes = nudges.map(nudge => ember_escapes(field, edge, range, nudge))
    expect escapes.has(is_downwind(edge, range))
  }
}

// The model is plain trigonometry: it looks at the home from spots all round the boundary. `slack`
// widens or narrows the wedge a little, in degrees and in tens of yards, to allow for sampling.
fn model_reaches(range: WindRange, home: Point, slack: F64) -> Bool {
  middle = range.first.degrees() + F64(range.width) * 11.25 + 180.0
  for edge in ell().edges() {
    for tick in 0..=200 {
      share = F64(tick) / 200.0
      east = F64(home.x - edge.from.x) - F64(edge.to.x - edge.from.x) * share
      north = F64(edge.from.y - home.y) + F64(edge.to.y - edge.from.y) * share
      turns = (east.atan2(north).to_degrees() - middle) / 360.0
      is_in_line = (turns - turns.round()).abs() * 360.0 <= F64(range.width) * 11.25 + 30.0 + slack
      if is_in_line and east.hypot(north) <= 900.0 + slack * 10.0 { return true }
    }
  }

  false
}

test "the sweep agrees with trigonometry" (range: WindRange, east: u8, south: u8) {
  home = Point { x: 1005 + Int(east) * 10, y: 605 + Int(south) * 10 }
  if ell().encloses(home) { return }
  if smoke_reaches(ell(), range, 900, [home]) {
    expect model_reaches(range, home, 1.0)
  } else {
    expect not model_reaches(range, home, -0.01)
  }
}
