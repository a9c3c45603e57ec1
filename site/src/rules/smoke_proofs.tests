// The proofs stop at the table of rays and at the field's boundary. These tests go by trigonometry
// alone, on any outline, distance and road, and let smoke rise from inside the field too.
import random
import ./compass { Compass }
import ./helpers { any_outline, any_spot, change_hour, fine_day, forty, turns_around }
import ./land { Place }

type Spot = (F64, F64)

fn spot_along(stretch: Segment, share: F64) -> Spot {
  (from, to) = (stretch.from, stretch.to)
  (F64(from.x) + F64(to.x - from.x) * share, F64(from.y) + F64(to.y - from.y) * share)
}

// The wedge is `yards` long, and spreads by `degrees` to each side of the range.
fn is_in_wedge(from: Spot, to: Spot, wind: WindRange, yards: F64, degrees: F64) -> Bool {
  (eastward, northward) = (to.0 - from.0, from.1 - to.1)
  if eastward.hypot(northward) > yards { return false }
  half = F64(wind.width) * 11.25
  turns = (eastward.atan2(northward).to_degrees() - wind.first.degrees() - half - 180.0) / 360.0
  (turns - turns.round()).abs() * 360.0 <= half + degrees
}

fn any_wind(edit rng: random.Rng) -> WindRange {
  WindRange { first: Compass.all[rng.below(16)], width: [0, 0, 1, 2, 3, 4, 5, 6, 16][rng.below(9)] }
}

fn any_reach(edit rng: random.Rng) -> Reach { 50 + rng.below([100, 1000, 8751][rng.below(3)]) }

fn anywhere(edit rng: random.Rng) -> Point { Point { x: rng.below(5281), y: rng.below(3521) } }

// Where a puff lands, to the nearest yard. Half of them rise from a corner, half go along a side of
// the wedge, and half go as far as they can, since that's where a slip would show.
fn landing(edit rng: random.Rng, field: Outline, wind: WindRange, reach: Reach) -> Point? {
  source = if rng.below(2) == 0 { try rng.choice(field.corners) } else { any_spot(edit rng) }
  from = (F64(source.x), F64(source.y))
  if not field.corners.has(source) and turns_around(field, from.0, from.1) == 0 { return none }

  share = (rng.float() * 2.0 - 0.5).clamp(0.0, 1.0)
  bearing = (wind.first.degrees() + 150.0 + (F64(wind.width) * 22.5 + 60.0) * share).to_radians()
  yards = F64(reach) * min(rng.float() * 2.0, 1.0)
  spot = Point.near(
    try (from.0 + bearing.sin() * yards).round().to_int(),
    try (from.1 - bearing.cos() * yards).round().to_int(),
  )

  // A ray is rounded by up to 0.005 degrees.
  if is_in_wedge(from, (F64(spot.x), F64(spot.y)), wind, F64(reach), 29.995) { spot } else { none }
}

// Its last stretch has the spot at its middle.
fn road_through(edit rng: random.Rng, spot: Point) -> List<Point> {
  across = min(rng.below(2000), min(spot.x, 5280 - spot.x))
  down = min(rng.below(2000), min(spot.y, 3520 - spot.y)) * (rng.below(2) * 2 - 1)
  [
    anywhere(edit rng),
    Point { x: spot.x - across, y: spot.y - down },
    Point { x: spot.x + across, y: spot.y + down },
  ]
}

test "a home or a road where a puff can land takes away each window with that hour" (seed: u64) {
  var rng = random.new(seed), day = Day { ..fine_day(), places: [] }, field = forty()
  (wind, reach) = (any_wind(edit rng), any_reach(edit rng))
  field.outline = any_outline(edit rng)
  field.plan.winds = Compass.all.list()
  field.plan.set_limit(:smoke_reach, reach)
  for edge in field.outline.edges() { day.morning.break_feet[(field.id, edge)] = 30 }
  change_hour(edit day, 11, it => it.direction = wind)
  expect judge(day, field).starts() == [9, 10, 11, 12]

  for _ in 0..10 {
    spot = landing(edit rng, field.outline, wind, reach) else continue
    home = Place { id: 9, name: "", kind: :home, points: [spot] }
    for place in [home, Place { ..home, kind: :road, points: road_through(edit rng, spot) }] {
      day.places = [place]
      expect judge(day, field).starts().all(start => start == 12)
    }
  }
}

// It looks from 81 spots on each edge to 81 on each stretch of the place.
fn model_reaches(
  field: Outline,
  wind: WindRange,
  place: [Point],
  yards: F64,
  degrees: F64,
) -> Bool {
  shares = List.filled_by(81, tick => F64(tick) / 80.0)
  sources = field.edges().flat_map(edge => shares.map(share => spot_along(edge, share)))
  targets = stretches_of(place).flat_map(stretch => shares.map(share => spot_along(stretch, share)))
  targets.any(to => sources.any(from => is_in_wedge(from, to, wind, yards, degrees)))
}

// The model's spots are yards apart, which is only a small angle from some way off. So these roads
// keep clear of the field, and the test above has those that don't.
test "the sweep agrees with trigonometry on a road, from any outline and at any distance" (
  seed: u64,
) {
  var rng = random.new(seed)
  (field, wind, reach) = (any_outline(edit rng), any_wind(edit rng), any_reach(edit rng))
  (left, top) = [(2100, 200), (3300, 1400), (2100, 2600), (900, 1400)][rng.below(4)]
  var road = List<Point>()
  for _ in 0..3 {
    road.push(Point { x: left + rng.below(800), y: top + rng.below(800) })
  }

  if smoke_reaches(field, wind, reach, road) {
    expect model_reaches(field, wind, road, F64(reach) * 1.003 + 15.0, 32.0)
  } else {
    expect not model_reaches(field, wind, road, F64(reach), 29.995)
  }
}

test "a home on a field's boundary is in the smoke, even on the upwind side" (seed: u64) {
  var rng = random.new(seed)
  (field, wind) = (any_outline(edit rng), any_wind(edit rng))
  for edge in field.edges() {
    expect smoke_reaches(field, wind, 50, [edge.from])
      and smoke_reaches(field, wind, 50, [edge.middle()])
  }
}
