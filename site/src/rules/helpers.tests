import random
import time { Date }
import ./compass { WindRange, read_wind_range }
import ./day { Day }
import ./geometry { Outline, Point }
import ./land { Field, Member, Place }
import ./morning { Morning, Reading, Span }
import ./plan { Plan, Term }
import ./speed { steady }

pub fn points(pairs: [(Int, Int)]) -> List<Point> { pairs.map(((x, y)) => Point { x, y }) }

pub fn outline(pairs: [(Int, Int)]) -> Outline {
  Outline.of(points(pairs)) else panic("that isn't an outline")
}

// Forty acres. Its edges are the north, east, south and west ones, in that order.
pub fn square() -> Outline {
  outline([(2000, 2000), (2440, 2000), (2440, 2440), (2000, 2440)])
}

// An L, with its northeast quarter missing.
pub fn ell() -> Outline {
  outline([(2000, 1600), (2400, 1600), (2400, 2000), (2800, 2000), (2800, 2400), (2000, 2400)])
}

// A spot near the middle of the sketch. They're on a coarse grid, so that many are in line.
pub fn any_spot(edit rng: random.Rng) -> Point {
  Point { x: 2000 + rng.below(13) * 80, y: 1300 + rng.below(13) * 80 }
}

// Corners are put in wherever `Outline.of` lets them be, so most of these have notches and spikes.
pub fn any_outline(edit rng: random.Rng) -> Outline {
  var found: Outline? = none
  wanted = 3 + rng.below(10)
  loop {
    var corners: List<Point> = found?.corners else [any_spot(edit rng), any_spot(edit rng)]
    corners.insert(rng.below(corners.size), any_spot(edit rng))
    larger = Outline.of(corners) else continue
    if larger.corners.size == wanted { return larger }
    found = larger
  }
}

// How many times the boundary goes clockwise round a spot, by adding up angles: 1 if it's inside.
pub fn turns_around(field: Outline, x: F64, y: F64) -> Int {
  var degrees = 0.0
  for i, from in field.corners {
    to = field.corners[(i + 1) % field.corners.size]
    (ax, ay, bx, by) = (F64(from.x) - x, F64(from.y) - y, F64(to.x) - x, F64(to.y) - y)
    degrees += (ax * by - ay * bx).atan2(ax * bx + ay * by).to_degrees()
  }

  (degrees / 360.0).round().to_int() else panic("an angle is finite")
}

pub fn wind(typed: Str) -> WindRange { read_wind_range(typed) else panic("that isn't a wind") }

pub const today = Date { year: 2027, month: 4, day: 6 }

// It takes two hours to burn, and one to clean up.
pub fn forty() -> Field {
  var plan = Plan { winds: [:se, :sse, :s, :ssw, :sw], approved_until: today }
  plan.limits = Map.of(
    [
      (Term.min_temperature, 40), (:max_temperature, 80), (:min_humidity, 30), (:max_humidity, 60),
      (:min_wind, 5), (:max_wind, 15), (:max_gusts, 20), (:burn_hours, 2), (:cleanup_hours, 1),
      (:crew, 2), (:water, 200), (:downwind_break, 30), (:any_break, 10), (:smoke_reach, 880),
    ],
    pair => pair,
  )
  Field { id: 1, name: "Forty", outline: square(), plan }
}

// At 7 AM, with every answer given, and every hour from 9 AM to 3 PM inside the plan of `forty`.
// The one home is northeast of that field, where only a wind from west of south carries smoke.
pub fn fine_day() -> Day {
  var morning = Morning { date: today, hours: Span { from: 9, until: 15 } }
  for hour in 9..15 {
    morning.forecast[hour] = Reading {
      temperature: 60,
      humidity: 45,
      wind: steady(10),
      gusts: 14,
      direction: wind("S"),
    }
  }

  members = [Member { id: 2, name: "Ada" }, Member { id: 3, name: "Ben" }]
  for member in members {
    morning.replies[member.id] = :coming(Span { from: 9, until: 15 })
  }

  morning.gallons[1] = 200
  for i, edge in square().edges() {
    morning.break_feet[(1, edge)] = if i == 0 { 30 } else { 10 }
  }

  home = Place { id: 4, name: "Olson home", kind: :home, points: points([(2940, 1700)]) }
  Day { morning, now: 7 * 60, fields: [forty()], places: [home], members, hours_to_move: 1 }
}

pub fn change_hour(edit day: Day, hour: Int, change: fn(edit Reading)) {
  change(edit day.morning.forecast.get_or_insert(hour, Reading {}))
}
