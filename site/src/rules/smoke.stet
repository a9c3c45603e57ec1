// Where a field's smoke may go, and which of its edges lie downwind.
//
// The circle is cut into 48 thin slices, numbered clockwise from north. A wind range picks a run of
// them, and each slice is swept along every edge of the field. So a home can't slip between two
// sampled directions, and smoke starts from the whole field and not from its middle.
import ./compass { WindRange, compass_points }
import ./geometry { Outline, Point, Segment, Vector, sketch_height, sketch_width, stretches_of }

pub const slice_count = 48

// The number of a slice. It carries on past 47, so that a run of them can cross north.
pub type SliceNumber = Int where 0 <= it < 3 * slice_count

const slices_per_point = slice_count / compass_points

// Smoke fans out by 30 degrees on each side of the wind, which is four slices.
const spread_slices = 4

// A ray stands for one yard of travel, in ten-thousandths of a yard. It's a little long, so that
// the straight end of a slice never falls short of the circle.
pub const ray_scale = 10_000
const ray_length = 10_025

pub type Ray = Vector where -10_025 <= it.x <= 10_025 and -10_025 <= it.y <= 10_025

const rays: List<Ray> = List.filled_by(slice_count, step => {
  angle = (F64(step) * 360.0 / F64(slice_count)).to_radians()
  eastward = (angle.sin() * F64(ray_length)).round().to_int() else panic("a sine is finite")
  northward = (angle.cos() * F64(ray_length)).round().to_int() else panic("a cosine is finite")
  Vector { x: eastward, y: -northward }
})

// Slice n lies between ray n and ray n + 1.
pub fn ray(step: Int) -> Ray { rays[step.floor_mod(slice_count)] }

// The rays that a wind blows along, which point away from where it comes from.
fn first_heading(wind: WindRange) -> Int { Int(wind.first) * slices_per_point + slice_count / 2 }

fn last_heading(wind: WindRange) -> Int { first_heading(wind) + wind.width * slices_per_point }

// The slices that smoke may fill, in clockwise order.
pub fn smoky_slices(wind: WindRange) -> List<SliceNumber> {
  first = first_heading(wind) - spread_slices
  List.filled_by(wind.width * slices_per_point + 2 * spread_slices, i => first + i)
}

// How far smoke is followed, in yards.
pub type Reach = Int where 0 <= it <= 8800

// One slice of smoke, rising from anywhere along one edge and traveling `reach` yards.
pub data Drift { edge: Segment, slice: SliceNumber, reach: Reach }

pub const east = Vector { x: 1, y: 0 }
pub const south = Vector { x: 0, y: 1 }

pub fn along(axis: Vector, point: Point) -> Int { axis.x * point.x + axis.y * point.y }

// Whether all of the stretch lies farther along the axis than any of the smoke does.
pub fn Drift.stops_short(self, stretch: Segment, axis: Vector) -> Bool {
  start = max(along(axis, @edge.from), along(axis, @edge.to))
  travel = max(0, max(axis.dot(ray(@slice)), axis.dot(ray(@slice + 1))))
  gap = min(along(axis, stretch.from), along(axis, stretch.to)) - start
  gap * ray_scale > travel * @reach
}

// Two convex shapes that don't meet can be parted by a line that's parallel to one of their sides.
// Any other line that parts them will do too, and `is_out_of_reach` goes by the last two.
pub fn Drift.axes(self, stretch: Segment) -> List<Vector> {
  (one, other) = (ray(@slice), ray(@slice + 1))
  end = Vector { x: other.x - one.x, y: other.y - one.y }
  [end.left(), one.left(), other.left(), @edge.run().left(), stretch.run().left(), east, south]
}

pub fn Drift.misses(self, stretch: Segment) -> Bool {
  claim result == any axis in @axes(stretch) { @is_parted(stretch, axis) }

  // A stretch is usually off to one side of the slice, so that's tried first.
  @stops_short(stretch, ray(@slice).left())
    or @stops_short(stretch, ray(@slice + 1).left().reversed())
    or @axes(stretch).any(axis => @is_parted(stretch, axis))
}

fn Drift.is_parted(self, stretch: Segment, axis: Vector) -> Bool {
  @stops_short(stretch, axis) or @stops_short(stretch, axis.reversed())
}

// How far apart two spans of one line are. It's negative if they overlap.
fn gap_between(a: Int, b: Int, c: Int, d: Int) -> Int {
  max(min(c, d) - max(a, b), min(a, b) - max(c, d))
}

// Most places are too far off for any wind, which spares trying each slice of a wide range.
fn is_out_of_reach(edge: Segment, stretch: Segment, reach: Reach) -> Bool {
  claim if result {
    every slice: SliceNumber { Drift { edge, slice, reach }.misses(stretch) }
  }

  across = gap_between(edge.from.x, edge.to.x, stretch.from.x, stretch.to.x)
  down = gap_between(edge.from.y, edge.to.y, stretch.from.y, stretch.to.y)
  prove every slice: SliceNumber {
    drift = Drift { edge, slice, reach }
    (across * ray_scale <= reach * ray_length or drift.is_parted(stretch, east))
      and (down * ray_scale <= reach * ray_length or drift.is_parted(stretch, south))
  }

  max(across, down) * ray_scale > reach * ray_length
}

// Whether smoke from the field may reach a place, which is one point or a line through several.
pub fn smoke_reaches(field: Outline, wind: WindRange, reach: Reach, place: [Point]) -> Bool {
  claim result
    == (place.any(point => field.encloses(point)) or any slice in smoky_slices(wind) {
      any edge in field.edges() {
        any stretch in stretches_of(place) { not Drift { edge, slice, reach }.misses(stretch) }
      }
    })

  if place.any(point => field.encloses(point)) { return true }
  (slices, stretches) = (smoky_slices(wind), stretches_of(place))
  field.edges().any(edge => stretches.any(stretch => {
    not is_out_of_reach(edge, stretch, reach)
      and slices.any(slice => not Drift { edge, slice, reach }.misses(stretch))
  }))
}

// Whether none of the smoke gets a whole yard farther along the axis than `limit`.
pub fn Drift.stays_within(self, axis: Vector, limit: Int) -> Bool {
  require 0 <= limit <= sketch_width

  start = max(along(axis, @edge.from), along(axis, @edge.to))
  travel = max(0, max(axis.dot(ray(@slice)), axis.dot(ray(@slice + 1))))
  travel * @reach < (limit + 1 - start) * ray_scale
}

pub fn Drift.stays_on_sketch(self) -> Bool {
  @stays_within(Vector { x: 1, y: 0 }, sketch_width)
    and @stays_within(Vector { x: 0, y: 1 }, sketch_height)
    and @stays_within(Vector { x: -1, y: 0 }, 0)
    and @stays_within(Vector { x: 0, y: -1 }, 0)
}

// Whether some of the field's smoke may run off the sketch, where nothing is checked.
pub fn leaves_sketch(field: Outline, wind: WindRange, reach: Reach) -> Bool {
  claim result == any slice in smoky_slices(wind) {
    any edge in field.edges() { not Drift { edge, slice, reach }.stays_on_sketch() }
  }

  edges = field.edges()
  smoky_slices(wind)
    .any(slice => edges.any(edge => not Drift { edge, slice, reach }.stays_on_sketch()))
}

// Any direction at all, as a mix of two neighboring rays: `near` parts of the ray `step`, and `far`
// parts of the next.
pub data Breeze { step: SliceNumber, near: Int, far: Int } where near > 0 and far >= 0

// Angles are in hundredths of a degree, and a breeze comes from behind its rays.
spec fn Breeze.is_in(self, wind: WindRange) -> Bool {
  earliest = @step * 750 - 18_000
  latest = if @far == 0 { earliest } else { earliest + 750 }
  Int(wind.first) * 2250 <= earliest and latest <= (Int(wind.first) + wind.width) * 2250
}

// Whether it carries an ember to the left of someone who walks along the edge. An Outline runs
// clockwise, so that's out of the field.
spec fn Breeze.blows_out_across(self, edge: Segment) -> Bool {
  eastward = @near * ray(@step).x + @far * ray(@step + 1).x
  southward = @near * ray(@step).y + @far * ray(@step + 1).y
  eastward * (edge.to.y - edge.from.y) > southward * (edge.to.x - edge.from.x)
}

spec fn ray_blows_out(edge: Segment, step: SliceNumber) -> Bool {
  opaque
  edge.outward().dot(ray(step)) > 0
}

// An edge is downwind if any wind in the range blows out of the field across it, however slightly.
pub fn is_downwind(edge: Segment, wind: WindRange) -> Bool {
  claim result == any breeze: Breeze { breeze.is_in(wind) and breeze.blows_out_across(edge) }

  for step in first_heading(wind)..last_heading(wind) + 1 {
    invariant every tried in first_heading(wind)..step { not ray_blows_out(edge, tried) }

    if edge.outward().dot(ray(step)) > 0 {
      spec found = Breeze { step, near: 1, far: 0 }
      prove found.is_in(wind) and found.blows_out_across(edge)
      return true
    }
  }

  prove every breeze: Breeze { not (breeze.is_in(wind) and breeze.blows_out_across(edge)) } by {
    rays_are_enough(breeze, edge, wind)
  }

  false
}

// A wider range of wind only adds to the edges that are downwind.
pub proof fn a_wider_wind_keeps_an_edge_downwind(edge: Segment, part: WindRange, whole: WindRange) {
  claim if whole.covers(part) and is_downwind(edge, part) { is_downwind(edge, whole) }

  prove every breeze: Breeze {
    if whole.covers(part) and breeze.is_in(part) and breeze.blows_out_across(edge) {
      is_downwind(edge, whole)
    }
  } by {
    // The wider range has the same breeze, though its number may be a full turn off.
    spec same = Breeze {
      ..breeze,
      step: first_heading(whole) + (breeze.step - first_heading(whole)).floor_mod(slice_count),
    }

    prove ray(same.step) == ray(breeze.step) and ray(same.step + 1) == ray(breeze.step + 1)
  }
}

// A breeze only blows out across an edge if one of its rays does.
proof fn rays_are_enough(breeze: Breeze, edge: Segment, wind: WindRange) {
  claim if breeze.is_in(wind) and breeze.blows_out_across(edge) {
    any step in first_heading(wind)..=last_heading(wind) { ray_blows_out(edge, step) }
  }

  spec one = edge.outward().dot(ray(breeze.step))
  spec other = edge.outward().dot(ray(breeze.step + 1))
  if breeze.is_in(wind) and breeze.blows_out_across(edge) {
    prove one > 0 or (breeze.far > 0 and other > 0)
    spec step = if one > 0 { breeze.step } else { breeze.step + 1 }
    prove first_heading(wind) <= step <= last_heading(wind) and ray_blows_out(edge, step)
  }
}
