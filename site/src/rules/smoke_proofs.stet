// Proofs that the smoke check leaves no gaps. Nothing here runs.
import ./compass { WindRange }
import ./day { Day }
import ./geometry {
  Outline, Point, Segment, Vector, max_corners, sketch_height, sketch_width, stretches_of,
}
import ./land { Field }
import ./promise { is_in_window, may_swing_through }
import ./smoke {
  Drift, Reach, SliceNumber, a_wider_wind_keeps_an_edge_downwind, along, east, is_downwind, ray,
  ray_scale, slice_count, smoke_reaches, smoky_slices, south,
}
import ./verdict { judge }

// An offered window puts no smoke on a place. Take any hour of it, to the end of cleanup, any wind
// that the hour may have, and any place on the sketch.
pub proof fn a_window_puts_no_smoke_on_a_place(
  day: Day,
  field: Field,
  start: Int,
  hour: Int,
  wind: WindRange,
  at: Int,
) {
  require 0 <= at < day.places.size

  spec place = day.places[at].points
  claim if judge(day, field) returns verdict {
    if verdict.starts().has(start) and is_in_window(field.plan, start, hour) {
      day.morning.reading(hour).direction is not none
        and field.plan.limit(:smoke_reach) is some(reach)
        and if may_swing_through(day, hour, wind) {
          is_out_of_the_smoke(place, field.outline, wind, reach)
        }
    }
  }

  if field.plan.limit(:smoke_reach) is some(reach) {
    if day.wind_at(hour) is some(judged) {
      a_wider_wind_keeps_a_place_in_the_smoke(place, field.outline, reach, wind, judged)
    }

    a_clear_place_gets_no_smoke(place, field.outline, wind, reach)
  }
}

// Nor does any such wind blow out across a break that's narrower than the plan asks for downwind.
pub proof fn a_window_has_no_narrow_break_downwind(
  day: Day,
  field: Field,
  start: Int,
  hour: Int,
  wind: WindRange,
  edge: Segment,
) {
  require field.outline.edges().has(edge)
  require may_swing_through(day, hour, wind) and is_downwind(edge, wind)
  claim if judge(day, field) returns verdict {
    if verdict.starts().has(start) and is_in_window(field.plan, start, hour) {
      day.morning.break_feet.get((field.id, edge)) is some(feet)
        and field.plan.limit(:downwind_break) is some(needed)
        and feet >= needed
    }
  }

  if day.wind_at(hour) is some(judged) { a_wider_wind_keeps_an_edge_downwind(edge, wind, judged) }
  if judge(day, field) returns verdict
      and verdict.starts().has(start)
      and is_in_window(field.plan, start, hour) {
    prove promise.may_light(day, field, start)
    prove promise.breaks_are_wide_enough(day, field, hour)
  }
}

// A wider range of wind only adds to the smoke.
pub proof fn a_wider_wind_keeps_a_place_in_the_smoke(
  place: [Point],
  field: Outline,
  reach: Reach,
  part: WindRange,
  whole: WindRange,
) {
  require place.size <= max_corners
  claim if whole.covers(part) and smoke_reaches(field, part, reach, place) {
    smoke_reaches(field, whole, reach, place)
  }

  // Each slice of the narrower range is one of the wider's, though its number may be 48 off.
  if whole.covers(part) and not smoke_reaches(field, whole, reach, place) {
    prove every slice in smoky_slices(part) { slice_misses(field, slice, reach, place) } by {
      spec slices = smoky_slices(whole)
      spec same = slices[(slice - slices[0]).floor_mod(slice_count)]
      prove slice_misses(field, same, reach, place)
      a_full_turn_changes_nothing(field, slice, same, reach, place)
    }
  }
}

spec fn slice_misses(field: Outline, slice: SliceNumber, reach: Reach, place: [Point]) -> Bool {
  opaque
  every edge in field.edges() {
    every stretch in stretches_of(place) { Drift { edge, slice, reach }.misses(stretch) }
  }
}

proof fn a_full_turn_changes_nothing(
  field: Outline,
  slice: SliceNumber,
  same: SliceNumber,
  reach: Reach,
  place: [Point],
) {
  require place.size <= max_corners and (slice - same).floor_mod(slice_count) == 0
  claim slice_misses(field, slice, reach, place) == slice_misses(field, same, reach, place)

  prove ray(same) == ray(slice) and ray(same + 1) == ray(slice + 1)
  prove every edge: Segment {
    every stretch: Segment {
      Drift { edge, slice, reach }.misses(stretch)
        == Drift { edge, slice: same, reach }.misses(stretch)
    }
  }
}

// One way for smoke to go: where the wind comes from, how far the smoke strays from it, and the
// slice that it then travels in. Angles are in hundredths of a degree, so a compass point is 2,250
// and a slice is 750.
data Course { comes_from: Int, stray: Int, slice: SliceNumber }

// A bearing that's right on a ray needs no course of its own, as a Puff can follow either side of
// its slice.
spec fn Course.is_possible(self, wind: WindRange) -> Bool {
  Int(wind.first) * 2250 <= @comes_from <= (Int(wind.first) + wind.width) * 2250
    and -3000 <= @stray <= 3000
    and @slice * 750 < @comes_from + 18_000 + @stray < (@slice + 1) * 750
}

spec fn no_puff_lands(drift: Drift, stretch: Segment) -> Bool {
  opaque
  every puff: Puff {
    puff.first + puff.second > drift.reach * puff.parts
      or not (arrives(puff, drift, stretch, east) and arrives(puff, drift, stretch, south))
  }
}

// The place isn't in the field, and no puff from the field's boundary lands on any part of it.
spec fn is_out_of_the_smoke(place: [Point], field: Outline, wind: WindRange, reach: Reach) -> Bool {
  opaque
  (every point in place { not field.encloses(point) }) and every course: Course {
    not course.is_possible(wind) or every edge in field.edges() {
      every stretch in stretches_of(place) {
        no_puff_lands(Drift { edge, slice: course.slice, reach }, stretch)
      }
    }
  }
}

proof fn a_clear_place_gets_no_smoke(
  place: [Point],
  field: Outline,
  wind: WindRange,
  reach: Reach,
) {
  require place.size <= max_corners
  claim smoke_reaches(field, wind, reach, place) or is_out_of_the_smoke(place, field, wind, reach)

  prove every course: Course {
    not course.is_possible(wind) or smoky_slices(wind).has(course.slice)
  } by {
    if course.is_possible(wind) {
      every_direction_is_checked(wind, course.comes_from, course.stray)
    }
  }
}

// No direction is skipped. Take any wind in the stated range, and let its smoke stray by up to 30
// degrees: the bearing that it travels on is in a slice that's checked.
pub proof fn every_direction_is_checked(wind: WindRange, comes_from: Int, stray: Int) {
  require Int(wind.first) * 2250 <= comes_from <= (Int(wind.first) + wind.width) * 2250
  require -3000 <= stray <= 3000

  spec bearing = comes_from + 18_000 + stray
  claim any slice in smoky_slices(wind) { slice * 750 <= bearing <= (slice + 1) * 750 }

  spec slices = smoky_slices(wind)
  spec found = slices[min(bearing / 750 - slices[0], slices.size - 1)]
  prove found * 750 <= bearing <= (found + 1) * 750
}

proof fn a_miss_is_for_every_puff(drift: Drift, stretch: Segment) {
  about no_puff_lands
  claim if drift.misses(stretch) { no_puff_lands(drift, stretch) }

  if drift.misses(stretch) {
    prove every puff: Puff {
      if puff.first + puff.second <= drift.reach * puff.parts {
        not (arrives(puff, drift, stretch, east) and arrives(puff, drift, stretch, south))
      }
    } by {
      a_miss_leaves_no_smoke(drift, stretch, puff)
    }
  }
}

// One puff of smoke. Every length is cut into `parts`, which can be as fine as you like. The puff
// rises `source` parts of the way along an edge, travels `first` parts of a yard along one ray of
// its slice and `second` along the other, and is looked for `target` parts along a stretch.
pub data Puff { parts: Int, source: Int, target: Int, first: Int, second: Int }
  where parts > 0 and 0 <= source <= parts and 0 <= target <= parts and first >= 0 and second >= 0

spec fn blend(from: Int, to: Int, share: Int, parts: Int) -> Int {
  from * (parts - share) + to * share
}

// How far it is from where the puff rises to where it's looked for, measured along an axis.
spec fn gap(puff: Puff, edge: Segment, stretch: Segment, axis: Vector) -> Int {
  blend(along(axis, stretch.from), along(axis, stretch.to), puff.target, puff.parts)
    - blend(along(axis, edge.from), along(axis, edge.to), puff.source, puff.parts)
}

// How far the puff travels, measured along an axis.
spec fn travel(puff: Puff, slice: SliceNumber, axis: Vector) -> Int {
  puff.first * axis.dot(ray(slice)) + puff.second * axis.dot(ray(slice + 1))
}

spec fn arrives(puff: Puff, drift: Drift, stretch: Segment, axis: Vector) -> Bool {
  gap(puff, drift.edge, stretch, axis) * ray_scale == travel(puff, drift.slice, axis)
}

// A miss is a real miss: no puff that stays within its reach lands anywhere on the stretch.
pub proof fn a_miss_leaves_no_smoke(drift: Drift, stretch: Segment, puff: Puff) {
  require drift.misses(stretch) and puff.first + puff.second <= drift.reach * puff.parts
  claim not (arrives(puff, drift, stretch, east) and arrives(puff, drift, stretch, south))

  if arrives(puff, drift, stretch, east) and arrives(puff, drift, stretch, south) {
    prove every axis: Vector { not drift.stops_short(stretch, axis) } by {
      measures_add_up(drift, stretch, puff, axis)
      falls_short(drift, stretch, puff, axis)
    }
  }
}

// Where a puff lands, along an axis. A yard is `ray_scale * puff.parts` of these.
spec fn lands_at(puff: Puff, drift: Drift, axis: Vector) -> Int {
  blend(along(axis, drift.edge.from), along(axis, drift.edge.to), puff.source, puff.parts)
      * ray_scale
    + travel(puff, drift.slice, axis)
}

// Smoke that gets no caution really does land on the sketch, or less than a yard from it.
pub proof fn smoke_that_stays_lands_on_the_sketch(drift: Drift, puff: Puff) {
  require drift.stays_on_sketch() and puff.first + puff.second <= drift.reach * puff.parts

  spec yard = ray_scale * puff.parts
  claim -yard < lands_at(puff, drift, east) < (sketch_width + 1) * yard
  claim -yard < lands_at(puff, drift, south) < (sketch_height + 1) * yard

  // Each of the sketch's four sides is taken in turn.
  lands_within(drift, puff, east, sketch_width)
  lands_within(drift, puff, south, sketch_height)
  lands_within(drift, puff, east.reversed(), 0)
  lands_within(drift, puff, south.reversed(), 0)
}

proof fn lands_within(drift: Drift, puff: Puff, axis: Vector, limit: Int) {
  require 0 <= limit <= sketch_width and drift.stays_within(axis, limit)
  require puff.first + puff.second <= drift.reach * puff.parts
  claim lands_at(puff, drift, axis) < (limit + 1) * ray_scale * puff.parts

  spec (one, other) = (axis.dot(ray(drift.slice)), axis.dot(ray(drift.slice + 1)))
  spec (a, b) = (along(axis, drift.edge.from), along(axis, drift.edge.to))
  blend_is_between(a, b, puff.source, puff.parts)
  travel_is_bounded(puff, one, other, drift.reach)
  scaling_keeps_order(
    max(0, max(one, other)) * drift.reach,
    (limit + 1 - max(a, b)) * ray_scale,
    puff.parts,
  )
}

// A puff that arrives both east-west and north-south arrives along any axis.
proof fn measures_add_up(drift: Drift, stretch: Segment, puff: Puff, axis: Vector) {
  require arrives(puff, drift, stretch, east) and arrives(puff, drift, stretch, south)
  claim arrives(puff, drift, stretch, axis)
}

proof fn falls_short(drift: Drift, stretch: Segment, puff: Puff, axis: Vector) {
  require puff.first + puff.second <= drift.reach * puff.parts
  claim if drift.stops_short(stretch, axis) {
    gap(puff, drift.edge, stretch, axis) * ray_scale > travel(puff, drift.slice, axis)
  }

  spec (one, other) = (axis.dot(ray(drift.slice)), axis.dot(ray(drift.slice + 1)))
  spec (a, b) = (along(axis, drift.edge.from), along(axis, drift.edge.to))
  spec (c, d) = (along(axis, stretch.from), along(axis, stretch.to))

  // The puff rises between the edge's ends.
  blend_is_between(a, b, puff.source, puff.parts)

  // It's looked for between the stretch's ends.
  blend_is_between(c, d, puff.target, puff.parts)
  travel_is_bounded(puff, one, other, drift.reach)
  scaling_keeps_order(
    max(0, max(one, other)) * drift.reach,
    (min(c, d) - max(a, b)) * ray_scale,
    puff.parts,
  )
}

proof fn blend_is_between(from: Int, to: Int, share: Int, parts: Int) {
  require 0 <= share <= parts
  claim min(from, to) * parts <= blend(from, to, share, parts) <= max(from, to) * parts
}

proof fn travel_is_bounded(puff: Puff, one: Int, other: Int, reach: Int) {
  require puff.first + puff.second <= reach * puff.parts
  claim puff.first * one + puff.second * other <= max(0, max(one, other)) * reach * puff.parts
}

proof fn scaling_keeps_order(low: Int, high: Int, factor: Int) {
  require factor > 0
  claim if low < high { low * factor < high * factor }
}
