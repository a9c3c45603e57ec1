// The sixteen points of the compass, and the ranges of wind direction that a forecast states.
import json { Json }

pub table Compass | label: Str {
  n               | "N"
  nne             | "NNE"
  ne              | "NE"
  ene             | "ENE"
  e               | "E"
  ese             | "ESE"
  se              | "SE"
  sse             | "SSE"
  s               | "S"
  ssw             | "SSW"
  sw              | "SW"
  wsw             | "WSW"
  w               | "W"
  wnw             | "WNW"
  nw              | "NW"
  nnw             | "NNW"
}

pub Compass is Json

pub const compass_points = 16

// Beyond this many points apart, it isn't clear which way round two ends are meant.
const widest_range = 6

pub fn Compass.degrees(self) -> F64 { F64(Int(self)) * 22.5 }

pub fn Compass.turned(self, points: Int) -> Compass {
  Compass.all[(Int(self) + points).floor_mod(compass_points)]
}

// How many points clockwise `other` is.
fn Compass.points_to(self, other: Compass) -> Int {
  (Int(other) - Int(self)).floor_mod(compass_points)
}

// The wind may come from `first`, from `width` points clockwise of it, or from anywhere between.
pub data WindRange { first: Compass, width: Int } where 0 <= width <= compass_points
pub WindRange is Json

pub const variable_wind = WindRange { first: :n, width: compass_points }

pub fn WindRange.is_variable(self) -> Bool { @width == compass_points }

pub fn WindRange.last(self) -> Compass {
  claim Int(result) == (Int(@first) + @width) % 16

  @first.turned(@width)
}

pub fn WindRange.includes(self, point: Compass) -> Bool {
  // The second case is a range that has carried on past north.
  spec end = Int(@first) + @width
  claim result == (Int(@first) <= Int(point) <= end or Int(point) + 16 <= end)

  @first.points_to(point) <= @width
}

pub fn WindRange.label(self) -> Text {
  if @is_variable() { return "VAR" }
  if @width == 0 { @first.label } else { "{@first.label}-{@last().label}" }
}

// It has one of its ends in each of the two ranges.
pub spec fn WindRange.joins(self, one: WindRange, other: WindRange) -> Bool {
  (one.includes(@first) and other.includes(@last()))
    or (other.includes(@first) and one.includes(@last()))
}

// A wind that has to get from one range to the other takes a shortest way, and there may be two.
pub spec fn WindRange.is_a_way_between(self, one: WindRange, other: WindRange) -> Bool {
  @joins(one, other)
    and every rival: WindRange { not rival.joins(one, other) or rival.width >= @width }
}

// No direction of `part` is outside it.
pub spec fn WindRange.covers(self, part: WindRange) -> Bool {
  @is_variable() or @first.points_to(part.first) + part.width <= @width
}

pub fn WindRange.overlaps(self, other: WindRange) -> Bool {
  claim result == any point: Compass { @includes(point) and other.includes(point) }

  @includes(other.first) or other.includes(@first)
}

// Every direction that a wind in this range may come from, by the time that it's in the next.
pub fn WindRange.widened_toward(self, next: WindRange) -> WindRange {
  claim result.covers(self)
  claim every way: WindRange { not way.is_a_way_between(self, next) or result.covers(way) }

  // It adds no more than the way there, unless that's in doubt or makes it over 135 degrees wide.
  claim if @overlaps(next) { result == self }
  claim every way: WindRange {
    if not @overlaps(next) and way.is_a_way_between(self, next) {
      is_in_doubt = any other: WindRange { other != way and other.is_a_way_between(self, next) }
      result.width == if is_in_doubt or @width + way.width > 6 { 16 } else { @width + way.width }
    }
  }

  proof there_are_two_ways_round(self, next)
  if @overlaps(next) { return self }
  (clockwise, back) = (@last().points_to(next.first), next.last().points_to(@first))
  width = @width + min(clockwise, back)
  if clockwise == back or width > widest_range { return variable_wind }
  WindRange { first: if clockwise < back { @first } else { next.last() }, width }
}

proof fn there_are_two_ways_round(one: WindRange, other: WindRange) {
  spec clockwise = WindRange { first: one.last(), width: one.last().points_to(other.first) }
  spec back = WindRange { first: other.last(), width: other.last().points_to(one.first) }
  claim if not one.overlaps(other) {
    clockwise.is_a_way_between(one, other) == (clockwise.width <= back.width)
      and back.is_a_way_between(one, other) == (back.width <= clockwise.width)
  }

  claim every way: WindRange {
    if way.is_a_way_between(one, other) {
      if one.overlaps(other) { way.width == 0 } else { way == clockwise or way == back }
    }
  }

  prove clockwise.joins(one, other) and back.joins(one, other)
  spec shared = WindRange {
    first: if one.includes(other.first) { other.first } else { one.first },
    width: 0,
  }

  prove if one.overlaps(other) { shared.joins(one, other) }
}

// The range between two points, the short way round, whichever of them is given first.
fn between(one: Compass, other: Compass) -> WindRange? {
  claim if result is some(range) { range.includes(one) and range.includes(other) }

  // Six points are 135 degrees.
  spec apart = (Int(one) - Int(other)).abs()
  spec short_way = min(apart, 16 - apart)
  claim if result is some(range) {
    range.width == short_way and short_way <= 6
  } else {
    short_way > 6
  }

  if one.points_to(other) <= widest_range {
    WindRange { first: one, width: one.points_to(other) }
  } else if other.points_to(one) <= widest_range {
    WindRange { first: other, width: other.points_to(one) }
  } else {
    none
  }
}

// Reads "SW", "S-SW", "S to W", or "VAR" for a wind from anywhere.
pub fn read_wind_range(typed: Str) -> WindRange? {
  text = typed.lower_ascii().replace("–", "-").replace(" to ", "-")
  if text.trim() is "var" | "vrb" | "variable" { return variable_wind }
  (one, other) = text.cut('-')
  between(try Compass.from_name(one.trim()), try Compass.from_name((other else one).trim()))
}
