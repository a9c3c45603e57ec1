// Everything that a field is judged against, and what's still to be asked about it.
import unicode
import ./compass { WindRange, variable_wind }
import ./land { Field, HoursToMove, Member, Place }
import ./morning { Hour, Morning }

// Minutes since midnight.
pub type Minute = Int where 0 <= it < 24 * 60

pub data Day {
  morning: Morning,
  now: Minute,
  fields: List<Field>,
  places: List<Place>,
  members: List<Member>,
  hours_to_move: HoursToMove,
}

// An hour that has begun is too late to light in, so it's no longer asked about.
pub fn Day.first_hour(self) -> Hour {
  claim every hour: Int {
    (result <= hour < @end_hour())
      == (@morning.hours.from <= hour < @morning.hours.until and hour * 60 >= @now)
  }

  min(max(@morning.hours.from, (@now + 59) / 60), @end_hour())
}

pub fn Day.end_hour(self) -> Hour { @morning.hours.until }

pub fn Day.hours(self) -> List<Int> {
  List.filled_by(@end_hour() - @first_hour(), i => @first_hour() + i)
}

// Why an hour's wind may come from more directions than were typed for it.
pub type Widening = calm | shift(from: WindRange, to: WindRange)

pub fn Day.widening(self, hour: Int) -> Widening? {
  typed = try @morning.reading(hour).direction
  if @morning.reading(hour).wind is some(speed) and speed.may_be_calm() { return :calm }
  if hour >= @end_hour() - 1 { return none }
  next = try @morning.reading(hour + 1).direction
  if typed.overlaps(next) { none } else { :shift(typed, next) }
}

// The range that an hour is judged and drawn by. Only the forecast's cells show what was typed.
pub fn Day.wind_at(self, hour: Int) -> WindRange? {
  claim if @morning.reading(hour).direction is some(typed) {
    if @morning.reading(hour).wind is some(speed) and speed.low <= 0 <= speed.high {
      result == variable_wind
    } else if hour + 1 < @end_hour() and @morning.reading(hour + 1).direction is some(next) {
      result == typed.widened_toward(next)
    } else {
      result == typed
    }
  } else {
    result is none
  }

  match @widening(hour) {
    some(:calm) => variable_wind
    some(:shift(from, to)) => from.widened_toward(to)
    none => @morning.reading(hour).direction
  }
}

pub fn Day.crew_at(self, hour: Int) -> Int {
  // Someone counts only if they've said that they'll be there for the whole of the hour.
  claim result == @members.count(member => {
    @morning.replies.get(member.id) is some(:coming(span))
      and span.from <= hour
      and hour + 1 <= span.until
  })

  @members.count(member => @morning.is_coming(member.id, hour))
}

// A field that has been lit, and when the crew will be done there.
pub data Fire { key field_id: Int, title: Text, until: Hour }

// The last to be done comes last.
pub fn Day.fires(self) -> List<Fire> {
  @fields
    .filter_map(field => @morning.lit.get(field.id)
      .map(until => Fire { field_id: field.id, title: field.title(), until }))
    .sorted_by(fire => fire.until)
}

// Whether the crew can have finished at every lit field, and moved on, by this hour.
pub fn Day.is_crew_free(self, hour: Int) -> Bool {
  not @fields.any(
    field => @morning.lit.get(field.id) is some(until) and hour < until + @hours_to_move
  )
}

// When the crew would be done with a field that's lit now.
pub fn Day.done_if_lit(self, field: Field) -> Hour {
  claim if field.plan.hours_needed() is some(length) and @now + length * 60 <= 24 * 60 {
    0 <= result * 60 - (@now + length * 60) < 60
  } else {
    result == 24
  }

  length = field.plan.hours_needed() else return 24
  min(@now.ceil_div(60) + length, 24)
}

// The crew knows a field by its title, so two with no name share one.
pub fn Day.has_namesake(self, field: Field) -> Bool {
  name = unicode.name_key(field.title())
  @fields.any(other => other.id != field.id and unicode.name_key(other.title()) == name)
}

pub fn Day.undecided(self) -> List<Member> {
  @members.filter(member => not @morning.replies.has(member.id))
}

// The interview's three rounds of questions, in order.
pub type Round = forecast | crew | site

// A question that hasn't been answered. An edge is known by its place in the outline.
pub type Gap =
  | forecast(hour: Int)
  | nobody_listed
  | reply(name: Text)
  | water
  | firebreak(edge: Int)

pub table round_of(gap: Gap) -> Round {
  :forecast(_)                => :forecast
  :nobody_listed or :reply(_) => :crew
  :water or :firebreak(_)     => :site
}

pub fn Day.forecast_gaps(self) -> List<Gap> {
  claim result.is_empty()
    == every hour in @first_hour()..@end_hour() { @morning.reading(hour).is_complete() }

  claim every hour in @first_hour()..@end_hour() {
    @morning.reading(hour).is_complete() or result.has(:forecast(hour))
  }

  var gaps = List<Gap>()
  for hour in @first_hour()..@end_hour() {
    if not @morning.reading(hour).is_complete() { gaps.push(:forecast(hour)) }
  }

  gaps
}

pub fn Day.crew_gaps(self) -> List<Gap> {
  claim result.is_empty()
    == (not @members.is_empty() and every member in @members { @morning.replies.has(member.id) })

  claim every member in @members {
    @morning.replies.has(member.id) or result.has(:reply(member.name))
  }

  if @members.is_empty() { return [:nobody_listed] }
  @undecided().map(member => Gap.reply(member.name))
}

pub fn Day.site_gaps(self, field: Field) -> List<Gap> {
  claim result.is_empty()
    == (@morning.gallons.has(field.id)
      and every edge in field.outline.edges() { @morning.break_feet.has((field.id, edge)) })

  claim @morning.gallons.has(field.id) or result.has(:water)
  claim every i, edge in field.outline.edges() {
    @morning.break_feet.has((field.id, edge)) or result.has(:firebreak(i))
  }

  var gaps = List<Gap>()
  if not @morning.gallons.has(field.id) { gaps.push(:water) }
  for i, edge in field.outline.edges() {
    if not @morning.break_feet.has((field.id, edge)) { gaps.push(:firebreak(i)) }
  }

  gaps
}

// No question that's still open is left out of these gaps.
pub spec fn Day.lacks_only(self, gaps: [Gap], field: Field) -> Bool {
  opaque
  (every hour in @first_hour()..@end_hour() {
    @morning.reading(hour).is_complete() or gaps.has(:forecast(hour))
  })
    and (not @members.is_empty() or gaps.has(:nobody_listed))
    and (every member in @members {
      @morning.replies.has(member.id) or gaps.has(:reply(member.name))
    })
    and (@morning.gallons.has(field.id) or gaps.has(:water))
    and (every i, edge in field.outline.edges() {
      @morning.break_feet.has((field.id, edge)) or gaps.has(:firebreak(i))
    })
}

pub fn Day.gaps(self, field: Field) -> List<Gap> {
  claim @lacks_only(result, field)

  @forecast_gaps() + @crew_gaps() + @site_gaps(field)
}
