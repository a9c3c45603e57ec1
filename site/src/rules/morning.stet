// The answers to one morning's interview. Nothing here has a default: what wasn't said is none.
import json { Json }
import time { Date }
import ./compass { WindRange }
import ./geometry { Segment }
import ./speed { Speed, steady }

// An hour of the day, by when it begins, so 14 is from 2 to 3 PM.
pub type Hour = Int where 0 <= it <= 24

// The parts of a forecast that take one number each.
pub table Measure | low: Int | high: Int {
  temperature     | -40      | 130
  humidity        | 0        | 100
  gusts           | 0        | 99
}

// The widest of those ranges. A saved forecast that's outside it isn't loaded.
pub type Figure = Int where -40 <= it <= 130

// The forecast for one hour.
pub data Reading {
  temperature: Figure? = none,
  humidity: Figure? = none,
  wind: Speed? = none,
  gusts: Figure? = none,
  direction: WindRange? = none,
}

// A single speed is saved as it always was. A range goes under another name, so that an older copy
// of the page sees a blank, and doesn't judge the hour by just one of its figures.
data SavedReading {
  temperature: Figure? = none,
  humidity: Figure? = none,
  wind: Figure? = none,
  wind_range: Speed? = none,
  gusts: Figure? = none,
  direction: WindRange? = none,
}

pub SavedReading is Json

pub Reading is StandIn {
  fn stand_in(self) -> SavedReading {
    is_range = @wind is some(speed) and speed.is_range()
    SavedReading {
      temperature: @temperature,
      humidity: @humidity,
      wind: if is_range { none } else { @wind?.low },
      wind_range: if is_range { @wind } else { none },
      gusts: @gusts,
      direction: @direction,
    }
  }

  fn from_stand_in(take saved: SavedReading) -> Reading? {
    Reading {
      temperature: saved.temperature,
      humidity: saved.humidity,
      wind: if saved.wind is some(mph) { steady(mph) } else { saved.wind_range },
      gusts: saved.gusts,
      direction: saved.direction,
    }
  }
}

pub fn Reading.get(self, measure: Measure) -> Figure? {
  match measure {
    :temperature => @temperature
    :humidity => @humidity
    :gusts => @gusts
  }
}

pub fn Reading.set(edit self, measure: Measure, number: Figure?) {
  match measure {
    :temperature => @temperature = number
    :humidity => @humidity = number
    :gusts => @gusts = number
  }
}

// One of the two must be a slip, and there's no telling which.
pub fn Reading.has_gusts_below_wind(self) -> Bool {
  @wind is some(wind) and @gusts is some(gusts) and gusts < wind.high
}

pub fn Reading.is_complete(self) -> Bool {
  claim result
    == (@temperature is not none
      and @humidity is not none
      and @direction is not none
      and @wind is some(wind)
      and @gusts is some(gusts)
      and gusts >= wind.high)

  has_numbers = Measure.all.all(measure => @get(measure) is not none)
  has_numbers and @wind is not none and @direction is not none and not @has_gusts_below_wind()
}

// A run of whole hours. It's over as `until` begins.
pub data Span { from: Hour, until: Hour } where from < until

pub fn Span.has(self, hour: Int) -> Bool { @from <= hour < @until }

// The hours that were last picked for a span's two ends. They may have crossed.
pub data Picks { from: Hour, until: Hour, is_until_latest: Bool = false }
  where from < 24 and until > 0

pub fn Picks.span(self) -> Span {
  claim if @from < @until { result.from == @from and result.until == @until }

  // If they've crossed, the latest pick stands, and the other end adds no more than an hour to it.
  claim if @is_until_latest { result.until == @until } else { result.from == @from }
  claim if @from >= @until { result.until - result.from == 1 }

  if @is_until_latest {
    Span { from: min(@from, @until - 1), until: @until }
  } else {
    Span { from: @from, until: max(@until, @from + 1) }
  }
}

pub type Reply = away | coming(Span)

// The burn leader wants this field lit at this hour.
pub data Choice { field_id: Int, start: Hour }

pub data Morning {
  date: Date,
  hours: Span = Span { from: 9, until: 18 },
  forecast: Map<Int, Reading> = Map(),
  // These are by member's id, and by field's id.
  replies: Map<Int, Reply> = Map(),
  gallons: Map<Int, Int> = Map(),
  // A width belongs to an edge as it was drawn, so moving that edge asks the question again.
  break_feet: Map<(Int, Segment), Int> = Map(),
  // The newest is first. A field has a choice, or is left out of the schedule, or neither.
  choices: List<Choice> = [],
  left_out: List<Int> = [],
  // The fields that have been lit, each with the hour when the crew will be done there.
  lit: Map<Int, Hour> = Map(),
}

pub Morning is Json

// Answers are only good on the day that they were given.
pub fn Morning.on(self, today: Date) -> Morning {
  claim result.date == today
  claim if @date == today {
    result == self
  } else {
    result.forecast.is_empty()
      and result.replies.is_empty()
      and result.gallons.is_empty()
      and result.break_feet.is_empty()
      and result.choices.is_empty()
      and result.left_out.is_empty()
      and result.lit.is_empty()
  }

  if @date == today { self } else { Morning { date: today, hours: @hours } }
}

pub fn Morning.reading(self, hour: Int) -> Reading {
  // An hour is judged on its own forecast, and one that has none is never filled in for.
  claim if @forecast.get(hour) is some(given) { result == given } else { not result.is_complete() }

  @forecast.get(hour) else Reading {}
}

pub fn Morning.is_coming(self, member_id: Int, hour: Int) -> Bool {
  @replies.get(member_id) is some(:coming(span)) and span.has(hour)
}

pub spec fn Morning.has_answer_for(self, id: Int) -> Bool {
  @replies.has(id)
    or @gallons.has(id)
    or @lit.has(id)
    or @left_out.has(id)
    or (any choice in @choices { choice.field_id == id })
    or any edge: Segment { @break_feet.has((id, edge)) }
}

// Leaves a field to be ranked as usual.
pub fn Morning.take_back(edit self, field_id: Int) {
  @choices.retain(choice => choice.field_id != field_id)
  @left_out.retain(id => id != field_id)
}

pub fn Morning.choose(edit self, choice: Choice) {
  @take_back(choice.field_id)
  @choices.insert(0, choice)
}

pub fn Morning.leave_out(edit self, field_id: Int) {
  @take_back(field_id)
  @left_out.push(field_id)
}

// Drops all that has been said of one field or member.
pub fn Morning.forget(edit self, id: Int) {
  _ = @replies.swap_remove(id)
  _ = @gallons.swap_remove(id)
  @break_feet.retain((key, _) => key.0 != id)
  _ = @lit.swap_remove(id)
  @take_back(id)
}

// Gives an answer, or takes it back.
pub fn set_answer<K: Key + Copy + Owned, V: Copy + Owned>(
  edit answers: Map<K, V>,
  key: K,
  answer: V?,
) {
  if answer is some(given) { answers[key] = given } else { _ = answers.swap_remove(key) }
}

test "yesterday's answers are dropped, but not the hours to ask about" {
  yesterday = Date { year: 2027, month: 4, day: 5 }
  today = Date { ..yesterday, day: 6 }
  var morning = Morning { date: yesterday, hours: Span { from: 7, until: 12 } }
  morning.gallons[1] = 300
  expect morning.on(yesterday).gallons.get(1) == 300
  expect morning.on(today) == Morning { date: today, hours: Span { from: 7, until: 12 } }
}

test "an hour's forecast is complete with all five answers, if they agree" {
  reading = Reading {
    temperature: 60,
    humidity: 40,
    wind: steady(8),
    gusts: 8,
    direction: WindRange { first: :s, width: 0 },
  }

  expect reading.is_complete()
  expect not Reading { ..reading, gusts: 7 }.is_complete()
  expect Reading { ..reading, wind: Speed { low: 5, high: 8 } }.is_complete()
  expect not Reading { ..reading, wind: Speed { low: 5, high: 9 } }.is_complete()
  expect not Reading { ..reading, wind: none }.is_complete()
  expect not Reading { ..reading, humidity: none }.is_complete()
  expect not Reading { ..reading, direction: none }.is_complete()
}

expect Picks { from: 14, until: 12 }.span() == Span { from: 14, until: 15 }
expect Picks { from: 9, until: 8, is_until_latest: true }.span() == Span { from: 7, until: 8 }

test "a saved forecast with an impossible figure isn't read" {
  expect json.try_decode<Reading>(`{"wind": 12}`) == Reading { wind: steady(12) }
  expect json.try_decode<Reading>(`{"wind": -9223372036854775803}`) is none
  expect json.try_decode<Reading>(`{"wind_range": {"low": 12, "high": 8}}`) is none
}

test "a single speed is saved as it was before there were ranges, and a range apart from it" {
  older = `{"temperature":60,"humidity":49,"wind":9,"gusts":14,"direction":{"first":"s","width":0}}`
  expect json.decode<Reading>(older).wind == steady(9)
  expect json.encode(json.decode<Reading>(older)) == older
  expect json.encode(Reading { wind: Speed { low: 8, high: 12 } })
    == `{"wind_range":{"low":8,"high":12}}`
}

test "any hour's forecast reads back as it was saved" (reading: Reading) {
  expect json.try_decode<Reading>(json.encode(reading)) == reading
}
