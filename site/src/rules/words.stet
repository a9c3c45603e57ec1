// How dates, hours, amounts and edges are written for the burn leader.
import time { Date }
import zone
import ./geometry { Outline, Segment }

pub fn date_name(date: Date) -> Text { zone.format("%B %-d, %Y", date.start_of_day()) }

pub fn hour_name(hour: Int) -> Text {
  "{(hour + 11) % 12 + 1} {if hour % 24 < 12 { "AM" } else { "PM" }}"
}

// An hour that something goes on until, which may be the end of the day.
pub fn ending_name(hour: Int) -> Text {
  if hour == 24 { "midnight" } else { hour_name(hour) }
}

pub fn span_name(from: Int, until: Int) -> Text { "{hour_name(from)} to {hour_name(until)}" }

// Hours that follow one another are joined, so 9, 10 and 13 are "9 AM to 11 AM and 1 PM to 2 PM".
pub fn hours_name(hours: [Int]) -> Text {
  var spans = List<Text>()
  for hour in hours {
    if hours.has(hour - 1) { continue }
    var until = hour + 1
    while hours.has(until) { until += 1 }
    spans.push(span_name(hour, until))
  }

  listed(spans)
}

pub fn listed(items: [Text], last_word: Str = "and") -> Text {
  if items.size < 2 { return items.join("") }
  "{items[..items.size - 1].join(", ")} {last_word} {items[items.size - 1]}"
}

pub fn amount(number: Int, unit: Str) -> Text {
  match unit {
    "%" | "°F" => "{number}{unit}"
    "people" => number.with_noun("person", "people")
    "hours" => number.with_noun("hour", "hours")
    else => "{number.with_commas()} {unit}"
  }
}

pub fn edge_letter(index: Int) -> Text { "{Char(u8(65 + index))}" }

const sides: List<Text> = [
  "north", "northeast", "east", "southeast", "south", "southwest", "west", "northwest",
]

pub fn edge_side(edge: Segment) -> Text {
  outward = edge.outward()
  eighths = (F64(outward.x).atan2(F64(-outward.y)).to_degrees() / 45.0).round()
  sides[eighths.to_int_clamped(-4, 4).floor_mod(sides.size)]
}

// Two edges may face the same way, so each has a letter too, which the sketch shows.
pub fn edge_name(outline: Outline, index: Int) -> Text {
  "{edge_letter(index)} ({edge_side(outline.edges()[index])})"
}

// Reads a whole number as people write it, as in "1,200". Anything else is none.
pub fn read_number(typed: Str, low: Int, high: Int) -> Int? {
  (head, thousands) = typed.trim().cut(',')
  if thousands is some(digits) and (digits.size != 3 or head.is_empty()) { return none }
  number = try "{head}{thousands else ""}".to_int()
  if low <= number <= high { number } else { none }
}
