// A made-up association on a made-up April morning, to practice on. Each field meets another fate.
import time { Date }
import ./book { Book }
import ./burn_date { BurnDate }
import ./compass { read_wind_range }
import ./geometry { Outline, Point }
import ./land { Field, Land, Place }
import ./morning { Morning, Reading, Span }
import ./plan { Plan, Term }
import ./speed { steady }

pub const date = Date { year: 2027, month: 4, day: 6 }
pub const minute = 7 * 60

fn points(pairs: [(Int, Int)]) -> List<Point> { pairs.map(((x, y)) => Point { x, y }) }

const usual_limits: List<(Term, Int)> = [
  (:min_temperature, 40), (:max_temperature, 80), (:min_humidity, 30), (:max_humidity, 60),
  (:min_wind, 5), (:max_wind, 15), (:max_gusts, 20), (:burn_hours, 2), (:cleanup_hours, 1),
  (:crew, 6), (:water, 300), (:downwind_break, 30), (:any_break, 10), (:smoke_reach, 880),
]

table last_burned(field_id: Int) -> BurnDate? {
  1    => :on(Date { year: 2024, month: 4, day: 12 })
  5    => :on(Date { year: 2023, month: 4, day: 20 })
  else => none
}

fn field(id: Int, name: Str, corners: [(Int, Int)], own_limits: [(Term, Int)]) -> Field {
  var plan = Plan {
    winds: [:se, :sse, :s, :ssw, :sw],
    approved_until: Date { ..date, month: 5, day: 15 },
  }

  for (term, number) in usual_limits + own_limits { plan.set_limit(term, number) }
  outline = Outline.of(points(corners)) else panic("an example field crosses itself")
  Field { id, name, outline, plan, last_burned: last_burned(id) }
}

fn fields() -> List<Field> {
  creek = [(3500, 2500), (4430, 2430), (4450, 2680), (4800, 2720), (4760, 3080), (3560, 3150)]
  ridge = [(560, 1330), (1150, 1250), (1500, 1480), (1350, 1800), (620, 1760)]
  hill = [(4330, 1450), (4850, 1380), (4950, 1850), (4600, 2050), (4300, 1880)]
  [
    field(1, "Bluestem Eighty", [(480, 2500), (1330, 2440), (1400, 2900), (520, 2980)], []),
    field(
      2,
      "Schoolhouse Forty",
      [(3250, 1400), (3700, 1400), (3700, 1840), (3250, 1840)],
      [(:crew, 4)],
    ),
    field(3, "Creek Bottom", creek, [
      (:burn_hours, 4), (:cleanup_hours, 2), (:water, 500), (:max_gusts, 22),
    ]),
    field(4, "Hansen Ridge", ridge, [(:smoke_reach, 660), (:burn_hours, 3)]),
    field(5, "Larkspur Hill", hill, [(:crew, 5), (:water, 250), (:smoke_reach, 660)]),
  ]
}

fn places() -> List<Place> {
  [
    Place {
      id: 6,
      name: "Highway 18",
      kind: :road,
      points: points([(0, 520), (2000, 430), (3600, 430), (5280, 260)]),
    },
    Place {
      id: 7,
      name: "County Road K",
      kind: :road,
      points: points([(2500, 430), (2500, 2300), (2720, 2750), (2720, 3520)]),
    },
    Place { id: 8, name: "Prairie View School", kind: :school, points: points([(3520, 800)]) },
    Place { id: 9, name: "Olson home", kind: :home, points: points([(2110, 2150)]) },
    Place { id: 10, name: "Vang home", kind: :home, points: points([(2250, 3080)]) },
    Place { id: 11, name: "Ruiz home", kind: :home, points: points([(2160, 760)]) },
  ]
}

// Each row has a member's name, and the hours at which they arrive and leave.
const crew: List<(Text, Int, Int)> = [
  ("Ada", 9, 18), ("Ben", 10, 18), ("Carmen", 9, 15), ("Eun-ji", 10, 17), ("Frank", 9, 18),
  ("Grace", 10, 16), ("Hollis", 12, 18),
]

// Each row is an hour from 9 AM on: its temperature, humidity, wind, gusts and direction.
const forecast: List<(Int, Int, Int, Int, Text)> = [
  (52, 66, 6, 10, "SSE-S"), (56, 56, 8, 12, "SSE-S"), (60, 49, 9, 14, "S"),
  (63, 43, 10, 15, "S-SSW"), (66, 38, 11, 16, "S-SSW"), (68, 34, 12, 18, "S-SW"),
  (69, 27, 13, 21, "SSW-SW"), (68, 28, 14, 23, "SW-WSW"), (65, 33, 11, 18, "SW-W"),
]

fn answer_site(edit morning: Morning, field: Field, gallons: Int?, widths: [Int]) {
  if gallons is some(given) { morning.gallons[field.id] = given }
  for i, edge in field.outline.edges() { morning.break_feet[(field.id, edge)] = widths[i] }
}

pub fn book() -> Book {
  var book = Book(Morning { date }, land: Land { fields: fields(), places: places() }, next_id: 12)
  for i, (temperature, humidity, wind, gusts, from) in forecast {
    book.morning.forecast[9 + i] = Reading {
      temperature,
      humidity,
      wind: steady(wind),
      gusts,
      direction: read_wind_range(from),
    }
  }

  for i, (name, from, until) in crew {
    _ = book.add_member(name)
    id = book.land.members[i].id
    book.morning.replies[id] = :coming(Span { from, until })
  }

  answer_site(edit book.morning, book.land.fields[0], 400, [40, 30, 12, 30])
  answer_site(edit book.morning, book.land.fields[3], 400, [35, 15, 30, 12, 30])

  // The water at Larkspur Hill is left for the visitor to answer.
  answer_site(edit book.morning, book.land.fields[4], none, [40, 30, 30, 30, 30])
  book
}

pub fn add_dates(edit saved: Book) {
  var land = copy saved.land
  for edit it in land.fields {
    if it.last_burned is none { it.last_burned = last_burned(it.id) }
  }

  if not saved.revise(land) { panic("a date can't make up an id") }
}
