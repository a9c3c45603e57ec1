// What an association keeps from one day to the next: its fields, the places that smoke has to stay
// off, its members, and how long they take to get from one field to another.
import json { Json }
import time { Date }
import ./burn_date { BurnDate }
import ./geometry { Outline, Point, max_corners }
import ./plan { Plan }

pub const rest_days = 180

pub data Field {
  key id: Int,
  name: Text,
  outline: Outline,
  plan: Plan = Plan {},
  // None means never.
  last_burned: BurnDate? = none,
}

pub table PlaceKind | label: Str {
  home              | "Home"
  school            | "School"
  road              | "Road"
}

// A building is one point, and a road is a line through several.
pub data Place { key id: Int, name: Text, kind: PlaceKind, points: List<Point> }
  where 1 <= points.size <= max_corners and (kind == :road or points.size == 1)

pub data Member { key id: Int, name: Text }

pub const max_hours_to_move = 3

pub type HoursToMove = Int where 0 <= it <= max_hours_to_move

pub data Land {
  fields: List<Field> = [],
  places: List<Place> = [],
  members: List<Member> = [],
  hours_to_move: HoursToMove = 1,
}

pub Land is Json

// A name can be rubbed out, and a sentence still needs something to call the thing.
pub fn Field.title(self) -> Text {
  if @name.is_blank() { "Unnamed field" } else { @name }
}

pub fn Field.unapproved(self) -> Field {
  Field { ..self, plan: Plan { ..@plan, approved_until: none } }
}

pub fn Field.has_unreadable_date(self) -> Bool { @last_burned is some(given) and given.is_slip() }

// When it was last burned, if that's too recent for it to burn again, or is still to come.
pub fn Field.recent_burn(self, today: Date) -> Date? {
  some(:on(date)) = @last_burned else return none
  if today.day_number() - date.day_number() < rest_days { date } else { none }
}

pub fn Place.title(self) -> Text {
  if @name.is_blank() { "Unnamed {@kind.name}" } else { @name }
}

pub fn Land.field(self, id: Int) -> Field? { @fields.first_where(it => it.id == id) }

pub fn Land.place(self, id: Int) -> Place? { @places.first_where(it => it.id == id) }
