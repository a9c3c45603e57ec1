// Changes to the sketch. Fields and places share their ids, and both are moved by their points.
import ./geometry {
  Outline, Point, Segment, max_corners, sketch_height, sketch_width, stretches_of,
}
import ./land { Field, Land, Place, PlaceKind }

// What a shape is held by. The middle of a side becomes a new corner.
pub type Grip = whole | corner(Int) | middle(side: Int)

pub fn points_of(land: Land, id: Int) -> List<Point> {
  if land.field(id) is some(field) { field.outline.corners } else { land.place(id)?.points else [] }
}

// The sides that a corner could be added to, which a building has none of.
pub fn sides_of(land: Land, id: Int) -> List<Segment> {
  if land.field(id) is some(field) { return field.outline.edges() }
  if land.place(id) is some(place) and place.kind == :road {
    stretches_of(place.points)
  } else {
    []
  }
}

// Returns false, and changes nothing, if these points can't be the shape's.
fn reshape(edit land: Land, id: Int, points: List<Point>) -> Bool {
  for edit field in land.fields {
    if field.id != id { continue }
    field.outline = Outline.of(points) else return false
    return true
  }

  for edit place in land.places {
    if place.id != id { continue }
    fewest = if place.kind == :road { 2 } else { 1 }
    if points.size < fewest or points.size > max_corners { return false }
    place.points = points
    return true
  }

  false
}

// The whole shape stops at the side of the sketch, so that it isn't squashed against it.
fn slid(points: [Point], east: Int, south: Int) -> List<Point> {
  var dx = east, dy = south
  for point in points {
    dx = dx.clamp(-point.x, sketch_width - point.x)
    dy = dy.clamp(-point.y, sketch_height - point.y)
  }

  points.map(point => Point { x: point.x + dx, y: point.y + dy })
}

// Returns false, and changes nothing, if a field would cross itself or the grip has gone.
pub fn move(edit land: Land, id: Int, grip: Grip, east: Int, south: Int) -> Bool {
  var points = points_of(land, id)
  match grip {
    :whole => points = slid(points, east, south)
    :corner(at) => {
      from = points.get(at) else return false
      points[at] = Point.near(from.x + east, from.y + south)
    }
    :middle(side) => {
      from = sides_of(land, id).get(side)?.middle() else return false
      points.insert(side + 1, Point.near(from.x + east, from.y + south))
    }
  }

  reshape(edit land, id, points)
}

pub fn remove_corner(edit land: Land, id: Int, at: Int) -> Bool {
  var points = points_of(land, id)
  if points.get(at) is none { return false }
  _ = points.remove(at)
  reshape(edit land, id, points)
}

pub fn remove(edit land: Land, id: Int) {
  land.fields.retain(field => field.id != id)
  land.places.retain(place => place.id != id)
}

pub fn rename(edit land: Land, id: Int, name: Str) {
  for edit field in land.fields {
    if field.id == id { field.name = name }
  }

  for edit place in land.places {
    if place.id == id { place.name = name }
  }
}

// New things appear near the middle, but not on top of one another.
fn free_spot(id: Int) -> Point {
  Point { x: 1500 + id.floor_mod(4) * 620, y: 900 + id.floor_mod(3) * 620 }
}

// A new field is a square forty acres, and its plan is blank.
pub fn new_field(id: Int) -> Field {
  spot = free_spot(id)
  corners =
    [(0, 0), (440, 0), (440, 440), (0, 440)].map(((x, y)) => Point { x: spot.x + x, y: spot.y + y })
  outline = Outline.of(corners) else panic("a square is an outline")
  Field { id, name: "", outline }
}

pub fn new_place(id: Int, kind: PlaceKind) -> Place {
  spot = free_spot(id)
  points: List<Point> = if kind == :road {
    [Point { x: spot.x - 1200, y: spot.y - 200 }, Point { x: spot.x + 1200, y: spot.y - 200 }]
  } else {
    [spot]
  }

  Place { id, name: "", kind, points }
}
