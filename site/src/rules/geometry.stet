// Points, lines and outlines on the sketch. They're in whole yards, east and south of its top left
// corner, so that every test of them is exact.
import json { Json }

pub const yards_per_mile = 1760
pub const sketch_width = 3 * yards_per_mile
pub const sketch_height = 2 * yards_per_mile
pub const max_corners = 12

const square_yards_per_acre = 4840

pub data Point { x: Int, y: Int } where 0 <= x <= sketch_width and 0 <= y <= sketch_height
pub data Segment { from: Point, to: Point }

// The bounds are far more than the sketch needs, and show that no product of these can overflow.
pub data Vector { x: Int, y: Int } where -30_000 <= x <= 30_000 and -30_000 <= y <= 30_000

pub Point is Json
pub Segment is Json

// The nearest point that's on the sketch.
pub fn Point.near(x: Int, y: Int) -> Point {
  Point { x: x.clamp(0, sketch_width), y: y.clamp(0, sketch_height) }
}

pub fn Point.toward(self, other: Point) -> Vector { Vector { x: other.x - @x, y: other.y - @y } }

pub fn Vector.dot(self, other: Vector) -> Int { @x * other.x + @y * other.y }

// A quarter turn counterclockwise, as the sketch is seen.
pub fn Vector.left(self) -> Vector { Vector { x: @y, y: -@x } }

pub fn Vector.reversed(self) -> Vector { Vector { x: -@x, y: -@y } }

pub fn Vector.length(self) -> F64 { F64(@dot(self)).sqrt() }

pub fn Segment.run(self) -> Vector { @from.toward(@to) }

pub fn Segment.middle(self) -> Point { Point.near((@from.x + @to.x) / 2, (@from.y + @to.y) / 2) }

// Positive if the point is to the left of the segment's line, and zero if it's on that line.
fn Segment.side_of(self, point: Point) -> Int { @run().left().dot(@from.toward(point)) }

fn Segment.has(self, point: Point) -> Bool {
  @side_of(point) == 0 and point.toward(@from).dot(point.toward(@to)) <= 0
}

fn Segment.straddles(self, other: Segment) -> Bool { other.side_of(@from) * other.side_of(@to) < 0 }

fn Segment.touches(self, other: Segment) -> Bool {
  has_an_end = @has(other.from) or @has(other.to) or other.has(@from) or other.has(@to)
  has_an_end or (@straddles(other) and other.straddles(self))
}

// The straight pieces of a line through these points. A lone point is a piece with no length.
pub fn stretches_of(points: [Point]) -> List<Segment> {
  claim if points.size == 1 { result == [Segment { from: points[0], to: points[0] }] }
  claim if points.size > 1 { result.size == points.size - 1 }
  claim every i in 1..points.size {
    result[i - 1] == Segment { from: points[i - 1], to: points[i] }
  }

  if points is [only] { return [Segment { from: only, to: only }] }
  List.filled_by(max(points.size - 1, 0), i => Segment { from: points[i], to: points[i + 1] })
}

fn edges_of(corners: [Point]) -> List<Segment> {
  claim result.size == corners.size
  claim every i, edge in result {
    edge.from == corners[i] and edge.to == corners[(i + 1) % corners.size]
  }

  List.filled_by(corners.size, i => Segment {
    from: corners[i],
    to: corners[(i + 1) % corners.size],
  })
}

// Twice the enclosed area. It's positive if the corners run clockwise.
fn doubled_area(corners: [Point]) -> Int {
  edges_of(corners).sum(edge => edge.from.x * edge.to.y - edge.to.x * edge.from.y)
}

fn crosses_itself(corners: [Point]) -> Bool {
  edges = edges_of(corners)
  for i, edge in edges {
    for j in i + 2..edges.size {
      are_neighbors = i == 0 and j == edges.size - 1
      if not are_neighbors and edge.touches(edges[j]) { return true }
    }
  }

  false
}

// A field's boundary. It runs clockwise and never crosses itself, so the outside is always to the
// left of an edge.
pub type Outline { pub readonly corners: List<Point> } where 3 <= corners.size <= max_corners
  claim runs_clockwise(@corners)
  claim only_neighbors_touch(edges_of(@corners))

// North is up, so a clockwise boundary heads east along its top and west along its bottom. There's
// then more of the sketch above its westward edges than above its eastward ones.
spec fn runs_clockwise(corners: [Point]) -> Bool {
  edges_of(corners).sum(edge => (edge.from.x - edge.to.x) * (edge.from.y + edge.to.y)) > 0
}

spec fn only_neighbors_touch(edges: [Segment]) -> Bool {
  every i, edge in edges {
    every j in i + 2..edges.size {
      (i == 0 and j == edges.size - 1) or not edge.touches(edges[j])
    }
  }
}

// The two ways to add up an area differ only by a term for each end, and a boundary's ends meet.
proof fn areas_agree(corners: [Point], count: Int) {
  require 1 <= count <= corners.size <= max_corners

  spec edges = edges_of(corners)[..count]
  spec (first, last) = (corners[0], edges[count - 1].to)
  claim edges.sum(edge => (edge.from.x - edge.to.x) * (edge.from.y + edge.to.y))
    == edges.sum(edge => edge.from.x * edge.to.y - edge.to.x * edge.from.y)
      + first.x * first.y
      - last.x * last.y

  if count > 1 { areas_agree(corners, count - 1) }
}

pub fn Outline.of(take corners: List<Point>) -> Outline? {
  if corners.size < 3 or corners.size > max_corners { return none }
  if doubled_area(corners) <= 0 or crosses_itself(corners) { return none }
  proof areas_agree(corners, corners.size)
  Outline { corners }
}

// An outline is saved as its corners, and checked again when it's read.
pub Outline is StandIn {
  fn stand_in(self) -> List<Point> { @corners }

  fn from_stand_in(take corners: List<Point>) -> Outline? { Outline.of(corners) }
}

pub fn Outline.edges(self) -> List<Segment> {
  // Smoke and firebreaks are checked along these, so they have to go the whole way round.
  claim result.size == @corners.size
  claim every i, edge in result {
    edge.from == @corners[i] and edge.to == @corners[(i + 1) % @corners.size]
  }

  edges_of(@corners)
}

pub fn Outline.acres(self) -> Int {
  (doubled_area(@corners) + square_yards_per_acre) / (2 * square_yards_per_acre)
}

// The average of the corners, which is where a label goes.
pub fn Outline.center(self) -> Point {
  count = @corners.size
  Point.near(@corners.sum(point => point.x) / count, @corners.sum(point => point.y) / count)
}

// A line drawn due east from a point inside crosses the boundary an odd number of times.
pub fn Outline.encloses(self, point: Point) -> Bool {
  crossings = @edges().count(edge => {
    heads_south = edge.from.y <= point.y < edge.to.y
    heads_north = edge.to.y <= point.y < edge.from.y
    (heads_south and edge.side_of(point) < 0) or (heads_north and edge.side_of(point) > 0)
  })

  crossings % 2 == 1
}

// The direction that points straight out of a field, across this edge of it.
pub fn Segment.outward(self) -> Vector { @run().left() }
