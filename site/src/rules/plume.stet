// The shape of the smoke, for drawing. It's made from the same slices that the check sweeps.
import ./compass { WindRange }
import ./geometry { Outline, Point }
import ./smoke { ray, ray_scale, smoky_slices }

// Unlike a Point, this may be off the sketch.
pub type Vertex = (Int, Int)

// A quarter of a circle is convex, and so is what it covers as it slides along an edge.
const slices_per_piece = 12

fn turns_clockwise(a: Vertex, b: Vertex, c: Vertex) -> Bool {
  (b.0 - a.0) * (c.1 - a.1) > (b.1 - a.1) * (c.0 - a.0)
}

// One side of the convex hull of sorted vertices, without its last corner.
fn half_hull(vertices: [Vertex]) -> List<Vertex> {
  var chain = List<Vertex>()
  for vertex in vertices {
    while chain.size >= 2
        and not turns_clockwise(chain[chain.size - 2], chain[chain.size - 1], vertex) {
      chain.pop()
    }

    chain.push(vertex)
  }

  chain.pop()
  chain
}

fn hull(vertices: [Vertex]) -> List<Vertex> {
  sorted = vertices.sorted()
  half_hull(sorted) + half_hull(sorted.reversed())
}

// The corners of a run of slices that starts at one point.
pub fn fan(from: Point, slices: [Int], reach: Int) -> List<Vertex> {
  var vertices: List<Vertex> = [(from.x, from.y)]
  for step in slices[0]..=slices[slices.size - 1] + 1 {
    vertices.push(
      (from.x + ray(step).x * reach / ray_scale, from.y + ray(step).y * reach / ray_scale)
    )
  }

  vertices
}

// Clockwise polygons that overlap, and together cover all the smoke outside the field.
pub fn plume(field: Outline, wind: WindRange, reach: Int) -> List<List<Vertex>> {
  slices = smoky_slices(wind).map(slice => Int(slice))
  var pieces = List<List<Vertex>>()
  for edge in field.edges() {
    for run in slices.chunks(slices_per_piece) {
      pieces.push(hull(fan(edge.from, run, reach) + fan(edge.to, run, reach)))
    }
  }

  pieces
}

// An SVG path. Its pieces all turn the same way, so their overlaps are filled just once.
pub fn path_of(pieces: [List<Vertex>]) -> Text {
  pieces.map(piece => "M{piece.map(((x, y)) => "{x} {y}").join("L")}Z").join("")
}
