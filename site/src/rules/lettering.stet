// Where the letters of a field's edges go on the sketch. Lengths are in yards.
import ./geometry { Outline, Segment }

pub data Spot { x: F64, y: F64 }

// Letters whose middles are this far apart read as two, even in a phone's larger type.
const elbow_room = 170.0

// How far along its edge a letter may go, best first.
const shares: List<F64> = [0.5, 0.7, 0.3, 0.85, 0.15, 1.0, 0.0]

fn beside(edge: Segment, share: F64, gap: F64) -> Spot {
  (run, outward) = (edge.run(), edge.outward())
  Spot {
    x: F64(edge.from.x) + F64(run.x) * share + F64(outward.x) * gap / outward.length(),
    y: F64(edge.from.y) + F64(run.y) * share + F64(outward.y) * gap / outward.length(),
  }
}

fn room_at(spot: Spot, taken: [Spot]) -> F64 {
  var room = elbow_room
  for other in taken { room = min(room, (spot.x - other.x).hypot(spot.y - other.y)) }
  room
}

// Each letter goes `gap` outside the middle of its edge. In a notch, where that would crowd an
// earlier letter, it slides along the edge.
pub fn letter_spots(outline: Outline, gap: F64) -> List<Spot> {
  var spots = List<Spot>()
  for edge in outline.edges() {
    var best = beside(edge, shares[0], gap)
    for share in shares[1..] {
      spot = beside(edge, share, gap)
      if room_at(spot, spots) > room_at(best, spots) { best = spot }
    }

    spots.push(best)
  }

  spots
}
