// Fits burns into one crew's day.
import ./land { HoursToMove }
import ./morning { Span }

// One field's fire, from lighting to the end of cleanup.
pub data Burn { key field_id: Int, hours: Span }

pub fn has_field(burns: [Burn], field_id: Int) -> Bool { burns.any(it => it.field_id == field_id) }

// A bit for each hour that the burn takes of the crew's day, the move after it included.
fn hours_taken(burn: Burn, hours_to_move: HoursToMove) -> u32 {
  (u32(1) << (burn.hours.until + hours_to_move)) - (u32(1) << burn.hours.from)
}

// One way to give each field so far a window. `busy` has a bit for each hour that they take.
data Way { burns: List<Burn>, busy: u32 }

// The ways to add one of these burns, in the order of `ways` and then of `options`. Two that take
// the same hours leave the same room, so only the first is kept. That bounds the search by the
// hours in a day, however many fields there are.
fn extended(ways: [Way], options: [Burn], hours_to_move: HoursToMove) -> List<Way> {
  var longer = List<Way>(), seen = Set<u32>()
  for way in ways {
    for burn in options {
      needed = hours_taken(burn, hours_to_move)
      busy = way.busy | needed
      if (way.busy & needed) != 0 or seen.has(busy) { continue }
      seen.add(busy)
      longer.push(Way { burns: way.burns + [burn], busy })
    }
  }

  longer
}

// Adds one of these burns of a field to each way that has room. If none has, or the field is
// already in them, they're left as they were.
fn try_to_add(edit ways: List<Way>, field_id: Int, options: [Burn], hours_to_move: HoursToMove) {
  if has_field(ways[0].burns, field_id) { return }
  longer = extended(ways, options, hours_to_move)
  if not longer.is_empty() { ways = longer }
}

// Places each chosen burn that fits with those before it. Then goes down the ranking, and takes
// each field that can fit with the rest, in any of their offered burns. Each gets the first of its
// burns that lets the others fit.
pub fn fit(
  chosen: [Burn],
  ranking: [Int],
  offered: [Burn],
  hours_to_move: HoursToMove,
) -> List<Burn> {
  var ways: List<Way> = [Way { burns: [], busy: 0 }]
  for burn in chosen { try_to_add(edit ways, burn.field_id, [burn], hours_to_move) }
  for id in ranking {
    try_to_add(edit ways, id, offered.filter(it => it.field_id == id), hours_to_move)
  }

  ways[0].burns
}
