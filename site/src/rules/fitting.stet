// Fits burns into one crew's day. In the proofs, a rival is any other schedule that might have been
// suggested.
import ./land { HoursToMove }
import ./morning { Span }

// One field's fire, from lighting to the end of cleanup.
pub data Burn { key field_id: Int, hours: Span }

pub fn has_field(burns: [Burn], field_id: Int) -> Bool { burns.any(it => it.field_id == field_id) }

// The later one is lit no sooner than the end of the other's cleanup, plus the time to move.
pub spec fn are_apart(one: Burn, other: Burn, hours_to_move: Int) -> Bool {
  one.hours.until + hours_to_move <= other.hours.from
    or other.hours.until + hours_to_move <= one.hours.from
}

pub spec fn clash(one: Burn, other: Burn, hours_to_move: Int) -> Bool {
  one.field_id == other.field_id or not are_apart(one, other, hours_to_move)
}

// No field is burned twice, and the crew is never at two fires at once, or short of time to move.
pub spec fn suit_one_crew(burns: [Burn], hours_to_move: Int) -> Bool {
  every i, one in burns {
    every j, other in burns { i == j or not clash(one, other, hours_to_move) }
  }
}

// A bit for each hour that the burn takes of the crew's day, the move after it included.
fn hours_taken(burn: Burn, hours_to_move: HoursToMove) -> u32 {
  (u32(1) << (burn.hours.until + hours_to_move)) - (u32(1) << burn.hours.from)
}

fn has_room(busy: u32, burn: Burn, hours_to_move: HoursToMove) -> Bool {
  (busy & hours_taken(burn, hours_to_move)) == 0
}

proof fn a_burn_takes_just_its_own_room(busy: u32, added: Burn, other: Burn, move: HoursToMove) {
  claim has_room(busy | hours_taken(added, move), other, move)
    == (has_room(busy, other, move) and are_apart(added, other, move))
}

// One way to give each field so far a window. `busy` has a bit for each hour that they take.
data Way { burns: List<Burn>, busy: u32 }

// It has one burn for each of these fields, and room for just what's apart from them all.
spec fn is_a_way_for(way: Way, taken: [Int], move: HoursToMove) -> Bool {
  opaque
  suit_one_crew(way.burns, move)
    and (every id: Int { has_field(way.burns, id) == taken.has(id) })
    and every burn: Burn {
      has_room(way.busy, burn, move) == every it in way.burns { are_apart(it, burn, move) }
    }
}

spec fn follows(next: Way, way: Way, burn: Burn, move: HoursToMove) -> Bool {
  has_room(way.busy, burn, move)
    and next.burns == way.burns + [burn]
    and next.busy == (way.busy | hours_taken(burn, move))
}

spec fn has_tried(seen: Set<u32>, way: Way, burn: Burn, move: HoursToMove) -> Bool {
  not has_room(way.busy, burn, move) or seen.has(way.busy | hours_taken(burn, move))
}

// The ways to add one of these burns, in the order of `ways` and then of `options`. Two that take
// the same hours leave the same room, so only the first is kept. That bounds the search by the
// hours in a day, however many fields there are.
fn extended(ways: [Way], options: [Burn], hours_to_move: HoursToMove) -> List<Way> {
  claim every next in result {
    any way in ways {
      any burn in options { follows(next, way, burn, hours_to_move) }
    }
  }

  claim every way in ways {
    every burn in options {
      if has_room(way.busy, burn, hours_to_move) {
        any next in result { next.busy == (way.busy | hours_taken(burn, hours_to_move)) }
      }
    }
  }

  var longer = List<Way>(), seen = Set<u32>()
  for i, way in ways {
    invariant every done in ways[..i] {
      every burn in options { has_tried(seen, done, burn, hours_to_move) }
    }

    for j, burn in options {
      invariant every busy in seen {
        any next in longer { next.busy == busy }
      }

      invariant every done in ways[..i] {
        every tried in options { has_tried(seen, done, tried, hours_to_move) }
      }

      invariant every tried in options[..j] { has_tried(seen, way, tried, hours_to_move) }

      busy = way.busy | hours_taken(burn, hours_to_move)
      if not has_room(way.busy, burn, hours_to_move) or seen.has(busy) { continue }
      seen.add(busy)
      longer.push(Way { burns: way.burns + [burn], busy })
    }
  }

  longer
}

proof fn a_longer_way_is_a_way(next: Way, way: Way, burn: Burn, taken: [Int], move: HoursToMove) {
  require is_a_way_for(way, taken, move) and follows(next, way, burn, move)
  require not taken.has(burn.field_id)
  claim is_a_way_for(next, taken + [burn.field_id], move)

  prove every other: Burn {
    has_room(next.busy, other, move) == every it in next.burns { are_apart(it, other, move) }
  } by {
    a_burn_takes_just_its_own_room(way.busy, burn, other, move)
  }
}

// These hours leave room for any burn that the rival's burns of the taken fields do.
spec fn is_as_roomy(busy: u32, rival: [Burn], taken: [Int], move: HoursToMove) -> Bool {
  opaque
  every burn: Burn {
    has_room(busy, burn, move)
      or any it in rival { taken.has(it.field_id) and not are_apart(it, burn, move) }
  }
}

proof fn a_way_can_follow_a_rival(
  busy: u32,
  rival: [Burn],
  burn: Burn,
  taken: [Int],
  move: HoursToMove,
) {
  require is_as_roomy(busy, rival, taken, move) and suit_one_crew(rival, move)
  require rival.has(burn) and not taken.has(burn.field_id)
  claim has_room(busy, burn, move)
  claim is_as_roomy(busy | hours_taken(burn, move), rival, taken + [burn.field_id], move)

  spec more = taken + [burn.field_id]
  prove every other: Burn {
    has_room(busy | hours_taken(burn, move), other, move)
      or any it in rival { more.has(it.field_id) and not are_apart(it, other, move) }
  } by {
    a_burn_takes_just_its_own_room(busy, burn, other, move)
  }
}

// The fields that have been taken, and the ways to fit them all, best first.
type Search { hours_to_move: HoursToMove, taken: List<Int>, ways: List<Way> }
  claim not @ways.is_empty()
  claim every way in @ways { is_a_way_for(way, @taken, @hours_to_move) }

// One of the ways is as good as this other schedule, for whatever is still to be fitted.
spec fn Search.keeps_up_with(self, rival: [Burn]) -> Bool {
  opaque
  any way in @ways { is_as_roomy(way.busy, rival, @taken, @hours_to_move) }
}

fn Search.new(hours_to_move: HoursToMove) -> Search {
  claim every rival: List<Burn> { result.keeps_up_with(rival) }

  Search { hours_to_move, taken: [], ways: [Way { burns: [], busy: 0 }] }
}

// Takes a field that hasn't been taken yet, if any way has room for one of these burns of it.
fn Search.try_to_take(edit self, field_id: Int, options: [Burn]) -> Bool {
  proved require every burn in options { burn.field_id == field_id }
  claim @hours_to_move == old @hours_to_move
  claim if result { @taken == old @taken + [field_id] } else { identical(self, old self) }
  claim if result {
    every next in @ways {
      any way in old @ways {
        any burn in options { next.burns == way.burns + [burn] }
      }
    }
  }

  claim result or @taken.has(field_id) or every burn in options {
    any it in @ways[0].burns { not are_apart(it, burn, @hours_to_move) }
  }

  claim if (old @taken).has(field_id) { not result }
  claim every rival: List<Burn> {
    if (old self).keeps_up_with(rival)
        and suit_one_crew(rival, @hours_to_move)
        and not (old @taken).has(field_id)
        and any burn in options { rival.has(burn) } {
      result and @keeps_up_with(rival)
    }
  }

  if @taken.has(field_id) { return false }
  longer = extended(@ways, options, @hours_to_move)
  prove every rival: List<Burn> {
    every way in @ways {
      every burn in options {
        if is_as_roomy(way.busy, rival, @taken, @hours_to_move)
            and suit_one_crew(rival, @hours_to_move)
            and rival.has(burn) {
          any next in longer {
            is_as_roomy(next.busy, rival, @taken + [field_id], @hours_to_move)
          }
        }
      }
    }
  } by {
    a_way_can_follow_a_rival(way.busy, rival, burn, @taken, @hours_to_move)
  }

  if longer.is_empty() { return false }
  prove every next in longer {
    every way in @ways {
      every burn in options {
        if follows(next, way, burn, @hours_to_move) {
          is_a_way_for(next, @taken + [field_id], @hours_to_move)
        }
      }
    }
  } by {
    a_longer_way_is_a_way(next, way, burn, @taken, @hours_to_move)
  }

  @ways = longer
  @taken.push(field_id)
  true
}

// Places each chosen burn that doesn't clash with one that's been placed before it.
fn place(chosen: [Burn], hours_to_move: HoursToMove) -> Search {
  spec placed = result.ways[0].burns
  claim result.hours_to_move == hours_to_move
  claim every way in result.ways { way.burns == placed }
  claim every burn in placed { chosen.has(burn) }
  claim every i, burn in chosen {
    is_placed_unless_it_clashes(placed, chosen[..i], burn, hours_to_move)
  }

  claim every rival: List<Burn> {
    if suit_one_crew(rival, hours_to_move) and (every burn in placed { rival.has(burn) }) {
      result.keeps_up_with(rival)
    }
  }

  var search = Search(hours_to_move)
  for at, burn in chosen {
    invariant every way in search.ways { way.burns == search.ways[0].burns }
    invariant every it in search.ways[0].burns { chosen[..at].has(it) }
    invariant every i in 0..at {
      is_placed_unless_it_clashes(search.ways[0].burns, chosen[..i], chosen[i], hours_to_move)
    }

    spec before = search.ways[0].burns
    _ = search.try_to_take(burn.field_id, [burn])
    prove search.ways[0].burns.has(burn) or any it in before { clash(it, burn, hours_to_move) }
  }

  search
}

pub spec fn is_placed_unless_it_clashes(
  burns: [Burn],
  newer: [Burn],
  burn: Burn,
  move: Int,
) -> Bool {
  burns.has(burn) or any it in newer { burns.has(it) and clash(it, burn, move) }
}

// One crew could burn these: they're all offered, and they include the ones that are fixed.
spec fn is_a_rival(rival: [Burn], fixed: [Burn], offered: [Burn], move: Int) -> Bool {
  opaque
  suit_one_crew(rival, move)
    and (every burn in rival { offered.has(burn) })
    and every burn in fixed { rival.has(burn) }
}

// Places each chosen burn that fits with those before it. Then goes down the ranking, and takes
// each field that can fit with the rest, in any of their offered burns. Each gets the first of its
// burns that lets the others fit.
pub fn fit(
  chosen: [Burn],
  ranking: [Int],
  offered: [Burn],
  hours_to_move: HoursToMove,
) -> List<Burn> {
  claim suit_one_crew(result, hours_to_move)
  claim every burn in result { chosen.has(burn) or offered.has(burn) }
  claim every i, burn in chosen {
    is_placed_unless_it_clashes(result, chosen[..i], burn, hours_to_move)
  }

  // If some schedule has a field, the chosen burns and the fields above it that were taken, then
  // that field was taken too.
  claim every i, id in ranking {
    every rival: List<Burn> {
      if suit_one_crew(rival, hours_to_move)
          and (every burn in rival { offered.has(burn) })
          and has_field(rival, id)
          and (every burn in chosen { not result.has(burn) or rival.has(burn) })
          and (every k in 0..i {
            not has_field(result, ranking[k]) or has_field(rival, ranking[k])
          }) {
        has_field(result, id)
      }
    }
  }

  var search = place(chosen, hours_to_move)
  spec placed = search.ways[0].burns
  for at, id in ranking {
    invariant search.hours_to_move == hours_to_move
    invariant every way in search.ways {
      every burn in placed { way.burns.has(burn) }
    }

    invariant every way in search.ways {
      every burn in way.burns { placed.has(burn) or offered.has(burn) }
    }

    // The search has lost no schedule of the fields that it has taken.
    invariant every rival: List<Burn> {
      if is_a_rival(rival, placed, offered, hours_to_move)
          and has_those_taken(rival, ranking, at, search.taken) {
        search.keeps_up_with(rival)
      }
    }

    // So it has passed over no field that some schedule has room for.
    invariant every i in 0..at {
      every rival: List<Burn> {
        if is_a_rival(rival, placed, offered, hours_to_move)
            and has_those_taken(rival, ranking, i, search.taken)
            and has_field(rival, ranking[i]) {
          search.taken.has(ranking[i])
        }
      }
    }

    _ = search.try_to_take(id, offered.filter(it => it.field_id == id))
  }

  search.ways[0].burns
}

// Of the first `count` fields in the ranking, the rival has each that's been taken.
spec fn has_those_taken(rival: [Burn], ranking: [Int], count: Int, taken: [Int]) -> Bool {
  every k, id in ranking { k >= count or not taken.has(id) or has_field(rival, id) }
}
