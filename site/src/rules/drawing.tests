import ./helpers { forty, points }

fn sample() -> Land {
  road = Place { id: 2, name: "Road", kind: :road, points: points([(100, 100), (900, 100)]) }
  home = Place { id: 3, name: "Home", kind: :home, points: points([(50, 50)]) }
  Land { fields: [forty()], places: [road, home] }
}

test "a field that's pushed against the side keeps its shape" {
  var land = sample()
  expect move(edit land, 1, :whole, -9000, 9000)
  expect points_of(land, 1) == points([(0, 3080), (440, 3080), (440, 3520), (0, 3520)])
}

test "a corner can't be pulled across its own field" {
  var land = sample()
  expect not move(edit land, 1, :corner(0), 600, 200)
  expect land == sample()
}

test "the middle of a side becomes a corner, in its place" {
  var land = sample()
  expect move(edit land, 1, :middle(3), -100, 0) and move(edit land, 2, :middle(0), 0, 50)
  expect points_of(land, 1).last() == Point { x: 1900, y: 2220 }
  expect points_of(land, 2) == points([(100, 100), (500, 150), (900, 100)])
  expect not move(edit land, 3, :middle(0), 0, 50)
}

test "a shape keeps the corners that it needs" {
  var land = sample()
  expect remove_corner(edit land, 1, 0) and not remove_corner(edit land, 1, 0)
  expect not remove_corner(edit land, 2, 0) and not remove_corner(edit land, 3, 0)
}

test "a move that's refused changes nothing, and none changes a plan" (
  moves: List<(u8, Grip, i16, i16)>,
) {
  var land = sample()
  for (id, grip, east, south) in moves {
    before = copy land
    if not move(edit land, Int(id) % 4, grip, east, south) { expect land == before }
    expect land.fields[0].plan == forty().plan and points_of(land, 3).size == 1
  }
}
