import ./geometry { Outline, Point }

pub fn points(pairs: [(Int, Int)]) -> List<Point> { pairs.map(((x, y)) => Point { x, y }) }

pub fn outline(pairs: [(Int, Int)]) -> Outline {
  Outline.of(points(pairs)) else panic("that isn't an outline")
}

// Forty acres. Its edges are the north, east, south and west ones, in that order.
pub fn square() -> Outline {
  outline([(2000, 2000), (2440, 2000), (2440, 2440), (2000, 2440)])
}

// An L, with its northeast quarter missing.
pub fn ell() -> Outline {
  outline([(2000, 1600), (2400, 1600), (2400, 2000), (2800, 2000), (2800, 2400), (2000, 2400)])
}
