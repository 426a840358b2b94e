import ./outlines { outline_of }

fn spot(x: Position, y: Position) -> Spot { Point { x, y }.spot() }

test "distance is to the nearest place on a segment, rounded down" {
  from = spot(0, 0)
  to = spot(4000, 3000)
  expect spot(0, 5000).distance_to(from, to) == 4000
  expect spot(0, 4999).distance_to(from, to) == 3999
  expect spot(-300, -400).distance_to(from, to) == 500
  expect spot(9000, 3000).distance_to(from, to) == 5000
  expect spot(2000, 1500).distance_to(from, to) == 0
}

test "an outline may repeat its first corner, and have corners along a straight side" {
  expect outline_of([(0, 0), (5, 0), (9, 0), (9, 9), (0, 0)]).edges.size == 4
}

test "a tangled or flat outline is refused" {
  expect outline_of([(0, 0), (9, 9), (9, 0), (0, 9)]) fails Invalid {
    message: "edges 1 and 3 of the lot cross or touch",
  }

  expect outline_of([(0, 0), (9, 0), (9, 9), (4, 0), (0, 9)]) fails Invalid { .. }
  expect outline_of([(0, 0), (4, 4), (9, 9)]) fails Invalid { .. }
  expect outline_of([(0, 0), (9, 9), (0, 0)]) fails Invalid {
    message: "the outline of the lot needs three corners",
  }

  expect outline_of([]) fails Invalid { .. }
}

test "an L surrounds its arms and not its notch, even level with a corner" {
  shape = outline_of([(0, 0), (8, 0), (8, 4), (4, 4), (4, 8), (0, 8)])
  expect shape.surrounds(spot(6, 2)) and shape.surrounds(spot(2, 6)) and shape.surrounds(spot(2, 4))
  expect not shape.surrounds(spot(6, 6)) and not shape.surrounds(spot(-1, 4))
}
