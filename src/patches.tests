import ./geometry { Point }
import ./outlines { Length, Shift, Star, outline_of }

fn area_of(pieces: [Patch]) -> Fraction { fraction.total(pieces.map(piece => piece.area())) }

fn shoelace(outline: Outline) -> Fraction {
  doubled = outline.edges.sum(edge => edge.from.x * edge.to.y - edge.to.x * edge.from.y)
  Fraction(doubled.abs()).over(Fraction(2))
}

fn shared_area(whole: Outline, other: Outline) -> Fraction {
  area_of(cut_up(whole, [other]).filter(piece => piece.is_inside(other)))
}

test "patches add up to exactly the outline's area" (lot: Star, zone: Star) {
  expect area_of(cut_up(lot.outline(), [zone.outline()])) == shoelace(lot.outline())
}

test "two outlines share the same area, whichever is cut" (a: Star, b: Star) {
  expect shared_area(a.outline(), b.outline()) == shared_area(b.outline(), a.outline())
}

test "clipping by a rectangle agrees with cutting along it" (
  lot: Star,
  x: Shift,
  y: Shift,
  width: Length,
  depth: Length,
) {
  rectangle = Rectangle { left: x, front: y, right: x + width, back: y + depth }
  outline = outline_of([(x, y), (x + width, y), (x + width, y + depth), (x, y + depth)])
  pieces = cut_up(lot.outline(), []).filter_map(piece => piece.under(rectangle))
  expect pieces.all(piece => piece.area().sign() > 0)
  expect area_of(pieces) == shared_area(outline, lot.outline())
}

test "a slanted line may leave a fraction of a square millimeter" {
  square = outline_of([(0, 0), (1, 0), (1, 1), (0, 1)])
  expect shared_area(square, outline_of([(0, 0), (3, 0), (3, 1)])) == Fraction(1).over(Fraction(6))
}

test "a patch may be nearest to a segment at its own corner or at the segment's end" {
  patch = patch_filling(Bounds { left: 0, front: 0, right: 10, back: 10 })
  expect patch.distance_to(Segment { from: Point { x: 5, y: 13 }, to: Point { x: 5, y: 40 } }) == 3
  expect patch.distance_to(Segment { from: Point { x: 0, y: 30 }, to: Point { x: 30, y: 0 } }) == 7
}

test "a segment that passes through a patch, or lies inside it, is no distance away" {
  patch = patch_filling(Bounds { left: 0, front: 0, right: 10, back: 10 })
  (from, to) = each((-9, 19), (4, 19), (4, 6))
  expect patch.distance_to(Segment { from: Point { x: from, y: 5 }, to: Point { x: to, y: 5 } })
    == 0
}

type Far = Int where -9000 <= it <= 9000

test "the distance between boxes is never more than the true one" (lot: Star, x: Far, y: Far) {
  segment = Segment { from: Point { x: 99 + x.abs(), y }, to: Point { x: 100 + x.abs(), y: y + x } }
  for patch in cut_up(lot.outline(), []) {
    expect patch.bounds.least_distance(segment.bounds()) <= patch.distance_to(segment)
  }
}
