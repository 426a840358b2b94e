import ./fraction { Fraction }
import ./geometry { Point, Segment }
import ./outlines { Star, outline_of }
import ./patches
import ./rectangles { Position, Rectangle }
import ./tracts { Tract }

// The land that's inside the zone is in A, and the rest is in B.
fn lands_of(outline: Outline, zone: Outline) -> List<Tract> {
  patches.cut_up(outline, [zone])
    .group_by(patch => patch.is_inside(zone))
    .map((is_inside, pieces) => Tract([if is_inside { "A" } else { "B" }], pieces))
}

fn area_under(lands: [Tract], rectangle: Rectangle) -> Fraction {
  fraction.total(lands.filter_map(land => land.under(rectangle)?.area))
}

fn areas(corners: [(Position, Position)], zone: [(Position, Position)], tolerance: Amount) -> Text {
  outline = outline_of(corners)
  around(outline, lands_of(outline, outline_of(zone)), tolerance)
    .map(land => "{land.districts[0]} {land.area.floor()}")
    .sorted()
    .join(", ")
}

const square: List<(Position, Position)> = [(0, 0), (100, 0), (100, 100), (0, 100)]

test "the fringe has square corners, and is shared along a zone's line" {
  expect areas(square, square, 0) == ""
  expect areas(square, square, 10) == "A 4400"
  expect areas(square, [(0, 0), (100, 0), (100, 30), (0, 30)], 10) == "A 1800, B 2600"
}

test "a narrow slot is filled once, from both of its sides" {
  slotted = square[..3] + [(55, 100), (55, 50), (50, 50), (50, 100), (0, 100)]
  expect areas(slotted, square, 10) == "A {4400 + 5 * 50}"
}

type Tolerance = Int where 1 <= it <= 6

// Moving a convex shape about a square adds twice the tolerance times its width and its depth.
test "a triangle's fringe has just the area that a formula gives" (
  lot: Star,
  zone: Star,
  tolerance: Tolerance,
) {
  corners = [0, 2, 5].map(at => lot.outline().edges[at].from)
  outline = Outline("the lot", corners) catch _ { return }
  box = outline.bounds()
  fringe = around(outline, lands_of(outline, zone.outline()), tolerance)
  expect fraction.total(fringe.map(land => land.area))
    == Fraction(2 * tolerance * (box.right - box.left + box.back - box.front + 2 * tolerance))
}

// Whether an edge passes within the tolerance of a point, along both axes at once.
fn is_near(edge: Segment, x: Int, y: Int, tolerance: Int) -> Bool {
  box = edge.bounds()
  sides = [(-1, -1), (-1, 1), (1, -1), (1, 1)].map(
    ((across, along)) => (edge.to.x - edge.from.x) * (y + along * tolerance - edge.from.y)
      - (edge.to.y - edge.from.y) * (x + across * tolerance - edge.from.x)
  )
  box.left - tolerance <= x <= box.right + tolerance
    and box.front - tolerance <= y <= box.back + tolerance
    and sides.any(side => side <= 0)
    and sides.any(side => side >= 0)
}

fn enlarged(star: Star) -> Outline {
  outline_of(star.outline().edges.map(edge => (10 * edge.from.x, 10 * edge.from.y)))
}

test "ground is in the fringe, once, just if it's off the lot and near an edge" (
  lot: Star,
  zone: Star,
  size: Tolerance,
) {
  (outline, tolerance) = (enlarged(lot), 4 * size)
  lands = lands_of(outline, enlarged(zone))
  fringe = around(outline, lands, tolerance)
  for edge in outline.edges {
    for step in 0..49 {
      (x, y) =
        (edge.from.x + (step % 7 - 3) * (size + 1), edge.from.y + (step / 7 - 3) * (size + 2))
      dot = Rectangle { left: x, front: y, right: x + 1, back: y + 1 }
      reached = area_under(lands + fringe, dot)
      if outline.edges.any(other => is_near(other, x, y, tolerance - 1)) {
        expect reached == Fraction(1)
      } else if not outline.edges.any(other => is_near(other, x, y, tolerance + 1)) {
        expect reached == area_under(lands, dot)
      }

      // Ground never takes a district that it couldn't be moved into.
      nearby = Rectangle {
        left: x - tolerance,
        front: y - tolerance,
        right: x + 1 + tolerance,
        back: y + 1 + tolerance,
      }

      for piece in fringe.filter_map(land => land.under(dot)) {
        expect lands.any(
          land => land.districts == piece.districts and land.under(nearby) is not none
        )
      }
    }
  }
}
