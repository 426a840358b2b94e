// Points and outlines in millimeters, for tests of geometry.
import ./geometry { Outline, Point }
import ./rectangles { Position }

pub fn points(corners: [(Position, Position)]) -> List<Point> {
  corners.map(((x, y)) => Point { x, y })
}

pub fn outline_of(corners: [(Position, Position)]) -> Outline {
  Outline("the lot", points(corners))
}

pub type Length = Int where 1 <= it <= 9
pub type Shift = Int where -9 <= it <= 9

// A small outline with edges at any slant. A corner on each of eight spokes makes a shape
// that's often concave and never tangled.
pub data Star { lengths: [Length; 8], x: Shift, y: Shift, is_clockwise: Bool }

const spokes = [(1, 0), (2, 1), (0, 1), (-1, 3), (-1, 0), (-1, -1), (1, -3), (2, -1)]

pub fn Star.outline(self) -> Outline {
  var corners = List<(Position, Position)>()
  for at, spoke in spokes {
    corners.push((@x + spoke.0 * @lengths[at], @y + spoke.1 * @lengths[at]))
  }

  if @is_clockwise { corners.reverse() }
  outline_of(corners)
}
