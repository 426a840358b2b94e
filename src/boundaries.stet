// Sorts a lot's boundaries into fronts, sides and rears.
import ./geometry { Outline, Point, Segment }
import ./input { Invalid }
import ./intrusion
import ./units { Amount, Unit }

// `line` is the street's edge, or building line. It may run on past the lot.
pub data Street { name: Text, width: Amount, line: List<Segment> }

pub type Role = front(Street) | side | rear

// Boundaries are numbered from 1, in the outline's order.
pub data Boundary { number: Int, segment: Segment, role: Role }

pub fn Boundary.fronts(self, street: Str) -> Bool { @role is :front(own) and own.name == street }

// A street's line may miss the boundary that's on it by this much, since they're mapped separately.
// It has nothing to do with a site's tolerance, which is for floor.
pub const street_margin = 100

// A side boundary is within the margin of a street for a short way, and a line may be drawn a
// little short. So this much of a boundary doesn't decide whether it's a front.
const end_margin = 500

// A point as it's seen from a boundary: how far along it, and how far to its left.
data Offset { along: Amount, across: Amount }

fn offset_from(edge: Segment, length: Amount, point: Point) -> Offset {
  if point == edge.from { return Offset { along: 0, across: 0 } }
  ray = Segment { from: edge.from, to: point }
  Offset { along: edge.dot(ray) / length, across: edge.cross(ray) / length }
}

// From where to where a piece of a street's line is within the margin of an edge's endless line.
fn stretch_beside(edge: Segment, length: Amount, piece: Segment) -> (Amount, Amount)? {
  (from, to) = (offset_from(edge, length, piece.from), offset_from(edge, length, piece.to))
  if min(from.across, to.across) > street_margin { return none }
  if max(from.across, to.across) < -street_margin { return none }

  // An end that's too far away slides along the piece until it's near enough.
  ends = [from, to].map(end => {
    slide = end.across.clamp(-street_margin, street_margin) - end.across
    if slide == 0 { return end.along }
    end.along + slide * (to.along - from.along) / (to.across - from.across)
  })

  (min(ends[0], ends[1]), max(ends[0], ends[1]))
}

// How much of an edge has the street's line within the margin, to its left or its right.
fn Street.length_beside(self, edge: Segment, length: Amount) -> Amount {
  near = @line.filter(piece => edge.bounds().gap(piece.bounds()) <= street_margin)

  // A small step in the frontage is on the street, though it's square to the line.
  is_small_step = length <= end_margin
    and near.any(piece => [edge.from, edge.to].all(end => piece.distance_to(end) <= street_margin))
  if is_small_step { return length }

  var total: Amount = 0
  var reached: Amount = 0
  for (start, end) in near.filter_map(piece => stretch_beside(edge, length, piece)).sorted() {
    (from, to) = (max(start, reached), min(end, length))
    if from < to {
      total += to - from
      reached = to
    }
  }

  total
}

fn Street.runs_along(self, edge: Segment, number: Int) -> Bool fails Invalid {
  length = edge.from.distance_to(edge.to)
  along = @length_beside(edge, length)
  if length - along <= end_margin { return 2 * along > length }
  if along <= end_margin { return false }

  // Either answer would drop a setback from part of this boundary.
  fail Invalid {
    message: "only {Unit.length.show(along)} of boundary {number} is on \"{@name}\". "
      + "Correct the street's line, or add a corner to the outline where the street leaves it",
  }
}

data Direction { x: i128, y: i128 }

// A frontage that bends counts as running straight. With no frontage, this has no length.
fn direction_of(frontage: [Boundary]) -> Direction {
  Direction {
    x: frontage.sum(front => i128(front.segment.to.x - front.segment.from.x)),
    y: frontage.sum(front => i128(front.segment.to.y - front.segment.from.y)),
  }
}

// Whether an edge runs back against a direction, to within 45 degrees. None runs against one that
// has no length.
fn runs_against(edge: Segment, direction: Direction) -> Bool {
  Direction { x, y } = direction
  edge_x = edge.to.x - edge.from.x
  edge_y = edge.to.y - edge.from.y
  -(edge_x * x + edge_y * y) > (edge_x * y - edge_y * x).abs()
}

// Whether a boundary shares a corner with the front of any street but this one.
fn meets_another_street(boundary: Boundary, all: [Boundary], street: Street) -> Bool {
  at = boundary.number - 1
  [at - 1, at + 1].any(
    next => all[next.floor_mod(all.size)].role is :front(other) and other.name != street.name
  )
}

// The widest street, or of several the first that's listed.
pub fn main_street(streets: [Street]) -> Street fails Invalid {
  streets.min_by(street => -street.width) else fail Invalid { message: "the lot needs a street" }
}

pub fn identify(outline: Outline, streets: [Street]) -> List<Boundary> fails Invalid {
  var boundaries = List<Boundary>(), unused = streets.map(street => street.name)
  for at, segment in outline.edges {
    beside = streets.filter(street => street.runs_along(segment, at + 1))
    unused.retain(name => not beside.any(street => street.name == name))
    role: Role = if beside.is_empty() { :side } else { :front(main_street(beside)) }
    boundaries.push(Boundary { number: at + 1, segment, role })
  }

  if unused.first() is some(name) {
    fail Invalid { message: "the line of \"{name}\" doesn't run along any boundary of the lot" }
  }

  for street in streets {
    if intrusion.passes_inside(street.line, outline, street_margin) {
      fail Invalid {
        message: "the line of \"{street.name}\" passes inside the lot, over 10 cm from every boundary. "
          + "Correct the street's line, or leave the land that's in the street out of the outline",
      }
    }
  }

  main = main_street(streets)
  frontage = boundaries.filter(boundary => boundary.fronts(main.name))

  // A front that meets another street may be a cut corner, which would turn the frontage away from
  // the rear. It may also be the frontage proper, so a rear may face away from either.
  uncut = frontage.filter(front => not meets_another_street(front, boundaries, main))
  directions = [direction_of(frontage), direction_of(uncut)]
  for edit boundary in boundaries {
    if boundary.role is :side
        and directions.any(direction => runs_against(boundary.segment, direction)) {
      boundary.role = :rear
    }
  }

  boundaries
}

pub fn Role.label(self) -> Str {
  match self {
    :front(_) => "front"
    :side => "side"
    :rear => "rear"
  }
}
