// Sorts a lot's boundaries into fronts, sides and rears.
import ./geometry { Outline, Segment }
import ./input { Invalid }
import ./units { Amount, Unit }

// `line` is the street's edge, or building line. It may run on past the lot.
pub data Street { name: Text, width: Amount, line: List<Segment> }

pub type Role = front(Street) | side | rear

// Boundaries are numbered from 1, in the outline's order.
pub data Boundary { number: Int, segment: Segment, role: Role }

// Lots and streets come from different surveys, so they may miss each other by this much.
const survey_tolerance = 100

// A side boundary is within the tolerance of a street for a short way, and a line may be drawn a
// little short. So this much of a boundary doesn't decide whether it's a front.
const end_tolerance = 500

// The length over which two segments run together.
fn shared_length(a: Segment, b: Segment) -> Amount {
  if a.bounds().gap(b.bounds()) > survey_tolerance { return 0 }
  contacts = [a.from, a.to].filter(end => b.distance_to(end) <= survey_tolerance)
    + [b.from, b.to].filter(end => a.distance_to(end) <= survey_tolerance)
  contacts.flat_map(one => contacts.map(other => one.distance_to(other))).max() else 0
}

fn Street.runs_along(self, edge: Segment, number: Int) -> Bool fails Invalid {
  length = edge.from.distance_to(edge.to)
  along = @line.sum(piece => shared_length(edge, piece))
  if length - along <= end_tolerance { return 2 * along > length }
  if along <= end_tolerance { return false }

  // Either answer would drop a setback from part of this boundary.
  fail Invalid {
    message: "only {Unit.length.show(along)} of boundary {number} is on \"{@name}\". "
      + "Add a corner to the outline where the street leaves it",
  }
}

// Whether an edge runs back against a direction, to within 45 degrees.
fn runs_against(edge: Segment, x: i128, y: i128) -> Bool {
  edge_x = edge.to.x - edge.from.x
  edge_y = edge.to.y - edge.from.y
  -(edge_x * x + edge_y * y) > (edge_x * y - edge_y * x).abs()
}

// The widest street, or of several the first that's listed.
pub fn main_street(streets: [Street]) -> Street fails Invalid {
  streets.min_by(street => -street.width) else fail Invalid { message: "the lot needs a street" }
}

pub fn identify(outline: Outline, streets: [Street]) -> List<Boundary> fails Invalid {
  var boundaries = List<Boundary>(), unused = streets.map(street => street.name)
  for at, segment in outline.edges {
    beside = streets.filter(street => street.runs_along(segment, at + 1))
    unused.retain(name => not beside.any(street => street.name == name))
    role: Role = if beside.is_empty() { :side } else { :front(main_street(beside)) }
    boundaries.push(Boundary { number: at + 1, segment, role })
  }

  if unused.first() is some(name) {
    fail Invalid { message: "the line of \"{name}\" doesn't run along any boundary of the lot" }
  }

  main = main_street(streets)
  frontage = boundaries
    .filter(boundary => boundary.role is :front(street) and street.name == main.name)
    .map(boundary => boundary.segment)
  x = frontage.sum(edge => i128(edge.to.x - edge.from.x))
  y = frontage.sum(edge => i128(edge.to.y - edge.from.y))
  for edit boundary in boundaries {
    if boundary.role is :side and runs_against(boundary.segment, x, y) { boundary.role = :rear }
  }

  boundaries
}

pub fn Role.label(self) -> Str {
  match self {
    :front(_) => "front"
    :side => "side"
    :rear => "rear"
  }
}
