// Whether a line gets inside an outline by more than a margin.
import ./fraction { Fraction }
import ./geometry { Outline, Point, Segment, Stretch, all_the_way }
import ./units { Amount }

// A square root and its negative, each moved outward by up to a millionth. That widens the margin
// by a nanometer at most, and a line that's exactly on the margin is never taken to be past it.
fn roots(square: Fraction) -> (Fraction, Fraction) {
  million = Fraction(1_000_000)
  millionths = square.times(million).times(million).root() + 1
  (Fraction(-millionths).over(million), Fraction(millionths).over(million))
}

// Where a piece of a line is within the margin of a corner.
fn around(piece: Segment, corner: Point, margin: Amount) -> Stretch? {
  way = piece.to.spot().minus(piece.from.spot())
  offset = piece.from.spot().minus(corner.spot())
  across = way.cross(offset)
  room = Fraction(margin * margin * piece.dot(piece)).minus(across.times(across))
  if room.sign() < 0 { return none }
  (low, high) = roots(room)
  all_the_way().between(way.dot(offset), way.dot(way), low, high)
}

// Where a piece of a line is within the margin of an edge, to its left or its right.
fn beside(piece: Segment, edge: Segment, margin: Amount) -> Stretch? {
  way = edge.to.spot().minus(edge.from.spot())
  offset = piece.from.spot().minus(edge.from.spot())
  level =
    try all_the_way().between(way.dot(offset), Fraction(edge.dot(piece)), Fraction(0), way.dot(way))
  (low, high) = roots(Fraction(margin * margin * edge.dot(edge)))
  level.between(way.cross(offset), Fraction(edge.cross(piece)), low, high)
}

// The stretches that are further than the margin from every edge.
fn clear_stretches(piece: Segment, outline: Outline, margin: Amount) -> List<Stretch> {
  edges = outline.edges.filter(edge => edge.bounds().gap(piece.bounds()) <= margin)
  var near = edges.filter_map(edge => around(piece, edge.from, margin))
    + edges.filter_map(edge => beside(piece, edge, margin))
  near.sort_with((a, b) => a.from.is_below(b.from))

  var clear = List<Stretch>(), reached = Fraction(0)
  for stretch in near {
    if reached.is_below(stretch.from) { clear.push(Stretch { from: reached, to: stretch.from }) }
    if reached.is_below(stretch.to) { reached = stretch.to }
  }

  if reached.is_below(Fraction(1)) { clear.push(Stretch { from: reached, to: Fraction(1) }) }
  clear
}

// Whether some of the line is inside the outline, and further than the margin from every edge.
pub fn passes_inside(line: [Segment], outline: Outline, margin: Amount) -> Bool {
  // A clear stretch crosses no edge, so it's all on the same side as its middle.
  line.any(piece => clear_stretches(piece, outline, margin).any(stretch => {
    middle = stretch.from.plus(stretch.to).over(Fraction(2))
    outline.surrounds(piece.from.spot().toward(piece.to.spot(), middle))
  }))
}
