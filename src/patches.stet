// Convex patches of ground. Any outline can be cut into them, and they are easy to clip and
// measure.
import ./fraction { Fraction }
import ./geometry { Bounds, Outline, Segment, Spot, Stretch }
import ./rectangles { Rectangle }
import ./units { Amount }

// The corners run counterclockwise, and enclose some area.
pub type Patch { corners: List<Spot>, pub readonly bounds: Bounds } where corners.size >= 3

fn Patch.new(take corners: List<Spot>) -> Patch {
  require corners.size >= 3

  bounds = geometry.enclose(corners.map(corner => Bounds {
    left: corner.x.floor(),
    front: corner.y.floor(),
    right: corner.x.ceil(),
    back: corner.y.ceil(),
  }))

  Patch { corners, bounds }
}

fn patch_filling(box: Bounds) -> Patch {
  Patch(
    [
      (box.left, box.front),
      (box.right, box.front),
      (box.right, box.back),
      (box.left, box.back),
    ].map(((x, y)) => Spot { x: Fraction(x), y: Fraction(y) })
  )
}

fn Patch.after(self, at: Size) -> Size { (at + 1) % @corners.size }

pub fn Patch.area(self) -> Fraction {
  var doubled = Fraction(0)
  for at, corner in @corners { doubled = doubled.plus(corner.cross(@corners[@after(at)])) }
  doubled.over(Fraction(2))
}

// The mean of the corners, which is never on an edge.
fn Patch.middle(self) -> Spot {
  count = Fraction(@corners.size)
  Spot {
    x: fraction.total(@corners.map(corner => corner.x)).over(count),
    y: fraction.total(@corners.map(corner => corner.y)).over(count),
  }
}

// `seam` has the two ends of the cut.
data Halves { left: Patch, right: Patch, seam: List<Spot> }

// How far each corner is to the left of the endless line through two spots, all on one scale.
fn Patch.sides(self, from: Spot, to: Spot) -> List<Fraction> {
  direction = to.minus(from)
  @corners.map(corner => direction.cross(corner.minus(from)))
}

// Cuts along the line that `sides` is for. Returns none if the line doesn't pass through.
fn Patch.halves(self, sides: [Fraction]) -> Halves? {
  if sides.all(side => side.sign() >= 0) or sides.all(side => side.sign() <= 0) { return none }

  var left = List<Spot>(), right = List<Spot>(), seam = List<Spot>()
  for at, corner in @corners {
    side = sides[at]
    next = @after(at)
    if side.sign() >= 0 { left.push(corner) }
    if side.sign() <= 0 { right.push(corner) }
    if side.sign() == 0 { seam.push(corner) }
    if side.sign() * sides[next].sign() < 0 {
      crossing = corner.toward(@corners[next], side.over(side.minus(sides[next])))
      left.push(crossing)
      right.push(crossing)
      seam.push(crossing)
    }
  }

  Halves { left: Patch(left), right: Patch(right), seam }
}

// Returns none unless the segment itself passes through, which keeps the number of patches down.
fn Patch.cut_by(self, segment: Segment) -> Halves? {
  if @bounds.gap(segment.bounds()) >= 0 { return none }
  from = segment.from.spot()
  to = segment.to.spot()
  halves = try @halves(@sides(from, to))
  direction = to.minus(from)
  if halves.seam.all(end => direction.dot(end.minus(from)).sign() <= 0) { return none }
  if halves.seam.all(end => direction.dot(end.minus(to)).sign() >= 0) { return none }
  halves
}

fn cut_along(take whole: List<Patch>, outline: Outline) -> List<Patch> {
  var pieces = whole
  for edge in outline.edges {
    for at in 0..pieces.size {
      if pieces[at].cut_by(edge) is some(halves) {
        pieces[at] = halves.left
        pieces.push(halves.right)
      }
    }
  }

  pieces
}

// Cuts the ground inside `whole` into patches that no edge of `others` passes through.
pub fn cut_up(whole: Outline, others: [Outline]) -> List<Patch> {
  box = patch_filling(whole.bounds())
  var pieces = cut_along([box], whole).filter(piece => piece.is_inside(whole))
  for outline in others { pieces = cut_along(pieces, outline) }
  pieces
}

// The patch has to come from cutting along this outline.
pub fn Patch.is_inside(self, outline: Outline) -> Bool { outline.surrounds(@middle()) }

// The part of the patch that's under a rectangle. Returns none if they only touch.
pub fn Patch.under(self, rectangle: Rectangle) -> Patch? {
  box = Bounds {
    left: rectangle.left,
    front: rectangle.front,
    right: rectangle.right,
    back: rectangle.back,
  }

  if @bounds.gap(box) >= 0 { return none }

  var piece = patch_filling(box)
  for at, from in @corners {
    sides = piece.sides(from, @corners[@after(at)])
    if sides.all(side => side.sign() <= 0) { return none }
    if piece.halves(sides) is some(halves) { piece = halves.left }
  }

  piece
}

// What's left of the patch around another.
pub fn Patch.without(self, other: Patch) -> List<Patch> {
  if @bounds.gap(other.bounds) >= 0 { return [self] }

  var piece = copy self, rest = List<Patch>()
  for at, from in other.corners {
    sides = piece.sides(from, other.corners[other.after(at)])
    if sides.all(side => side.sign() <= 0) { return [self] }
    if piece.halves(sides) is some(halves) {
      piece = halves.left
      rest.push(halves.right)
    }
  }

  rest
}

// What's left of the patch outside an outline.
pub fn Patch.outside(self, outline: Outline) -> List<Patch> {
  cut_along([self], outline).filter(piece => not piece.is_inside(outline))
}

// The part of an edge that one of the patch's own sides lies along.
pub fn Patch.stretch_of(self, edge: Segment) -> Stretch? {
  if @bounds.gap(edge.bounds()) > 0 { return none }
  from = edge.from.spot()
  direction = edge.to.spot().minus(from)
  var shares = @corners
    .map(corner => corner.minus(from))
    .filter(offset => direction.cross(offset).sign() == 0)
    .map(offset => direction.dot(offset).over(direction.dot(direction)))
  shares.sort_with((a, b) => a.is_below(b))
  (first, last) = (try shares.first(), try shares.last())
  start = if first.sign() < 0 { Fraction(0) } else { first }
  end = if last.is_below(Fraction(1)) { last } else { Fraction(1) }
  if start.is_below(end) { Stretch { from: start, to: end } } else { none }
}

// From a margin below the lower of two numbers to as far above the higher.
fn span(a: Fraction, b: Fraction, margin: Amount) -> (Fraction, Fraction) {
  (low, high) = if a.is_below(b) { (a, b) } else { (b, a) }
  (low.minus(Fraction(margin)), high.plus(Fraction(margin)))
}

// The ground that a stretch of an edge passes over, if it's moved by up to `across` along x and up
// to `along` along y. That's the box around it, less the two corners that are too far from its
// line.
pub fn swept(edge: Segment, stretch: Stretch, across: Amount, along: Amount) -> Patch {
  require stretch.from.is_below(stretch.to)

  (from, to) = (edge.from.spot(), edge.to.spot())
  shift = across * (edge.to.y - edge.from.y).abs() + along * (edge.to.x - edge.from.x).abs()
  if shift <= 0 { panic("a stretch is moved off its own line") }

  (start, end) = (from.toward(to, stretch.from), from.toward(to, stretch.to))
  ((left, right), (front, back)) = (span(start.x, end.x, across), span(start.y, end.y, along))
  var piece = Patch(
    [(left, front), (right, front), (right, back), (left, back)].map(((x, y)) => Spot { x, y })
  )
  for (one, other) in [(from, to), (to, from)] {
    sides = piece.sides(one, other).map(side => side.plus(Fraction(shift)))
    if piece.halves(sides) is some(halves) { piece = halves.left }
  }

  piece
}

// The distance to a segment, rounded down.
pub fn Patch.distance_to(self, segment: Segment) -> Amount {
  if @cut_by(segment) is not none { return 0 }
  from = segment.from.spot()
  to = segment.to.spot()
  var nearest = Amount.max_value()
  for at, corner in @corners {
    next = @corners[@after(at)]
    nearest = min(nearest, corner.distance_to(from, to))
    nearest = min(nearest, min(from.distance_to(corner, next), to.distance_to(corner, next)))
  }

  nearest
}
