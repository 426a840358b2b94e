// Points, segments and outlines, in whole millimeters.
import ./fraction { Fraction }
import ./input { Invalid }
import ./rectangles { Position }
import ./units { Amount }

pub data Point { x: Position, y: Position }
pub data Segment { from: Point, to: Point } where from != to

// A part of a segment, from one share of the way along it to another.
pub data Stretch { from: Fraction, to: Fraction }

pub fn all_the_way() -> Stretch { Stretch { from: Fraction(0), to: Fraction(1) } }

// The part of the stretch in which `start + share * slope` is from `low` to `high`.
pub fn Stretch.between(
  self,
  start: Fraction,
  slope: Fraction,
  low: Fraction,
  high: Fraction,
) -> Stretch? {
  if slope.sign() == 0 {
    return if start.is_below(low) or high.is_below(start) { none } else { self }
  }

  var first = low.minus(start).over(slope), last = high.minus(start).over(slope)
  if slope.sign() < 0 { swap(edit first, edit last) }
  from = if first.is_below(@from) { @from } else { first }
  to = if @to.is_below(last) { @to } else { last }
  if to.is_below(from) { none } else { Stretch { from, to } }
}

// An exact place, which may be between millimeters.
pub data Spot { x: Fraction, y: Fraction }

pub fn Point.spot(self) -> Spot { Spot { x: Fraction(@x), y: Fraction(@y) } }

pub fn Spot.minus(self, other: Spot) -> Spot { Spot { x: @x.minus(other.x), y: @y.minus(other.y) } }

pub fn Spot.dot(self, other: Spot) -> Fraction { @x.times(other.x).plus(@y.times(other.y)) }

pub fn Spot.cross(self, other: Spot) -> Fraction { @x.times(other.y).minus(@y.times(other.x)) }

// The spot that's a share of the way to another.
pub fn Spot.toward(self, other: Spot, share: Fraction) -> Spot {
  step = other.minus(self)
  Spot { x: @x.plus(step.x.times(share)), y: @y.plus(step.y.times(share)) }
}

// The distance to the nearest place between two others. It's rounded down, so it reaches a whole
// number of millimeters just when the true distance does.
pub fn Spot.distance_to(self, from: Spot, to: Spot) -> Amount {
  direction = to.minus(from)
  offset = @minus(from)
  along = offset.dot(direction)
  if along.sign() <= 0 { return offset.dot(offset).root() }
  squared_length = direction.dot(direction)
  if not along.is_below(squared_length) { return @minus(to).dot(@minus(to)).root() }
  across = direction.cross(offset)
  across.times(across).over(squared_length).root()
}

pub fn Point.distance_to(self, other: Point) -> Amount {
  step = other.spot().minus(@spot())
  step.dot(step).root()
}

pub fn Segment.distance_to(self, point: Point) -> Amount {
  point.spot().distance_to(@from.spot(), @to.spot())
}

// A box around a shape, for skipping exact work on shapes that are far apart.
pub data Bounds { left: Amount, front: Amount, right: Amount, back: Amount }

// The wider of the gaps across and along. It's 0 if the boxes only touch, and negative if they
// overlap.
pub fn Bounds.gap(self, other: Bounds) -> Amount {
  max(max(@left - other.right, other.left - @right), max(@front - other.back, other.front - @back))
}

// The shapes inside two boxes are at least this far apart.
pub fn Bounds.least_distance(self, other: Bounds) -> Amount {
  across = Int(max(max(@left - other.right, other.left - @right), 0))
  along = Int(max(max(@front - other.back, other.front - @back), 0))

  // Whole decimeters keep the squares within an Int, and only make this smaller.
  max(100 * ((across / 100).pow(2) + (along / 100).pow(2)).isqrt(), max(across, along))
}

pub fn enclose(boxes: [Bounds]) -> Bounds {
  require not boxes.is_empty()

  var all = boxes[0]
  for box in boxes {
    all = Bounds {
      left: min(all.left, box.left),
      front: min(all.front, box.front),
      right: max(all.right, box.right),
      back: max(all.back, box.back),
    }
  }

  all
}

pub fn Segment.bounds(self) -> Bounds {
  Bounds {
    left: min(@from.x, @to.x),
    front: min(@from.y, @to.y),
    right: max(@from.x, @to.x),
    back: max(@from.y, @to.y),
  }
}

pub fn Segment.dot(self, other: Segment) -> i128 {
  i128(@to.x - @from.x) * (other.to.x - other.from.x)
    + i128(@to.y - @from.y) * (other.to.y - other.from.y)
}

pub fn Segment.cross(self, other: Segment) -> i128 {
  i128(@to.x - @from.x) * (other.to.y - other.from.y)
    - i128(@to.y - @from.y) * (other.to.x - other.from.x)
}

// 1 on the left of the segment's line, -1 on its right and 0 on it.
fn Segment.side_of(self, point: Point) -> i128 {
  if point == @from { 0 } else { @cross(Segment { from: @from, to: point }).sign() }
}

fn Segment.meets(self, other: Segment) -> Bool {
  @bounds().gap(other.bounds()) <= 0
    and @side_of(other.from) * @side_of(other.to) <= 0
    and other.side_of(@from) * other.side_of(@to) <= 0
}

fn Segment.has(self, point: Point) -> Bool {
  dot = Bounds { left: point.x, front: point.y, right: point.x, back: point.y }
  @bounds().gap(dot) <= 0 and @side_of(point) == 0
}

// Where two segments cross, if that's at one point, and on whole millimeters.
fn Segment.crossing(self, other: Segment) -> Point? {
  if not @meets(other) or @cross(other) == 0 { return none }
  way = other.to.spot().minus(other.from.spot())
  share = other.from.spot().minus(@from.spot()).cross(way).over(Fraction(@cross(other)))
  spot = @from.spot().toward(@to.spot(), share)
  point = Point { x: Position(spot.x.floor()), y: Position(spot.y.floor()) }
  if point.spot() == spot { point } else { none }
}

// The points where these segments end or cross.
pub fn joints(segments: [Segment]) -> List<Point> {
  var found = Set<Point>()
  for at, segment in segments {
    found.extend([segment.from, segment.to])
    found.extend(segments[..at].filter_map(earlier => earlier.crossing(segment)))
  }

  found.keys()
}

// Joins each point to the next, and skips a point that repeats the one before it.
pub fn segments_through(points: [Point]) -> List<Segment> {
  var segments = List<Segment>()
  for at in 1..points.size {
    if points[at - 1] != points[at] {
      segments.push(Segment { from: points[at - 1], to: points[at] })
    }
  }

  segments
}

// A closed shape that never crosses or touches itself. It may run either way around.
pub type Outline { pub readonly edges: List<Segment> }

// `name` says whose outline it is, for a refusal. The last corner may repeat the first.
pub fn Outline.new(name: Str, corners: [Point]) -> Outline fails Invalid {
  edges = segments_through(corners + corners.first_items(1))
  if edges.size < 3 {
    fail Invalid { message: "the outline of {name} needs three corners" }
  }

  for j, later in edges {
    for i, earlier in edges[..j] {
      are_neighbors = i + 1 == j or (i == 0 and j + 1 == edges.size)
      is_tangled = if are_neighbors {
        earlier.cross(later) == 0 and earlier.dot(later) < 0
      } else {
        earlier.meets(later)
      }

      if is_tangled {
        fail Invalid { message: "edges {i + 1} and {j + 1} of {name} cross or touch" }
      }
    }
  }

  Outline { edges }
}

pub fn Outline.bounds(self) -> Bounds { enclose(@edges.map(edge => edge.bounds())) }

// The corners, in order, with one more at each of these points that's partway along an edge.
pub fn Outline.corners(self, extra: [Point]) -> List<Point> {
  @edges.flat_map(edge => {
    between = extra.filter(point => edge.has(point) and point != edge.from and point != edge.to)
    [edge.from] + between.sorted_by(point => edge.dot(Segment { from: edge.from, to: point }))
  })
}

// The spot mustn't be on an edge. This counts the edges that pass on its right.
pub fn Outline.surrounds(self, spot: Spot) -> Bool {
  row = spot.y.floor()
  crossings = @edges.count(edge => {
    if (edge.from.y > row) == (edge.to.y > row) { return false }
    from = edge.from.spot()
    is_on_left = edge.to.spot().minus(from).cross(spot.minus(from)).sign() > 0
    is_on_left == (edge.to.y > edge.from.y)
  })

  crossings % 2 == 1
}
