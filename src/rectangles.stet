// Rectangles on the building's grid, in millimeters.
import ./units { Amount }

// A coordinate, or a coordinate plus a length.
pub type Position = Int where -20_000_000_000 <= it <= 20_000_000_000

pub data Rectangle { left: Position, front: Position, right: Position, back: Position }
  where left < right and front < back

pub fn Rectangle.area(self) -> Amount {
  claim result > 0

  i128(@right - @left) * (@back - @front)
}

// Whether it covers the square millimeter whose lowest corner is (x, y).
pub spec fn Rectangle.covers(self, x: Int, y: Int) -> Bool {
  @left <= x < @right and @front <= y < @back
}

// Rectangles that only touch don't overlap.
pub fn Rectangle.overlaps(self, other: Rectangle) -> Bool {
  claim result == any x: Int, y: Int { @covers(x, y) and other.covers(x, y) }

  spec x = max(@left, other.left)
  spec y = max(@front, other.front)
  is_shared =
    @left < other.right and other.left < @right and @front < other.back and other.front < @back
  prove if is_shared { @covers(x, y) and other.covers(x, y) }
  is_shared
}

// Returns the positions of two rectangles that overlap, the earlier one first.
pub fn find_overlap(rectangles: [Rectangle]) -> (Size, Size)? {
  claim (result is none) == every j in 0..rectangles.size {
    every i in 0..j { not rectangles[i].overlaps(rectangles[j]) }
  }

  for j, later in rectangles {
    if rectangles[..j].find_where(earlier => earlier.overlaps(later)) is some(i) { return (i, j) }
  }

  none
}

fn Rectangle.shared_with(self, other: Rectangle) -> Rectangle {
  require @overlaps(other)

  Rectangle {
    left: max(@left, other.left),
    front: max(@front, other.front),
    right: min(@right, other.right),
    back: min(@back, other.back),
  }
}

// How many of the rectangles cover a square millimeter.
pub spec fn times_covered(rectangles: [Rectangle], x: Int, y: Int) -> Int {
  rectangles.count(rectangle => rectangle.covers(x, y))
}

// Returns what's left around a hole, as at most four rectangles.
fn Rectangle.around(self, hole: Rectangle) -> List<Rectangle> {
  require @left <= hole.left
    and hole.right <= @right
    and @front <= hole.front
    and hole.back <= @back
  claim every x: Int, y: Int {
    times_covered(result, x, y) == if @covers(x, y) and not hole.covers(x, y) { 1 } else { 0 }
  }

  var rest = List<Rectangle>()
  if @left < hole.left { rest.push(Rectangle { ..self, right: hole.left }) }
  if hole.right < @right { rest.push(Rectangle { ..self, left: hole.right }) }
  if @front < hole.front {
    rest.push(Rectangle { ..hole, front: @front, back: hole.front })
  }

  if hole.back < @back {
    rest.push(Rectangle { ..hole, front: hole.back, back: @back })
  }

  rest
}

pub data Split { inside: List<Rectangle>, outside: List<Rectangle> }

fn split_by_one(rectangles: [Rectangle], mask: Rectangle) -> Split {
  claim every x: Int, y: Int {
    times_covered(result.inside, x, y)
      == if mask.covers(x, y) { times_covered(rectangles, x, y) } else { 0 }
  }

  claim every x: Int, y: Int {
    times_covered(result.outside, x, y)
      == if mask.covers(x, y) { 0 } else { times_covered(rectangles, x, y) }
  }

  var inside = List<Rectangle>(), outside = List<Rectangle>()
  for rectangle in rectangles {
    if rectangle.overlaps(mask) {
      shared = rectangle.shared_with(mask)
      inside.push(shared)
      outside.append(rectangle.around(shared))
    } else {
      outside.push(rectangle)
    }
  }

  Split { inside, outside }
}

// Cuts a rectangle into what the masks cover and what they don't. The masks may overlap.
pub fn Rectangle.split(self, masks: [Rectangle]) -> Split {
  // Nothing is lost or doubled, and each square millimeter lands on the right side.
  claim every x: Int, y: Int {
    times_covered(result.inside, x, y)
      == if @covers(x, y) and times_covered(masks, x, y) > 0 { 1 } else { 0 }
  }

  claim every x: Int, y: Int {
    times_covered(result.outside, x, y)
      == if @covers(x, y) and times_covered(masks, x, y) == 0 { 1 } else { 0 }
  }

  var inside = List<Rectangle>(), outside: List<Rectangle> = [self]
  for mask in masks {
    step = split_by_one(outside, mask)
    inside.extend(step.inside)
    outside = step.outside
  }

  Split { inside, outside }
}

fn Rectangle.outside(self, masks: [Rectangle]) -> List<Rectangle> {
  claim every x: Int, y: Int {
    times_covered(result, x, y)
      == if @covers(x, y) and times_covered(masks, x, y) == 0 { 1 } else { 0 }
  }

  @split(masks).outside
}

// Pieces that cover the same ground as the rectangles, once.
pub fn without_overlaps(rectangles: [Rectangle]) -> List<Rectangle> {
  claim every x: Int, y: Int {
    times_covered(result, x, y)
      == if any rectangle in rectangles { rectangle.covers(x, y) } { 1 } else { 0 }
  }

  // The floors of a tower repeat the same few rectangles.
  distinct = Set.of(rectangles).keys()
  var pieces = List<Rectangle>()
  for at, rectangle in distinct {
    invariant every x: Int, y: Int {
      times_covered(pieces, x, y) == min(times_covered(distinct[..at], x, y), 1)
    }

    pieces.append(rectangle.outside(distinct[..at]))
  }

  pieces
}

// The area that the rectangles cover, with overlaps counted once.
pub fn covered_area(rectangles: [Rectangle]) -> Amount {
  claim any tiles: List<Rectangle> {
    result == tiles.sum(tile => tile.area()) and every x: Int, y: Int {
      times_covered(tiles, x, y)
        == if any rectangle in rectangles { rectangle.covers(x, y) } { 1 } else { 0 }
    }
  }

  without_overlaps(rectangles).sum(piece => piece.area())
}

// The pieces of the rectangles that no mask covers.
pub fn uncovered(rectangles: [Rectangle], masks: [Rectangle]) -> List<Rectangle> {
  claim every rectangle in rectangles {
    every x: Int, y: Int {
      if rectangle.covers(x, y) {
        any mask in masks { mask.covers(x, y) } or any piece in result { piece.covers(x, y) }
      }
    }
  }

  claim every piece in result {
    every x: Int, y: Int {
      if piece.covers(x, y) {
        any rectangle in rectangles { rectangle.covers(x, y) }
          and not any mask in masks { mask.covers(x, y) }
      }
    }
  }

  distinct = Set.of(masks).keys()
  pieces = Set.of(rectangles).keys().flat_map(rectangle => rectangle.outside(distinct))
  prove every rectangle in rectangles {
    every piece in rectangle.outside(distinct) { pieces.has(piece) }
  } by {
    prove Set.of(rectangles).keys().has(rectangle)
  }

  prove every rectangle in rectangles {
    every x: Int, y: Int {
      if rectangle.covers(x, y) and not any mask in masks { mask.covers(x, y) } {
        any piece in rectangle.outside(distinct) { piece.covers(x, y) }
      }
    }
  } by {
    prove times_covered(distinct, x, y) == 0
  }

  pieces
}
