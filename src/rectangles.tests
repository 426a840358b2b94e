type Step = Int where 0 <= it <= 5
data Small { x: Step, y: Step, width: Step, depth: Step }

fn Small.rectangle(self) -> Rectangle {
  Rectangle { left: @x, front: @y, right: @x + @width + 1, back: @y + @depth + 1 }
}

fn Small.has(self, x: Int, y: Int) -> Bool { @x <= x <= @x + @width and @y <= y <= @y + @depth }

fn count_cells(is_counted: fn(Int, Int) -> Bool) -> Int {
  var total = 0
  for x in 0..12 {
    for y in 0..12 {
      if is_counted(x, y) { total += 1 }
    }
  }

  total
}

test "covered area matches a count of cells" (shapes: List<Small>) {
  expect covered_area(shapes.map(shape => shape.rectangle()))
    == count_cells((x, y) => shapes.any(shape => shape.has(x, y)))
}

test "the area outside masks matches a count of cells" (shape: Small, masks: List<Small>) {
  expect uncovered([shape.rectangle()], masks.map(mask => mask.rectangle()))
      .sum(piece => piece.area())
    == count_cells((x, y) => shape.has(x, y) and not masks.any(mask => mask.has(x, y)))
}

test "what's uncovered of several rectangles matches a count of cells" (
  shapes: List<Small>,
  masks: List<Small>,
) {
  bare = count_cells(
    (x, y) => shapes.any(shape => shape.has(x, y)) and not masks.any(mask => mask.has(x, y))
  )
  pieces = uncovered(shapes.map(shape => shape.rectangle()), masks.map(mask => mask.rectangle()))
  expect covered_area(pieces) == bare
}

test "rectangles that only touch don't overlap" {
  room = Rectangle { left: 0, front: 0, right: 4, back: 4 }
  next_door = Rectangle { ..room, left: 4, right: 8 }
  expect find_overlap([room, next_door]) is none
  expect find_overlap([room, next_door, Rectangle { ..next_door, front: 3 }]) == (1, 2)
}
