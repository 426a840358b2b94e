import ./geometry { segments_through }
import ./outlines { outline_of, points }
import ./rectangles { Position }

// The lot is an L, with its inner corner at (5000, 5000).
fn is_inside(line: [(Position, Position)]) -> Bool {
  lot = outline_of([(0, 0), (9000, 0), (9000, 5000), (5000, 5000), (5000, 9000), (0, 9000)])
  passes_inside(segments_through(points(line)), lot, 100)
}

test "a line may be exactly the margin from an edge or a corner, and not a millimeter more" {
  expect not is_inside([(-9000, 100), (20_000, 100)]) and is_inside([(-9000, 101), (20_000, 101)])
  expect not is_inside([(6000, 6000), (4940, 4920)]) and is_inside([(6000, 6000), (4940, 4919)])
  expect not is_inside([(-100, 300), (300, -100)]) and is_inside([(-100, 301), (301, -100)])
}

test "a line that's wholly inside is found, and one that's in the notch isn't" {
  expect is_inside([(2000, 2000), (2000, 2001)])
  expect not is_inside([(6000, 6000), (8000, 7000)])
}
