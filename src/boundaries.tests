import random
import ./building { Plan }
import ./fixtures { all_c2, excesses, floors, measures, shop_rules, space }
import ./geometry { Point, segments_through }
import ./lot { Corner, Site }
import ./outlines { points }
import ./rectangles { Position }
import ./sites { sample_site }
import ./units { Coordinate }

// These tests are drawn in decimeters.
fn in_millimeters(corners: [(Int, Int)]) -> List<Point> {
  points(corners.map(((x, y)) => (Position(x * 100), Position(y * 100))))
}

fn street(name: Str, meters: Int, line: [(Int, Int)]) -> Street {
  Street { name, width: meters * 1000, line: segments_through(in_millimeters(line)) }
}

fn roles(corners: [(Int, Int)], streets: [Street]) -> Text {
  identify(Outline("the lot", in_millimeters(corners)), streets)
    .map(boundary => if boundary.role is :front(on) { on.name } else { "{boundary.role.label()}" })
    .join(" ")
}

const plain_lot = [(0, 0), (100, 0), (100, 200), (0, 200)]
const south = street("south", 8, [(-500, 0), (500, 0)])

test "a lot on one street, drawn either way around" {
  expect roles(plain_lot, [south]) == "south side rear side"
  expect roles(plain_lot.reversed(), [south]) == "rear side south side"
}

test "a corner lot's rear is across from its widest street, or the first of two as wide" {
  east = [(100, 300), (100, 0)]
  expect roles(plain_lot, [south, street("east", 6, east)]) == "south east rear side"
  expect roles(plain_lot, [south, street("east", 8, east)]) == "south east rear side"
  expect roles(plain_lot, [south, street("east", 12, east)]) == "south east side rear"
}

test "a lot between two streets has no rear" {
  expect roles(plain_lot, [south, street("north", 4, [(0, 200), (100, 200)])])
    == "south side north side"
}

test "a cut corner is a front if a street's line follows it" {
  cut = [(0, 0), (70, 0), (100, 30), (100, 200), (0, 200)]
  bent = street("south", 8, [(-50, 0), (30, 0), (70, 0), (100, 30)])
  east = street("east", 6, [(70, 0), (100, 30), (100, 900)])
  expect roles(cut, [east, bent]) == "south south east rear side"
}

// The same outline from another corner, and perhaps backward.
fn relisted(corners: [(Int, Int)], first: Size, is_backward: Bool) -> List<(Int, Int)> {
  turned = corners[first..] + corners[..first]
  if is_backward { turned.reversed() } else { turned }
}

// The corners are in meters.
fn on_cut_corner(corners: [(Int, Int)]) -> Site {
  outline: List<Corner> =
    corners.map(((x, y)) => (Coordinate.units(1000 * x), Coordinate.units(1000 * y)))
  streets = [
    sites.street("路", 8, [(-50, 0), (3, 0), (8, 5)]),
    sites.street("巷", 6, [(8, -50), (8, 50)]),
  ]
  Site { ..sample_site(all_c2, outline), streets }
}

test "a long cut corner leaves the rear its setback, however the outline is listed" {
  corners: List<(Int, Int)> = [(0, 0), (3, 0), (8, 5), (8, 20), (0, 22)]
  touching = Plan { floors: floors(1, [space("home", 0, 8, 4, 13)]) }
  expect excesses(on_cut_corner(corners), touching, shop_rules)
    == "prohibited rear_setback C2-rear #4 by 4 1F"

  plot = on_cut_corner(relisted(corners, each(0..5), each(false, true)))
  expect measures(:rear_setback, plot, touching, shop_rules) == "0"
  shorter = Plan { floors: floors(1, [space("home", 0, 8, 4, 8)]) }
  expect excesses(plot, shorter, shop_rules) == ""
  expect measures(:rear_setback, plot, shorter, shop_rules) == "4.85"
}

test "a side that faces away from the frontage with its cut is still a rear" {
  // Boundary 4 is 21 degrees off the whole frontage, and 63 off the part that isn't cut.
  corners: List<(Int, Int)> = [(0, 0), (20, 0), (100, 90), (100, 300), (50, 200), (0, 200)]
  bent = street("south", 8, [(-500, 0), (20, 0), (100, 90)])
  lane = street("lane", 6, [(100, -500), (100, 900)])
  expect roles(corners, [bent, lane]) == "south south lane rear rear side"
}

test "a cut at each end of the frontage is left out, but not one that meets no other street" {
  corners: List<(Int, Int)> = [(0, 10), (10, 0), (30, 0), (100, 90), (100, 200), (0, 260)]
  bent = street("south", 8, corners[..4])
  (east, west) =
    (street("east", 6, [(100, 90), (100, 900)]), street("west", 6, [(0, 10), (0, 900)]))
  expect roles(corners, [bent, east, west]) == "south south south east rear west"
  expect roles(corners, [bent, west]) == "south south south side side west"
}

type Run = Int where 10 <= it <= 90
type Tilt = Int where -150 <= it <= 150
type Start = Int where 0 <= it <= 3

fn rears(corners: [(Int, Int)], streets: [Street]) -> Set<Point> {
  Set.of(
    identify(Outline("the lot", in_millimeters(corners)), streets)
      .filter(boundary => boundary.role is :rear)
      .flat_map(boundary => [boundary.segment.from, boundary.segment.to])
  )
}

test "cutting the corner between two streets takes away no rear" (
  across: Run,
  along: Run,
  tilt: Tilt,
  first: Start,
  is_backward: Bool,
) {
  back: List<(Int, Int)> = [(100, 300), (0, 300 + tilt), (0, 0)]
  lane = street("lane", 6, [(100, -500), (100, 900)])
  uncut = rears(back + [(100, 0)], [south, lane])

  // A cut that draws away from the lane more slowly is partly on it, and is refused.
  if 4 * across < along { return }
  cut: List<(Int, Int)> = [(100 - across, 0), (100, along)]
  bent = street("south", 8, [(-500, 0)] + cut)
  expect rears(relisted(back + cut, first, is_backward), [bent, lane]).has_all(uncut)
}

test "a boundary at 45 degrees is a side, and a flatter one is a rear" {
  expect roles([(0, 0), (100, 0), (0, 100)], [south]) == "south side side"
  expect roles([(0, 0), (100, 0), (0, 99)], [south]) == "south rear side"
}

test "a street may miss by 10 cm, and no more" {
  expect roles(plain_lot, [street("south", 8, [(0, -1), (100, -1)])]) == "south side rear side"
  expect roles(plain_lot, [street("south", 8, [(0, -2), (100, -2)])]) fails Invalid {
    message: `the line of "south" doesn't run along any boundary of the lot`,
  }
}

test "a street that ends partway along a boundary needs a corner there" {
  lane = street("lane", 4, [(-500, 0), (40, 0)])
  expect roles(plain_lot, [lane]) fails Invalid {
    message: `only 4 m of boundary 1 is on "lane". `
      + "Correct the street's line, or add a corner to the outline where the street leaves it",
  }

  expect roles([(0, 0), (40, 0), (100, 0), (100, 200), (0, 200)], [lane])
    == "lane side side rear side"
}

test "a lot with no street is refused" {
  expect roles(plain_lot, []) fails Invalid { message: "the lot needs a street" }
}

// This is drawn in millimeters. A street of this length starts `gap` in front of the edge.
fn is_front(gap: Int, length: Int, edge_length: Int = 10_000) -> Bool {
  line = segments_through([Point { x: 0, y: -gap }, Point { x: length, y: -gap }])
  edge = Segment { from: Point { x: 0, y: 0 }, to: Point { x: edge_length, y: 0 } }
  Street { name: "south", width: 8000, line }.runs_along(edge, 1)
}

test "the margins hold to the millimeter" {
  expect is_front(100, 10_000) and not is_front(101, 10_000)
  expect is_front(0, 9500) and not is_front(0, 500)
  expect is_front(0, each(501, 9499)) fails Invalid { .. }
}

test "a very short boundary is a front only if most of it is on the street" {
  expect is_front(0, 301, edge_length: 600) and not is_front(0, 300, edge_length: 600)
}

test "a boundary that drifts away from its street is refused, and isn't taken for a side" {
  // Boundary 2 is 20 m long, and its far end is 20 cm from the street.
  expect roles([(0, 0), (50, 0), (250, 2), (250, 300), (0, 300)], [south]) fails Invalid { .. }
}

test "a line that doubles back doesn't make a front of the half that it misses" {
  expect roles(plain_lot, [street("south", 8, [(0, 0), (50, 0), (0, 0)])]) fails Invalid { .. }
}

// Walks along a boundary on the x axis, and counts the millimeters that have the line within 10 cm
// to their left or right.
fn walked(length: Int, line: [(Int, Int)]) -> Int {
  var count = 0
  for x in 0..length {
    for at in 1..line.size {
      ((x0, y0), (x1, y1)) = (min(line[at - 1], line[at]), max(line[at - 1], line[at]))
      if x0 <= x < x1 and (y0 * (x1 - x) + y1 * (x - x0)).abs() <= 100 * (x1 - x0) {
        count += 1
        break
      }
    }
  }

  count
}

type Reading = front | not_front | refused

fn reading_of(edge: Segment, line: [Point]) -> Reading {
  wandering = Street { name: "south", width: 8000, line: segments_through(line) }
  is_on = wandering.runs_along(edge, 1) catch _ { return :refused }
  if is_on { :front } else { :not_front }
}

test "a street that wanders near a boundary is judged as a walk along the boundary would be" (
  seed: u64,
) {
  var rng = random.new(seed)

  // Multiples of 5 mm stay whole when they're turned by a 3-4-5 triangle.
  (cos, sin) = [(5, 0), (3, 4), (-4, 3), (0, -5)][rng.below(4)]
  for _ in 0..10 {
    length = 5 * rng.between(400, 1000)
    line = List.filled_by(
      rng.between(2, 5),
      _ => (5 * rng.between(-400, 1400), 5 * rng.between(-40, 40)),
    )
    on_street = walked(length, line)

    // The walk may be out by a millimeter wherever the line comes or goes.
    if min((on_street - 500).abs(), (length - on_street - 500).abs()) <= 10 { continue }
    turned = (line + [(length, 0)]).map(((x, y)) => Point {
      x: (x * cos - y * sin) / 5,
      y: (x * sin + y * cos) / 5,
    })

    edge = Segment { from: Point { x: 0, y: 0 }, to: turned[line.size] }
    expected: Reading = if on_street < 500 {
      :not_front
    } else if length - on_street < 500 {
      :front
    } else {
      :refused
    }

    expect (length, line, reading_of(edge, turned[..line.size])) == (length, line, expected)
  }
}

test "a line that passes 10 cm by less than a millimeter is off the boundary from there" {
  // It's 97.4 mm from one end, and 100.8 mm from the other.
  edge = Segment { from: Point { x: 0, y: 0 }, to: Point { x: 1683, y: 2244 } }
  expect reading_of(edge, [Point { x: -1255, y: -1515 }, Point { x: 3702, y: 5111 }]) == :refused
}

test "a small step in the frontage is part of the front" {
  stepped = [(0, 0), (50, 0), (50, 1), (100, 1), (100, 200), (0, 200)]
  expect roles(stepped, [south]) == "south south south side rear side"
}

const passes_inside: Text =
  `the line of "south" passes inside the lot, over 10 cm from every boundary. `
    + "Correct the street's line, or leave the land that's in the street out of the outline"

test "a lot that juts into its street is refused" {
  jutting = [(0, 0), (100, 0), (100, -80), (200, -80), (200, 200), (0, 200)]
  expect (roles(jutting, [south]) catch e { e.message }) == passes_inside
}

// An L, in millimeters. Its edges are too short to be refused as partly on a street.
const small_lot = [(0, 0), (1000, 0), (1000, 500), (500, 500), (500, 1000), (0, 1000)]

// How far a place is inside the L, or 0 if it's outside.
fn depth_at(x: F64, y: F64) -> F64 {
  to_notch = (max(500.0 - x, 0.0).powi(2) + max(500.0 - y, 0.0).powi(2)).sqrt()
  max(min(min(min(x, y), min(1000.0 - x, 1000.0 - y)), to_notch), 0.0)
}

// Walks along a line, in steps of under a millimeter.
fn deepest(line: [(Int, Int)]) -> F64 {
  var most = 0.0
  for at in 1..line.size {
    ((x0, y0), (x1, y1)) = (line[at - 1], line[at])
    for step in 0..=2000 {
      x = F64(x0 * (2000 - step) + x1 * step) / 2000.0
      y = F64(y0 * (2000 - step) + y1 * step) / 2000.0
      most = max(most, depth_at(x, y))
    }
  }

  most
}

test "a line is refused just if a walk along it gets over 10 cm inside the lot" (seed: u64) {
  var rng = random.new(seed)
  (cos, sin) = [(5, 0), (3, 4), (-4, 3), (0, -5)][rng.below(4)]
  for _ in 0..10 {
    // It follows the first edge, and then goes on roughly around the lot, or cuts across it.
    var line = copy small_lot[..2], corner = 1
    for _ in 0..rng.between(1, 4) {
      corner = (corner + [0, 1, 1, 1, 2][rng.below(5)]) % small_lot.size
      (x, y) = small_lot[corner]
      line.push((x + 5 * rng.between(-30, 30), y + 5 * rng.between(-30, 30)))
    }

    depth = deepest(line)
    if (depth - 100.0).abs() < 0.5 { continue }
    turned = (small_lot[..] + line).map(((x, y)) => Point {
      x: (x * cos - y * sin) / 5,
      y: (x * sin + y * cos) / 5,
    })

    wandering = Street {
      name: "south",
      width: 8000,
      line: segments_through(turned[small_lot.size..]),
    }

    refusal: Text = {
      _ = identify(Outline("the lot", turned[..small_lot.size]), [wandering])
      ""
    } catch e {
      e.message
    }

    expect (line, refusal) == (line, if depth > 100.0 { passes_inside } else { "" })
  }
}
