// A building: a stack of floors, each made of rectangles with a use.
import json { Json }
import ./input { Invalid, Name }
import ./rectangles { Rectangle, covered_area, find_overlap, times_covered }
import ./rules { Rules }
import ./units { Amount, Coordinate, Length }

// A building as it's written. Floors go up from the ground, and basements go down from it.
pub data Plan {
  floors: List<Floor>,
  basements: List<Floor> = [],
  public_spaces: List<PublicSpace> = [],
}

pub data Floor { height: Length, spaces: List<Space> }
pub data Space { use: Name, x: Coordinate, y: Coordinate, width: Length, depth: Length }
pub data PublicSpace { bonus: Name, x: Coordinate, y: Coordinate, width: Length, depth: Length }

pub Plan is Json

fn rectangle_at(x: Coordinate, y: Coordinate, width: Length, depth: Length) -> Rectangle {
  Rectangle {
    left: x.units,
    front: y.units,
    right: x.units + width.units,
    back: y.units + depth.units,
  }
}

pub fn PublicSpace.rectangle(self) -> Rectangle { rectangle_at(@x, @y, @width, @depth) }

// A space, or a piece of one, in its place. The ground floor is level 1, and the first basement is
// level -1. `base` and `top` are millimeters above the ground. `fitting.pieces` fills in `fits` and
// `roofs`.
pub data Part {
  level: Int,
  base: Amount,
  top: Amount,
  use: Name,
  rectangle: Rectangle,
  fits: List<Size> = [],  // Positions in the table's allowances.
  roofs: List<Roof> = [],
}

// An allowance has a part measured as ending at this lower height.
pub data Roof { allowance: Size, top: Amount }

pub fn Part.is_above_ground(self) -> Bool { @level > 0 }

pub fn level_name(level: Int) -> Text {
  if level > 0 { "{level}F" } else { "B{-level}" }
}

pub spec fn total_area(parts: [Part]) -> Int { parts.sum(part => part.rectangle.area()) }

spec fn drawn_area(floor: Floor) -> Int {
  floor.spaces.sum(space => space.width.units * space.depth.units)
}

spec fn total_height(floors: [Floor]) -> Int { floors.sum(floor => floor.height.units) }

// Whether each space of a floor is a part, with the use, place and height that it was drawn with.
spec fn has_floor(parts: [Part], floor: Floor, level: Int, base: Int) -> Bool {
  every space in floor.spaces {
    any part in parts {
      part.level == level
        and part.base == base
        and part.top == base + floor.height.units
        and part.use == space.use
        and part.rectangle.left == space.x.units
        and part.rectangle.front == space.y.units
        and part.rectangle.right == space.x.units + space.width.units
        and part.rectangle.back == space.y.units + space.depth.units
    }
  }
}

spec fn has_floors(parts: [Part], floors: [Floor], count: Int) -> Bool {
  every at, floor in floors {
    at >= count or has_floor(parts, floor, at + 1, total_height(floors[..at]))
  }
}

spec fn has_basements(parts: [Part], floors: [Floor], count: Int) -> Bool {
  every at, floor in floors {
    at >= count or has_floor(parts, floor, -(at + 1), -total_height(floors[..at + 1]))
  }
}

// No floor is in two parts.
spec fn are_apart(parts: [Part]) -> Bool {
  every j in 0..parts.size {
    every i in 0..j {
      parts[i].level != parts[j].level or not parts[i].rectangle.overlaps(parts[j].rectangle)
    }
  }
}

pub type Building { pub readonly parts: List<Part>, pub readonly public_spaces: List<PublicSpace> }
  claim are_apart(@parts)

fn Floor.parts(self, level: Int, base: Amount) -> List<Part> fails Invalid {
  claim if succeeds { are_apart(result) and total_area(result) == drawn_area(self) }
  claim if succeeds { has_floor(result, self, level, base) }
  claim if succeeds {
    every part in result { part.level == level }
  }

  parts = @spaces.map(space => Part {
    level,
    base,
    top: base + @height.units,
    use: space.use,
    rectangle: rectangle_at(space.x, space.y, space.width, space.depth),
  })

  if find_overlap(parts.map(part => part.rectangle)) is some((i, j)) {
    fail Invalid { message: "spaces {i + 1} and {j + 1} of {level_name(level)} overlap" }
  }

  parts
}

pub fn Building.new(plan: Plan) -> Building fails Invalid {
  // The parts add up to just the floor that was drawn.
  claim if succeeds {
    total_area(result.parts)
      == plan.floors.sum(floor => drawn_area(floor))
        + plan.basements.sum(floor => drawn_area(floor))
  }

  // Each floor stands on the one below, and each basement is under the one above.
  claim if succeeds {
    has_floors(result.parts, plan.floors, plan.floors.size)
      and has_basements(result.parts, plan.basements, plan.basements.size)
  }

  var parts = List<Part>()
  var height: Amount = 0
  for at, floor in plan.floors {
    invariant are_apart(parts) and every part in parts { 1 <= part.level <= at }
    invariant height == total_height(plan.floors[..at]) and has_floors(parts, plan.floors, at)

    parts.append(floor.parts(at + 1, height))
    height += floor.height.units
  }

  var depth: Amount = 0
  for at, floor in plan.basements {
    invariant are_apart(parts) and every part in parts { part.level >= -at }
    invariant depth == total_height(plan.basements[..at])
      and has_basements(parts, plan.basements, at)

    depth += floor.height.units
    parts.append(floor.parts(-(at + 1), -depth))
  }

  // The same ground mustn't earn twice.
  if find_overlap(plan.public_spaces.map(space => space.rectangle())) is some((i, j)) {
    fail Invalid { message: "public spaces {i + 1} and {j + 1} overlap" }
  }

  Building { parts, public_spaces: plan.public_spaces }
}

pub fn Building.read(source: [u8]) -> Building fails Invalid {
  Building(input.decode<Plan>(source))
}

pub fn Building.require_known_names(self, rules: Rules) fails Invalid {
  rules.require_uses(@parts.map(part => part.use))
  for space in @public_spaces {
    if not rules.tables.bonuses.any(bonus => bonus.id == space.bonus) {
      fail Invalid { message: "the bonus \"{space.bonus}\" isn't in the rule table" }
    }
  }
}

pub spec fn is_roofed(parts: [Part], x: Int, y: Int) -> Bool {
  any part in parts { part.level > 0 and part.rectangle.covers(x, y) }
}

// Whether it's the area of some tiles that cover just the ground that has floor above it, once.
pub spec fn is_footprint(area: Int, parts: [Part]) -> Bool {
  opaque
  any tiles: List<Rectangle> {
    area == tiles.sum(tile => tile.area()) and every x: Int, y: Int {
      times_covered(tiles, x, y) == if is_roofed(parts, x, y) { 1 } else { 0 }
    }
  }
}

// The ground that has floor above it, overhangs included.
pub fn footprint(parts: [Part]) -> Amount {
  claim is_footprint(result, parts)

  all = shadows(parts)
  prove every x: Int, y: Int {
    is_roofed(parts, x, y) == any shadow in all { shadow.covers(x, y) }
  }

  covered_area(all)
}

pub fn shadows(parts: [Part]) -> List<Rectangle> {
  parts.filter(part => part.is_above_ground()).map(part => part.rectangle)
}
