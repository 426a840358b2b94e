// A building's floor, grouped by the ground that's under it.
import ../building { Part }
import ../fraction { Fraction }
import ../rules { District }
import ../tracts { Tract, area_of, has_tract_in }

// Parts that have the same rectangle, and the ground under it. A tower has many parts and few
// stacks.
pub data Stack { parts: List<Part>, ground: List<Tract> }

pub spec fn has_patches(stacks: [Stack]) -> Bool {
  every stack in stacks {
    every tract in stack.ground { not tract.patches.is_empty() }
  }
}

// Whether a part is in one of the stacks, with some ground under it.
pub spec fn is_among(stacks: [Stack], part: Part) -> Bool {
  any stack in stacks { stack.parts.has(part) and not stack.ground.is_empty() }
}

pub spec fn stands_in(stacks: [Stack], part: Part, district: District) -> Bool {
  any stack in stacks {
    stack.parts.has(part) and has_tract_in(stack.ground, district)
  }
}

// `ground` is the lot's land, or else its fringe.
pub fn stack_up(ground: [Tract], parts: [Part]) -> List<Stack> {
  claim has_patches(result)
  claim every part in parts {
    any stack in result {
      stack.parts.has(part)
        and tracts.under(ground, part.rectangle) returns _
        and stack.ground == tracts.under(ground, part.rectangle)
    }
  }

  parts
    .group_by(part => part.rectangle)
    .map((rectangle, alike) => Stack { parts: alike, ground: tracts.under(ground, rectangle) })
}

// Keeps the ground that's in a district, and the stacks that have some.
pub fn standing_in(stacks: [Stack], district: District) -> List<Stack> {
  claim if has_patches(stacks) { has_patches(result) }
  claim every part: Part {
    if stands_in(stacks, part, district) { is_among(result, part) }
  }

  stacks.filter_map(stack => {
    ground = stack.ground.filter(tract => tract.districts.has(district.name))
    if ground.is_empty() { none } else { Stack { parts: stack.parts, ground } }
  })
}

pub fn above_ground(stacks: [Stack]) -> List<Stack> {
  claim if has_patches(stacks) { has_patches(result) }
  claim every part: Part {
    if is_among(stacks, part) and part.level > 0 { is_among(result, part) }
  }

  stacks.filter_map(stack => {
    parts = stack.parts.filter(part => part.is_above_ground())
    if parts.is_empty() { none } else { Stack { parts, ground: stack.ground } }
  })
}

pub fn Stack.area(self) -> Fraction {
  claim result.top() >= 0 and (@ground.is_empty() or result.top() > 0)

  area_of(@ground)
}

pub fn levels_of(parts: [Part]) -> List<Int> {
  Set.of(parts.map(part => part.level)).keys().sorted()
}
