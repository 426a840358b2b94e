// An older building on the lot, and which floor of a proposal was already there.
import ./allowance_claims
import ./building { Building, Part, Plan }
import ./fitting
import ./input { Invalid }
import ./rectangles { Rectangle, times_covered }
import ./rules { Kind, Rules }

// `building` has only what was built lawfully. `protected` has the kinds of limit that it may go on
// breaking.
pub data OlderPlan { protected: List<Kind>, building: Plan }

pub type Older {
  pub readonly protected: List<Kind>,
  pub readonly building: Building,
  pub readonly pieces: List<Part>,  // Its floor, marked with the allowances that it fits.
}
  claim not @protected.has(:lot_line)

pub fn Older.new(rules: Rules, plan: OlderPlan) -> Older fails Invalid {
  claim if succeeds {
    result.protected == plan.protected
      and result.building == Building(plan.building)
      and allowance_claims.are_pieces_of(
        result.pieces, rules.tables.allowances, result.building.parts,
      )
  }

  if plan.protected.has(:lot_line) {
    fail Invalid { message: "zoning can't protect floor that's outside the lot" }
  }

  building = Building(plan.building)
  building.require_known_names(rules)
  pieces = fitting.pieces(rules.tables.allowances, building.parts)
  Older { protected: plan.protected, building, pieces }
}

pub data Portions { kept: List<Part>, new: List<Part> }

// The floor has to be at the same height. If only the volume had to match, two low floors could be
// put where there was one, and double the floor that's in violation.
fn holds(earlier: Part, part: Part) -> Bool {
  earlier.base == part.base and part.top <= earlier.top
}

spec fn was_there(older: [Part], part: Part, x: Int, y: Int) -> Bool {
  any earlier in older {
    earlier.base == part.base and part.top <= earlier.top and earlier.rectangle.covers(x, y)
  }
}

spec fn times_in(pieces: [Part], x: Int, y: Int) -> Int {
  pieces.count(piece => piece.rectangle.covers(x, y))
}

fn pieces_of(part: Part, shapes: [Rectangle]) -> List<Part> {
  claim every x: Int, y: Int { times_in(result, x, y) == times_covered(shapes, x, y) }
  claim every piece in result { Part { ..piece, rectangle: part.rectangle } == part }

  shapes.map(rectangle => Part { ..part, rectangle })
}

fn divide_part(part: Part, older: [Part]) -> Portions {
  // Each square millimeter is either kept or new, and is kept just if older floor was there.
  claim every x: Int, y: Int {
    times_in(result.kept, x, y)
      == if part.rectangle.covers(x, y) and was_there(older, part, x, y) { 1 } else { 0 }
  }

  claim every x: Int, y: Int {
    times_in(result.new, x, y)
      == if part.rectangle.covers(x, y) and not was_there(older, part, x, y) { 1 } else { 0 }
  }

  claim every piece in result.kept + result.new {
    Part { ..piece, rectangle: part.rectangle } == part
  }

  masks = older.filter(earlier => holds(earlier, part)).map(earlier => earlier.rectangle)
  split = part.rectangle.split(masks)
  Portions { kept: pieces_of(part, split.inside), new: pieces_of(part, split.outside) }
}

// Whether two parts are the same floor of the same use, and the first has this square millimeter.
pub spec fn is_at(piece: Part, like: Part, x: Int, y: Int) -> Bool {
  Part { ..piece, rectangle: like.rectangle } == like and piece.rectangle.covers(x, y)
}

pub spec fn Older.had(
  self,
  part: Part,
  x: Int,
  y: Int,
  can_become: fn(Part, Part) -> Bool,
) -> Bool {
  any earlier in @pieces {
    earlier.base == part.base
      and part.top <= earlier.top
      and earlier.rectangle.covers(x, y)
      and can_become(earlier, part)
  }
}

// Each square millimeter of the parts is in one piece, which is kept just if the older building had
// it.
pub spec fn Older.is_divided(
  self,
  parts: [Part],
  can_become: fn(Part, Part) -> Bool,
  portions: Portions,
) -> Bool {
  every like: Part, x: Int, y: Int {
    portions.kept.count(piece => is_at(piece, like, x, y))
        == parts.count(part => is_at(part, like, x, y) and @had(part, x, y, can_become))
      and portions.new.count(piece => is_at(piece, like, x, y))
        == parts.count(part => is_at(part, like, x, y) and not @had(part, x, y, can_become))
  }
}

// `can_become(earlier, part)` says whether older floor may take a part's use, and fit just what it
// fits, and still be kept.
pub fn Older.divide(self, parts: [Part], can_become: pure fn(Part, Part) -> Bool) -> Portions {
  claim @is_divided(parts, can_become, result)

  floors = @pieces.group_by(earlier => earlier.base)
  var all = Portions { kept: [], new: [] }
  for at, part in parts {
    invariant @is_divided(parts[..at], can_become, all)

    alike = floors.get(part.base).map(floor => floor.filter(earlier => can_become(earlier, part)))
    portions = divide_part(part, alike else [])
    prove every x: Int, y: Int {
      was_there(alike else [], part, x, y) == @had(part, x, y, can_become)
    }

    prove every like: Part, x: Int, y: Int {
      portions.kept.count(piece => is_at(piece, like, x, y))
        == if is_at(part, like, x, y) and @had(part, x, y, can_become) { 1 } else { 0 }
    }

    prove every like: Part, x: Int, y: Int {
      portions.new.count(piece => is_at(piece, like, x, y))
        == if is_at(part, like, x, y) and not @had(part, x, y, can_become) { 1 } else { 0 }
    }

    all.kept.extend(portions.kept)
    all.new.extend(portions.new)
  }

  all
}
