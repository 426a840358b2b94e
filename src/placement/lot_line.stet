// Measures the floor that's outside the lot, and beyond the tolerance too.
import ../building { Part }
import ../findings { Measurement, Subject }
import ../fraction { Fraction }
import ../lot { Lot }
import ../placement_claims { passes_tolerance }
import ../tracts { area_of }
import ./stacks { Stack, levels_of }

fn beyond_tolerance(stack: Stack, lot: Lot, part: Part) -> Fraction {
  claim if passes_tolerance(lot, part) and stack.ground == lot.land_under(part.rectangle) {
    result.top() > 0
  }

  land = stack.area()
  prove if passes_tolerance(lot, part) and stack.ground == lot.land_under(part.rectangle) {
    land == area_of(lot.land_under(part.rectangle))
  }

  outside = Fraction(part.rectangle.area()).minus(land)
  prove if outside.top() == 0 { part.rectangle.area() * land.bottom() == land.top() }
  if outside.sign() == 0 { return outside }
  within = lot.fringe_area_under(part.rectangle)
  beyond = outside.minus(within)
  proof fraction.some_is_left(part.rectangle.area(), land, within, outside, beyond)
  beyond
}

spec fn keep_to_tolerance(parts: [Part], stack: Stack, lot: Lot) -> Bool {
  every part in parts {
    not (passes_tolerance(lot, part)
      and lot.land_under(part.rectangle) returns _
      and stack.ground == lot.land_under(part.rectangle))
  }
}

// The stacks are on the lot's land.
pub fn measure(lot: Lot, stacks: [Stack]) -> Measurement {
  claim result.subject == Subject { kind: :lot_line } and result.scope is :whole
  claim result.limit == 0 and result.leeway is :nothing and result.excuse is none
  claim result.measured > 0 or every stack in stacks { keep_to_tolerance(stack.parts, stack, lot) }

  var area = Fraction(0), breaking = List<Part>()
  for at, stack in stacks {
    invariant area.top() > 0
      or (area.top() == 0
        and every done in stacks[..at] { keep_to_tolerance(done.parts, done, lot) })

    for part_at, part in stack.parts {
      invariant area.top() > 0
        or (area.top() == 0
          and keep_to_tolerance(stack.parts[..part_at], stack, lot)
          and every done in stacks[..at] { keep_to_tolerance(done.parts, done, lot) })

      beyond = beyond_tolerance(stack, lot, part)
      if beyond.sign() > 0 {
        area = area.plus(beyond)
        breaking.push(part)
      }
    }
  }

  Measurement {
    subject: Subject { kind: :lot_line },
    rules: [],
    measured: area.ceil(),
    limit: 0,
    levels: levels_of(breaking),
  }
}
