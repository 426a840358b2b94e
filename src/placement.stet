// Measures what depends on where each part of a building stands: height, setbacks, uses and the lot
// line. A district's rule holds for just the floor that's over or under that district's land, and
// apart from that, for the floor on the fringe beside it. Each kind has a module in placement/.
import ./allowance_claims { keeps_lengths }
import ./bonuses { Offer }
import ./boundaries { Boundary }
import ./building { Part }
import ./findings { Measurement, Subject }
import ./lot { Lot }
import ./placement/heights
import ./placement/lot_line
import ./placement/repeats
import ./placement/setbacks
import ./placement/stacks {
  Stack, above_ground, has_patches, is_among, stack_up, standing_in, stands_in,
}
import ./placement/uses
import ./placement_claims {
  Duty, governs, has_excess, has_lines, has_lines_on_land, holds_on_fringe, holds_on_land,
  is_about_as_near, is_by_district, is_by_row, is_by_table, is_clearly_over, passes_tolerance,
}
import ./rules { District, Limit }
import ./tracts { has_tract_in }

fn measure_in(lot: Lot, district: District, offers: [Offer], stacks: [Stack]) -> List<Measurement> {
  claim every found in result { keeps_lengths(found, lot) }
  claim every found in result {
    found.scope is :whole and is_by_district(found, lot, offers, district)
  }

  claim every part: Part, duty: Duty {
    if has_patches(stacks)
        and stands_in(stacks, part, district)
        and duty.district() == district
        and duty.is_for(lot, part) {
      any found in result { duty.is_checked_by(found, lot, offers, part) }
    }
  }

  claim every part: Part {
    if has_patches(stacks) and stands_in(stacks, part, district) and part.level > 0 {
      has_lines(result, lot, offers, district)
    }
  }

  standing = standing_in(stacks, district)
  raised = above_ground(standing)
  by_height = heights.measure(lot, district, offers, raised)
  by_setback = lot.boundaries.flat_map(
    boundary => setbacks.from_boundary(lot, district, offers, raised, boundary)
  )
  by_line = setbacks.from_lines(lot, district, offers, raised)
  by_use = district.uses.map(rule => uses.measure(standing, district.name, rule)) else []
  prove every part: Part, row: Limit, boundary: Boundary {
    if has_patches(raised)
        and is_among(raised, part)
        and district.limits.has(row)
        and lot.boundaries.has(boundary)
        and governs(lot, district, row, boundary) {
      any found in by_setback { is_by_row(found, lot, offers, district, row, boundary) }
    }
  }

  by_height + by_setback + by_line + by_use
}

spec fn is_owed(stacks: [Stack], lot: Lot, part: Part, duty: Duty) -> Bool {
  has_patches(stacks)
    and lot.districts.has(duty.district())
    and stands_in(stacks, part, duty.district())
    and duty.is_for(lot, part)
}

fn by_district(lot: Lot, offers: [Offer], stacks: [Stack]) -> List<Measurement> {
  claim every found in result { found.scope is :whole and is_by_table(found, lot, offers) }
  claim every found in result { keeps_lengths(found, lot) }
  claim every part: Part, duty: Duty {
    if is_owed(stacks, lot, part, duty) {
      any found in result { duty.is_checked_by(found, lot, offers, part) }
    }
  }

  claim every part: Part, district: District {
    if has_patches(stacks)
        and lot.districts.has(district)
        and part.level > 0
        and stands_in(stacks, part, district) {
      has_lines(result, lot, offers, district)
    }
  }

  all = lot.districts.flat_map(district => measure_in(lot, district, offers, stacks))
  prove every part: Part, duty: Duty {
    if is_owed(stacks, lot, part, duty) {
      any found in all { duty.is_checked_by(found, lot, offers, part) }
    }
  } by {
    prove any found in measure_in(lot, duty.district(), offers, stacks) {
      duty.is_checked_by(found, lot, offers, part)
    }
  }

  prove every part: Part, district: District {
    if has_patches(stacks)
        and lot.districts.has(district)
        and part.level > 0
        and stands_in(stacks, part, district) {
      has_lines(all, lot, offers, district)
    }
  } by {
    // The district's own measurements have every line,
    spec own = measure_in(lot, district, offers, stacks)
    prove has_lines(own, lot, offers, district)  // since the part stands in it,
    prove every line in own { all.has(line) }    // and they're all in the result.
  }

  all
}

fn measure_on_lot(lot: Lot, offers: [Offer], parts: [Part]) -> List<Measurement> {
  claim every found in result { found.scope is :whole and is_by_table(found, lot, offers) }
  claim every found in result { keeps_lengths(found, lot) }
  claim holds_on_land(result, lot, offers, parts)
  claim has_lines_on_land(result, lot, offers, parts)
  claim any found in result {
    found.subject == Subject { kind: :lot_line }
      and (found.is_over() or not any part in parts { passes_tolerance(lot, part) })
  }

  stacks = stack_up(lot.lands, parts)
  [lot_line.measure(lot, stacks)] + by_district(lot, offers, stacks)
}

// Floor on the fringe stands on no land, and could otherwise be at any height, of any use or in a
// setback. So it's measured as if the fringe were the land.
fn measure_on_fringe(lot: Lot, offers: [Offer], parts: [Part]) -> List<Measurement> {
  claim every found in result { found.scope is :whole and is_by_table(found, lot, offers) }
  claim every found in result { keeps_lengths(found, lot) }
  claim holds_on_fringe(result, lot, offers, parts)

  stacks = stack_up(lot.fringe, parts)
  unmarked = by_district(lot, offers, stacks)
  all = unmarked.map(found => marked(found))
  prove every found in unmarked { all.has(marked(found)) }
  prove every district in lot.districts {
    if has_lines(unmarked, lot, offers, district) { has_lines(all, lot, offers, district) }
  }

  prove every part in parts {
    every district: District {
      if has_tract_in(lot.fringe_under(part.rectangle), district) {
        stands_in(stacks, part, district)
      }
    }
  }

  all
}

fn marked(found: Measurement) -> Measurement {
  Measurement { ..found, subject: found.subject.on_fringe() }
}

// `on_lot` and `on_fringe` have every measurement. Some of them only repeat what another says, and
// `to_judge` has the rest, which get a finding.
pub data Readings {
  on_lot: List<Measurement>,
  on_fringe: List<Measurement>,
  to_judge: List<Measurement>,
}

// The parts have to come from `fitting.pieces`, or no allowance applies to them.
pub fn measure(lot: Lot, offers: [Offer], parts: [Part]) -> Readings {
  claim every found in result.to_judge { found.scope is :whole and is_by_table(found, lot, offers) }
  claim every found in result.to_judge { keeps_lengths(found, lot) }

  // The lot line is always judged, and floor that's beyond the tolerance breaks it.
  claim any found in result.to_judge { found.subject.kind is :lot_line }
  claim every part in parts {
    if passes_tolerance(lot, part) { has_excess(result.to_judge, :lot_line) }
  }

  // No rule or street is skipped, in any district that a part stands in or beside.
  claim holds_on_land(result.to_judge, lot, offers, parts)
  claim has_lines_on_land(result.on_lot, lot, offers, parts)
  claim holds_on_fringe(result.on_fringe, lot, offers, parts)

  // Leaving out the repeats hides no excess, except for up to 10 cm from a street's line.
  claim every found in result.on_lot {
    result.to_judge.has(found) or any front in result.to_judge { is_about_as_near(front, found) }
  }

  claim every found in result.on_fringe {
    if is_clearly_over(found) { has_excess(result.to_judge, found.subject.kind) }
  }

  on_lot = measure_on_lot(lot, offers, parts)
  on_fringe = measure_on_fringe(lot, offers, parts)
  needed = repeats.needed_on_lot(lot, on_lot)
  Readings {
    to_judge: needed + repeats.needed_on_fringe(lot, on_fringe, needed),
    on_lot,
    on_fringe,
  }
}
