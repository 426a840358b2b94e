// Measures floor against a district's setback rows, from each boundary and each street's line.
import ../allowance_claims { keeps_lengths }
import ../bonuses { Offer }
import ../boundaries { Boundary, Street }
import ../building { Part }
import ../findings { Measurement, Subject }
import ../fitting { best_depth }
import ../geometry { Segment }
import ../lot { Lot }
import ../placement_claims {
  governs, has_lines, is_by_district, is_by_row, is_from_line, kind_for, street_for,
}
import ../rules { District, Limit }
import ./bounds { Bound, are_bounds, bounds_of }
import ./nearest { Nearest }
import ./stacks { Stack, has_patches, is_among }

fn setback(
  lot: Lot,
  stacks: [Stack],
  line: [Segment],
  subject: Subject,
  bound: Bound,
) -> Measurement? {
  claim if result is some(found) { bound.judges(found, subject) }
  claim if result is some(found) and subject.kind.is_setback() and subject.source == bound.row.id {
    keeps_lengths(found, lot)
  }

  claim every part: Part {
    if has_patches(stacks) and is_among(stacks, part) and line.size > 0 { result is not none }
  }

  depths = fitting.depths(lot.rules.tables.allowances, bound.row)
  (Nearest { drawn, measured }, breaking) = try nearest.search(stacks, line, depths, bound.limit)
  taken = depths.filter(
    depth => stacks.any(stack => stack.parts.any(part => best_depth(depths, part) == depth))
  )
  bound.measurement(subject, drawn, breaking)
    .excused(measured, taken.map(depth => depth.allowance).sorted())
}

fn setback_bounds(
  lot: Lot,
  district: District,
  offers: [Offer],
  boundary: Boundary,
) -> List<Bound> {
  claim are_bounds(
    result,
    district,
    offers,
    kind_for(lot, district, boundary),
    street_for(lot, boundary),
  )

  sides = bounds_of(district, offers, :side_setback, lot.widest_street)
  match boundary.role {
    :front(street) => bounds_of(district, offers, :front_setback, street.width)
    :side => sides
    :rear => {
      rears = bounds_of(district, offers, :rear_setback, lot.widest_street)
      if rears.is_empty() { sides } else { rears }
    }
  }
}

pub fn from_boundary(
  lot: Lot,
  district: District,
  offers: [Offer],
  raised: [Stack],
  boundary: Boundary,
) -> List<Measurement> {
  claim every found in result { keeps_lengths(found, lot) }
  claim every found in result {
    found.scope is :whole
      and any row in district.limits { is_by_row(found, lot, offers, district, row, boundary) }
  }

  claim every part: Part, row: Limit {
    if has_patches(raised)
        and is_among(raised, part)
        and district.limits.has(row)
        and governs(lot, district, row, boundary) {
      any found in result { is_by_row(found, lot, offers, district, row, boundary) }
    }
  }

  setback_bounds(lot, district, offers, boundary).filter_map(
    bound => setback(lot, raised, [boundary.segment], bound.subject(boundary.number), bound)
  )
}

fn from_line(
  lot: Lot,
  district: District,
  offers: [Offer],
  raised: [Stack],
  street: Street,
) -> List<Measurement> {
  claim every found in result { keeps_lengths(found, lot) }
  claim every found in result {
    found.scope is :whole
      and any row in district.limits { is_from_line(found, offers, district, row, street) }
  }

  claim every part: Part, row: Limit {
    if has_patches(raised)
        and is_among(raised, part)
        and street.line.size > 0
        and district.limits.has(row)
        and row.applies(:front_setback, street.width) {
      any found in result { is_from_line(found, offers, district, row, street) }
    }
  }

  bounds_of(district, offers, :front_setback, street.width).filter_map(
    bound => setback(lot, raised, street.line, bound.subject(street: street.name), bound)
  )
}

pub fn from_lines(
  lot: Lot,
  district: District,
  offers: [Offer],
  raised: [Stack],
) -> List<Measurement> {
  claim every found in result { keeps_lengths(found, lot) }
  claim every found in result {
    found.scope is :whole
      and found.subject.kind is :front_setback
      and found.subject.street is not none
      and is_by_district(found, lot, offers, district)
  }

  claim every part: Part {
    if has_patches(raised) and is_among(raised, part) { has_lines(result, lot, offers, district) }
  }

  lot.streets.flat_map(street => from_line(lot, district, offers, raised, street))
}
