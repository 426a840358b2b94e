// The brief's rules, for the claims of `zoning.check` to name. None of this is built. Where a rule
// needs what another module found, such as the ground under a rectangle, it takes that as given.
import ./allowance_claims
import ./bonuses { Offer, caps }
import ./boundaries { Boundary, Street }
import ./building { Building, Part }
import ./coverage { Taking }
import ./findings { Measurement, Scope }
import ./ledger { Line }
import ./lot { Lot, has_whole_grains }
import ./older { Older, Portions, is_at }
import ./placement
import ./placement_claims { Duty }
import ./ratio_claims
import ./rectangles { Rectangle }
import ./rules { District, Kind, Limit }
import ./tracts { Extent }

part proofs/zoning_claims

// Each part has a line, and each exemption takes off its floor up to a cap that no bonus raises.
pub spec fn is_ledger_of(lines: [Line], lot: Lot, parts: [Part]) -> Bool {
  exemptions = lot.rules.tables.exemptions
  lines.map(line => line.part) == parts
    and every line in lines { ledger.is_balanced(exemptions, line) }
    and ledger.keeps_caps(exemptions, parts, ratio_claims.pooled(lot, :floor_area, false), lines)
}

// Whether the limit and the ceiling for a permission are the table's, with the offers' bonuses. The
// whole lot's ratio may lose some of a bonus to a stricter row, so it's only held between two
// bounds.
pub spec fn has_its_limit(found: Measurement, lot: Lot, offers: [Offer]) -> Bool {
  kind = found.subject.kind
  if kind is not :floor_area | :coverage { return placement_claims.is_by_table(found, lot, offers) }
  if found.subject.district is not none { return ratio_claims.is_a_quota(found, lot, offers) }
  ratio_claims.sets(lot, offers, kind, found.limit, found.leeway)
    and found.grants.sum(grant => grant.amount) == ratio_claims.earned(lot, offers, kind)
}

spec fn area_caps(lot: Lot, district: District, kind: Kind) -> Int {
  ratio_claims.rows_for(lot, district, kind)
    .sum(row => caps(lot.rules.tables.bonuses, row, ratio_claims.base_of(lot, district, row)))
}

spec fn is_near_length(found: Measurement, lot: Lot, row: Limit, street_width: Int) -> Bool {
  base = row.millimeters(row.value, street_width)
  most = caps(lot.rules.tables.bonuses, row, base)
  found.subject.source == row.id and base - most <= found.limit <= base + most
}

spec fn is_near_row(found: Measurement, lot: Lot, row: Limit, boundary: Boundary?) -> Bool {
  found.subject.boundary == boundary?.number
    and found.subject.street is none
    and is_near_length(found, lot, row, placement_claims.street_for(lot, boundary))
}

spec fn is_near_line(found: Measurement, lot: Lot, row: Limit, street: Street) -> Bool {
  found.subject.street == street.name and is_near_length(found, lot, row, street.width)
}

spec fn is_near_quota(found: Measurement, lot: Lot, district: District, row: Limit) -> Bool {
  base = ratio_claims.base_of(lot, district, row)
  ratio_claims.is_about(found, district, row)
    and found.limit <= base + caps(lot.rules.tables.bonuses, row, base)
}

// Whatever public space is offered, a limit is no further from the table's than the caps of the
// bonuses that name it.
pub spec fn keeps_bonus_caps(found: Measurement, lot: Lot) -> Bool {
  kind = found.subject.kind
  match kind {
    :floor_area | :coverage if found.subject.district is not none => any district in lot.districts {
      any row in district.limits { is_near_quota(found, lot, district, row) }
    }
    :floor_area | :coverage => found.limit
      <= ratio_claims.pooled(lot, kind, false)
        + lot.districts.sum(district => area_caps(lot, district, kind))
    :use | :lot_line => found.limit == 0
    else => any district in lot.districts {
      any row in district.limits {
        is_near_row(found, lot, row, none)
          or any boundary in lot.boundaries { is_near_row(found, lot, row, boundary) }
          or any street in lot.streets { is_near_line(found, lot, row, street) }
      }
    }
  }
}

// The whole lot's floor area is the ledger's counted total, and its coverage is the footprint
// before allowances.
pub spec fn has_its_total(found: Measurement, lines: [Line], covered: Int) -> Bool {
  found.subject.district is not none or match found.subject.kind {
    :floor_area => found.measured == lines.sum(line => line.counted)
    :coverage => found.drawn() == covered
    else => true
  }
}

// Every building has these three, even one with no floor.
pub spec fn has_totals(all: [Measurement]) -> Bool {
  all.any(found => found.subject.kind is :floor_area and found.subject.district is none)
    and all.any(found => found.subject.kind is :coverage and found.subject.district is none)
    and all.any(found => found.subject.kind is :lot_line)
}

// Whether a part still fits each allowance that names a setback, and that the older floor fitted.
pub spec fn still_fits(lot: Lot, earlier: Part, part: Part) -> Bool {
  every at, allowance in lot.rules.tables.allowances {
    if lot.rules.names_setback(allowance) and earlier.fits.has(at) { part.fits.has(at) }
  }
}

// Whether older floor can become a part and still be kept, for one kind of limit.
pub spec fn may_become(lot: Lot, kind: Kind, earlier: Part, part: Part) -> Bool {
  match kind {
    :use => earlier.use == part.use
    :floor_area =>
      earlier.use == part.use or ledger.first_fit(lot.rules.tables.exemptions, earlier) is none
    :front_setback | :side_setback | :rear_setback => still_fits(lot, earlier, part)
    else => true
  }
}

pub spec fn divides(portions: Portions, lot: Lot, older: Older, kind: Kind, parts: [Part]) -> Bool {
  older.is_divided(parts, (earlier, part) => may_become(lot, kind, earlier, part), portions)
}

// Whether the measurements that have this scope are just those of these pieces, for one kind.
pub spec fn is_of(
  all: [Measurement],
  scope: Scope,
  lot: Lot,
  offers: [Offer],
  kind: Kind,
  pieces: [Part],
) -> Bool {
  if not (placement.measure(lot, offers, pieces) returns _) { return false }
  measured = placement.measure(lot, offers, pieces).to_judge
  every found in all {
    if found.scope == scope { measured.has(Measurement { ..found, scope: :whole }) }
  }
    and every found in measured {
      if found.subject.kind == kind { all.has(Measurement { ..found, scope }) }
    }
}

// Whether none of a rectangle counts in an extent.
pub spec fn is_clear_of(lot: Lot, rectangle: Rectangle, extent: Extent) -> Bool {
  extent is :district(name)
    and lot.has_ground_under(rectangle, name) returns _
    and not lot.has_ground_under(rectangle, name)
}

// Each piece of new floor that's in the extent has an exemption, whose cap has room for all of
// the floor that's under it.
pub spec fn counts_no_new_floor(lot: Lot, older: Older, parts: [Part], extent: Extent) -> Bool {
  any portions: Portions, lines: List<Line> {
    divides(portions, lot, older, :floor_area, parts)
      and is_ledger_of(lines, lot, portions.kept + portions.new)
      and every piece in portions.new {
        is_clear_of(lot, piece.rectangle, extent)
          or ledger.has_room_for(lot.rules.tables.exemptions, lines, piece)
      }
  }
}

pub spec fn have_room(all: [Taking], lot: Lot, parts: [Part]) -> Bool {
  every taking in all {
    allowance_claims.is_taking(taking, lot, parts)
      and taking.has_room() returns _
      and taking.has_room()
  }
}

// Whether a rectangle's ground in an extent is found to be taken by allowances whose caps have
// room.
pub spec fn is_left_out(lot: Lot, parts: [Part], rectangle: Rectangle, extent: Extent) -> Bool {
  opaque
  any all: List<Taking> {
    not all.is_empty()
      and have_room(all, lot, parts)
      and coverage.is_taken(lot, all, rectangle, extent) returns _
      and coverage.is_taken(lot, all, rectangle, extent)
  }
}

pub spec fn adds_no_ground(lot: Lot, parts: [Part], rectangle: Rectangle, extent: Extent) -> Bool {
  is_clear_of(lot, rectangle, extent) or is_left_out(lot, parts, rectangle, extent)
}

// Wherever there's floor above the extent's ground, some floor above that ground is the older
// building's, or allowances leave the ground out.
pub spec fn covers_no_new_ground(lot: Lot, older: Older, parts: [Part], extent: Extent) -> Bool {
  every part in parts {
    every x: Int, y: Int {
      if part.level > 0 and part.rectangle.covers(x, y) {
        any kept in parts {
          kept.level > 0 and kept.rectangle.covers(x, y) and older.had(kept, x, y, (_, _) => true)
        }
          or any around: Rectangle {
            around.covers(x, y) and adds_no_ground(lot, parts, around, extent)
          }
      }
    }
  }
}

// Whether the measurements of one kind mark floor as kept only if it's the older building's.
pub spec fn has_true_scopes(
  own: [Measurement],
  lot: Lot,
  offers: [Offer],
  kind: Kind,
  parts: [Part],
) -> Bool {
  if lot.older is some(older) and older.protected.has(kind) {
    match kind {
      :floor_area => every found in own {
        found.scope is :whole or counts_no_new_floor(lot, older, parts, found.subject.extent())
      }
      :coverage => every found in own {
        found.scope is :whole or covers_no_new_ground(lot, older, parts, found.subject.extent())
      }
      else => any portions: Portions {
        divides(portions, lot, older, kind, parts)
          and is_of(own, :kept, lot, offers, kind, portions.kept)
          and is_of(own, :new, lot, offers, kind, portions.new)
      }
    }
  } else {
    own.all(found => found.scope is :whole)
      and (kind is :floor_area | :coverage or is_of(own, :whole, lot, offers, kind, parts))
  }
}

pub spec fn marks_only_older_floor(
  all: [Measurement],
  lot: Lot,
  offers: [Offer],
  parts: [Part],
) -> Bool {
  every kind: Kind {
    has_true_scopes(all.filter(found => found.subject.kind == kind), lot, offers, kind, parts)
  }
}

// Whether a square millimeter of a part is older floor that has a right against this kind of limit.
pub spec fn has_right(lot: Lot, kind: Kind, part: Part, x: Int, y: Int) -> Bool {
  lot.older is some(older)
    and older.protected.has(kind)
    and older.had(part, x, y, (earlier, later) => may_become(lot, kind, earlier, later))
}

// Whether each duty of one kind that falls on a piece has a measurement, which is marked as kept
// just if `is_kept`.
spec fn is_held(
  piece: Part,
  is_kept: Bool,
  all: [Measurement],
  lot: Lot,
  offers: [Offer],
  kind: Kind,
) -> Bool {
  every duty: Duty {
    if duty.kind() == kind and duty.falls_on(lot, piece) {
      any found in all {
        duty.is_checked_by(found, lot, offers, piece) and (found.scope is :kept) == is_kept
      }
    }
  }
}

// Each square millimeter of floor is in a piece that's held to every height, setback and use rule
// of the districts under it. Unless it has a right, that's by a finding that can't be protected.
pub spec fn skips_no_rule(all: [Measurement], lot: Lot, offers: [Offer], parts: [Part]) -> Bool {
  every part in parts {
    every kind: Kind, x: Int, y: Int {
      if kind is not :floor_area | :coverage and part.rectangle.covers(x, y) {
        any piece: Part {
          is_at(piece, part, x, y)
            and is_held(piece, has_right(lot, kind, part, x, y), all, lot, offers, kind)
        }
      }
    }
  }
}

// Whether none of these pieces is over 10 cm into a front setback, measured from a boundary or from
// a street's line.
spec fn are_clear_of_lines(lot: Lot, offers: [Offer], pieces: [Part]) -> Bool {
  placement.measure(lot, offers, pieces) returns _
    and every found in placement.measure(lot, offers, pieces).on_lot {
      found.subject.kind is not :front_setback or found.measured >= found.limit - 100
    }
}

// The same, for all the floor that has no older right against a front setback.
pub spec fn keeps_off_streets(lot: Lot, offers: [Offer], parts: [Part]) -> Bool {
  if lot.older is some(older) and older.protected.has(:front_setback) {
    any portions: Portions {
      divides(portions, lot, older, :front_setback, parts)
        and are_clear_of_lines(lot, offers, portions.new)
    }
  } else {
    are_clear_of_lines(lot, offers, parts)
  }
}

// Whether none of these pieces breaks a limit of one kind where it's within the tolerance.
spec fn are_within_on_fringe(lot: Lot, offers: [Offer], kind: Kind, pieces: [Part]) -> Bool {
  placement.measure(lot, offers, pieces) returns _
    and every found in placement.measure(lot, offers, pieces).on_fringe {
      found.subject.kind != kind or not placement_claims.is_clearly_over(found)
    }
}

// The same, for all the floor that has no older right against that kind.
pub spec fn keeps_rules_on_fringe(lot: Lot, offers: [Offer], kind: Kind, parts: [Part]) -> Bool {
  if lot.older is some(older) and older.protected.has(kind) {
    any portions: Portions {
      divides(portions, lot, older, kind, parts)
        and are_within_on_fringe(lot, offers, kind, portions.new)
    }
  } else {
    are_within_on_fringe(lot, offers, kind, parts)
  }
}
