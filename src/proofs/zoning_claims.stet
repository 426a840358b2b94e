// Lemmas about the brief's rules, which proofs/zoning.stet puts together for `zoning.check`.
part of zoning_claims

proof fn district_keeps_caps(
  lot: Lot,
  offers: [Offer],
  building: Building,
  district: District,
  kind: Kind,
) {
  require bonuses.are_offers(offers, lot.rules.tables.bonuses, building)
  claim ratio_claims.earned_in(lot, offers, kind, district) <= area_caps(lot, district, kind)

  has_whole_grains(lot)
  prove every row in ratio_claims.rows_for(lot, district, kind) {
    bonuses.relief(offers, row, ratio_claims.base_of(lot, district, row))
      <= caps(lot.rules.tables.bonuses, row, ratio_claims.base_of(lot, district, row))
  } by {
    bonuses.relief_is_capped(
      offers,
      lot.rules.tables.bonuses,
      building,
      row,
      ratio_claims.base_of(lot, district, row),
    )
  }
}

pub proof fn limit_keeps_caps(found: Measurement, lot: Lot, offers: [Offer], building: Building) {
  require bonuses.are_offers(offers, lot.rules.tables.bonuses, building),
    has_its_limit(found, lot, offers)
  claim keeps_bonus_caps(found, lot)

  kind = found.subject.kind
  prove every district in lot.districts {
    ratio_claims.earned_in(lot, offers, kind, district) <= area_caps(lot, district, kind)
  } by {
    district_keeps_caps(lot, offers, building, district, kind)
  }

  prove every district: District, row: Limit, boundary: Boundary? {
    if placement_claims.is_by_row(found, lot, offers, district, row, boundary) {
      is_near_row(found, lot, row, boundary)
    }
  } by {
    bonuses.relief_is_capped(
      offers,
      lot.rules.tables.bonuses,
      building,
      row,
      row.millimeters(row.value, placement_claims.street_for(lot, boundary)),
    )
  }

  prove every district: District, row: Limit, street: Street {
    if placement_claims.is_from_line(found, offers, district, row, street) {
      is_near_line(found, lot, row, street)
    }
  } by {
    bonuses.relief_is_capped(
      offers,
      lot.rules.tables.bonuses,
      building,
      row,
      row.millimeters(row.value, street.width),
    )
  }

  prove every district: District, row: Limit {
    if ratio_claims.is_quota(found, lot, offers, district, row) {
      is_near_quota(found, lot, district, row)
    }
  } by {
    has_whole_grains(lot)
    bonuses.relief_is_capped(
      offers,
      lot.rules.tables.bonuses,
      building,
      row,
      ratio_claims.base_of(lot, district, row),
    )
  }
}

// New floor only stands over ground that's under kept floor, or in one of the additions.
pub spec fn has_new_ground(additions: [Rectangle], portions: Portions) -> Bool {
  every piece in portions.new {
    every x: Int, y: Int {
      if piece.level > 0 and piece.rectangle.covers(x, y) {
        any kept in portions.kept { kept.level > 0 and kept.rectangle.covers(x, y) }
          or any addition in additions { addition.covers(x, y) }
      }
    }
  }
}

pub proof fn ground_was_covered(
  lot: Lot,
  older: Older,
  parts: [Part],
  portions: Portions,
  additions: [Rectangle],
  extent: Extent,
) {
  require older.is_divided(parts, (_, _) => true, portions), has_new_ground(additions, portions)
  require every addition in additions { adds_no_ground(lot, parts, addition, extent) }
  claim covers_no_new_ground(lot, older, parts, extent)

  prove every part in parts {
    every x: Int, y: Int {
      if part.rectangle.covers(x, y) and not older.had(part, x, y, (_, _) => true) {
        any piece in portions.new { is_at(piece, part, x, y) }
      }
    }
  } by {
    prove portions.new.count(piece => is_at(piece, part, x, y)) > 0
  }

  prove every piece in portions.kept {
    every x: Int, y: Int {
      if piece.rectangle.covers(x, y) {
        any part in parts {
          is_at(part, piece, x, y) and older.had(part, x, y, (_, _) => true)
        }
      }
    }
  } by {
    prove portions.kept.count(each => is_at(each, piece, x, y)) > 0
  }
}

pub proof fn divides_by(
  can_become: fn(Part, Part) -> Bool,
  portions: Portions,
  lot: Lot,
  older: Older,
  kind: Kind,
  parts: [Part],
) {
  require older.is_divided(parts, can_become, portions)
  require every earlier: Part, part: Part {
    can_become(earlier, part) == may_become(lot, kind, earlier, part)
  }

  claim divides(portions, lot, older, kind, parts)

  prove every part: Part, x: Int, y: Int {
    older.had(part, x, y, can_become)
      == older.had(part, x, y, (earlier, later) => may_become(lot, kind, earlier, later))
  }
}

proof fn pieces_are_held(
  all: [Measurement],
  scope: Scope,
  lot: Lot,
  offers: [Offer],
  kind: Kind,
  pieces: [Part],
) {
  require is_of(all.filter(found => found.subject.kind == kind), scope, lot, offers, kind, pieces)
  claim every piece in pieces { is_held(piece, scope is :kept, all, lot, offers, kind) }

  measured = placement.measure(lot, offers, pieces).to_judge
  prove every piece in pieces {
    every duty: Duty {
      every found in measured {
        if duty.kind() == kind and duty.is_checked_by(found, lot, offers, piece) {
          all.has(Measurement { ..found, scope })
            and duty.is_checked_by(Measurement { ..found, scope }, lot, offers, piece)
        }
      }
    }
  }
}

proof fn portions_are_held(
  all: [Measurement],
  lot: Lot,
  offers: [Offer],
  kind: Kind,
  parts: [Part],
  older: Older,
  portions: Portions,
  part: Part,
  x: Int,
  y: Int,
) {
  spec own = all.filter(found => found.subject.kind == kind)

  require lot.older == older, older.protected.has(kind), divides(portions, lot, older, kind, parts)
  require is_of(own, :kept, lot, offers, kind, portions.kept),
    is_of(own, :new, lot, offers, kind, portions.new)
  require parts.has(part), part.rectangle.covers(x, y)

  claim any piece: Part {
    is_at(piece, part, x, y)
      and is_held(piece, has_right(lot, kind, part, x, y), all, lot, offers, kind)
  }

  if has_right(lot, kind, part, x, y) {
    pieces_are_held(all, :kept, lot, offers, kind, portions.kept)
    prove portions.kept.count(piece => is_at(piece, part, x, y)) > 0
  } else {
    pieces_are_held(all, :new, lot, offers, kind, portions.new)
    prove portions.new.count(piece => is_at(piece, part, x, y)) > 0
  }
}

proof fn place_is_held(
  all: [Measurement],
  lot: Lot,
  offers: [Offer],
  kind: Kind,
  parts: [Part],
  part: Part,
  x: Int,
  y: Int,
) {
  spec own = all.filter(found => found.subject.kind == kind)

  require has_true_scopes(own, lot, offers, kind, parts), kind is not :floor_area | :coverage
  require parts.has(part), part.rectangle.covers(x, y)

  claim any piece: Part {
    is_at(piece, part, x, y)
      and is_held(piece, has_right(lot, kind, part, x, y), all, lot, offers, kind)
  }

  if lot.older is some(older) and older.protected.has(kind) {
    prove every portions: Portions {
      if divides(portions, lot, older, kind, parts)
          and is_of(own, :kept, lot, offers, kind, portions.kept)
          and is_of(own, :new, lot, offers, kind, portions.new) {
        any piece: Part {
          is_at(piece, part, x, y)
            and is_held(piece, has_right(lot, kind, part, x, y), all, lot, offers, kind)
        }
      }
    } by {
      portions_are_held(all, lot, offers, kind, parts, older, portions, part, x, y)
    }
  } else {
    pieces_are_held(all, :whole, lot, offers, kind, parts)
  }
}

pub proof fn no_rule_is_skipped(all: [Measurement], lot: Lot, offers: [Offer], parts: [Part]) {
  require marks_only_older_floor(all, lot, offers, parts)
  claim skips_no_rule(all, lot, offers, parts)

  prove every part in parts {
    every kind: Kind, x: Int, y: Int {
      if kind is not :floor_area | :coverage and part.rectangle.covers(x, y) {
        any piece: Part {
          is_at(piece, part, x, y)
            and is_held(piece, has_right(lot, kind, part, x, y), all, lot, offers, kind)
        }
      }
    }
  } by {
    place_is_held(all, lot, offers, kind, parts, part, x, y)
  }
}

proof fn pieces_keep_off_streets(
  own: [Measurement],
  scope: Scope,
  lot: Lot,
  offers: [Offer],
  pieces: [Part],
) {
  require is_of(own, scope, lot, offers, :front_setback, pieces)
  require every found in own { found.scope != scope or not found.is_over() }
  claim are_clear_of_lines(lot, offers, pieces)
}

pub proof fn streets_are_kept_clear(all: [Measurement], lot: Lot, offers: [Offer], parts: [Part]) {
  require marks_only_older_floor(all, lot, offers, parts)
  require every found in all { found.scope is :kept or not found.is_over() }
  claim keeps_off_streets(lot, offers, parts)

  own = all.filter(found => found.subject.kind == Kind.front_setback)
  prove has_true_scopes(own, lot, offers, :front_setback, parts)
  if lot.older is some(older) and older.protected.has(:front_setback) {
    prove every portions: Portions {
      if is_of(own, :new, lot, offers, :front_setback, portions.new) {
        are_clear_of_lines(lot, offers, portions.new)
      }
    } by {
      // New floor is never protected, so it's held just as a whole building would be.
      pieces_keep_off_streets(own, :new, lot, offers, portions.new)
    }
  } else {
    // With no right to keep, all of the floor is held.
    pieces_keep_off_streets(own, :whole, lot, offers, parts)
  }
}

pub proof fn rules_are_kept_on_fringe(
  all: [Measurement],
  lot: Lot,
  offers: [Offer],
  kind: Kind,
  parts: [Part],
) {
  require marks_only_older_floor(all, lot, offers, parts), kind is not :floor_area | :coverage
  require every found in all { found.scope is :kept or not found.is_over() }
  claim keeps_rules_on_fringe(lot, offers, kind, parts)

  own = all.filter(found => found.subject.kind == kind)
  prove has_true_scopes(own, lot, offers, kind, parts)
  if lot.older is some(older) and older.protected.has(kind) {
    prove every portions: Portions {
      if is_of(own, :new, lot, offers, kind, portions.new) {
        are_within_on_fringe(lot, offers, kind, portions.new)
      }
    }
  }
}

pub proof fn trespass_is_found(all: [Measurement], lot: Lot, offers: [Offer], parts: [Part]) {
  require marks_only_older_floor(all, lot, offers, parts)
  require any part in parts { placement_claims.passes_tolerance(lot, part) }
  claim any found in all {
    found.subject.kind is :lot_line and found.scope is :whole and found.is_over()
  }

  own = all.filter(found => found.subject.kind == Kind.lot_line)
  prove is_of(own, :whole, lot, offers, :lot_line, parts)
}

pub proof fn nothing_is_excused(found: Measurement, lot: Lot, all: [Taking], pieces: [Part]) {
  require lot.rules.tables.allowances.is_empty()
  require allowance_claims.are_takings(all, lot, pieces),
    allowance_claims.keeps_allowances(found, lot, all)
  claim found.excuse is none

  prove all.is_empty() or allowance_claims.is_taking(all[0], lot, pieces)
}
