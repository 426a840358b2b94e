// What a lot's rule table asks of heights, setbacks and uses, for claims to name. None of this is
// built, and it mustn't share code with placement.stet or placement/, which it judges.
import ./allowance_claims
import ./bonuses { Offer, relief }
import ./boundaries { Boundary, Street }
import ./building { Part }
import ./findings { Leeway, Measurement, breaks }
import ./lot { Lot }
import ./rules { District, Kind, Limit, UseRule }
import ./tracts { area_of, has_tract_in }

// A front follows its own street. Other boundaries follow the widest, and so does a height, which
// has no boundary.
pub spec fn street_for(lot: Lot, boundary: Boundary?) -> Int {
  if boundary?.role is some(:front(street)) { street.width } else { lot.widest_street }
}

pub spec fn kind_for(lot: Lot, district: District, boundary: Boundary?) -> Kind {
  has_rear = district.limits.any(row => row.applies(:rear_setback, lot.widest_street))
  match boundary?.role {
    none => :height
    some(:front(_)) => :front_setback
    some(:rear) if has_rear => :rear_setback
    else => :side_setback
  }
}

pub spec fn governs(lot: Lot, district: District, row: Limit, boundary: Boundary?) -> Bool {
  row.applies(kind_for(lot, district, boundary), street_for(lot, boundary))
}

// The limit is the table's, relaxed by what the bonuses that name the row have earned. A permission
// can go as far as the table says, whatever the bonuses.
pub spec fn sets(
  row: Limit,
  street_width: Int,
  offers: [Offer],
  limit: Int,
  leeway: Leeway,
) -> Bool {
  base = row.millimeters(row.value, street_width)
  earned = relief(offers, row, base)
  ceiling = row.millimeters(row.with_permission else row.value, street_width)
  has_ceiling = if breaks(row.kind, ceiling, limit) {
    leeway is :up_to(most) and most == ceiling
  } else {
    leeway is :nothing
  }

  has_ceiling and limit == if row.kind is :height { base + earned } else { max(base - earned, 0) }
}

pub spec fn is_by_row(
  found: Measurement,
  lot: Lot,
  offers: [Offer],
  district: District,
  row: Limit,
  boundary: Boundary?,
) -> Bool {
  governs(lot, district, row, boundary)
    and found.subject.kind == row.kind
    and found.subject.source == row.id
    and found.subject.boundary == boundary?.number
    and found.subject.street is none
    and found.rules.size == 1
    and found.rules[0].names(district, row)
    and sets(row, street_for(lot, boundary), offers, found.limit, found.leeway)
}

pub spec fn is_from_line(
  found: Measurement,
  offers: [Offer],
  district: District,
  row: Limit,
  street: Street,
) -> Bool {
  row.applies(:front_setback, street.width)
    and found.subject.kind is :front_setback
    and found.subject.source == row.id
    and found.subject.boundary is none
    and found.subject.street == street.name
    and found.rules.size == 1
    and found.rules[0].names(district, row)
    and sets(row, street.width, offers, found.limit, found.leeway)
}

// Whether there's a measurement from each street's line, for each front setback row that's for it.
pub spec fn has_lines(all: [Measurement], lot: Lot, offers: [Offer], district: District) -> Bool {
  every street in lot.streets {
    every row in district.limits {
      if street.line.size > 0 and row.applies(:front_setback, street.width) {
        any found in all { is_from_line(found, offers, district, row, street) }
      }
    }
  }
}

pub spec fn is_by_use_rule(found: Measurement, district: Str, rule: UseRule) -> Bool {
  some(use) = found.subject.use else return false
  found.subject.kind is :use
    and found.subject.source == district
    and found.subject.street is none
    and found.limit == 0
    and if rule.prohibits(use) {
      found.leeway is :nothing
    } else {
      rule.permits(use) and found.leeway is :any_amount
    }
}

pub spec fn is_by_district(
  found: Measurement,
  lot: Lot,
  offers: [Offer],
  district: District,
) -> Bool {
  any row in district.limits { is_by_row(found, lot, offers, district, row, none) }
    or any boundary in lot.boundaries {
      any row in district.limits { is_by_row(found, lot, offers, district, row, boundary) }
    }
    or any street in lot.streets {
      any row in district.limits { is_from_line(found, offers, district, row, street) }
    }
    or (district.uses is some(rule) and is_by_use_rule(found, district.name, rule))
}

// Whether a measurement has the limit and the ceiling of a rule that holds on the lot.
pub spec fn is_by_table(found: Measurement, lot: Lot, offers: [Offer]) -> Bool {
  if found.subject.kind is :lot_line { return found.limit == 0 and found.leeway is :nothing }
  any district in lot.districts { is_by_district(found, lot, offers, district) }
}

// No district on the lot skips a width that it has to follow.
pub spec fn has_no_gap(lot: Lot) -> Bool {
  every district in lot.districts {
    every street in lot.streets { not district.skips(:front_setback, street.width) }
      and every kind in Kind.all {
        kind is :front_setback or not district.skips(kind, lot.widest_street)
      }
  }
}

// One thing that a district asks of the floor that stands in it.
pub type Duty = length(District, Limit, Boundary?) | use(District, UseRule)

pub spec fn Duty.district(self) -> District {
  match self {
    :length(district, _, _) | :use(district, _) => district
  }
}

pub spec fn Duty.kind(self) -> Kind {
  if self is :length(_, row, _) { row.kind } else { :use }
}

// Whether the duty falls on a part that stands in its district. Only uses reach a basement.
pub spec fn Duty.is_for(self, lot: Lot, part: Part) -> Bool {
  match self {
    :length(district, row, boundary) => part.level > 0
      and district.limits.has(row)
      and (boundary is none or (boundary is some(line) and lot.boundaries.has(line)))
      and governs(lot, district, row, boundary)
    :use(district, rule) => district.uses == rule and rule.restricts(part.use)
  }
}

pub spec fn Duty.falls_on(self, lot: Lot, part: Part) -> Bool {
  (lot.rules.tables.zones + lot.rules.tables.overlays).has(@district())
    and lot.land_under(part.rectangle) returns _
    and has_tract_in(lot.land_under(part.rectangle), @district())
    and @is_for(lot, part)
}

// Whether the duty falls on a part by way of the fringe that's under it.
pub spec fn Duty.falls_beside(self, lot: Lot, part: Part) -> Bool {
  lot.districts.has(@district())
    and lot.fringe_under(part.rectangle) returns _
    and has_tract_in(lot.fringe_under(part.rectangle), @district())
    and @is_for(lot, part)
}

// Whether a part is larger than the land and the fringe that are under it.
pub spec fn passes_tolerance(lot: Lot, part: Part) -> Bool {
  if not (area_of(lot.land_under(part.rectangle)) returns _
      and lot.fringe_area_under(part.rectangle) returns _) {
    return false
  }

  (land, within) = (area_of(lot.land_under(part.rectangle)), lot.fringe_area_under(part.rectangle))
  within.top() * land.bottom()
    < (part.rectangle.area() * land.bottom() - land.top()) * within.bottom()
}

pub spec fn has_excess(all: [Measurement], kind: Kind) -> Bool {
  any found in all { found.subject.kind == kind and found.is_over() }
}

// Whether a setback from a boundary breaks its limit whenever one from a street's line is over 10
// cm short of it.
pub spec fn is_about_as_near(front: Measurement, line: Measurement) -> Bool {
  front.subject.street is none
    and line.subject.street is not none
    and front.subject.kind == line.subject.kind
    and front.limit == line.limit
    and front.measured <= line.measured + 100
}

// Whether a measurement breaks its limit. A setback from a street's line may be 10 cm short.
pub spec fn is_clearly_over(found: Measurement) -> Bool {
  found.is_over() and (found.subject.street is none or found.measured < found.limit - 100)
}

// A height has to reach a part's top, or else one of its roofs whose allowance names the row.
pub spec fn reaches_top(found: Measurement, lot: Lot, row: Limit, part: Part) -> Bool {
  found.drawn() >= part.top
    and (found.measured >= part.top or any roof in part.roofs {
      allowance_claims.names(lot, roof.allowance, row.id) and found.measured >= roof.top
    })
}

// A height has to reach the part's top, and a use has to have some area. How much area, and how far
// a part is from a boundary, aren't claimed.
pub spec fn Duty.is_checked_by(
  self,
  found: Measurement,
  lot: Lot,
  offers: [Offer],
  part: Part,
) -> Bool {
  found.subject.kind == @kind() and match self {
    :length(district, row, boundary) => is_by_row(found, lot, offers, district, row, boundary)
      and (boundary is not none or reaches_top(found, lot, row, part))
    :use(district, rule) => is_by_use_rule(found, district.name, rule)
      and found.subject.use is some(use)
      and use == part.use
      and found.measured > 0
  }
}

// Whether each duty that falls on a part, by way of the land under it, has a measurement.
pub spec fn holds_on_land(all: [Measurement], lot: Lot, offers: [Offer], parts: [Part]) -> Bool {
  every part in parts {
    every duty: Duty {
      if duty.falls_on(lot, part) {
        any found in all { duty.is_checked_by(found, lot, offers, part) }
      }
    }
  }
}

// Whether each district that has floor above its land is measured to the streets' lines.
pub spec fn has_lines_on_land(
  all: [Measurement],
  lot: Lot,
  offers: [Offer],
  parts: [Part],
) -> Bool {
  every part in parts {
    every district in lot.districts {
      if part.level > 0 and has_tract_in(lot.land_under(part.rectangle), district) {
        has_lines(all, lot, offers, district)
      }
    }
  }
}

// Both of those, for the fringe.
pub spec fn holds_on_fringe(all: [Measurement], lot: Lot, offers: [Offer], parts: [Part]) -> Bool {
  every part in parts {
    every duty: Duty {
      if duty.falls_beside(lot, part) {
        any found in all { duty.is_checked_by(found, lot, offers, part) }
      }
    }
      and every district in lot.districts {
        if part.level > 0 and has_tract_in(lot.fringe_under(part.rectangle), district) {
          has_lines(all, lot, offers, district)
        }
      }
  }
}
