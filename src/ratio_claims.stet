// What a lot's rule table allows of floor area and coverage, for claims to name. None of this is
// built, and it mustn't share code with ratios.stet or quotas.stet, which it judges.
import ./bonuses { Offer, relief }
import ./findings { Leeway, Measurement }
import ./lot { Lot }
import ./rules { District, Kind, Limit }
import ./tracts { Tract }

// A row's ratio in thousandths of a percent, without or with a special permission.
pub spec fn stated(row: Limit, is_permitted: Bool) -> Int {
  if is_permitted {
    max(row.value.units, (row.with_permission else row.value).units)
  } else {
    row.value.units
  }
}

pub spec fn rows_for(lot: Lot, district: District, kind: Kind) -> [Limit] {
  district.limits.filter(row => row.applies(kind, lot.widest_street))
}

spec fn least(numbers: [Int]) -> Int {
  claim every number in numbers { result <= number }
  claim numbers.is_empty() or numbers.has(result)

  last = numbers.last() else return 0
  if numbers.size == 1 { last } else { min(least(numbers[..numbers.size - 1]), last) }
}

// The lowest ratio of all the rows that cover a piece of land.
pub spec fn lowest(lot: Lot, land: Tract, kind: Kind, is_permitted: Bool) -> Int {
  claim every district in lot.districts {
    every row in rows_for(lot, district, kind) {
      if land.districts.has(district.name) { result <= stated(row, is_permitted) }
    }
  }

  claim if any district in lot.districts {
    land.districts.has(district.name) and rows_for(lot, district, kind).size > 0
  } {
    any district in lot.districts {
      land.districts.has(district.name)
        and any row in rows_for(lot, district, kind) { stated(row, is_permitted) == result }
    }
  }

  covering = lot.districts.filter(district => land.districts.has(district.name))
  rows = covering.flat_map(district => rows_for(lot, district, kind))
  least(rows.map(row => stated(row, is_permitted)))
}

// The area that the table allows before any bonus. Each piece of land earns at the lowest ratio
// that covers it, and the total is rounded down.
pub spec fn pooled(lot: Lot, kind: Kind, is_permitted: Bool) -> Int {
  lot.lands
    .sum(land => lot.grains(land) * lowest(lot, land, kind, is_permitted))
    .floor_div(100_000 * lot.grain())
}

// A district's land at a ratio in thousandths of a percent, rounded down.
pub spec fn area_at(lot: Lot, district: District, ratio: Int) -> Int {
  (lot.grains_in(district.name) * ratio).floor_div(100_000 * lot.grain())
}

// What one row allows on its district's land, which a bonus's percent is of.
pub spec fn base_of(lot: Lot, district: District, row: Limit) -> Int {
  area_at(lot, district, row.value.units)
}

pub spec fn earned_in(lot: Lot, offers: [Offer], kind: Kind, district: District) -> Int {
  claim if offers.is_empty() { result == 0 }

  rows_for(lot, district, kind).sum(row => relief(offers, row, base_of(lot, district, row)))
}

// All that's earned by the bonuses that name the lot's rows of one kind.
pub spec fn earned(lot: Lot, offers: [Offer], kind: Kind) -> Int {
  claim if offers.is_empty() { result == 0 }

  lot.districts.sum(district => earned_in(lot, offers, kind, district))
}

// The highest ratio that bonuses could give a piece of land for coverage, which is all of it. Land
// whose districts have earned no bonus keeps the table's ratio, and so does land that's past 100%.
pub spec fn fullest(lot: Lot, offers: [Offer], land: Tract, is_permitted: Bool) -> Int {
  has_bonus = any district in lot.districts {
    land.districts.has(district.name) and earned_in(lot, offers, :coverage, district) > 0
  }

  max(lowest(lot, land, :coverage, is_permitted), if has_bonus { 100_000 } else { 0 })
}

// The coverage that the lot would have at those ratios, rounded down.
pub spec fn most_covered(lot: Lot, offers: [Offer], is_permitted: Bool) -> Int {
  lot.lands
    .sum(land => lot.grains(land) * fullest(lot, offers, land, is_permitted))
    .floor_div(100_000 * lot.grain())
}

// Whether an area is what the table allows, raised by no more than the bonuses have earned, and
// with no land earning more coverage by them than its own area.
pub spec fn is_allowed(
  area: Int,
  lot: Lot,
  offers: [Offer],
  kind: Kind,
  is_permitted: Bool,
) -> Bool {
  0 <= area - pooled(lot, kind, is_permitted) <= earned(lot, offers, kind)
    and (kind is not :coverage or area <= most_covered(lot, offers, is_permitted))
}

// Where a permission gives nothing more, the limit is already as high as the table's ceiling.
pub spec fn sets(lot: Lot, offers: [Offer], kind: Kind, limit: Int, leeway: Leeway) -> Bool {
  is_allowed(limit, lot, offers, kind, false) and match leeway {
    :nothing => limit >= pooled(lot, kind, true)
    :up_to(most) => is_allowed(most, lot, offers, kind, true)
    :any_amount => false
  }
}

// Whether a row has a finding of its own, beside the whole lot's.
pub spec fn needs_quota(lot: Lot, district: District, row: Limit) -> Bool {
  lot.districts.has(district)
    and not lot.lands.all(land => land.districts.has(district.name))
    and district.limits.has(row)
    and (row.applies(:floor_area, lot.widest_street)
      or (row.applies(:coverage, lot.widest_street) and lot.rules.tables.overlays.has(district)))
}

pub spec fn is_about(found: Measurement, district: District, row: Limit) -> Bool {
  found.subject.kind == row.kind
    and found.subject.source == row.id
    and found.subject.district == district.name
}

// The limit and the ceiling come from one row, its district's land and the bonuses that name it.
pub spec fn is_quota(
  found: Measurement,
  lot: Lot,
  offers: [Offer],
  district: District,
  row: Limit,
) -> Bool {
  base = base_of(lot, district, row)
  ceiling = area_at(lot, district, (row.with_permission else row.value).units)
  is_about(found, district, row)
    and found.rules.size == 1
    and found.rules[0].names(district, row)
    and found.limit == base + relief(offers, row, base)
    and if ceiling > found.limit {
      found.leeway is :up_to(most) and most == ceiling
    } else {
      found.leeway is :nothing
    }
}

pub spec fn is_a_quota(found: Measurement, lot: Lot, offers: [Offer]) -> Bool {
  any district in lot.districts {
    any row in district.limits {
      needs_quota(lot, district, row) and is_quota(found, lot, offers, district, row)
    }
  }
}

pub spec fn has_quotas(all: [Measurement], lot: Lot) -> Bool {
  every district: District, row: Limit {
    if needs_quota(lot, district, row) {
      any found in all { is_about(found, district, row) }
    }
  }
}
