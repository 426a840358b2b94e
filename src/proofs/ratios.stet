// Why bonuses can't raise a ratio's limit by more than they've earned. A bonus is spread over its
// district's land, so the shares of all the pieces in that district add up to just the bonus. And
// no piece's coverage passes that of its strictest row, which a bonus takes no further than 100%.
part of ratios

import ../tracts

// A number that each district's grains divide.
spec fn common(lot: Lot) -> Int {
  fraction.product(lot.districts.map(district => lot.grains_in(district.name)))
}

// Every ratio is a whole number of parts on this scale.
spec fn scale(lot: Lot) -> Int { 100_000 * common(lot) }

// What a square millimeter of bonus adds to a ratio of this district.
spec fn spread(lot: Lot, district: District) -> Int {
  grains = lot.grains_in(district.name)
  if grains > 0 { 100_000 * lot.grain() * (common(lot) / grains) } else { 0 }
}

proof fn has_common_scale(lot: Lot) {
  claim every district in lot.districts { lot.grains_in(district.name) > 0 }
  claim common(lot) > 0
  claim every district in lot.districts {
    spread(lot, district) >= 0
      and spread(lot, district) * lot.grains_in(district.name) == scale(lot) * lot.grain()
  } by {
    fraction.divides_product(
      lot.districts.map(each => lot.grains_in(each.name)),
      lot.grains_in(district.name),
    )
  }

  has_whole_grains(lot)
}

spec fn Ratio.keeps_to(
  self,
  lot: Lot,
  offers: [Offer],
  district: District,
  row: Limit,
  is_permitted: Bool,
) -> Bool {
  rate = @rate(is_permitted)
  raised_by = rate.parts(scale(lot)) - stated(row, is_permitted) * common(lot)
  rate.fits(scale(lot))
    and 0 <= raised_by <= relief(offers, row, base_of(lot, district, row)) * spread(lot, district)
    and (row.kind is not :coverage
      or rate.parts(scale(lot)) <= max(stated(row, is_permitted), 100_000) * common(lot))
}

spec fn Ratio.is_for(self, lot: Lot, offers: [Offer], district: District, row: Limit) -> Bool {
  @citation.district == district.name
    and @keeps_to(lot, offers, district, row, false)
    and @keeps_to(lot, offers, district, row, true)
}

// There's a ratio for each row that applies, and for no other.
spec fn are_ratios(all: [Ratio], lot: Lot, offers: [Offer], kind: Kind) -> Bool {
  every ratio in all {
    any district in lot.districts {
      any row in rows_for(lot, district, kind) { ratio.is_for(lot, offers, district, row) }
    }
  }
    and every district in lot.districts {
      every row in rows_for(lot, district, kind) {
        any ratio in all { ratio.is_for(lot, offers, district, row) }
      }
    }
}

// The most that a district's bonuses add to the ratio on a piece of land.
spec fn lift(lot: Lot, offers: [Offer], kind: Kind, land: Tract, district: District) -> Int {
  if land.districts.has(district.name) {
    earned_in(lot, offers, kind, district) * spread(lot, district)
  } else {
    0
  }
}

spec fn lifted(lot: Lot, offers: [Offer], kind: Kind, land: Tract) -> Int {
  lot.grains(land) * lot.districts.sum(district => lift(lot, offers, kind, land, district))
}

spec fn unlifted(lot: Lot, kind: Kind, land: Tract, is_permitted: Bool) -> Int {
  lot.grains(land) * lowest(lot, land, kind, is_permitted)
}

spec fn filled(lot: Lot, offers: [Offer], land: Tract, is_permitted: Bool) -> Int {
  lot.grains(land) * fullest(lot, offers, land, is_permitted)
}

// Whether `area` is what these pieces of land allow, with no more than their shares of the bonuses.
spec fn is_sum_over(
  area: Fraction,
  lands: [Tract],
  lot: Lot,
  offers: [Offer],
  kind: Kind,
  is_permitted: Bool,
) -> Bool {
  raised_by = area.parts(lot.grain() * scale(lot))
    - common(lot) * lands.sum(land => unlifted(lot, kind, land, is_permitted))
  area.fits(lot.grain() * scale(lot))
    and 0 <= raised_by <= lands.sum(land => lifted(lot, offers, kind, land))
    and (kind is not :coverage
      or area.parts(lot.grain() * scale(lot))
        <= common(lot) * lands.sum(land => filled(lot, offers, land, is_permitted)))
}

spec fn is_strictest(
  chosen: Ratio,
  all: [Ratio],
  land: Tract,
  unit: Int,
  is_permitted: Bool,
) -> Bool {
  all.has(chosen) and land.districts.has(chosen.citation.district) and every ratio in all {
    if land.districts.has(ratio.citation.district) {
      chosen.rate(is_permitted).parts(unit) <= ratio.rate(is_permitted).parts(unit)
    }
  }
}

proof fn row_is_within_lift(
  lot: Lot,
  offers: [Offer],
  kind: Kind,
  land: Tract,
  district: District,
  row: Limit,
) {
  require lot.districts.has(district),
    land.districts.has(district.name),
    rows_for(lot, district, kind).has(row)
  claim relief(offers, row, base_of(lot, district, row)) * spread(lot, district)
    <= lot.districts.sum(each => lift(lot, offers, kind, land, each))

  has_common_scale(lot)
  prove every each in lot.districts { earned_in(lot, offers, kind, each) >= 0 }
  prove every each in lot.districts { lift(lot, offers, kind, land, each) >= 0 }
  prove relief(offers, row, base_of(lot, district, row)) <= earned_in(lot, offers, kind, district)
  prove lift(lot, offers, kind, land, district)
    <= lot.districts.sum(each => lift(lot, offers, kind, land, each))
}

proof fn strictest_is_near_lowest(
  chosen: Ratio,
  all: [Ratio],
  land: Tract,
  lot: Lot,
  offers: [Offer],
  kind: Kind,
  is_permitted: Bool,
) {
  require are_ratios(all, lot, offers, kind),
    is_strictest(chosen, all, land, scale(lot), is_permitted)

  spec parts = chosen.rate(is_permitted).parts(scale(lot))
  spec least = lowest(lot, land, kind, is_permitted)
  claim chosen.rate(is_permitted).fits(scale(lot))
  claim 0
    <= parts - least * common(lot)
    <= lot.districts.sum(district => lift(lot, offers, kind, land, district))

  has_common_scale(lot)
  prove every district in lot.districts {
    every row in rows_for(lot, district, kind) {
      if chosen.is_for(lot, offers, district, row) { least * common(lot) <= parts }
    }
  } by {
    prove least <= stated(row, is_permitted)
  }

  prove least * common(lot) <= parts
  prove any district in lot.districts {
    land.districts.has(district.name)
      and any row in rows_for(lot, district, kind) { stated(row, is_permitted) == least }
  }

  prove every district in lot.districts {
    every row in rows_for(lot, district, kind) {
      if land.districts.has(district.name) and stated(row, is_permitted) == least {
        parts - least * common(lot)
          <= lot.districts.sum(each => lift(lot, offers, kind, land, each))
      }
    }
  } by {
    row_is_within_lift(lot, offers, kind, land, district, row)
  }
}

proof fn strictest_is_within_land(
  chosen: Ratio,
  all: [Ratio],
  land: Tract,
  lot: Lot,
  offers: [Offer],
  is_permitted: Bool,
) {
  require are_ratios(all, lot, offers, :coverage),
    is_strictest(chosen, all, land, scale(lot), is_permitted)

  spec parts = chosen.rate(is_permitted).parts(scale(lot))
  spec least = lowest(lot, land, :coverage, is_permitted)
  claim parts <= fullest(lot, offers, land, is_permitted) * common(lot)

  if any district in lot.districts {
    land.districts.has(district.name) and earned_in(lot, offers, :coverage, district) > 0
  } {
    prove any district in lot.districts {
      land.districts.has(district.name)
        and any row in rows_for(lot, district, :coverage) { stated(row, is_permitted) == least }
    }

    prove parts <= max(least, 100_000) * common(lot)
  } else {
    strictest_is_near_lowest(chosen, all, land, lot, offers, :coverage, is_permitted)

    // No bonus reaches this land, so it has just the table's ratio.
    prove every district in lot.districts { lift(lot, offers, :coverage, land, district) <= 0 }
  }
}

proof fn adds_land(
  before: Fraction,
  chosen: Ratio,
  all: [Ratio],
  at: Int,
  lot: Lot,
  offers: [Offer],
  kind: Kind,
  is_permitted: Bool,
) {
  require 0 <= at < lot.lands.size, are_ratios(all, lot, offers, kind)
  require is_strictest(chosen, all, lot.lands[at], scale(lot), is_permitted)
  require is_sum_over(before, lot.lands[..at], lot, offers, kind, is_permitted)
  claim if lot.lands[at].area.times(chosen.rate(is_permitted)) returns more {
    if before.plus(more) returns after {
      is_sum_over(after, lot.lands[..at + 1], lot, offers, kind, is_permitted)
    }
  }

  land = lot.lands[at]
  has_whole_grains(lot)
  strictest_is_near_lowest(chosen, all, land, lot, offers, kind, is_permitted)
  fraction.parts_multiply(land.area, chosen.rate(is_permitted), lot.grain(), scale(lot))
  parts = lot.grains(land) * chosen.rate(is_permitted).parts(scale(lot))
  prove 0
    <= parts - common(lot) * unlifted(lot, kind, land, is_permitted)
    <= lifted(lot, offers, kind, land)
  if kind is :coverage {
    strictest_is_within_land(chosen, all, land, lot, offers, is_permitted)
    prove parts <= common(lot) * filled(lot, offers, land, is_permitted)
  }

  (done, next) = (lot.lands[..at], lot.lands[..at + 1])
  prove common(lot) * next.sum(each => unlifted(lot, kind, each, is_permitted))
    == common(lot) * done.sum(each => unlifted(lot, kind, each, is_permitted))
      + common(lot) * unlifted(lot, kind, land, is_permitted)
  prove common(lot) * next.sum(each => filled(lot, offers, each, is_permitted))
    == common(lot) * done.sum(each => filled(lot, offers, each, is_permitted))
      + common(lot) * filled(lot, offers, land, is_permitted)
  if land.area.times(chosen.rate(is_permitted)) returns more {
    fraction.parts_add(before, more, lot.grain() * scale(lot))
  }
}

proof fn district_shares_add_up(lot: Lot, offers: [Offer], kind: Kind, district: District) {
  require lot.districts.has(district)
  claim lot.lands.sum(land => lot.grains(land) * lift(lot, offers, kind, land, district))
    == lot.grain() * scale(lot) * earned_in(lot, offers, kind, district)

  has_common_scale(lot)
  filter_sum(lot.lands, land => land.districts.has(district.name), land => lot.grains(land))
  sum_scaled(
    lot.lands,
    earned_in(lot, offers, kind, district) * spread(lot, district),
    land => if land.districts.has(district.name) { lot.grains(land) } else { 0 },
    land => lot.grains(land) * lift(lot, offers, kind, land, district),
  )
}

proof fn shares_add_up(lot: Lot, offers: [Offer], kind: Kind) {
  claim lot.lands.sum(land => lifted(lot, offers, kind, land))
    == lot.grain() * scale(lot) * earned(lot, offers, kind)

  prove every district in lot.districts {
    lot.grain() * scale(lot) * earned_in(lot, offers, kind, district)
      == lot.lands.sum(land => lot.grains(land) * lift(lot, offers, kind, land, district))
  } by {
    district_shares_add_up(lot, offers, kind, district)
  }

  sum_by_rows_or_columns(
    lot.lands,
    lot.districts,
    (land, district) => lot.grains(land) * lift(lot, offers, kind, land, district),
    land => lifted(lot, offers, kind, land),
    district => lot.grain() * scale(lot) * earned_in(lot, offers, kind, district),
  )
}

proof fn rounds_within(parts: Int, exact: Int, factor: Int, unit: Int, most: Int) {
  require factor > 0, unit > 0, 0 <= parts - factor * exact <= factor * unit * most
  claim 0 <= parts.floor_div(factor * unit) - exact.floor_div(unit) <= most

  whole = exact.floor_div(unit)
  prove factor * unit * whole <= factor * exact < factor * unit * (whole + 1)
}

proof fn rounds_below(parts: Int, exact: Int, factor: Int, unit: Int) {
  require factor > 0, unit > 0, parts <= factor * exact
  claim parts.floor_div(factor * unit) <= exact.floor_div(unit)
}

proof fn total_is_allowed(
  area: Fraction,
  whole: Int,
  lot: Lot,
  offers: [Offer],
  kind: Kind,
  is_permitted: Bool,
) {
  require is_sum_over(area, lot.lands, lot, offers, kind, is_permitted), area.rounds_down_to(whole)
  claim is_allowed(whole, lot, offers, kind, is_permitted)

  has_common_scale(lot)
  shares_add_up(lot, offers, kind)
  rounds_within(
    area.parts(lot.grain() * scale(lot)),
    lot.lands.sum(land => unlifted(lot, kind, land, is_permitted)),
    common(lot),
    100_000 * lot.grain(),
    earned(lot, offers, kind),
  )
  fraction.parts_round(area, lot.grain() * scale(lot), whole)
  if kind is :coverage {
    rounds_below(
      area.parts(lot.grain() * scale(lot)),
      lot.lands.sum(land => filled(lot, offers, land, is_permitted)),
      common(lot),
      100_000 * lot.grain(),
    )
  }
}

spec fn granted(all: [Ratio]) -> Int { all.sum(ratio => ratio.grants.sum(grant => grant.amount)) }

proof fn grants_add_up(all: [Ratio]) {
  claim all.flat_map(ratio => ratio.grants).sum(grant => grant.amount) == granted(all)

  if all.size > 0 { grants_add_up(all[..all.size - 1]) }
}
