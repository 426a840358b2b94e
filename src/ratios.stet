// The whole lot's limits on floor area and coverage. Each piece of land earns area at the lowest
// ratio that covers it. Where the total may be spent is up to quotas.stet.
import ./bonuses { Grant, Offer, relief }
import ./findings { Citation, Leeway, Measurement, Subject }
import ./fraction { Fraction, Scale }
import ./input { Invalid }
import ./lot { Lot, has_whole_grains }
import ./ratio_claims { base_of, earned, earned_in, fullest, is_allowed, lowest, rows_for, stated }
import ./rules { District, Kind, Limit }
import ./tracts { Tract }
import ./units { Amount, Number }

part proofs/ratios

pub data Entitlement {
  kind: Kind,
  rules: List<Citation>,
  limit: Amount,
  leeway: Leeway,
  grants: List<Grant>,
}

// A row of a table, as area allowed for each unit of land.
data Ratio {
  citation: Citation,
  outright: Fraction,
  with_permission: Fraction,
  grants: List<Grant>,
}

fn share(percent: Number) -> Fraction {
  claim result.equals(percent.units, 100_000)

  Fraction(percent.units).over(Fraction(100_000))
}

// A percent of a district's land, rounded down.
pub fn area_at(lot: Lot, district: District, percent: Number) -> Amount {
  claim result == ratio_claims.area_at(lot, district, percent.units)

  land = lot.area_in(district.name)
  ratio = share(percent)
  exact = land.times(ratio)
  area = exact.floor()
  proof {
    fraction.rescaled(ratio, percent.units, 100_000, percent.units, 100_000)
    fraction.parts_multiply(land, ratio, lot.grain(), 100_000)
    fraction.parts_round(exact, lot.grain() * 100_000, area)
  }

  area
}

// A bonus is spread over the land of the row that it names. So where another row is stricter, that
// part of the bonus is lost, and the other row still holds. So is the part that would take coverage
// past all of that land.
fn ratio_of(lot: Lot, district: District, row: Limit, offers: [Offer]) -> Ratio {
  claim if lot.districts.has(district) { result.is_for(lot, offers, district, row) }
  claim result.grants.sum(grant => grant.amount) == relief(offers, row, base_of(lot, district, row))

  land = lot.area_in(district.name)
  bare = share(row.value)
  base = area_at(lot, district, row.value)
  prove base == base_of(lot, district, row)
  grants = bonuses.grants(offers, row, base)
  bonus = bonuses.total(grants)
  extra = Fraction(bonus).over(land)
  raised = bare.plus(extra)
  full = if bare.is_below(Fraction(1)) { Fraction(1) } else { copy bare }
  outright = if row.kind is :coverage and full.is_below(raised) { full } else { raised }
  most = share(row.with_permission else row.value)
  proof if lot.districts.has(district) {
    has_common_scale(lot)
    permitted = (row.with_permission else row.value).units
    fraction.rescaled(bare, row.value.units, 100_000, row.value.units * common(lot), scale(lot))
    fraction.rescaled(most, permitted, 100_000, permitted * common(lot), scale(lot))
    fraction.parts_divide(extra, bonus, land, lot.grain(), spread(lot, district), scale(lot))
    fraction.parts_add(bare, extra, scale(lot))
    fraction.rescaled(Fraction(1), 1, 1, scale(lot), scale(lot))
    fraction.parts_compare(bare, Fraction(1), scale(lot))
    fraction.parts_compare(full, raised, scale(lot))
    fraction.parts_compare(outright, most, scale(lot))
    prove bonus * spread(lot, district) >= 0
  }

  Ratio {
    citation: Citation { district: district.name, limit: row.id, cite: row.cite },
    outright,
    with_permission: if outright.is_below(most) { most } else { outright },
    grants,
  }
}

fn ratios_in(lot: Lot, district: District, offers: [Offer], kind: Kind) -> List<Ratio> {
  claim if lot.districts.has(district) {
    every ratio in result {
      any row in rows_for(lot, district, kind) { ratio.is_for(lot, offers, district, row) }
    }
      and every row in rows_for(lot, district, kind) {
        any ratio in result { ratio.is_for(lot, offers, district, row) }
      }
  }

  claim granted(result) == earned_in(lot, offers, kind, district)

  district.rows(kind, lot.widest_street).map(row => ratio_of(lot, district, row, offers))
}

fn ratios(lot: Lot, offers: [Offer], kind: Kind) -> List<Ratio> {
  claim are_ratios(result, lot, offers, kind)
  claim granted(result) == earned(lot, offers, kind)

  lot.districts.flat_map(district => ratios_in(lot, district, offers, kind))
}

fn Ratio.rate(self, is_permitted: Bool) -> read Fraction {
  if is_permitted { @with_permission } else { @outright }
}

fn strictest(all: [Ratio], land: Tract, kind: Kind, is_permitted: Bool) -> Ratio fails Invalid {
  claim fails == not all.any(ratio => land.districts.has(ratio.citation.district))
  claim every unit: Scale {
    if succeeds and all.all(ratio => ratio.rate(is_permitted).fits(unit.parts)) {
      is_strictest(result, all, land, unit.parts, is_permitted)
    }
  }

  covering = all.filter(ratio => land.districts.has(ratio.citation.district))

  // Land with no ratio would lift the limit from the whole lot, since the total is shared.
  var least = covering.first() else fail Invalid {
    message: "the rule table has no {kind.name} limit for {land.districts.join(" + ")} on this lot's street",
  }

  for at, ratio in covering {
    invariant covering.has(least)
    invariant every unit: Scale {
      if all.all(each => each.rate(is_permitted).fits(unit.parts)) {
        every each in covering[..at] {
          least.rate(is_permitted).parts(unit.parts) <= each.rate(is_permitted).parts(unit.parts)
        }
      }
    }

    if ratio.rate(is_permitted).is_below(least.rate(is_permitted)) { least = ratio }
  }

  least
}

pub fn entitlement(lot: Lot, offers: [Offer], kind: Kind) -> Entitlement fails Invalid {
  claim if succeeds {
    result.kind == kind and ratio_claims.sets(lot, offers, kind, result.limit, result.leeway)
  }

  claim if succeeds {
    result.grants.sum(grant => grant.amount) == earned(lot, offers, kind)
  }

  all = ratios(lot, offers, kind)
  proof has_common_scale(lot)
  prove all.all(ratio => ratio.rate(false).fits(scale(lot)))
  prove all.all(ratio => ratio.rate(true).fits(scale(lot)))
  var limit = Fraction(0), most = Fraction(0), cited = List<Citation>()
  for at, land in lot.lands {
    invariant is_sum_over(limit, lot.lands[..at], lot, offers, kind, false)
    invariant is_sum_over(most, lot.lands[..at], lot, offers, kind, true)

    outright = strictest(all, land, kind, is_permitted: false)
    stretched = strictest(all, land, kind, is_permitted: true)
    proof adds_land(limit, outright, all, at, lot, offers, kind, false)
    proof adds_land(most, stretched, all, at, lot, offers, kind, true)
    limit = limit.plus(land.area.times(outright.outright))
    most = most.plus(land.area.times(stretched.with_permission))
    cited.push_unique(outright.citation)
    cited.push_unique(stretched.citation)
  }

  (whole, ceiling) = (limit.floor(), most.floor())
  proof total_is_allowed(limit, whole, lot, offers, kind, false)
  proof total_is_allowed(most, ceiling, lot, offers, kind, true)
  proof fraction.rounding_keeps_order(limit, whole, most, ceiling)
  proof grants_add_up(all)
  Entitlement {
    kind,
    rules: cited,
    limit: whole,
    leeway: if limit.is_below(most) { :up_to(ceiling) } else { :nothing },
    grants: all.flat_map(ratio => ratio.grants),
  }
}

pub fn Entitlement.against(self, measured: Amount) -> Measurement {
  Measurement {
    subject: Subject { kind: @kind },
    rules: @rules,
    measured,
    limit: @limit,
    leeway: @leeway,
    grants: @grants,
  }
}
