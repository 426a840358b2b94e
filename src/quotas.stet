// Holds each district that has only part of the lot to its own floor area, and each such overlay to
// its own coverage. A district that has all of it is held by the whole lot's limits, in
// ratios.stet.
import ./allowance_claims { keeps_allowances }
import ./bonuses { Offer }
import ./building { shadows }
import ./coverage { Taking }
import ./findings { Citation, Measurement, Subject }
import ./fraction { Fraction }
import ./ledger { Line }
import ./lot { Lot }
import ./ratio_claims { has_quotas, is_a_quota, is_about, is_quota, needs_quota }
import ./ratios
import ./rectangles
import ./rules { District, Kind, Limit }
import ./tracts { Tract }
import ./units { Amount }

// The land and the fringe under a rectangle, and how many times its area counts.
data Load { ground: List<Tract>, weight: Fraction }

fn counted_floor(lot: Lot, lines: [Line]) -> List<Load> {
  ledger.shares(lot.rules.tables.exemptions, lines)
    .flat_map(share => share.parts.group_by(part => part.rectangle).map((rectangle, alike) => Load {
      ground: lot.ground_under(rectangle),
      weight: share.counted.times(Fraction(alike.size)),
    }))
}

fn covered_ground(lot: Lot, lines: [Line]) -> List<Load> {
  rectangles.without_overlaps(shadows(lines.map(line => line.part)))
    .map(rectangle => Load { ground: lot.ground_under(rectangle), weight: Fraction(1) })
}

fn total_in(loads: [Load], district: District) -> Fraction {
  areas = loads.flat_map(
    load => load.ground
      .filter(tract => tract.districts.has(district.name))
      .map(tract => tract.area.times(load.weight))
  )
  fraction.total(areas)
}

fn has_quota(lot: Lot, district: District, kind: Kind) -> Bool {
  claim every row in district.limits {
    if kind is :floor_area | :coverage
        and lot.districts.has(district)
        and row.applies(kind, lot.widest_street) {
      result == needs_quota(lot, district, row)
    }
  }

  lot.lands.any(land => not land.districts.has(district.name))
    and (kind is :floor_area or lot.rules.tables.overlays.has(district))
    and not district.rows(kind, lot.widest_street).is_empty()
}

fn quota(
  lot: Lot,
  offers: [Offer],
  district: District,
  row: Limit,
  measured: Amount,
) -> Measurement {
  claim result.scope is :whole and result.measured == measured and result.excuse is none
  claim is_quota(result, lot, offers, district, row)

  base = ratios.area_at(lot, district, row.value)
  grants = bonuses.grants(offers, row, base)
  limit = base + bonuses.total(grants)
  most = ratios.area_at(lot, district, row.with_permission else row.value)
  Measurement {
    subject: Subject { kind: row.kind, source: row.id, district: district.name },
    rules: [Citation { district: district.name, limit: row.id, cite: row.cite }],
    measured,
    limit,
    leeway: if most > limit { :up_to(most) } else { :nothing },
    grants,
  }
}

fn quotas_in(
  lot: Lot,
  offers: [Offer],
  district: District,
  kind: Kind,
  loads: [Load],
  takings: [Taking],
) -> List<Measurement> {
  proved require kind is :floor_area | :coverage
  claim every found in result { keeps_allowances(found, lot, takings) }
  claim if lot.districts.has(district) and has_quota(lot, district, kind) {
    every found in result { found.scope is :whole and is_a_quota(found, lot, offers) }
  }

  claim every row in district.limits {
    if row.applies(kind, lot.widest_street) {
      any found in result { is_about(found, district, row) }
    }
  }

  drawn = total_in(loads, district)
  district.rows(kind, lot.widest_street).map(row => {
    found = quota(lot, offers, district, row, drawn.ceil())
    if kind is :coverage { coverage.excuse(found, drawn, takings) } else { found }
  })
}

fn measure_kind(
  lot: Lot,
  offers: [Offer],
  lines: [Line],
  takings: [Taking],
  kind: Kind,
) -> List<Measurement> {
  proved require kind is :floor_area | :coverage
  claim every found in result { found.scope is :whole and is_a_quota(found, lot, offers) }
  claim every found in result { keeps_allowances(found, lot, takings) }
  claim every district: District, row: Limit {
    if row.kind == kind and needs_quota(lot, district, row) {
      any found in result { is_about(found, district, row) }
    }
  }

  districts = lot.districts.filter(district => has_quota(lot, district, kind))
  if districts.is_empty() { return [] }
  loads = if kind is :floor_area { counted_floor(lot, lines) } else { covered_ground(lot, lines) }
  all = districts.flat_map(district => quotas_in(lot, offers, district, kind, loads, takings))
  prove every district: District, row: Limit {
    if row.kind == kind and needs_quota(lot, district, row) {
      any found in all { is_about(found, district, row) }
    }
  } by {
    prove districts.has(district)
    prove any found in quotas_in(lot, offers, district, kind, loads, takings) {
      is_about(found, district, row)
    }
  }

  all
}

// `lines` is the building's ledger, and `takings` is the ground that its allowances take.
pub fn measure(lot: Lot, offers: [Offer], lines: [Line], takings: [Taking]) -> List<Measurement> {
  claim every found in result { found.scope is :whole and is_a_quota(found, lot, offers) }
  claim has_quotas(result, lot)
  claim every found in result { keeps_allowances(found, lot, takings) }

  measure_kind(lot, offers, lines, takings, :floor_area)
    + measure_kind(lot, offers, lines, takings, :coverage)
}
