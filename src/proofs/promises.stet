// How the harms that `zoning.check` rules out follow from what each module claims.
part of promises

proof fn district_keeps_caps(
  lot: Lot,
  offers: [Offer],
  building: Building,
  district: District,
  kind: Kind,
) {
  require bonuses.are_offers(offers, lot.rules.tables.bonuses, building)
  claim pooling.earned_in(lot, offers, kind, district) <= area_caps(lot, district, kind)

  has_whole_grains(lot)
  prove every row in pooling.rows_for(lot, district, kind) {
    bonuses.relief(offers, row, pooling.base_of(lot, district, row))
      <= caps(lot.rules.tables.bonuses, row, pooling.base_of(lot, district, row))
  } by {
    bonuses.relief_is_capped(
      offers,
      lot.rules.tables.bonuses,
      building,
      row,
      pooling.base_of(lot, district, row),
    )
  }
}

pub proof fn limit_keeps_caps(found: Measurement, lot: Lot, offers: [Offer], building: Building) {
  require bonuses.are_offers(offers, lot.rules.tables.bonuses, building),
    has_its_limit(found, lot, offers)
  claim keeps_bonus_caps(found, lot)

  kind = found.subject.kind
  prove every district in lot.districts {
    pooling.earned_in(lot, offers, kind, district) <= area_caps(lot, district, kind)
  } by {
    district_keeps_caps(lot, offers, building, district, kind)
  }

  prove every district: District, row: Limit, boundary: Boundary? {
    if ordinance.is_by_row(found, lot, offers, district, row, boundary) {
      is_near_row(found, lot, row, boundary)
    }
  } by {
    bonuses.relief_is_capped(
      offers,
      lot.rules.tables.bonuses,
      building,
      row,
      row.millimeters(row.value, ordinance.street_for(lot, boundary)),
    )
  }
}
