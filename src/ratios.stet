// The limits on floor area and coverage. Each piece of land earns area at the lowest ratio that
// covers it, and the building may spend the total anywhere on the lot.
import ./bonuses { Grant, Offer }
import ./findings { Citation, Leeway, Measurement, Subject }
import ./fraction { Fraction }
import ./input { Invalid }
import ./lot { Land, Lot }
import ./rules { Kind, Limit }
import ./units { Amount, Number }

pub data Allowance {
  kind: Kind,
  rules: List<Citation>,
  limit: Amount,
  leeway: Leeway,
  grants: List<Grant>,
}

// A row of a table, as area allowed for each unit of land.
data Ratio {
  citation: Citation,
  outright: Fraction,
  with_permission: Fraction,
  grants: List<Grant>,
}

fn share(percent: Number) -> Fraction { Fraction(percent.units).over(Fraction(100_000)) }

// A bonus is spread over the land of the row that it names. So where another row is stricter, that
// part of the bonus is lost, and the other row still holds.
fn ratio_of(row: Limit, district: Text, land: Fraction, offers: [Offer]) -> Ratio {
  grants = bonuses.grants(offers, row, land.times(share(row.value)).floor())
  outright = share(row.value).plus(Fraction(bonuses.total(grants)).over(land))
  most = share(row.with_permission else row.value)
  Ratio {
    citation: Citation { district, limit: row.id, cite: row.cite },
    outright,
    with_permission: if outright.is_below(most) { most } else { outright },
    grants,
  }
}

fn ratios(lot: Lot, offers: [Offer], kind: Kind) -> List<Ratio> {
  lot.districts.flat_map(district => {
    land = lot.area_in(district.name)
    district.rows(kind, lot.widest_street).map(row => ratio_of(row, district.name, land, offers))
  })
}

fn strictest(all: [Ratio], land: Land, kind: Kind, value: fn(Ratio) -> Fraction) -> Ratio
    fails Invalid {
  covering = all.filter(ratio => land.districts.has(ratio.citation.district))

  // Land with no ratio would lift the limit from the whole lot, since the total is shared.
  var lowest = covering.first() else fail Invalid {
    message: "the rule table has no {kind.name} limit for {land.districts.join(" + ")} on this lot's street",
  }

  for ratio in covering {
    if value(ratio).is_below(value(lowest)) { lowest = ratio }
  }

  lowest
}

pub fn allowance(lot: Lot, offers: [Offer], kind: Kind) -> Allowance fails Invalid {
  all = ratios(lot, offers, kind)
  var limit = Fraction(0), most = Fraction(0), cited = List<Citation>()
  for land in lot.lands {
    outright = strictest(all, land, kind, ratio => ratio.outright)
    stretched = strictest(all, land, kind, ratio => ratio.with_permission)
    limit = limit.plus(land.area.times(outright.outright))
    most = most.plus(land.area.times(stretched.with_permission))
    cited.push_unique(outright.citation)
    cited.push_unique(stretched.citation)
  }

  Allowance {
    kind,
    rules: cited,
    limit: limit.floor(),
    leeway: if limit.is_below(most) { :up_to(most.floor()) } else { :nothing },
    grants: all.flat_map(ratio => ratio.grants),
  }
}

pub fn Allowance.against(self, measured: Amount) -> Measurement {
  Measurement {
    subject: Subject { kind: @kind },
    rules: @rules,
    measured,
    limit: @limit,
    leeway: @leeway,
    grants: @grants,
  }
}
