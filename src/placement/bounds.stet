// The limit that a row of the table puts on a height or a setback.
import ../bonuses { Grant, Offer }
import ../building { Part }
import ../findings { Citation, Leeway, Measurement, Subject, excess }
import ../placement_claims
import ../rules { District, Kind, Limit }
import ../units { Amount }
import ./stacks { levels_of }

// A row of a table, worked out in millimeters for one street, with its bonuses.
pub data Bound {
  row: Limit,
  citation: Citation,
  limit: Amount,
  leeway: Leeway,
  grants: List<Grant>,
}

pub spec fn Bound.is_for(self, district: District, street_width: Int, offers: [Offer]) -> Bool {
  @citation.names(district, @row)
    and placement_claims.sets(@row, street_width, offers, @limit, @leeway)
}

fn Bound.new(district: District, row: Limit, street_width: Amount, offers: [Offer]) -> Bound {
  claim result.row == row
  claim if row.kind.unit is :length { result.is_for(district, street_width, offers) }

  base = row.length(row.value, street_width)
  grants = bonuses.grants(offers, row, base)
  relief = bonuses.total(grants)
  limit = if row.kind.is_minimum { max(base - relief, 0) } else { base + relief }
  most = row.length(row.with_permission else row.value, street_width)
  Bound {
    row,
    citation: Citation { district: district.name, limit: row.id, cite: row.cite },
    limit,
    leeway: if excess(row.kind, most, limit) > 0 { :up_to(most) } else { :nothing },
    grants,
  }
}

// There's a bound for each row that applies, and for no other.
pub spec fn are_bounds(
  all: [Bound],
  district: District,
  offers: [Offer],
  kind: Kind,
  street_width: Int,
) -> Bool {
  all.map(bound => bound.row) == district.limits.filter(row => row.applies(kind, street_width))
    and every bound in all { bound.is_for(district, street_width, offers) }
}

pub fn bounds_of(
  district: District,
  offers: [Offer],
  kind: Kind,
  street_width: Amount,
) -> List<Bound> {
  claim if kind.unit is :length { are_bounds(result, district, offers, kind, street_width) }

  district.rows(kind, street_width).map(row => Bound(district, row, street_width, offers))
}

pub spec fn Bound.judges(self, found: Measurement, subject: Subject) -> Bool {
  found.subject == subject
    and found.scope is :whole
    and found.rules == [@citation]
    and found.limit == @limit
    and found.leeway == @leeway
}

pub fn Bound.subject(self, boundary: Int? = none, take street: Text? = none) -> Subject {
  Subject { kind: @row.kind, source: @row.id, boundary, street }
}

pub fn Bound.measurement(
  self,
  subject: Subject,
  measured: Amount,
  breaking: [Part],
) -> Measurement {
  Measurement {
    subject,
    rules: [@citation],
    measured,
    limit: @limit,
    leeway: @leeway,
    grants: @grants,
    levels: levels_of(breaking),
  }
}
