// An assessment as JSON, for a web page or a translation to build on. Numbers are exact, in meters
// and square meters.
import json { Json, Number }
import ./building { level_name }
import ./findings { Citation, Finding, Scope, Status }
import ./geometry { Point }
import ./ledger
import ./rules { Kind, Rules, Verdict }
import ./units { Amount, Unit }
import ./zoning { Assessment }

data Document {
  verdict: Verdict,
  warnings: List<Text>,
  findings: List<FindingEntry>,
  public_space: List<OfferEntry>,
  floor_area: FloorArea,
  land: List<LandEntry>,
  boundaries: List<BoundaryEntry>,
}

data FindingEntry {
  kind: Kind,
  boundary: Int?,
  street: Text?,
  district: Text?,
  use: Text?,
  off_lot: Bool?,
  scope: Scope,
  status: Status,
  unit: Text,
  measured: Number,
  drawn: Number?,
  limit: Number,
  excess: Number,
  with_permission: Number?,
  floors: List<Text>,
  rules: List<Citation>,
  bonuses: List<GrantEntry>,
  allowances: List<AllowanceEntry>?,
}

data AllowanceEntry { id: Text, cite: Text }
data GrantEntry { bonus: Text, relaxes: Text, amount: Number, cite: Text }
data OfferEntry { bonus: Text, open_area: Number }
data FloorArea { counted: Number, exempt: Number, spaces: List<SpaceEntry> }
data SpaceEntry { floor: Text, use: Text, counted: Number, exempt: Number, exemption: Text? }
data LandEntry { districts: List<Text>, area: Number }

data BoundaryEntry {
  number: Int,
  role: Text,
  street: Text?,
  from: (Number, Number),
  to: (Number, Number),
}

Document is Json

fn number(unit: Unit, amount: Amount) -> Number {
  Number.of(unit.number(amount)) else panic("a decimal is a JSON number")
}

fn place(point: Point) -> (Number, Number) { (number(:length, point.x), number(:length, point.y)) }

fn allowance_entry(rules: Rules, at: Size) -> AllowanceEntry {
  allowance = rules.tables.allowances[at]
  AllowanceEntry { id: allowance.id, cite: allowance.cite }
}

fn finding_entry(rules: Rules, finding: Finding) -> FindingEntry {
  found = finding.measurement
  unit = found.subject.kind.unit
  FindingEntry {
    kind: found.subject.kind,
    boundary: found.subject.boundary,
    street: found.subject.street,
    district: found.subject.district,
    use: found.subject.use,
    off_lot: if found.subject.is_on_fringe { true } else { none },
    scope: found.scope,
    status: finding.status,
    unit: unit.symbol,
    measured: number(unit, found.measured),
    drawn: found.excuse.map(excuse => number(unit, excuse.drawn)),
    limit: number(unit, found.limit),
    excess: number(unit, found.excess()),
    with_permission: if found.leeway is :up_to(most) { number(unit, most) } else { none },
    floors: found.levels.map(level => level_name(level)),
    rules: found.rules,
    bonuses: found.grants.map(grant => GrantEntry {
      bonus: grant.bonus.id,
      relaxes: grant.bonus.relaxes,
      amount: number(unit, grant.amount),
      cite: grant.bonus.cite,
    }),
    allowances: found.excuse.map(excuse => excuse.allowances.map(at => allowance_entry(rules, at))),
  }
}

fn floor_area(rules: Rules, lines: [ledger.Line]) -> FloorArea {
  FloorArea {
    counted: number(:area, ledger.counted(lines)),
    exempt: number(:area, ledger.exempt(lines)),
    spaces: lines.map(line => SpaceEntry {
      floor: level_name(line.part.level),
      use: line.part.use,
      counted: number(:area, line.counted),
      exempt: number(:area, line.exempt),
      exemption: line.exemption.map(at => rules.tables.exemptions[at].id),
    }),
  }
}

pub fn text(assessment: Assessment) -> Text {
  lot = assessment.lot
  document = Document {
    verdict: assessment.verdict,
    warnings: assessment.warnings,
    findings: assessment.findings.map(finding => finding_entry(lot.rules, finding)),
    public_space: assessment.offers.map(offer => OfferEntry {
      bonus: offer.bonus.id,
      open_area: number(:area, offer.area),
    }),
    floor_area: floor_area(lot.rules, assessment.ledger),
    land: lot.lands.map(land => LandEntry {
      districts: land.districts,
      area: number(:area, land.area.floor()),
    }),
    boundaries: lot.boundaries.map(boundary => BoundaryEntry {
      number: boundary.number,
      role: boundary.role.label(),
      street: if boundary.role is :front(street) { street.name } else { none },
      from: place(boundary.segment.from),
      to: place(boundary.segment.to),
    }),
  }

  json.pretty(json.encode(document)) + "\n"
}
