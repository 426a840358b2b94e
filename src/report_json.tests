// Reads the JSON back as a web page would, and compares each number with the assessment's.
import ./fixtures { assess, lenient, narrow_site, space, with_balcony }
import ./worlds { World }

type Exact = Decimal(6)

data Page { verdict: Text, findings: List<Row>, public_space: List<Plaza>, floor_area: Account }

data Row {
  kind: Text,
  boundary: Int?,
  street: Text?,
  district: Text?,
  use: Text?,
  off_lot: Bool = false,
  scope: Text,
  status: Text,
  measured: Exact,
  drawn: Exact?,
  limit: Exact,
  excess: Exact,
  with_permission: Exact?,
  floors: List<Text>,
  rules: List<Source>,
  bonuses: List<Earning>,
  allowances: List<Cited>?,
}

data Cited { id: Text, cite: Text }
data Source { district: Text, limit: Text?, cite: Text }
data Earning { bonus: Text, relaxes: Text, amount: Exact, cite: Text }
data Plaza { bonus: Text, open_area: Exact }
data Account { counted: Exact, exempt: Exact, spaces: List<Room> }
data Room { floor: Text, use: Text, counted: Exact, exempt: Exact, exemption: Text? }

Page is Json

fn exact(unit: Unit, amount: Amount) -> Exact {
  Exact.units(Int(amount) * if unit is :length { 1000 } else { 1 })
}

fn row_for(finding: Finding) -> Row {
  found = finding.measurement
  unit = found.subject.kind.unit
  Row {
    kind: found.subject.kind.name,
    boundary: found.subject.boundary,
    street: found.subject.street,
    district: found.subject.district,
    use: found.subject.use,
    off_lot: found.subject.is_on_fringe,
    scope: found.scope.name,
    status: finding.status.name,
    measured: exact(unit, found.measured),
    drawn: found.excuse.map(excuse => exact(unit, excuse.drawn)),
    limit: exact(unit, found.limit),
    excess: exact(unit, found.excess()),
    with_permission: if found.leeway is :up_to(most) { exact(unit, most) } else { none },
    floors: found.levels.map(level => level_name(level)),
    rules: found.rules.map(rule => Source {
      district: rule.district,
      limit: rule.limit,
      cite: rule.cite,
    }),
    bonuses: found.grants.map(grant => Earning {
      bonus: grant.bonus.id,
      relaxes: grant.bonus.relaxes,
      amount: exact(unit, grant.amount),
      cite: grant.bonus.cite,
    }),
    allowances: found.excuse.map(excuse => excuse.allowances.map(at => Cited {
      id: "spare-{at}",
      cite: "§spare-{at}",
    })),
  }
}

test "the JSON has every finding, offer and space of the assessment" (seed: u64) {
  world = World(seed)
  assessment = world.assess() catch _ { return }
  page = json.decode<Page>(text(assessment))
  expect page.verdict == assessment.verdict.name
  expect page.findings == assessment.findings.map(finding => row_for(finding))
  expect page.public_space == assessment.offers.map(offer => Plaza {
    bonus: offer.bonus.id,
    open_area: exact(:area, offer.area),
  })

  expect page.floor_area == Account {
    counted: exact(:area, assessment.ledger.sum(line => line.counted)),
    exempt: exact(:area, assessment.ledger.sum(line => line.exempt)),
    spaces: assessment.ledger.map(line => Room {
      floor: level_name(line.part.level),
      use: line.part.use,
      counted: exact(:area, line.counted),
      exempt: exact(:area, line.exempt),
      exemption: line.exemption.map(at => "free-{at}"),
    }),
  }
}

test "a finding has what was drawn, and its allowances, only where they changed the measure" {
  plan = with_balcony(space("home", 2, 3, 6, 14.5), 2, 1, 6, 2)
  compact = text(assess(narrow_site, plan, lenient)).words().list().join("")
  expect compact.contains(
    `"measured":2.5,"drawn":1,"limit":3,"excess":0.5,"floors":["2F"],`
      + `"rules":[{"district":"住三","limit":"R3-front","cite":"Sample§14"}],"bonuses":[],`
      + `"allowances":[{"id":"overhang","cite":"Sample§70"}]}`
  )

  // The other is coverage. The rear setback is named too, but the house is nearer than the balcony.
  expect compact.count(`"drawn"`) == 2 and compact.count(`"allowances"`) == 2
}
