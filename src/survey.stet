// Measures a whole building, and weighs it against the older one on its lot.
import ./bonuses { Offer }
import ./building { Building, Part, footprint }
import ./findings { Finding, Measurement, judge }
import ./input { Invalid }
import ./ledger { Line }
import ./lot { Lot }
import ./older { Older, Portions }
import ./placement
import ./ratios
import ./rules { Exemption, Kind, Rules }
import ./units { Amount }

// `base` is the floor area limit before any bonus.
pub data Survey {
  offers: List<Offer>,
  base: Amount,
  ledger: List<Line>,
  measurements: List<Measurement>,
}

pub fn Survey.new(rules: Rules, lot: Lot, building: Building) -> Survey fails Invalid {
  offers = bonuses.offers(rules.tables.bonuses, lot, building)

  // No offers are passed, or a floor area bonus would raise the exemptions' caps too.
  base = ratios.allowance(lot, [], :floor_area).limit
  lines = ledger.tally(rules.tables.exemptions, building.parts, base)
  measurements = [
    ratios.allowance(lot, offers, :floor_area).against(ledger.counted(lines)),
    ratios.allowance(lot, offers, :coverage).against(footprint(building.parts)),
  ] + placement.measure(lot, offers, building.parts)
  Survey { offers, base, ledger: lines, measurements }
}

fn Survey.parts(self) -> List<Part> { @ledger.map(line => line.part) }

// Exempt floor that changes its use is new, or a garage could become homes under the protection.
fn Survey.adds_counted_floor(self, exemptions: [Exemption], older: Older) -> Bool {
  portions = older.divide(
    @parts(),
    (earlier, part) => earlier.use == part.use or ledger.exemption_for(exemptions, earlier) is none,
  )
  lines = ledger.tally(exemptions, portions.kept + portions.new, @base)
  ledger.counted(lines[portions.kept.size..]) > 0
}

fn Survey.covers_new_ground(self, older: Older) -> Bool {
  footprint(@parts()) > footprint(older.divide(@parts(), (_, _) => true).kept)
}

fn Survey.measure_apart(self, lot: Lot, portions: Portions) -> List<Measurement> {
  placement.measure(lot, @offers, portions.kept).map(found => Measurement { ..found, scope: :kept })
    + placement.measure(lot, @offers, portions.new)
      .map(found => Measurement { ..found, scope: :new })
}

// Measures kept floor apart from new floor, for each kind of limit that's protected. A ratio can't
// be taken apart, so it counts as kept only if new floor adds nothing to it.
fn Survey.with_scopes(self, rules: Rules, lot: Lot, older: Older) -> List<Measurement> {
  by_shape = @measure_apart(lot, older.divide(@parts(), (_, _) => true))
  Kind.all.flat_map(kind => {
    whole = of_kind(@measurements, kind)
    if not older.protected.has(kind) { return whole }
    as_kept = whole.map(found => Measurement { ..found, scope: :kept })
    match kind {
      :floor_area => if @adds_counted_floor(rules.tables.exemptions, older) {
        whole
      } else {
        as_kept
      }
      :coverage => if @covers_new_ground(older) { whole } else { as_kept }
      :height | :front_setback | :side_setback | :rear_setback => of_kind(by_shape, kind)
      :use => {
        portions = older.divide(@parts(), (earlier, part) => earlier.use == part.use)
        of_kind(@measure_apart(lot, portions), kind)
      }
      :lot_line => whole
    }
  })
}

fn of_kind(measurements: [Measurement], kind: Kind) -> List<Measurement> {
  measurements.filter(found => found.subject.kind == kind)
}

pub fn Survey.findings(self, rules: Rules, lot: Lot) -> List<Finding> fails Invalid {
  some(older) = lot.older
    else return Kind.all.flat_map(kind => of_kind(@measurements, kind)).map(found => judge(found))
  before = Survey(rules, lot, older.building).measurements
  @with_scopes(rules, lot, older)
    .map(found => judge(found, before.first_where(earlier => earlier.subject == found.subject)))
}
