// Measures a whole building, and weighs it against the older one on its lot.
import ./bonuses { Offer }
import ./building { Building, Part, footprint }
import ./findings { Finding, Measurement, judge }
import ./input { Invalid }
import ./ledger { Line }
import ./lot { Lot }
import ./older { Older, Portions }
import ./placement
import ./pooling
import ./promises { has_its_limit, has_its_total, has_totals, is_ledger_of }
import ./ratios
import ./rules { Exemption, Kind }
import ./units { Amount }

// `base` is the floor area limit before any bonus.
pub data Survey {
  offers: List<Offer>,
  base: Amount,
  ledger: List<Line>,
  measurements: List<Measurement>,
}

pub spec fn Survey.are_sound(self, all: [Measurement], lot: Lot, covered: Int) -> Bool {
  every found in all {
    has_its_limit(found, lot, @offers) and has_its_total(found, @ledger, covered)
  }
}

pub fn Survey.new(lot: Lot, building: Building) -> Survey fails Invalid {
  claim if succeeds {
    bonuses.are_offers(result.offers, lot.rules.tables.bonuses, building)
  }

  claim if succeeds { is_ledger_of(result.ledger, lot, building.parts) }
  claim if succeeds { has_totals(result.measurements) }
  claim if succeeds {
    result.are_sound(result.measurements, lot, footprint(building.parts))
  }

  offers = bonuses.offers(lot.rules.tables.bonuses, lot, building)

  // No offers are passed, or a floor area bonus would raise the exemptions' caps too.
  base = ratios.allowance(lot, [], :floor_area).limit
  prove pooling.earned(lot, [], :floor_area) == 0
  prove base == pooling.pooled(lot, :floor_area, false)
  lines = ledger.tally(lot.rules.tables.exemptions, building.parts, base)
  measurements = [
    ratios.allowance(lot, offers, :floor_area).against(ledger.counted(lines)),
    ratios.allowance(lot, offers, :coverage).against(footprint(building.parts)),
  ] + placement.measure(lot, offers, building.parts)
  Survey { offers, base, ledger: lines, measurements }
}

fn Survey.parts(self) -> List<Part> { @ledger.map(line => line.part) }

// Exempt floor that changes its use is new, or a garage could become homes under the protection.
fn Survey.adds_counted_floor(self, exemptions: [Exemption], older: Older) -> Bool {
  portions = older.divide(
    @parts(),
    (earlier, part) => earlier.use == part.use or ledger.exemption_for(exemptions, earlier) is none,
  )
  lines = ledger.tally(exemptions, portions.kept + portions.new, @base)
  ledger.counted(lines[portions.kept.size..]) > 0
}

fn Survey.covers_new_ground(self, older: Older) -> Bool {
  footprint(@parts()) > footprint(older.divide(@parts(), (_, _) => true).kept)
}

fn Survey.measure_apart(self, lot: Lot, portions: Portions) -> List<Measurement> {
  claim every covered: Amount { @are_sound(result, lot, covered) }

  placement.measure(lot, @offers, portions.kept).map(found => Measurement { ..found, scope: :kept })
    + placement.measure(lot, @offers, portions.new)
      .map(found => Measurement { ..found, scope: :new })
}

// Measures kept floor apart from new floor, if this kind of limit is protected. A ratio can't be
// taken apart, so it counts as kept only if new floor adds nothing to it. `by_shape` has the two
// portions' measurements, whatever their uses.
fn Survey.with_scopes(
  self,
  lot: Lot,
  older: Older,
  kind: Kind,
  by_shape: [Measurement],
) -> List<Measurement> {
  claim every found in result { found.subject.kind == kind }
  claim every covered: Amount {
    if @are_sound(@measurements, lot, covered) and @are_sound(by_shape, lot, covered) {
      @are_sound(result, lot, covered)
    }
  }

  claim if kind is :floor_area | :coverage | :lot_line
      and @measurements.any(found => found.subject.kind == kind) {
    result.size > 0
  }

  whole = of_kind(@measurements, kind)
  if not older.protected.has(kind) { return whole }
  as_kept = whole.map(found => Measurement { ..found, scope: :kept })
  match kind {
    :floor_area => if @adds_counted_floor(lot.rules.tables.exemptions, older) {
      whole
    } else {
      as_kept
    }
    :coverage => if @covers_new_ground(older) { whole } else { as_kept }
    :height | :front_setback | :side_setback | :rear_setback => of_kind(by_shape, kind)
    :use => {
      portions = older.divide(@parts(), (earlier, part) => earlier.use == part.use)
      of_kind(@measure_apart(lot, portions), kind)
    }
    :lot_line => whole
  }
}

// The measurements to judge, in the order of their kinds.
fn Survey.to_judge(self, lot: Lot) -> List<Measurement> {
  claim if has_totals(@measurements) { has_totals(result) }
  claim every covered: Amount {
    if @are_sound(@measurements, lot, covered) { @are_sound(result, lot, covered) }
  }

  some(older) = lot.older else return Kind.all.flat_map(kind => of_kind(@measurements, kind))
  by_shape = @measure_apart(lot, older.divide(@parts(), (_, _) => true))
  Kind.all.flat_map(kind => @with_scopes(lot, older, kind, by_shape))
}

fn of_kind(measurements: [Measurement], kind: Kind) -> List<Measurement> {
  measurements.filter(found => found.subject.kind == kind)
}

pub fn Survey.findings(self, lot: Lot) -> List<Finding> fails Invalid {
  claim if succeeds { result.map(finding => finding.measurement) == @to_judge(lot) }

  before = lot.older.map(older => Survey(lot, older.building).measurements) else []
  @to_judge(lot)
    .map(found => judge(found, before.first_where(earlier => earlier.subject == found.subject)))
}
