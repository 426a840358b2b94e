// Properties of the whole check. Its numbers are compared with a model's in model_agreement.tests.
import ./building { Floor, Plan, Space }
import ./findings { Excuse, Measurement, Scope, Subject }
import ./fixtures { all_r, assess, edited, floors, space, town }
import ./lot { Corner, Site }
import ./model
import ./older { OlderPlan }
import ./placement
import ./rules { Allowance, District, Kind, Limit, Table }
import ./sites { region, street, town_site, with_older }
import ./units { Amount, Meters, Number }
import ./worlds { World, place_of }

test "a lot that was read with another rule table is refused" {
  loose = edited(town, `"value": 15, "with_permission": 18`, `"value": 20`)
  strict = Rules.read(edited(town, `"value": 15, "with_permission": 18`, `"value": 10`))
  plot = Lot(Rules.read(loose), town_site(all_r))
  house = Building(Plan { floors: floors(4, [space("home", 5, 5, 5, 5)]) })
  expect check(strict, plot, house) fails Invalid {
    message: "the lot was read with a different rule table",
  }

  expect check(strict, Lot(strict, town_site(all_r)), house).verdict == :prohibited

  // A second reading of the same table is as good as the first.
  expect check(Rules.read(loose), plot, house).verdict == :allowed
}

test "a building with every right may stay just as it is" (seed: u64) {
  world = World(seed)
  protected = Kind.all.filter(kind => kind is not :lot_line)
  found = world.with_older(OlderPlan { protected, building: world.proposal }).findings() else return
  for finding in found.filter(finding => finding.measurement.subject.kind is not :lot_line) {
    expect finding.status is :within | :protected
  }
}

test "an older building excuses no excess that it didn't have, at least as large" (seed: u64) {
  world = World(seed)
  older = world.site.older else return
  found = world.findings() else return
  alone = world.with_older(none)
  now = alone.findings() else panic("the lot is the same")
  was = World { ..alone, proposal: older.building }.assess()

  // A building can be too near a street's line with no finding for it, if its frontage has one.
  pieces = world.assess().lot.older?.pieces else panic("there's an older building")
  readings = placement.measure(was.lot, was.offers, pieces)
  before = was.findings.map(finding => finding.measurement) + readings.on_lot + readings.on_fringe
  for excess in now.map(finding => finding.measurement).filter(each => each.excess() > 0) {
    is_reported = found.any(
      finding => finding.measurement.subject == excess.subject
        and finding.status is :prohibited | :needs_special_permission
    )
    was_there = before.any(
      earlier => earlier.subject == excess.subject and earlier.excess() >= excess.excess()
    )
    expect is_reported or (was_there and older.protected.has(excess.subject.kind))
  }
}

test "protection hides no floor or ground that's worse than it was, whatever the allowances" {
  set_time_limit(120s)
  var checked = Set<Kind>()
  for seed in 400..2000 {
    world = World(seed)
    found = world.findings() else continue
    for finding in found.filter(each => each.status is :protected) {
      subject = finding.measurement.subject
      is_reported = found.any(
        other => other.measurement.subject == subject
          and other.status is :prohibited | :needs_special_permission
      )

      // New floor needs no finding for a line if its frontage has one.
      if is_reported
          or subject.kind is :floor_area | :use
          or subject.district is not none
          or subject.street is not none {
        continue
      }

      expect (seed, subject, model.is_worse_anywhere(world, finding.measurement))
        == (seed, subject, false)
      if finding.measurement.excuse is not none { checked.add(subject.kind) }
    }
  }

  expect checked == Set.of<Kind>([:coverage, :height, :front_setback, :side_setback, :rear_setback])
}

// The most that one of the table's allowances could take off a measure.
fn most_excused(allowance: Allowance, found: Measurement, covered: Amount) -> Amount {
  kind = found.subject.kind
  if not found.rules.any(rule => rule.limit is some(id) and allowance.limits.has(id)) { return 0 }
  if kind is :height { return allowance.height?.units else 0 }
  if kind.is_minimum { return allowance.depth?.units else 0 }
  cap = allowance.cap else return covered
  max(covered * cap.percent.units / 100_000, 1000 * cap.at_least.units)
}

test "allowances change only the measures of their rows, for the better and within their bounds" (
  seed: u64,
) {
  world = World(seed).with_older(none)
  strict = World { ..world, tables: Table { ..world.tables, allowances: [] } }.assess() catch _ {
    return
  }

  lenient = world.assess()
  expect lenient.ledger == strict.ledger and lenient.offers == strict.offers

  // Which lines get a finding is up to the measures. So is which floor off the lot does, and that's
  // compared whether it gets one or not.
  [before, after] = [strict, lenient].map(
    each => (
      each.findings
          .map(finding => finding.measurement)
          .filter(found => not found.subject.is_on_fringe)
        + placement.measure(each.lot, each.offers, each.pieces).on_fringe
    )
      .filter(found => found.subject.street is none)
      .sorted_by(found => place_of(found))
  ) else panic("there are two")
  expect before.size == after.size
  covered = footprint(Building(world.proposal).parts)
  for at, found in after {
    drawn = found.excuse?.drawn else found.measured
    expect Measurement { ..found, measured: drawn, excuse: none, levels: before[at].levels }
      == before[at]
    expect found.levels.all(level => before[at].levels.has(level))
    bounds = world.tables.allowances.map(allowance => most_excused(allowance, found, covered))
    most = if found.subject.kind is :coverage { bounds.sum() } else { bounds.max() else 0 }
    gain = if found.subject.kind.is_minimum {
      found.measured - drawn
    } else {
      drawn - found.measured
    }

    expect 0 <= gain <= most
  }
}

// The frontage leaves the street's line 6 m along, and falls back by `recess` over `run`.
type Recess = Int where 201 <= it <= 2500
type Run = Int where 0 <= it <= 900
type Clearance = Int where 0 <= it <= 3000
type Fate = kept | pulled_down | new | never_built

test "no new floor is allowed over 10 cm into the setback from the street, and the rest is" (
  recess: Recess,
  run: Run,
  clearances: [Clearance; 3],
  fates: [Fate; 3],
) {
  back = Meters.units(recess)
  outline: List<Corner> = [
    (0, 0),
    (6, 0),
    (Meters.units(6000 + run), back),
    (20, back),
    (20, 30),
    (0, 30),
  ]

  // Each wing is clear of the side setbacks, and the street's line is y = 0.
  fronts = [clearances[0], recess + 1000 + clearances[1], recess + 1000 + clearances[2]]
  wings = List.filled_by(
    3,
    at => (
      fates[at],
      space("home", Meters.units([1000, 8000, 14_000][at]), Meters.units(fronts[at]), 4, 5),
    ),
  )
  [older, proposal] = [Fate.pulled_down, Fate.new].map(other => Plan {
    floors: floors(1, wings.filter(wing => wing.0 == :kept or wing.0 == other).map(wing => wing.1)),
  }) else panic("there are two")

  plot = with_older(town_site(all_r, outline), [:front_setback], older)
  nearest = wings.filter(wing => wing.0 is :new).map(wing => wing.1.y).min()
  verdict = assess(plot, proposal).verdict
  if nearest is some(y) and y < 3 {
    expect y >= 2.9 or verdict is :prohibited
  } else {
    expect verdict == :allowed
  }
}

test "nothing that one district earns excuses an excess in another" (seed: u64) {
  world = World(seed).with_older(none)
  found = world.findings() else return
  for own in model.own_ratios(world) {
    expect found.any(
      finding => finding.measurement.subject.kind == own.measurement.subject.kind
        and Int(finding.status) >= Int(own.status)
    )
  }
}

// A street's width in meters. There may be a row for each, up to the next.
type Width = Int where 1 <= it <= 5

test "a check is refused just if a width that it follows is in a gap between rows" (
  has_row: [Bool; 5],
  south: Width,
  east: Width,
) {
  kind = each(Kind.all.filter(kind => kind is not :use | :lot_line))
  is_on_lot = each(true, false)
  widths = [3, 1, 5, 2, 4].filter(width => has_row[width - 1])
  rows = widths.map(width => Limit {
    id: "row-{width}",
    kind,
    value: 1,
    cite: "§",
    with_permission: none,
    street_from: Number.units(1000 * width),
    street_under: Meters.units(1000 * width + 1000),
  })

  overlay = District { name: "O", limits: rows, uses: none }
  rules = Rules(Table { ..Rules.read(town).tables, overlays: [overlay] })
  corner = Site {
    ..town_site(all_r),
    streets: [
      street("East", Meters.units(1000 * east), [(20, 0), (20, 30)]),
      street("Main", Meters.units(1000 * south), [(-9, 0), (99, 0)]),
    ],
    overlays: if is_on_lot { [region("O")] } else { [] },
  }

  followed: List<Int> = if kind is :front_setback { [east, south] } else { [max(east, south)] }
  gap = followed.first_where(
    width => not widths.has(width)
      and widths.any(other => other < width)
      and widths.any(other => other > width)
  )
  refusal: Text = {
    _ = check(rules, Lot(rules, corner), Building(Plan { floors: [] }))
    ""
  } catch e {
    e.message
  }

  if is_on_lot and gap is some(width) {
    expect refusal.contains("no {kind.name} limit for O on a street {width} m wide")
  } else {
    expect refusal == ""
  }
}

// Cuts every space in two, off the lattice, and lists them in the opposite order.
fn recut(plan: Plan, first: Int) -> Plan {
  Plan {
    ..plan,
    floors: plan.floors.map(floor => recut_floor(floor, first)),
    basements: plan.basements.map(floor => recut_floor(floor, first)),
  }
}

fn recut_floor(floor: Floor, first: Int) -> Floor {
  spaces = floor.spaces.flat_map(whole => [
    Space {
      ..whole,
      x: Meters.units(whole.x.units + first),
      width: Meters.units(whole.width.units - first),
    },
    Space { ..whole, width: Meters.units(first) },
  ])
  Floor { ..floor, spaces: spaces.reversed() }
}

fn sorted_findings(world: World) -> List<Finding>? {
  (try world.findings()).sorted_by(finding => place_of(finding.measurement))
}

type Sliver = Int where 1 <= it <= 1776

test "recutting and reordering the proposal and the older building changes no finding" (
  seed: u64,
  first: Sliver,
  second: Sliver,
) {
  world = World(seed)
  older = world.site.older.map(plan => OlderPlan { ..plan, building: recut(plan.building, first) })
  redrawn = World { ..world.with_older(older), proposal: recut(world.proposal, second) }

  // Uses are listed in the order that their floor is met, which a cut may change.
  expect sorted_findings(redrawn) == sorted_findings(world)
}

type Tolerance = Meters where 0.001 <= it <= 0.1

test "however it's cut, floor that's within the tolerance or beyond it gets the same findings" (
  seed: u64,
  tolerance: Tolerance,
  sliver: Sliver,
) {
  // The second cut leaves a space that may end just at the tolerance.
  world = World.astray(seed, tolerance)
  first = each(sliver, world.step - tolerance.units)
  redrawn = World { ..world, proposal: recut(world.proposal, first) }
  expect sorted_findings(redrawn) == sorted_findings(world)
}

fn is_of_land(finding: Finding) -> Bool {
  not finding.measurement.subject.is_on_fringe and finding.measurement.subject.kind is not :lot_line
}

// Floor within the tolerance is measured for a district's floor area, and for all coverage.
fn measures_fringe(finding: Finding) -> Bool {
  subject = finding.measurement.subject
  subject.kind is :coverage or subject.district is not none
}

fn limit_of(found: Measurement) -> Measurement {
  Measurement { ..found, scope: :whole, measured: 0, excuse: none }
}

test "a tolerance changes no land, limit or bonus, and no finding for floor on the lot" (
  seed: u64,
  tolerance: Tolerance,
) {
  exact = World.astray(seed, 0).assess() catch _ { return }
  loose = World.astray(seed, tolerance).assess()
  expect loose.lot.lands == exact.lot.lands and loose.lot.boundaries == exact.lot.boundaries
  expect loose.ledger == exact.ledger and loose.offers == exact.offers
  expect loose.findings.filter(each => is_of_land(each) and not measures_fringe(each))
    == exact.findings.filter(each => is_of_land(each) and not measures_fringe(each))
  expect loose.findings.filter(each => is_of_land(each)).map(each => limit_of(each.measurement))
    == exact.findings.filter(each => is_of_land(each)).map(each => limit_of(each.measurement))
  expect exact.findings.count(each => not is_of_land(each)) == 1
}

// What's measured for floor area and coverage, and whether that's kept.
fn areas_in(world: World) -> List<(Subject, Scope, Amount, Excuse?)>? {
  (try world.findings())
    .map(finding => finding.measurement)
    .filter(found => found.subject.kind is :floor_area | :coverage)
    .map(found => (found.subject, found.scope, found.measured, found.excuse))
}

test "floor within the tolerance counts for floor area and coverage as if the lot reached it" (
  seed: u64,
  tolerance: Tolerance,
) {
  world = each(World(seed), World.converted(seed))
  expect areas_in(world.surveyed_short(tolerance)) == areas_in(world.surveyed_short(0))
}
