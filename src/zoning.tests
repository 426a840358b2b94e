import ./building { Floor, Plan, Space }
import ./fixtures { all_r, assess, edited, floors, space, town }
import ./findings { Excuse, Measurement, Scope, Status, Subject }
import ./lot { Corner, Site }
import ./model { Judged }
import ./older { OlderPlan }
import ./placement
import ./rules { Allowance, District, Kind, Limit, Table }
import ./sites { region, street, town_site, with_older }
import ./units { Amount, Meters, Number }
import ./worlds { World }

test "a lot that was read with another rule table is refused" {
  loose = edited(town, `"value": 15, "with_permission": 18`, `"value": 20`)
  strict = Rules.read(edited(town, `"value": 15, "with_permission": 18`, `"value": 10`))
  plot = Lot(Rules.read(loose), town_site(all_r))
  house = Building(Plan { floors: floors(4, [space("home", 5, 5, 5, 5)]) })
  expect check(strict, plot, house) fails Invalid {
    message: "the lot was read with a different rule table",
  }

  expect check(strict, Lot(strict, town_site(all_r)), house).verdict == :prohibited

  // A second reading of the same table is as good as the first.
  expect check(Rules.read(loose), plot, house).verdict == :allowed
}

// Returns none for the few worlds that have land with no ratio, or a street between two rows.
fn findings_in(world: World) -> List<Finding>? {
  assessment = world.assess() catch Invalid(e) {
    expect e.message.starts_with("the rule table has no")
    return none
  }

  assessment.findings
}

fn with_past(world: World, take older: OlderPlan?) -> World {
  World { ..world, site: Site { ..world.site, older } }
}

test "a building with every right may stay just as it is" (seed: u64) {
  world = World(seed)
  protected = Kind.all.filter(kind => kind is not :lot_line)
  found =
    findings_in(with_past(world, OlderPlan { protected, building: world.proposal })) else return
  for finding in found.filter(finding => finding.measurement.subject.kind is not :lot_line) {
    expect finding.status is :within | :protected
  }
}

test "an older building excuses no excess that it didn't have, at least as large" (seed: u64) {
  world = World(seed)
  older = world.site.older else return
  found = findings_in(world) else return
  alone = with_past(world, none)
  now = findings_in(alone) else panic("the lot is the same")
  was = World { ..alone, proposal: older.building }.assess()

  // A building can be too near a street's line with no finding for it, if its frontage has one.
  pieces = world.assess().lot.older?.pieces else panic("there's an older building")
  before = was.findings.map(finding => finding.measurement)
    + placement.measure_to_lines(was.lot, was.offers, pieces)
    + placement.measure_off_lot(was.lot, was.offers, pieces)
  for excess in now.map(finding => finding.measurement).filter(each => each.excess() > 0) {
    is_reported = found.any(
      finding => finding.measurement.subject == excess.subject
        and finding.status is :prohibited | :needs_special_permission
    )
    was_there = before.any(
      earlier => earlier.subject == excess.subject and earlier.excess() >= excess.excess()
    )
    expect is_reported or (was_there and older.protected.has(excess.subject.kind))
  }
}

test "protection hides no floor or ground that's worse than it was, whatever the allowances" {
  set_time_limit(120s)
  var checked = Set<Kind>()
  for seed in 400..2000 {
    world = World(seed)
    found = findings_in(world) else continue
    for finding in found.filter(each => each.status is :protected) {
      subject = finding.measurement.subject
      is_reported = found.any(
        other => other.measurement.subject == subject
          and other.status is :prohibited | :needs_special_permission
      )

      // New floor needs no finding for a line if its frontage has one.
      if is_reported
          or subject.kind is :floor_area | :use
          or subject.district is not none
          or subject.street is not none {
        continue
      }

      expect (seed, subject, model.is_worse_anywhere(world, finding.measurement))
        == (seed, subject, false)
      if finding.measurement.excuse is not none { checked.add(subject.kind) }
    }
  }

  expect checked.size == 5
}

// The most that one of the table's allowances could take off a measure.
fn most_excused(allowance: Allowance, found: Measurement, covered: Amount) -> Amount {
  kind = found.subject.kind
  if not found.rules.any(rule => rule.limit is some(id) and allowance.limits.has(id)) { return 0 }
  if kind is :height { return allowance.height?.units else 0 }
  if kind.is_minimum { return allowance.depth?.units else 0 }
  cap = allowance.cap else return covered
  max(covered * cap.percent.units / 100_000, 1000 * cap.at_least.units)
}

test "allowances change only the measures of their rows, for the better and within their bounds" (
  seed: u64,
) {
  world = with_past(World(seed), none)
  strict = World { ..world, tables: Table { ..world.tables, allowances: [] } }.assess() catch _ {
    return
  }

  lenient = world.assess()
  expect lenient.ledger == strict.ledger and lenient.offers == strict.offers

  // Which lines get a finding is up to the measures. So is which floor off the lot does, and that's
  // compared whether it gets one or not.
  [before, after] = [strict, lenient].map(
    each => (
      each.findings
          .map(finding => finding.measurement)
          .filter(found => not found.subject.is_off_lot)
        + placement.measure_off_lot(each.lot, each.offers, each.pieces)
    )
      .filter(found => found.subject.street is none)
      .sorted_by(found => place_of(found))
  ) else panic("there are two")
  expect before.size == after.size
  covered = footprint(Building(world.proposal).parts)
  for at, found in after {
    drawn = found.excuse?.drawn else found.measured
    expect Measurement { ..found, measured: drawn, excuse: none, levels: before[at].levels }
      == before[at]
    expect found.levels.all(level => before[at].levels.has(level))
    bounds = world.tables.allowances.map(allowance => most_excused(allowance, found, covered))
    most = if found.subject.kind is :coverage { bounds.sum() } else { bounds.max() else 0 }
    gain = if found.subject.kind.is_minimum {
      found.measured - drawn
    } else {
      drawn - found.measured
    }

    expect 0 <= gain <= most
  }
}

// The frontage leaves the street's line 6 m along, and falls back by `recess` over `run`.
type Recess = Int where 201 <= it <= 2500
type Run = Int where 0 <= it <= 900
type Clearance = Int where 0 <= it <= 3000
type Fate = kept | pulled_down | new | never_built

test "no new floor is allowed over 10 cm into the setback from the street, and the rest is" (
  recess: Recess,
  run: Run,
  clearances: [Clearance; 3],
  fates: [Fate; 3],
) {
  back = Meters.units(recess)
  outline: List<Corner> = [
    (0, 0),
    (6, 0),
    (Meters.units(6000 + run), back),
    (20, back),
    (20, 30),
    (0, 30),
  ]

  // Each wing is clear of the side setbacks, and the street's line is y = 0.
  fronts = [clearances[0], recess + 1000 + clearances[1], recess + 1000 + clearances[2]]
  wings = List.filled_by(
    3,
    at => (
      fates[at],
      space("home", Meters.units([1000, 8000, 14_000][at]), Meters.units(fronts[at]), 4, 5),
    ),
  )
  [older, proposal] = [Fate.pulled_down, Fate.new].map(other => Plan {
    floors: floors(1, wings.filter(wing => wing.0 == :kept or wing.0 == other).map(wing => wing.1)),
  }) else panic("there are two")

  plot = with_older(town_site(all_r, outline), [:front_setback], older)
  nearest = wings.filter(wing => wing.0 is :new).map(wing => wing.1.y).min()
  verdict = assess(plot, proposal).verdict
  if nearest is some(y) and y < 3 {
    expect y >= 2.9 or verdict is :prohibited
  } else {
    expect verdict == :allowed
  }
}

test "nothing that one district earns excuses an excess in another" (seed: u64) {
  world = with_past(World(seed), none)
  found = findings_in(world) else return
  for own in model.own_ratios(world) {
    expect found.any(
      finding => finding.measurement.subject.kind == own.measurement.subject.kind
        and Int(finding.status) >= Int(own.status)
    )
  }
}

// A street's width in meters. There may be a row for each, up to the next.
type Width = Int where 1 <= it <= 5

test "a check is refused just if a width that it follows is in a gap between rows" (
  has_row: [Bool; 5],
  south: Width,
  east: Width,
) {
  kind = each(Kind.all.filter(kind => kind is not :use | :lot_line))
  is_on_lot = each(true, false)
  widths = [3, 1, 5, 2, 4].filter(width => has_row[width - 1])
  rows = widths.map(width => Limit {
    id: "row-{width}",
    kind,
    value: 1,
    cite: "§",
    with_permission: none,
    street_from: Number.units(1000 * width),
    street_under: Meters.units(1000 * width + 1000),
  })

  overlay = District { name: "O", limits: rows, uses: none }
  rules = Rules(Table { ..Rules.read(town).tables, overlays: [overlay] })
  corner = Site {
    ..town_site(all_r),
    streets: [
      street("East", Meters.units(1000 * east), [(20, 0), (20, 30)]),
      street("Main", Meters.units(1000 * south), [(-9, 0), (99, 0)]),
    ],
    overlays: if is_on_lot { [region("O")] } else { [] },
  }

  followed: List<Int> = if kind is :front_setback { [east, south] } else { [max(east, south)] }
  gap = followed.first_where(
    width => not widths.has(width)
      and widths.any(other => other < width)
      and widths.any(other => other > width)
  )
  refusal: Text = {
    _ = check(rules, Lot(rules, corner), Building(Plan { floors: [] }))
    ""
  } catch e {
    e.message
  }

  if is_on_lot and gap is some(width) {
    expect refusal.contains("no {kind.name} limit for O on a street {width} m wide")
  } else {
    expect refusal == ""
  }
}

// A key that no two findings share.
fn place_of(found: Measurement) -> Text { "{found.subject} {found.scope}" }

// Cuts every space in two, off the lattice, and lists them in the opposite order.
fn recut(plan: Plan, first: Int) -> Plan {
  Plan {
    ..plan,
    floors: plan.floors.map(floor => recut_floor(floor, first)),
    basements: plan.basements.map(floor => recut_floor(floor, first)),
  }
}

fn recut_floor(floor: Floor, first: Int) -> Floor {
  spaces = floor.spaces.flat_map(whole => [
    Space {
      ..whole,
      x: Meters.units(whole.x.units + first),
      width: Meters.units(whole.width.units - first),
    },
    Space { ..whole, width: Meters.units(first) },
  ])
  Floor { ..floor, spaces: spaces.reversed() }
}

fn sorted_findings(world: World) -> List<Finding>? {
  (try findings_in(world)).sorted_by(finding => place_of(finding.measurement))
}

type Sliver = Int where 1 <= it <= 1776

test "recutting and reordering the proposal and the older building changes no finding" (
  seed: u64,
  first: Sliver,
  second: Sliver,
) {
  world = World(seed)
  older = world.site.older.map(plan => OlderPlan { ..plan, building: recut(plan.building, first) })
  redrawn = World { ..with_past(world, older), proposal: recut(world.proposal, second) }

  // Uses are listed in the order that their floor is met, which a cut may change.
  expect sorted_findings(redrawn) == sorted_findings(world)
}

type Tolerance = Meters where 0.001 <= it <= 0.1

test "however it's cut, floor that's within the tolerance or beyond it gets the same findings" (
  seed: u64,
  tolerance: Tolerance,
  sliver: Sliver,
) {
  // The second cut leaves a space that may end just at the tolerance.
  world = World.astray(seed, tolerance)
  first = each(sliver, world.step - tolerance.units)
  redrawn = World { ..world, proposal: recut(world.proposal, first) }
  expect sorted_findings(redrawn) == sorted_findings(world)
}

fn is_of_lot(finding: Finding) -> Bool {
  not finding.measurement.subject.is_off_lot and finding.measurement.subject.kind is not :lot_line
}

// Floor within the tolerance is measured for a district's floor area, and for all coverage.
fn measures_fringe(finding: Finding) -> Bool {
  subject = finding.measurement.subject
  subject.kind is :coverage or subject.district is not none
}

fn limit_of(found: Measurement) -> Measurement {
  Measurement { ..found, scope: :whole, measured: 0, excuse: none }
}

test "a tolerance changes no land, limit or bonus, and no finding for floor on the lot" (
  seed: u64,
  tolerance: Tolerance,
) {
  exact = World.astray(seed, 0).assess() catch _ { return }
  loose = World.astray(seed, tolerance).assess()
  expect loose.lot.lands == exact.lot.lands and loose.lot.boundaries == exact.lot.boundaries
  expect loose.ledger == exact.ledger and loose.offers == exact.offers
  expect loose.findings.filter(each => is_of_lot(each) and not measures_fringe(each))
    == exact.findings.filter(each => is_of_lot(each) and not measures_fringe(each))
  expect loose.findings.filter(each => is_of_lot(each)).map(each => limit_of(each.measurement))
    == exact.findings.filter(each => is_of_lot(each)).map(each => limit_of(each.measurement))
  expect exact.findings.count(each => not is_of_lot(each)) == 1
}

// What's measured for floor area and coverage, and whether that's kept.
fn areas_in(world: World) -> List<(Subject, Scope, Amount, Excuse?)>? {
  (try findings_in(world))
    .map(finding => finding.measurement)
    .filter(found => found.subject.kind is :floor_area | :coverage)
    .map(found => (found.subject, found.scope, found.measured, found.excuse))
}

test "floor within the tolerance counts for floor area and coverage as if the lot reached it" (
  seed: u64,
  tolerance: Tolerance,
) {
  world = each(World(seed), World.converted(seed))
  expect areas_in(world.surveyed_short(tolerance)) == areas_in(world.surveyed_short(0))
}

// The model doesn't say what order the findings or a ratio's rules come in.
fn in_order(all: [Judged]) -> List<Judged> {
  all
    .map(each => Judged {
      ..each,
      measurement: with_sorted_rules(each.measurement),
      before: each.before.map(earlier => with_sorted_rules(earlier)),
    })
    .sorted_by(each => place_of(each.measurement))
}

fn with_sorted_rules(found: Measurement) -> Measurement {
  Measurement { ..found, rules: found.rules.sorted_by(rule => rule.cite) }
}

// Returns the findings, on which the two agree.
fn compare_with_model(seed: i128) -> List<Judged> { compare_in(World(seed), seed) }

fn compare_in(world: World, seed: i128) -> List<Judged> {
  some(expected) = model.answer(world) else {
    expect findings_in(world) is none
    return []
  }

  assessment = world.assess()
  found = in_order(assessment.findings.map(finding => Judged {
    measurement: finding.measurement,
    before: finding.before,
    status: finding.status,
    excess: finding.measurement.excess(),
  }))

  // The seed is there for a failure to print.
  expect (seed, found.size) == (seed, expected.findings.size)
  for at, finding in in_order(expected.findings) { expect (seed, found[at]) == (seed, finding) }
  expect assessment.ledger.map(line => (line.counted, line.exempt)) == expected.spaces
  expect assessment.offers == expected.offers
  statuses = found.map(finding => finding.status)
  expect assessment.verdict
    == if statuses.has(:prohibited) {
      :prohibited
    } else if statuses.has(:needs_special_permission) {
      :needs_special_permission
    } else {
      :allowed
    }

  found
}

test "every number of every finding agrees with the model" (seed: u64) {
  _ = compare_with_model(seed)
}

test "the model agrees on worlds that reach every status, and two bonuses, for every limit" {
  set_time_limit(120s)
  var statuses = Set<(Kind, Status)>(), with_two_bonuses = Set<Kind>()
  var from_lines = Set<Status>(), in_districts = Set<(Kind, Status)>()
  for seed in 0..400 {
    for finding in compare_with_model(seed) {
      kind = finding.measurement.subject.kind
      statuses.add((kind, finding.status))
      if finding.measurement.subject.street is not none { from_lines.add(finding.status) }
      if finding.measurement.subject.district is not none {
        in_districts.add((kind, finding.status))
      }

      if finding.measurement.grants.count(grant => grant.amount > 0) > 1 {
        with_two_bonuses.add(kind)
      }
    }
  }

  // Floor outside the lot is never protected or permitted, and an allowed use has no finding.
  expect statuses.size == Kind.all.size * Status.all.size - 3

  expect from_lines.size == Status.all.size
  expect in_districts.size == 2 * Status.all.size

  // No bonus is for either of those.
  expect with_two_bonuses.size == Kind.all.size - 2
}

test "the model agrees on worlds where a protection is forfeit" {
  set_time_limit(120s)
  var kinds = Set<Kind>()
  for seed in 0..1500 {
    world = World.converted(seed)
    forfeit = (findings_in(world) else []).filter(finding => finding.is_forfeit)
    kinds.extend(forfeit.map(finding => finding.measurement.subject.kind))
    if seed < 200 or not forfeit.is_empty() { _ = compare_in(world, seed) }
  }

  expect kinds.size == 2
}

test "the model agrees on worlds where floor that's within the tolerance breaks each kind of limit" {
  set_time_limit(120s)
  var kinds = Set<Kind>(), statuses = Set<Status>()
  for seed in 0..200 {
    world = World.astray(seed, 0.1)
    if world.step != 2000 { continue }
    for finding in compare_in(world, seed).filter(each => each.measurement.subject.is_off_lot) {
      kinds.add(finding.measurement.subject.kind)
      statuses.add(finding.status)
    }
  }

  expect kinds.size == 5 and statuses.size == Status.all.size - 1
}

test "the model agrees on worlds where allowances reach every status, for every limit they can" {
  set_time_limit(120s)
  var statuses = Set<(Kind, Status)>(), with_two = Set<Kind>()
  var from_lines = Set<Status>(), in_overlays = Set<Status>()
  for seed in 400..2500 {
    if World(seed).tables.allowances.size < 2 { continue }
    for finding in compare_with_model(seed) {
      subject = finding.measurement.subject
      excuse = finding.measurement.excuse else continue
      statuses.add((subject.kind, finding.status))
      if excuse.allowances.size > 1 { with_two.add(subject.kind) }
      if subject.street is not none { from_lines.add(finding.status) }
      if subject.district is not none { in_overlays.add(finding.status) }
    }
  }

  expect statuses.size == 5 * Status.all.size
  expect from_lines.size == Status.all.size and in_overlays.size == Status.all.size

  // All the floor that's excused from a height takes the same roof.
  expect with_two.size == 4 and not with_two.has(:height)
}
