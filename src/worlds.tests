// Makes up rule tables, lots and buildings from a seed. Everything is drawn on a lattice, with
// lines that are square to it or at 45 degrees, so that model.tests can measure it by counting.
import random { Rng }
import ./building { Building, Floor, Plan, PublicSpace, Space }
import ./findings { Finding, Measurement }
import ./input { Invalid, Name }
import ./lot { Corner, Lot, MappedStreet, Region, Site }
import ./older { OlderPlan }
import ./rules {
  Allowance, AllowanceCap, Bonus, District, Exemption, ExemptionCap, Factor, Kind, Levels, Limit,
  Rules, Table, UseRule,
}
import ./units { Length, Meters, Number }
import ./zoning { Assessment }

// `step` is the lattice's, in millimeters. An odd one leaves parts of a square millimeter to round.
pub data World { step: Int, tables: Table, site: Site, proposal: Plan }

pub fn World.assess(self) -> Assessment {
  rules = Rules(@tables)
  zoning.check(rules, Lot(rules, @site), Building(@proposal))
}

// Returns none for the few worlds that have land with no ratio, or a street between two rows.
pub fn World.findings(self) -> List<Finding>? {
  assessment = @assess() catch Invalid(e) {
    expect e.message.starts_with("the rule table has no")
    return none
  }

  assessment.findings
}

// A key that no two findings share.
pub fn place_of(found: Measurement) -> Text { "{found.subject} {found.scope}" }

const uses: List<Name> = ["home", "shop", "mill", "garage"]

// The lot is `width` by `depth` steps, less a cut corner and a notch. A tab may stand out in front.
type Dice { rng: Rng, step: Int, width: Int, depth: Int }

fn Dice.pick<T: Copy + Owned>(edit self, items: [T]) -> T { items[@rng.below(items.size)] }

fn Dice.one_in(edit self, count: Int) -> Bool { @rng.below(count) == 0 }

fn Dice.number(edit self, choices: [Number]) -> Number { @pick(choices) }

fn Dice.length(edit self, choices: [Length]) -> Length { @pick(choices) }

fn Dice.steps(self, count: Int) -> Meters { Meters.units(count * @step) }

// A number of steps from `low` to `high`.
fn Dice.some_steps(edit self, low: Int, high: Int) -> Meters {
  count = low + @rng.below(high - low + 1)
  @steps(count)
}

fn Dice.corners(self, points: [(Int, Int)]) -> List<Corner> {
  points.map(((x, y)) => (@steps(x), @steps(y)))
}

// The values are few, so that limits often tie with each other and with the building.
fn Dice.limit(edit self, id: Text, kind: Kind) -> Limit {
  value = match kind {
    :floor_area => @pick([10_000, 33_333, 50_000, 100_000, 225_000])
    :coverage => @pick([10_000, 25_000, 33_333, 50_000, 80_000])
    :height => @pick([2999, 3000, 6000, 6500, 9000])
    else => @pick([1, @step, @step + 1, 2 * @step, 3000])
  }

  stretched = if kind.is_minimum { value / @pick([1, 2, 9]) } else { value * @pick([2, 3, 4]) / 2 }
  street_from = @number([0, 0, 0, 0, 6.001, 8])
  unders: List<Length> = if street_from == 0 { [6.001, 6.001, 8.001, 12] } else { [8.001, 12] }
  Limit {
    id,
    kind,
    value: Number.units(value),
    cite: "§{id}",
    with_permission: if @one_in(2) { Number.units(stretched) } else { none },
    per_street_width: if kind.unit is :area { 0 } else { @pick<Factor>([0, 0, 0, 0.333, -0.25]) },
    street_from,
    street_under: if @one_in(4) { @length(unders) } else { none },
  }
}

fn Dice.use_rule(edit self, name: Str) -> UseRule {
  var lists = List.filled(5, List<Name>())
  for use in uses { lists[@rng.below(5)].push(use) }
  UseRule {
    cite: "§{name}",
    allowed: if @one_in(3) { lists[0] + lists[1] } else { none },
    with_permission: lists[2],
    prohibited: lists[3],
  }
}

fn Dice.district(edit self, name: Str, is_zone: Bool) -> District {
  var limits = List<Limit>()
  for kind in Kind.all.filter(kind => kind is not :use | :lot_line) {
    if is_zone and kind.unit is :area and not @one_in(40) {
      limits.push(Limit {
        ..@limit("{name}-{kind.name}", kind),
        street_from: 0,
        street_under: none,
      })
    }

    for at in 0..@pick([0, 0, 1, 1, 2]) { limits.push(@limit("{name}-{kind.name}-{at}", kind)) }
  }

  @rng.shuffle(edit limits)
  District { name, limits, uses: if is_zone or @one_in(2) { @use_rule(name) } else { none } }
}

fn Dice.exemption(edit self, id: Text) -> Exemption {
  percent = @number([0, 10, 33.333, 100])
  caps: List<ExemptionCap?> = [none, :percent_of_floor(percent), :percent_of_base(percent)]
  Exemption {
    id,
    uses: @rng.sample(uses, @pick([1, 2])),
    cite: "§{id}",
    levels: @pick<Levels>([:all, :above_ground, :below_ground]),
    cap: @pick(caps),
  }
}

fn Dice.bonus(edit self, id: Text, relaxes: Text) -> Bonus {
  Bonus {
    id,
    relaxes,
    rate: @number([0.033, 0.1, 2]),
    cap: if @one_in(2) {
      :percent(@number([10, 33.333, 150]))
    } else {
      :amount(@number([0.001, 1.5, 20]))
    },
    cite: "§{id}",
    min_area: @number([0, 0, 8]),
  }
}

// It names most of the rows that it could, so that it often has all of a place's coverage rows.
fn Dice.allowance(edit self, id: Text, rows: [Limit]) -> Allowance {
  named = rows.filter(row => row.kind is not :floor_area)
  kinds = Kind.all.filter(_ => not @one_in(4))
  cap = AllowanceCap { percent: @number([0, 12.5, 33.333, 100]), at_least: @number([0, 4, 8, 24]) }
  Allowance {
    id,
    cite: "§{id}",
    uses: @rng.sample(uses, @pick([1, 2, 2, 3])),
    limits: named.filter(row => kinds.has(row.kind) and not @one_in(6)).map(row => row.id),
    arcade_height: if @one_in(3) { @number([3, 3, 3.001, 3.5]) } else { none },
    depth: Number.units(@pick([0, 1, 950, @step, @step, 3000])),
    height: @number([2.999, 3, 3.5, 6.5]),
    cap: if @one_in(4) { none } else { cap },
  }
}

fn Dice.tables(edit self) -> Table {
  zones = ["A", "B"].map(name => @district(name, true))
  overlays = ["O", "P"].map(name => @district(name, false))
  ids = (zones + overlays).flat_map(district => district.limits.map(row => row.id))

  // Three bonuses share two limits.
  named = [@pick(zones[0].limits).id, @pick(ids)]
  Table {
    uses,
    zones,
    overlays,
    exemptions: List.filled_by(@rng.below(4), at => @exemption("free-{at}")),
    bonuses: List.filled_by(3, at => @bonus("bonus-{at}", @pick(named))),
  }
}

fn Dice.floor(edit self) -> Floor {
  var spaces = List<Space>(), y = @rng.below(2)
  for _ in 0..@pick([1, 2, 2, 3]) {
    x = @pick([0, 0, 1, 1, 1, 2])
    depth = @pick([1, 1, 2])
    spaces.push(Space {
      use: @pick(uses),
      x: @steps(x),
      y: @steps(y),
      width: @some_steps(1, 3),
      depth: @steps(depth),
    })

    y += depth
  }

  @rng.shuffle(edit spaces)
  Floor { height: @length([3, 3, 3.5]), spaces }
}

// Strips across the lot, which may be under the building or run off the lot.
fn Dice.public_spaces(edit self) -> List<PublicSpace> {
  rows = List.filled_by(@depth, y => y)
  @rng.sample(rows, @rng.below(5)).map(y => PublicSpace {
    bonus: "bonus-{@rng.below(3)}",
    x: @some_steps(-1, 2),
    y: @steps(y),
    width: @some_steps(2, @width + 1),
    depth: @steps(1),
  })
}

fn Dice.plan(edit self) -> Plan {
  usual = @floor()
  Plan {
    floors: List.filled_by(@pick([0, 1, 2, 3, 3, 4]), _ => if @one_in(2) {
      @floor()
    } else {
      usual
    }),
    basements: List.filled_by(@pick([0, 0, 1, 2]), _ => @floor()),
    public_spaces: @public_spaces(),
  }
}

fn Dice.alter(edit self, edit floors: List<Floor>) {
  if floors.is_empty() or @one_in(6) { return floors.push(@floor()) }
  at = @rng.below(floors.size)
  match @rng.below(6) {
    0 => floors.truncate(at)
    1 => floors[at] = @floor()
    2 => floors[at].height = @length([2.5, 3, 3.5])
    3 => floors[at].spaces[0].use = @pick(uses)
    4 => floors[at].spaces[0].x = @some_steps(0, 2)
    else => floors[at].spaces[0].width = @some_steps(1, 4)
  }
}

// Protection matters most where the proposal is nearly the older building.
fn Dice.altered(edit self, older: Plan) -> Plan {
  var plan = copy older
  for _ in 0..@pick([0, 1, 1, 2]) {
    match @rng.below(5) {
      0 => plan.public_spaces = @public_spaces()
      1 => @alter(edit plan.basements)
      else => @alter(edit plan.floors)
    }
  }

  plan
}

fn Dice.outline(edit self) -> List<Corner> {
  (width, depth, cut, notch) = (@width, @depth, @rng.below(3), @rng.below(3))
  var points: List<(Int, Int)> = [
    (0, 0),
    (width - cut, 0),
    (width, cut),
    (width, depth - notch),
    (width - notch, depth - notch),
    (width - notch, depth),
    (0, depth),
  ]
  points.dedup()
  if @one_in(2) { points = [(0, -1), (1, -1), (1, 0)] + points[1..] }
  if @one_in(2) { points.reverse() }
  @corners(points)
}

// A rectangle or a triangle, which may miss the lot or cover all of it.
fn Dice.region(edit self, name: Str) -> Region {
  (x, y, size) = (@rng.below(6) - 2, @rng.below(6) - 2, 2 + @rng.below(8))
  var points: List<(Int, Int)> = [(x, y), (x + size, y), (x + size, y + size), (x, y + size)]
  if @one_in(2) { points.remove(@rng.below(4)) }
  Region { name, outline: @corners(points) }
}

// A street's line often runs on past a corner, unless that would take it into the lot.
fn Dice.run_past(edit self, corner: Corner, from: Corner) -> Corner {
  (x, y) = corner
  is_inner = (0 < x < @steps(@width) and 0 < y < @steps(@depth)) or (x == @steps(1) and y == 0)
  beyond = if is_inner { 0 } else { @pick([0, 1, 4, 4]) }
  (across, along) = ((x.units - from.0.units).sign(), (y.units - from.1.units).sign())
  (x + @steps(beyond * across), y + @steps(beyond * along))
}

fn Dice.site(edit self, take older: OlderPlan?) -> Site {
  outline = @outline()
  edges = List.filled_by(outline.size, at => (outline[at], outline[(at + 1) % outline.size]))
  var fronts = @rng.sample(edges, @pick([1, 2, 2, 3]))
  for tab in edges.filter(((from, to)) => from.1 < 0 and to.1 < 0) { fronts.push_unique(tab) }
  streets = fronts.map(((from, to)) => MappedStreet {
    name: "street from {from.0}, {from.1}",
    width: @length([4, 6.001, 8, 8, 12]),
    line: [@run_past(from, to), @run_past(to, from)],
  })

  drawn = @rng.sample(["A", "B", "B"], @rng.below(3)).map(name => @region(name))
  overlays = @rng.sample(["O", "P"], @rng.below(3))
    .map(name => if @one_in(4) { Region { name, outline: none } } else { @region(name) })
  Site {
    outline,
    streets,
    zones: drawn + [Region { name: "A", outline: none }],
    overlays,
    grid: none,
    older,
  }
}

pub fn World.new(seed: i128) -> World {
  var rng = random.new(seed)
  step = [2000, 2001, 1777][rng.below(3)]
  (width, depth) = (4 + rng.below(3), 5 + rng.below(3))
  var dice = Dice { rng, step, width, depth }
  building = dice.plan()
  protected = Kind.all.filter(kind => kind is not :lot_line and not dice.one_in(4))
  var world = World {
    step,
    tables: dice.tables(),
    proposal: dice.altered(building),
    site: dice.site(if dice.one_in(4) { none } else { OlderPlan { protected, building } }),
  }

  rows = (world.tables.zones + world.tables.overlays).flat_map(district => district.limits)
  world.tables.allowances =
    List.filled_by(dice.rng.below(4), at => dice.allowance("spare-{at}", rows))

  // The model needs a tolerance that goes into half a step.
  if step == 2000 and dice.one_in(4) { world.site.tolerance = 0.1 }
  world
}

fn moved(plan: Plan, x: Meters, y: Meters) -> Plan {
  Plan {
    ..plan,
    floors: plan.floors.map(floor => Floor {
      ..floor,
      spaces: floor.spaces.map(space => Space { ..space, x: space.x + x, y: space.y + y }),
    }),
  }
}

// The seed's world with a tolerance, and with both buildings moved so that much is off the lot.
pub fn World.astray(seed: i128, tolerance: Meters) -> World {
  var world = World(seed), rng = random.new(seed + 1)
  (across, along) = [(-2, 0), (-1, -1), (0, -2), (3, 0), (0, 4), (3, 3)][rng.below(6)]
  (x, y) = (Meters.units(across * world.step), Meters.units(along * world.step))
  world.site.tolerance = tolerance
  world.proposal = moved(world.proposal, x, y)
  if edit world.site.older is some(older) { older.building = moved(older.building, x, y) }
  world
}

// The seed's world under both overlays, with an older building that has every right. The proposal
// is that building, with one use changed to another, and sometimes with no public space.
pub fn World.converted(seed: i128) -> World {
  var world = World(seed), rng = random.new(seed + 1)
  protected = Kind.all.filter(kind => kind is not :lot_line)
  world.site.older = OlderPlan { protected, building: world.proposal }
  for name in ["O", "P"] {
    if not world.site.overlays.any(overlay => overlay.name == name) {
      world.site.overlays.push(Region { name, outline: none })
    }
  }

  if rng.below(3) == 0 { world.proposal.public_spaces.clear() }
  (from, to) = (uses[rng.below(uses.size)], uses[rng.below(uses.size)])
  for edit floor in world.proposal.floors {
    for edit space in floor.spaces {
      if space.use == from { space.use = to }
    }
  }

  world
}

pub fn World.with_older(self, take older: OlderPlan?) -> World {
  World { ..self, site: Site { ..@site, older } }
}

pub fn World.without_overlays(self) -> World {
  World { ..self, site: Site { ..@site, overlays: [] } }
}

// The box around a region.
fn squared(region: Region) -> Region {
  corners = region.outline else return region
  (xs, ys) = (corners.map(corner => corner.0).sorted(), corners.map(corner => corner.1).sorted())
  (left, right, front, back) = (xs[0], xs[xs.size - 1], ys[0], ys[ys.size - 1])
  Region { ..region, outline: [(left, front), (right, front), (right, back), (left, back)] }
}

// The world on a small, square lot. The lot is drawn short by the tolerance all around, so the
// ground that's on it or within the tolerance is the same, whatever the tolerance.
pub fn World.surveyed_short(self, tolerance: Meters) -> World {
  (low, high) = (tolerance, Meters.units(4 * @step) - tolerance)
  outline: List<Corner> = [(low, low), (high, low), (high, high), (low, high)]
  site = Site {
    ..@site,
    outline,
    streets: [MappedStreet { name: "street", width: 8, line: outline[..2] }],
    zones: @site.zones.map(zone => squared(zone)),
    overlays: @site.overlays.map(overlay => squared(overlay)),
    tolerance,
  }

  // These caps follow the lot's area.
  exemptions =
    @tables.exemptions.filter(exemption => exemption.cap is not some(:percent_of_base(_)))
  World { ..self, site, tables: Table { ..@tables, exemptions } }
}
