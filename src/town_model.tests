// The smaller of two models. It knows just the fixtures' town, with that table's numbers written
// in, and walks over square meters to find the worst status of each kind of limit. So unlike
// model.tests, it can't misread a table as the library does, and its failures shrink to a small
// building.
import ./building { Floor, Plan, PublicSpace, Space }
import ./findings { Status }
import ./fixtures { assess }
import ./lot { Site }
import ./rules { Kind }
import ./sites { box, town_site, with_older }
import ./units { Meters }

type Use = home | shop | factory | parking | balcony | stairs
type Small = Int where 0 <= it <= 6
type Across = Int where 0 <= it <= 20
type Along = Int where 0 <= it <= 30

// A floor is two rooms, one behind the other.
data Storey {
  left: Small,
  front: Small,
  width: Across,
  depth: Across,
  use: Use,
  back_use: Use,
  is_tall: Bool,
}

// Public space is strips along the street and along the rear.
data Sketch {
  lower: Storey,
  lower_count: Small,
  upper: Storey?,
  basement: Storey?,
  plaza: Small,
  garden: Small,
}

// A proposal is mostly a small change to the older building, since that's where protection matters.
type Change =
  | same
  | lower(Storey)
  | count(Small)
  | upper(Storey?)
  | basement(Storey?)
  | plaza(Small)
  | garden(Small)

// One lot in the town, with its older building and a change to that. C is nearer the street than
// `zone_line`. The overlays are left of `air` and right of `slope`.
data Town {
  zone_line: Along,
  air: Across,
  slope: Across,
  protected: [Bool; 7],
  older: Sketch,
  change: Change,
}

fn Town.proposal(self) -> Sketch {
  match @change {
    :same => @older
    :lower(lower) => Sketch { ..@older, lower }
    :count(lower_count) => Sketch { ..@older, lower_count }
    :upper(upper) => Sketch { ..@older, upper }
    :basement(basement) => Sketch { ..@older, basement }
    :plaza(plaza) => Sketch { ..@older, plaza }
    :garden(garden) => Sketch { ..@older, garden }
  }
}

fn Town.protects(self, kind: Kind) -> Bool { kind is not :lot_line and @protected[Int(kind)] }

fn Sketch.storeys(self) -> List<Storey> {
  var all = List.filled(@lower_count, @lower)
  if @upper is some(upper) { all.push(upper) }
  all
}

fn Storey.height(self) -> Int {
  if @is_tall { 4 } else { 3 }
}

fn meters(count: Int) -> Meters { Meters.units(count * 1000) }

fn Storey.floor(self) -> Floor {
  front = Space {
    use: @use.name,
    x: meters(@left),
    y: meters(@front),
    width: meters(@width + 1),
    depth: meters(@depth + 1),
  }

  back = Space { ..front, use: @back_use.name, y: meters(@front + @depth + 1), depth: 4 }
  Floor { height: meters(@height()), spaces: [front, back] }
}

fn Sketch.plan(self) -> Plan {
  strips = [("plaza", 0, @plaza), ("garden", 30 - @garden, @garden)].filter(strip => strip.2 > 0)
  Plan {
    floors: @storeys().map(storey => storey.floor()),
    basements: if @basement is some(storey) { [storey.floor()] } else { [] },
    public_spaces: strips.map(((bonus, y, depth)) => PublicSpace {
      bonus,
      x: 0,
      y: meters(y),
      width: 20,
      depth: meters(depth),
    }),
  }
}

fn Town.site(self) -> Site {
  zones = [sites.region("R"), sites.region("C", box(-9, -9, 99, meters(@zone_line)))]
  overlays = [
    sites.region("air", box(-9, -9, meters(@air), 99)),
    sites.region("slope", box(meters(@slope), -9, 99, 99)),
  ]
  protected = Kind.all.filter(kind => @protects(kind))
  with_older(Site { ..town_site(zones), overlays }, protected, @older.plan())
}

// The model starts here. Areas are in hundredths of a square meter, and heights in decimeters.
data Cell { x: Int, y: Int, base: Int, top: Int, use: Use }

fn Storey.cells(self, base: Int) -> List<Cell> {
  var all = List<Cell>()
  for x in @left..=@left + @width {
    for y in @front..=@front + @depth + 4 {
      use = if y <= @front + @depth { @use } else { @back_use }
      all.push(Cell { x, y, base, top: base + 10 * @height(), use })
    }
  }

  all
}

fn Sketch.cells(self) -> List<Cell> {
  var all = List<Cell>(), base = 0
  for storey in @storeys() {
    all.append(storey.cells(base))
    base += 10 * storey.height()
  }

  if @basement is some(storey) { all.append(storey.cells(-10 * storey.height())) }
  all
}

fn ground(cells: [Cell]) -> Set<(Int, Int)> {
  Set.of(cells.filter(cell => cell.base >= 0).map(cell => (cell.x, cell.y)))
}

fn open_area(cells: [Cell], from: Int, to: Int) -> Int {
  20 * (to - from) - ground(cells).count(((x, y)) => x < 20 and from <= y < to)
}

// Adds up a figure for each square meter of the lot.
fn Town.over_land(self, figure: fn(Bool, Bool) -> Int) -> Int {
  var total = 0
  for x in 0..20 {
    for y in 0..30 { total += figure(y < @zone_line, x >= @slope) }
  }

  total
}

fn Town.base_area(self) -> Int {
  @over_land((is_c, is_slope) => if is_slope { 100 } else if is_c { 500 } else { 200 })
}

fn Town.plaza_bonus(self, sketch: Sketch) -> Int {
  plaza = open_area(sketch.cells(), 0, sketch.plaza)
  if plaza < 20 { 0 } else { min(200 * plaza, 20 * 20 * (30 - @zone_line)) }
}

// The limit on floor area and the ceiling for permission, in square millimeters.
fn Town.area_limits(self, sketch: Sketch) -> (Int, Int) {
  in_r = 20 * (30 - @zone_line)
  bonus = @plaza_bonus(sketch)
  off_slope = @slope * (30 - @zone_line)
  usable = if in_r == 0 { 0 } else { bonus * 10_000 * off_slope / in_r }
  base = 10_000 * @base_area()
  (base + usable, base + max(usable, 100_000 * off_slope))
}

fn Town.counted(self, cells: [Cell], everything: [Cell]) -> Int {
  services = cells.count(cell => cell.use is :stairs or (cell.use is :parking and cell.base >= 0))
  var total = max(100 * services - @base_area() / 20, 0)
  total += 100 * cells.count(cell => cell.use is :home | :shop | :factory)
  for base, floor in cells.group_by(cell => cell.base) {
    others = everything.count(cell => cell.base == base and cell.use is not :balcony)
    total += max(100 * floor.count(cell => cell.use is :balcony) - 10 * others, 0)
  }

  total
}

// The districts that have a floor area ratio.
table Region | percent: Int | with_permission: Int {
  r          | 200          | 210
  c          | 500          | 500
  slope      | 100          | 100
}

fn Town.has(self, region: Region, x: Int, y: Int) -> Bool {
  x < 20 and y < 30 and match region {
    :r => y >= @zone_line
    :c => y < @zone_line
    :slope => x >= @slope
  }
}

// The cells that share a cap have the same key.
fn Cell.cap_key(self) -> (Use, Int) {
  match @use {
    :balcony => (:balcony, @base)
    :parking if @base < 0 => (:parking, 0)
    :parking | :stairs => (:stairs, 0)
    else => (:home, 0)
  }
}

// In square millimeters, rounded up. Each cell takes an equal share of what its cap leaves counted.
fn Town.counted_in(self, region: Region, cells: [Cell], everything: [Cell]) -> i128 {
  groups = everything.group_by(cell => cell.cap_key())
  var unit: i128 = 1
  for size in Set.of(groups.values().map(group => group.size)) { unit *= size }
  var total: i128 = 0
  for key, group in groups {
    inside = cells.count(cell => cell.cap_key() == key and @has(region, cell.x, cell.y))
    total += unit / group.size * inside * 10_000 * @counted(group, everything)
  }

  (total + unit - 1) / unit
}

fn Town.status_in(self, region: Region, new: [Cell]) -> Status {
  land = @over_land((is_c, is_slope) => if [not is_c, is_c, is_slope][Int(region)] { 1 } else { 0 })
  if land == 600 { return :within }
  [limit, older_limit] = [@proposal(), @older].map(
    sketch => 10_000 * (land * region.percent + if region is :r { @plaza_bonus(sketch) } else { 0 })
  ) else panic("there are two")
  (cells, older) = (@proposal().cells(), @older.cells())
  counted = @counted_in(region, cells, cells)
  is_protected = @protects(:floor_area)
    and @counted_in(region, new, cells) == 0
    and counted <= @counted_in(region, older, older)
    and limit >= older_limit
  status(counted > limit, is_protected, counted <= 10_000 * land * region.with_permission)
}

fn Sketch.height_in_r(self) -> Int { 150 + min(open_area(@cells(), 30 - @garden, 30), 60) }

fn status(is_over: Bool, is_protected: Bool, has_leeway: Bool = false) -> Status {
  if not is_over { return :within }
  if is_protected {
    :protected
  } else if has_leeway {
    :needs_special_permission
  } else {
    :prohibited
  }
}

fn worsen(edit worst: Map<Kind, Status>, kind: Kind, found: Status) {
  if Int(found) > Int(worst.get(kind) else :within) { worst[kind] = found }
}

// Whether the whole lot's floor area adds nothing to the kept floor, and is no worse than it was.
fn Town.keeps_area(self, kept: [Cell]) -> Bool {
  (cells, older) = (@proposal().cells(), @older.cells())
  counted = @counted(cells, cells)
  @protects(:floor_area)
    and counted == @counted(kept, cells)
    and counted <= @counted(older, older)
    and @area_limits(@proposal()).0 >= @area_limits(@older).0
}

// The worst status of each kind of limit, and the counted floor area in square millimeters.
fn Town.model(self) -> (Map<Kind, Status>, Int) {
  proposal = @proposal()
  cells = proposal.cells()
  older_cells = @older.cells()
  older = Map.of(older_cells, cell => ((cell.x, cell.y, cell.base), cell))
  height_in_r = proposal.height_in_r()
  keeps_garden = height_in_r >= @older.height_in_r()
  var worst = Map<Kind, Status>(), kept = List<Cell>(), kept_for_area = List<Cell>()
  var new_for_area = List<Cell>()
  for cell in cells {
    earlier = older.get((cell.x, cell.y, cell.base))
    was: Use? = if earlier is some(there) and cell.top <= there.top { there.use } else { none }
    is_kept = was is not none
    if is_kept { kept.push(cell) }
    if was == cell.use or was is some(:home | :shop | :factory) {
      kept_for_area.push(cell)
    } else {
      new_for_area.push(cell)
    }

    if cell.x >= 20 or cell.y >= 30 {
      worsen(edit worst, :lot_line, :prohibited)
      continue
    }

    is_c = cell.y < @zone_line
    is_bad_use = cell.use is :factory or (cell.use is :shop and not is_c)
    worsen(
      edit worst,
      :use,
      status(is_bad_use, was == cell.use and @protects(:use), cell.use is :shop),
    )
    if cell.base < 0 { continue }

    keeps_height = is_kept and @protects(:height)
    worsen(edit worst, :height, status(cell.x < @air and cell.top > 160, keeps_height))
    worsen(edit worst, :height, status(is_c and cell.top > 240, keeps_height))
    worsen(
      edit worst,
      :height,
      status(not is_c and cell.top > height_in_r, keeps_height and keeps_garden, cell.top <= 180),
    )
    for (kind, is_near) in [
      (Kind.front_setback, not is_c and cell.y < 3),
      (Kind.side_setback, cell.x == 0 or cell.x == 19 or (is_c and cell.y == 29)),
      (Kind.rear_setback, not is_c and cell.y >= 26),
    ] {
      worsen(edit worst, kind, status(is_near, is_kept and @protects(kind)))
    }
  }

  covered = ground(cells).size
  worsen(
    edit worst,
    :coverage,
    status(
      100 * covered > @over_land((is_c, _) => if is_c { 80 } else { 50 }),
      @protects(:coverage) and ground(kept).size == covered,
    ),
  )

  counted = @counted(cells, cells)
  (limit, ceiling) = @area_limits(proposal)
  bare = Town { ..self, slope: 20 }
  keeps_area = @keeps_area(kept_for_area)
    and (bare.keeps_area(kept_for_area)
      or 10_000 * bare.counted(cells, cells) <= bare.area_limits(proposal).0)
  worsen(
    edit worst,
    :floor_area,
    status(10_000 * counted > limit, keeps_area, 10_000 * counted <= ceiling),
  )
  for region in Region.all {
    worsen(edit worst, :floor_area, @status_in(region, new_for_area))
  }

  (worst, 10_000 * counted)
}

test "check agrees with a model that walks over square meters" (town: Town) {
  assessment = assess(town.site(), town.proposal().plan())
  var worst = Map<Kind, Status>()
  for finding in assessment.findings {
    worsen(edit worst, finding.measurement.subject.kind, finding.status)
  }

  (expected, counted) = town.model()
  expect worst == expected
  expect assessment.ledger.sum(line => line.counted) == counted
}
