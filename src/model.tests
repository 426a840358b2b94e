// The larger of two models: a slow, plain version of the whole check, written from the rules in
// NOTES.md and README.md. It takes any `World`, cuts each square of its lattice along both
// diagonals, and counts the triangles. model_agreement.tests compares every number with it, and
// town_model.tests has the other model.
//
// It shares the library's data types, and mustn't call any of its functions, or one slip would
// change both.
import ./bonuses { Grant, Offer }
import ./building { Floor, Plan }
import ./findings { Citation, Excuse, Leeway, Measurement, Scope, Status, Subject }
import ./input { Name }
import ./lot { Corner, Region, Site }
import ./rules { Allowance, District, Exemption, Kind, Limit }
import ./units { Amount, Meters, Number }
import ./worlds { World }

// Places are in sixths of a step, so that the middle of a tile is a whole number.
type Place = (Int, Int)
data Tile { x: Int, y: Int, side: Int }

fn Tile.middle(self) -> Place {
  (across, along) = [(3, 1), (5, 3), (3, 5), (1, 3)][@side]
  (6 * @x + across, 6 * @y + along)
}

fn Tile.corners(self) -> List<Place> {
  square = [(0, 0), (6, 0), (6, 6), (0, 6)]
  [(3, 3), square[@side], square[(@side + 1) % 4]].map(((x, y)) => (6 * @x + x, 6 * @y + y))
}

fn tiles_in(x: Int, y: Int, width: Int, depth: Int) -> List<Tile> {
  List.filled_by(4 * width * depth, at => Tile {
    x: x + at / 4 % width,
    y: y + at / 4 / width,
    side: at % 4,
  })
}

// `street` is the width of the street that it fronts.
data Edge { from: Place, to: Place, street: Int? = none }

fn edges_of(corners: [Corner], step: Int) -> List<Edge> {
  places = corners.map(((x, y)) => (6 * x.units / step, 6 * y.units / step))
  List.filled_by(places.size, at => Edge { from: places[at], to: places[(at + 1) % places.size] })
}

fn Edge.direction(self) -> Place { ((@to.0 - @from.0).sign(), (@to.1 - @from.1).sign()) }

fn Edge.points_at(self, place: Place) -> Bool {
  (place.0 - @from.0) * @direction().1 == (place.1 - @from.1) * @direction().0
}

fn surrounds(edges: [Edge], tile: Tile) -> Bool {
  (x, y) = tile.middle()
  crossed = edges.filter(edge => (edge.from.1 < y) != (edge.to.1 < y))
  crossed.count(
    edge => x < edge.from.0 + (y - edge.from.1) * edge.direction().0 * edge.direction().1
  ) % 2 == 1
}

// In millimeters, rounded down. On the lattice, the nearest places are corners of tiles.
fn Edge.distance_to(self, tile: Tile, step: Int) -> Int {
  (across, along) = @direction()
  var at = @from, least = Int.max_value()
  loop {
    for (x, y) in tile.corners() { least = min(least, (x - at.0).pow(2) + (y - at.1).pow(2)) }
    if at == @to { return (least * step * step / 36).isqrt() }
    at = (at.0 + 3 * across, at.1 + 3 * along)
  }
}

// A street's line, and the boundary that fronts it.
data Road { name: Name, width: Int, line: Edge, frontage: Edge }

// `land` has the districts of each tile of the lot, and `main` is the edge on the widest street.
// `fringe` has the fine tiles that are within the tolerance, by the tile that they're in, and with
// their districts. A fine tile's step is the tolerance.
data TiledLot {
  world: World,
  land: Map<Tile, List<Name>>,
  edges: List<Edge>,
  main: Edge,
  roads: List<Road>,
  fringe: Map<Tile, List<(Tile, List<Name>)>> = Map(),
}

fn drawn_over(regions: [Region], tile: Tile, step: Int) -> List<Name> {
  regions
    .filter(region => region.outline is some(drawn) and surrounds(edges_of(drawn, step), tile))
    .map(region => region.name)
}

fn undrawn(regions: [Region]) -> List<Name> {
  regions.filter(region => region.outline is none).map(region => region.name)
}

fn TiledLot.new(world: World) -> TiledLot {
  (site, step) = (world.site, world.step)
  var edges = edges_of(site.outline, step), main = Edge { from: (0, 0), to: (0, 0), street: 0 }
  var roads = List<Road>()
  for street in site.streets {
    line = edges_of(street.line, step)[0]
    at = edges.find_where(edge => line.points_at(edge.from) and line.points_at(edge.to))
      else panic("a street is on an edge")
    edges[at].street = street.width.units
    if street.width.units > (main.street else 0) { main = edges[at] }
    roads.push(Road { name: street.name, width: street.width.units, line, frontage: edges[at] })
  }

  land = Map.of(tiles_in(0, -1, 7, 8).filter(tile => surrounds(edges, tile)), tile => {
    zones = drawn_over(site.zones, tile, step)
    overlays = drawn_over(site.overlays, tile, step) + undrawn(site.overlays)
    (tile, overlays + if zones.is_empty() { undrawn(site.zones) } else { zones })
  })

  tiled = TiledLot { world, land, edges, main, roads }
  if site.tolerance == 0 { tiled } else { TiledLot { ..tiled, fringe: tiled.find_fringe() } }
}

// The tile that a place on the fine lattice is in. The place mustn't be on a tile's edge.
fn TiledLot.tile_at(self, place: Place) -> Tile {
  size = 6 * @world.step / @world.site.tolerance.units
  (x, y) = (place.0.floor_mod(size), place.1.floor_mod(size))
  side = if x + y < size {
    if y < x { 0 } else { 3 }
  } else if y < x {
    1
  } else {
    2
  }

  Tile { x: place.0.floor_div(size), y: place.1.floor_div(size), side }
}

// Walks around the lot twice, and takes the ground that could be moved onto the outline: first
// straight across it, and then along both axes.
fn TiledLot.find_fringe(self) -> Map<Tile, List<(Tile, List<Name>)>> {
  var found = Map<Tile, List<Name>>()
  for is_straight in [true, false] {
    for edge in edges_of(@world.site.outline, @world.site.tolerance.units) {
      (across, along) = edge.direction()
      reach = if not is_straight { (6, 6) } else if along != 0 { (6, 0) } else { (0, 6) }
      var at = edge.from
      while at != edge.to {
        names = [-1, 1]
            .filter_map(
              side => @land.get(
                @tile_at((at.0 + 3 * across + side * along, at.1 + 3 * along - side * across))
              )
            )
            .first()
          else panic("one side of an edge is land")
        for tile in tiles_in(at.0 / 6 - 2, at.1 / 6 - 2, 4, 4) {
          (x, y) = tile.middle()
          is_near = [0, 1, 2, 3, 4, 5, 6].any(
            step => (at.0 + step * across - x).abs() <= reach.0
              and (at.1 + step * along - y).abs() <= reach.1
          )
          if is_near and not found.has(tile) and not @land.has(@tile_at((x, y))) {
            found[tile] = names
          }
        }

        at = (at.0 + 6 * across, at.1 + 6 * along)
      }
    }
  }

  found.map((tile, names) => (tile, names)).group_by(((tile, _)) => @tile_at(tile.middle()))
}

// The floor that's within the tolerance, on fine tiles.
fn TiledLot.fringe_cells(self, cells: [Cell]) -> List<Cell> {
  cells.flat_map(cell => (@fringe.get(cell.tile) else []).map(((tile, _)) => Cell { ..cell, tile }))
}

// The part of a tile that's in or beside just these districts. What's beyond the tolerance has
// none.
data Ground { tile: Tile, names: List<Name>, quarters: Amount }

fn TiledLot.ground_of(self, tile: Tile) -> List<Ground> {
  if @land.get(tile) is some(names) { return [Ground { tile, names, quarters: @quarters(1) }] }
  near = (@fringe.get(tile) else []).group_by(((_, names)) => names).map((names, fine) => Ground {
    tile,
    names,
    quarters: fine.size * @world.site.tolerance.units.pow(2),
  })

  near + [Ground { tile, names: [], quarters: @quarters(1) - quarters_of(near) }]
}

fn TiledLot.ground_under(self, cells: [Cell]) -> List<Ground> {
  shadow(cells).keys().flat_map(tile => @ground_of(tile))
}

fn quarters_of(all: [Ground]) -> Amount { all.sum(ground => ground.quarters) }

// Four times the area of some floor on fine tiles.
fn TiledLot.fine_quarters(self, cells: [Cell]) -> Amount {
  cells.size * @world.site.tolerance.units.pow(2)
}

fn TiledLot.widest(self) -> Int { @main.street else panic("the main edge is on a street") }

fn TiledLot.districts(self) -> List<District> { @world.tables.zones + @world.tables.overlays }

fn TiledLot.is_in(self, tile: Tile, district: District) -> Bool {
  @land.get(tile) is some(names) and names.has(district.name)
}

// Four times the area of some tiles, which is a whole number of square millimeters.
fn TiledLot.quarters(self, count: Int) -> Amount { i128(count) * @world.step * @world.step }

fn TiledLot.tiles_of(self, x: Meters, y: Meters, width: Meters, depth: Meters) -> List<Tile> {
  step = @world.step
  tiles_in(x.units / step, y.units / step, width.units / step, depth.units / step)
}

// A tile of floor. `space` counts the plan's spaces, with floors before basements.
data Cell {
  tile: Tile,
  space: Int,
  level: Int,
  base: Int,
  top: Int,
  use: Name,
  fits: List<Name> = [],
  lowered: List<(Name, Int)> = [],  // How far each allowance lowers its top.
}

fn fits(allowance: Allowance, cell: Cell, building: [Cell]) -> Bool {
  if cell.level < 0 { return false }
  least = allowance.arcade_height else return allowance.uses.has(cell.use)
  below =
    building.first_where(other => other.level == 1 and other.tile == cell.tile) else return false
  allowance.uses.has(below.use) and below.top >= least.units
}

fn TiledLot.cells(self, plan: Plan) -> List<Cell> {
  var storeys = List<(Floor, Int, Int)>()
  for at, floor in plan.floors {
    storeys.push((floor, at + 1, plan.floors[..at].sum(lower => lower.height.units)))
  }

  for at, floor in plan.basements {
    storeys.push((floor, -at - 1, -plan.basements[..=at].sum(upper => upper.height.units)))
  }

  var all = List<Cell>(), space = 0
  for (floor, level, base) in storeys {
    for drawn in floor.spaces {
      for tile in @tiles_of(drawn.x, drawn.y, drawn.width, drawn.depth) {
        all.push(Cell { tile, space, level, base, top: base + floor.height.units, use: drawn.use })
      }

      space += 1
    }
  }

  var marked = all.map(cell => Cell {
    ..cell,
    fits: @world.tables.allowances.filter(each => fits(each, cell, all)).map(each => each.id),
  })

  for allowance in @world.tables.allowances {
    (roof, rise, area) = @above_roof(allowance, marked) else continue
    if rise > (allowance.height?.units else 0) or area > (@cap(allowance, marked) else area) {
      continue
    }

    for edit cell in marked {
      if cell.top > roof { cell.lowered.push((allowance.id, cell.top - roof)) }
    }
  }

  marked
}

fn TiledLot.cap(self, allowance: Allowance, cells: [Cell]) -> Amount? {
  cap = try allowance.cap
  others = shadow(cells.filter(cell => not cell.fits.has(allowance.id)))
  max(@quarters(others.size) * cap.percent.units / 400_000, 1000 * cap.at_least.units)
}

// An allowance's roof, and the rise and the area of the floor above it, if there's any.
fn TiledLot.above_roof(self, allowance: Allowance, cells: [Cell]) -> (Int, Int, Amount)? {
  highest = try cells.filter(cell => not cell.fits.has(allowance.id)).max_by(cell => cell.level)
  if highest.level < 0 { return none }
  above = cells.filter(cell => cell.level > highest.level)
  rise = try above.map(cell => cell.top - highest.top).max()
  (highest.top, rise, @quarters(shadow(above).size) / 4)
}

fn shadow(cells: [Cell]) -> Set<Tile> {
  Set.of(cells.filter(cell => cell.level > 0).map(cell => cell.tile))
}

fn levels(cells: [Cell]) -> List<Int> { cells.group_by(cell => cell.level).keys().sorted() }

fn TiledLot.offers(self, plan: Plan) -> List<Offer> {
  roofed = shadow(@cells(plan))
  @world.tables.bonuses.filter_map(bonus => {
    tiles = plan.public_spaces
      .filter(space => space.bonus == bonus.id)
      .flat_map(space => @tiles_of(space.x, space.y, space.width, space.depth))
    if tiles.is_empty() { return none }
    Offer {
      bonus,
      area: @quarters(tiles.count(tile => @land.has(tile) and not roofed.has(tile))) / 4,
    }
  })
}

fn earned(offers: [Offer], row: Limit, base: Amount) -> List<Grant> {
  scale = if row.kind is :floor_area | :coverage { 1000 } else { 1 }
  offers.filter(offer => offer.bonus.relaxes == row.id).map(offer => {
    bonus = offer.bonus
    cap: Amount = match bonus.cap {
      :percent(share) => base * share.units / 100_000
      :amount(most) => most.units * scale
    }

    at_rate = offer.area * bonus.rate.units * scale / 1_000_000
    Grant {
      bonus,
      amount: if offer.area < 1000 * bonus.min_area.units { 0 } else { min(at_rate, cap) },
    }
  })
}

fn rows(district: District, kind: Kind, street: Int) -> List<Limit> {
  district.limits.filter(
    row => row.kind == kind
      and row.street_from.units <= street < (row.street_under?.units else Int.max_value())
  )
}

fn TiledLot.has_gap(self, district: District, kind: Kind) -> Bool {
  own = district.limits.filter(row => row.kind == kind)
  @land.any((tile, _) => @is_in(tile, district))
    and @roads.any(
      road => (kind is :front_setback or road.width == @widest())
        and rows(district, kind, road.width).is_empty()
        and own.any(row => row.street_under is some(under) and under.units <= road.width)
        and own.any(row => row.street_from.units > road.width)
    )
}

fn citation(district: District, row: Limit) -> Citation {
  Citation { district: district.name, limit: row.id, cite: row.cite }
}

// Returns none if some land has no ratio. Rates are area for each tile, in `1 / unit` mm².
fn TiledLot.ratio(self, kind: Kind, offers: [Offer], measured: Amount) -> Measurement? {
  present = @districts()
    .map(district => (district, @land.count((tile, _) => @is_in(tile, district))))
    .filter(((_, size)) => size > 0)
  var unit: Amount = 400_000
  for (_, size) in present { unit *= size }

  var rates = List<(District, Citation, Amount, Amount)>(), grants = List<Grant>()
  for (district, size) in present {
    for row in rows(district, kind, @widest()) {
      granted = earned(offers, row, @quarters(size) * row.value.units / 400_000)
      per_percent = @quarters(1) * unit / 400_000
      var outright =
        row.value.units * per_percent + granted.sum(grant => grant.amount) * unit / size
      if kind is :coverage {
        outright = min(outright, max(row.value.units, 100_000) * per_percent)
      }

      ceiling = max(outright, (row.with_permission else row.value).units * per_percent)
      rates.push((district, citation(district, row), outright, ceiling))
      grants.extend(granted)
    }
  }

  var limit: Amount = 0
  var most: Amount = 0
  var cited = Set<Citation>()
  for tile, _ in @land {
    covering = rates.filter(rate => @is_in(tile, rate.0))
    (_, rule, outright, _) = try covering.min_by(rate => rate.2)
    (_, ceiling_rule, _, ceiling) = try covering.min_by(rate => rate.3)
    limit += outright
    most += ceiling
    cited.extend([rule, ceiling_rule])
  }

  Measurement {
    subject: Subject { kind },
    rules: cited.keys(),
    measured,
    limit: limit / unit,
    leeway: if most > limit { :up_to(most / unit) } else { :nothing },
    grants,
  }
}

fn TiledLot.exemption(self, cell: Cell) -> Exemption? {
  @world.tables.exemptions.first_where(
    exemption => exemption.uses.has(cell.use)
      and exemption.levels != if cell.level > 0 { :below_ground } else { :above_ground }
  )
}

// The counted area of some of a building's cells, if they're the first to get the caps.
fn TiledLot.counted(self, cells: [Cell], building: [Cell]) -> Amount? {
  base = (try @ratio(:floor_area, [], 0)).limit
  var total = @quarters(cells.size) / 4
  for exemption in @world.tables.exemptions {
    fitting = cells.filter(cell => @exemption(cell) == exemption)
    match exemption.cap {
      none => total -= @quarters(fitting.size) / 4
      some(:percent_of_base(share)) =>
        total -= min(@quarters(fitting.size) / 4, base * share.units / 100_000)
      some(:percent_of_floor(share)) => for level, floor in fitting.group_by(cell => cell.level) {
        others = building.count(cell => cell.level == level and @exemption(cell) != exemption)
        total -= min(@quarters(floor.size) / 4, @quarters(others) * share.units / 400_000)
      }
    }
  }

  total
}

// The cells that share a cap have the same key, and so do those that have no exemption.
fn TiledLot.cap_key(self, cell: Cell) -> (Name?, Int) {
  exemption = @exemption(cell)
  (exemption?.id, if exemption?.cap is some(:percent_of_floor(_)) { cell.level } else { 0 })
}

// Each cell takes an equal share of what's counted under its cap. The total is rounded up.
fn TiledLot.counted_in(self, district: District, cells: [Cell]) -> Amount? {
  groups = cells.group_by(cell => @cap_key(cell)).values()
  var unit: Amount = 1
  for size in Set.of(groups.map(group => group.size)) { unit *= size }
  var total: Amount = 0
  for group in groups {
    inside = group
      .flat_map(cell => @ground_of(cell.tile))
      .filter(ground => ground.names.has(district.name))
    total += (try @counted(group, cells)) * quarters_of(inside) * (unit / group.size)
  }

  unit *= @quarters(1)
  (total + unit - 1) / unit
}

// The position of the allowance that takes each piece of ground that's taken.
fn TiledLot.takers(self, cells: [Cell], has_overlays: Bool = true) -> Map<Ground, Size> {
  var all = Map<Ground, Size>()
  for tile, above in cells.filter(cell => cell.level > 0).group_by(cell => cell.tile) {
    for ground in @ground_of(tile).filter(each => not each.names.is_empty()) {
      in_force = @districts()
        .filter(district => has_overlays or @world.tables.zones.has(district))
        .filter(district => ground.names.has(district.name))
        .flat_map(district => rows(district, :coverage, @widest()))
      all[ground] = @world.tables.allowances.find_where(
        allowance => above.all(cell => cell.fits.has(allowance.id))
          and in_force.all(row => allowance.limits.has(row.id))
      ) else continue
    }
  }

  all
}

// Four times the area that the allowance at `at` takes.
fn taken_by(takers: Map<Ground, Size>, at: Size) -> Amount {
  quarters_of(takers.keys().filter(ground => takers[ground] == at))
}

// The ground that's covered in or beside a district, or anywhere. All taken ground gets an equal
// share of its allowance's cap.
fn TiledLot.covered(self, cells: [Cell], district: District?) -> (Amount, Excuse?) {
  all = @ground_under(cells)
    .filter(ground => district.map(own => ground.names.has(own.name)) else true)
  takers = @takers(cells)
  var unit: Amount = 1
  for at in Set.of(takers.values()) { unit *= taken_by(takers, at) }
  var total = quarters_of(all) * unit, applied = List<Size>()
  for at, allowance in @world.tables.allowances {
    inside = quarters_of(all.filter(ground => takers.get(ground) == at))
    if inside == 0 { continue }
    size = taken_by(takers, at)
    total -= min(size, 4 * (@cap(allowance, cells) else size)) * inside * (unit / size)
    applied.push(at)
  }

  (drawn, measured) = ((quarters_of(all) + 3) / 4, (total + 4 * unit - 1) / (4 * unit))
  (measured, if measured == drawn { none } else { Excuse { drawn, allowances: applied } })
}

// A district's floor area rows, and an overlay's coverage rows, on its own land.
fn TiledLot.quotas(self, district: District, offers: [Offer], cells: [Cell]) -> List<Measurement>? {
  land = @quarters(@land.count((tile, _) => @is_in(tile, district)))
  if land == 0 { return [] }
  counted = try @counted_in(district, cells)
  (covered, excuse) = @covered(cells, district)
  var own = rows(district, :floor_area, @widest())
  if @world.tables.overlays.has(district) { own += rows(district, :coverage, @widest()) }
  own.map(row => {
    base = land * row.value.units / 400_000
    grants = earned(offers, row, base)
    limit = base + grants.sum(grant => grant.amount)
    ceiling = land * (row.with_permission else row.value).units / 400_000
    Measurement {
      subject: Subject { kind: row.kind, source: row.id, district: district.name },
      rules: [citation(district, row)],
      measured: if row.kind is :floor_area { counted } else { covered },
      limit,
      leeway: if ceiling > limit { :up_to(ceiling) } else { :nothing },
      grants,
      excuse: if row.kind is :floor_area { none } else { excuse },
    }
  })
}

// The allowance that a cell takes for one row, if any, and how far that moves its measure.
fn TiledLot.relief(self, row: Limit, cell: Cell) -> (Size?, Int) {
  var best: (Size?, Int) = (none, 0)
  for at, allowance in @world.tables.allowances {
    if not (cell.fits.has(allowance.id) and allowance.limits.has(row.id)) { continue }
    amount = if row.kind is :height {
      cell.lowered.first_where(each => each.0 == allowance.id)?.1 else continue
    } else {
      (allowance.depth else panic("a setback has a depth")).units
    }

    if best.0 is none or amount > best.1 { best = (at, amount) }
  }

  best
}

// `drawn` has each cell's height, or its distance from the boundary.
fn TiledLot.length(
  self,
  district: District,
  row: Limit,
  street: Int,
  offers: [Offer],
  boundary: Int?,
  drawn: [(Cell, Int)],
) -> Measurement {
  // A setback is a height with its sign turned over.
  sign = if row.kind is :height { 1 } else { -1 }
  [base, ceiling] = [row.value, row.with_permission else row.value].map(
    value => sign
      * (sign * max(1000 * value.units + row.per_street_width.units * street, 0)).floor_div(1000)
  ) else panic("there are two")
  grants = earned(offers, row, base)
  limit = max(base + sign * grants.sum(grant => grant.amount), 0)
  sizes = drawn.map(((cell, size)) => (cell, size - sign * @relief(row, cell).1))
  [before, measured] = [copy drawn, sizes].map(
    all => sign * (all.map(size => sign * size.1).max() else panic("there's some floor"))
  ) else panic("there are two")
  taken = Set.of(drawn.filter_map(((cell, _)) => @relief(row, cell).0)).keys().sorted()
  Measurement {
    subject: Subject { kind: row.kind, source: row.id, boundary },
    rules: [citation(district, row)],
    measured,
    limit,
    leeway: if sign * ceiling > sign * limit { :up_to(ceiling) } else { :nothing },
    grants,
    levels: levels(sizes.filter(size => sign * size.1 > sign * limit).map(size => size.0)),
    excuse: if measured == before { none } else { Excuse { drawn: before, allowances: taken } },
  }
}

fn TiledLot.lengths(
  self,
  district: District,
  offers: [Offer],
  raised: [Cell],
) -> List<Measurement> {
  if raised.is_empty() { return [] }
  tops = raised.map(cell => (cell, cell.top))
  var found = rows(district, :height, @widest())
    .map(row => @length(district, row, @widest(), offers, none, tops))
  for at, edge in @edges {
    (across, along) = edge.direction()
    is_rear = (-across, -along) == @main.direction()
    kind: Kind = if edge.street is not none {
      :front_setback
    } else if is_rear and not rows(district, :rear_setback, @widest()).is_empty() {
      :rear_setback
    } else {
      :side_setback
    }

    street = edge.street else @widest()
    for row in rows(district, kind, street) {
      gaps = raised.map(cell => (cell, edge.distance_to(cell.tile, @world.step)))
      found.push(@length(district, row, street, offers, at + 1, gaps))
    }
  }

  found
}

// The front setbacks from streets' lines. Unless `has_all`, that's just where the floor is over
// 10 cm nearer to the line than to the frontage.
fn TiledLot.from_lines(self, offers: [Offer], cells: [Cell], has_all: Bool) -> List<Measurement> {
  var found = List<Measurement>()
  for district in @districts() {
    raised = cells.filter(cell => cell.level > 0 and @is_in(cell.tile, district))
    for road in @roads {
      if raised.is_empty() { continue }
      to_frontage = raised.map(cell => (cell, road.frontage.distance_to(cell.tile, @world.step)))
      gaps = raised.map(cell => (cell, road.line.distance_to(cell.tile, @world.step)))
      for row in rows(district, :front_setback, road.width) {
        plain = @length(district, row, road.width, offers, none, gaps)
        front = @length(district, row, road.width, offers, none, to_frontage)
        if not has_all and front.measured - plain.measured <= 100 { continue }
        found.push(Measurement { ..plain, subject: Subject { ..plain.subject, street: road.name } })
      }
    }
  }

  found
}

// Floor where none is allowed.
fn TiledLot.trespass(
  self,
  subject: Subject,
  rules: List<Citation>,
  leeway: Leeway,
  cells: [Cell],
) -> Measurement {
  Measurement {
    subject,
    rules,
    measured: (@quarters(cells.size) + 3) / 4,
    limit: 0,
    leeway,
    levels: levels(cells),
  }
}

fn TiledLot.by_district(self, offers: [Offer], cells: [Cell]) -> List<Measurement> {
  var found = List<Measurement>()
  for district in @districts() {
    standing = cells.filter(cell => @is_in(cell.tile, district))
    found.append(@lengths(district, offers, standing.filter(cell => cell.level > 0)))
    rule = district.uses else continue
    for use, users in standing.group_by(cell => cell.use) {
      is_free = if rule.allowed is some(allowed) {
        allowed.has(use)
      } else {
        not (rule.with_permission + rule.prohibited).has(use)
      }

      if is_free { continue }
      found.push(
        @trespass(
          Subject { kind: :use, source: district.name, use },
          [Citation { district: district.name, limit: none, cite: rule.cite }],
          if rule.with_permission.has(use) { :any_amount } else { :nothing },
          users,
        )
      )
    }
  }

  found + @from_lines(offers, cells, has_all: false)
}

// Measures the floor that's within the tolerance, as if the fringe were the land.
fn TiledLot.on_fringe(self, offers: [Offer], cells: [Cell], has_all: Bool) -> List<Measurement> {
  fine_cells = @fringe_cells(cells)
  if fine_cells.is_empty() { return [] }
  site = Site { ..@world.site, tolerance: 0 }
  fine = TiledLot {
    ..TiledLot(World { ..@world, site, step: @world.site.tolerance.units }),
    land: Map.of_pairs(@fringe.values().flatten()),
  }

  lines = if has_all { fine.from_lines(offers, fine_cells, has_all) } else { [] }
  (fine.by_district(offers, fine_cells) + lines).map(found => Measurement {
    ..found,
    subject: Subject { ..found.subject, is_on_fringe: true },
  })
}

fn TiledLot.placed(self, offers: [Offer], cells: [Cell]) -> List<Measurement> {
  // The tolerance is too small to cover a whole tile.
  outside = cells.filter(cell => not @land.has(cell.tile))
  lot_line = Measurement {
    ..@trespass(Subject { kind: :lot_line }, [], :nothing, outside),
    measured: (@quarters(outside.size) - @fine_quarters(@fringe_cells(cells)) + 3) / 4,
  }

  on_lot = @by_district(offers, cells)
  worse = @on_fringe(offers, cells, has_all: false).filter(found => {
    same =
      on_lot.first_where(each => Subject { ..each.subject, is_on_fringe: true } == found.subject)
    to_front = @roads
      .filter(road => found.subject.street == road.name)
      .flat_map(
        road => on_lot.filter(
          each => each.subject.source == found.subject.source
            and each.subject.boundary is some(number)
            and @edges[number - 1] == road.frontage
        )
      )
    judged(found, []).excess > (same.map(each => judged(each, []).excess) else 0)
      and to_front.all(front => front.measured - found.measured > 100)
  })

  [lot_line] + on_lot + worse
}

// The whole lot's floor area or coverage.
fn TiledLot.total(self, kind: Kind, offers: [Offer], cells: [Cell]) -> Measurement? {
  if kind is :floor_area { return @ratio(kind, offers, try @counted(cells, cells)) }
  (covered, excuse) = @covered(cells, none)
  Measurement { ..try @ratio(kind, offers, covered), excuse }
}

fn TiledLot.measure(self, plan: Plan) -> List<Measurement>? {
  (cells, offers) = (@cells(plan), @offers(plan))
  var found: List<Measurement> = [
    try @total(:floor_area, offers, cells),
    try @total(:coverage, offers, cells),
  ]
  for district in @districts() {
    if @land.any((tile, _) => not @is_in(tile, district)) {
      found += try @quotas(district, offers, cells)
    }
  }

  found + @placed(offers, cells)
}

fn TiledLot.stops_fitting_for_setback(self, was: Cell, cell: Cell) -> Bool {
  @world.tables.allowances.any(
    allowance => was.fits.has(allowance.id)
      and not cell.fits.has(allowance.id)
      and @districts().any(
        district => district.limits.any(row => row.kind.is_minimum and allowance.limits.has(row.id))
      )
  )
}

// The new ground that ends protection.
fn TiledLot.new_ground(self, older: [Cell], kept: [Cell], cells: [Cell]) -> List<Ground> {
  (took, takes, under_kept) = (@takers(older), @takers(cells), shadow(kept))
  (would_have, would) = (@takers(older, has_overlays: false), @takers(cells, has_overlays: false))
  @ground_under(cells).filter(ground => {
    is_new = not under_kept.has(ground.tile)
      or (took.has(ground) and took.get(ground) != takes.get(ground))
      or (would_have.has(ground) and would_have.get(ground) != would.get(ground))
    at = takes.get(ground) else return is_new
    cap = @cap(@world.tables.allowances[at], cells) else return false
    is_new and taken_by(takes, at) > 4 * cap
  })
}

// Measures a protected kind of limit, with kept floor apart from new floor.
fn TiledLot.protect(self, kind: Kind, whole: [Measurement], older: [Cell]) -> List<Measurement> {
  cells = @cells(@world.proposal)
  before = Map.of(older, cell => ((cell.tile, cell.base), cell))
  by_age = cells.group_by(
    cell => before.get((cell.tile, cell.base)) is some(was)
      and cell.top <= was.top
      and (was.use == cell.use
        or not (kind is :use or (kind is :floor_area and @exemption(was) is not none)))
      and not (kind.is_minimum and @stops_fitting_for_setback(was, cell))
  )
  (kept, new) = (by_age.get(true) else [], by_age.get(false) else [])
  (adds_nothing, added) = match kind {
    :floor_area => {
      is_counted = Map.of(
        cells.group_by(cell => @cap_key(cell)).entry_list(),
        group => (group.key, @counted(group.value, cells) != 0),
      )
      (
        @counted(kept, cells) == @counted(cells, cells),
        new.filter(cell => is_counted[@cap_key(cell)]).flat_map(cell => @ground_of(cell.tile)),
      )
    }
    :coverage => {
      counting = @new_ground(older, kept, cells)
      (counting.is_empty(), counting)
    }
    else => {
      offers = @offers(@world.proposal)
      return scoped(@placed(offers, kept), :kept) + scoped(@placed(offers, new), :new)
    }
  }

  whole.map(found => {
    is_kept = match found.subject.district {
      some(name) => not added.any(ground => ground.names.has(name))
      none => adds_nothing
    }

    Measurement { ..found, scope: if is_kept { :kept } else { :whole } }
  })
}

fn scoped(found: [Measurement], scope: Scope) -> List<Measurement> {
  found.map(each => Measurement { ..each, scope })
}

pub data Judged { measurement: Measurement, before: Measurement?, status: Status, excess: Amount }

fn judged(now: Measurement, earlier: [Measurement]) -> Judged {
  sign = if now.subject.kind is :front_setback | :side_setback | :rear_setback { -1 } else { 1 }
  before = earlier.first_where(each => each.subject == now.subject)
  excess = max(sign * (now.measured - now.limit), 0)
  is_no_worse = before is some(was)
    and sign * now.measured <= sign * was.measured
    and sign * now.limit >= sign * was.limit
  status: Status = match now.leeway {
    _ if excess == 0 => :within
    _ if now.scope is :kept and is_no_worse => :protected
    :any_amount => :needs_special_permission
    :up_to(most) if sign * now.measured <= sign * most => :needs_special_permission
    else => :prohibited
  }

  Judged { measurement: now, before, status, excess }
}

// How the whole lot's floor area or coverage would stand with no overlays, if it would have a
// limit.
fn status_without_overlays(world: World, kind: Kind) -> Status? {
  tiled = TiledLot(World { ..world, site: Site { ..world.site, overlays: [] } })
  older = (try world.site.older).building
  now = try tiled.total(kind, tiled.offers(world.proposal), tiled.cells(world.proposal))
  before = try tiled.total(kind, tiled.offers(older), tiled.cells(older))
  judged(tiled.protect(kind, [now], tiled.cells(older))[0], [before]).status
}

fn judged_in(world: World, now: Measurement, earlier: [Measurement]) -> Judged {
  usual = judged(now, earlier)
  if usual.status is :protected
      and now.subject.kind is :floor_area | :coverage
      and now.subject.district is none
      and status_without_overlays(world, now.subject.kind)
        is some(:prohibited | :needs_special_permission) {
    Judged { ..usual, status: judged(now, []).status }
  } else {
    usual
  }
}

// How the proposal stands against each district's own ratios, even one that has the whole lot.
pub fn own_ratios(world: World) -> List<Judged> {
  tiled = TiledLot(world)
  (cells, offers) = (tiled.cells(world.proposal), tiled.offers(world.proposal))
  tiled.districts()
    .flat_map(district => tiled.quotas(district, offers, cells) else panic("all land has a ratio"))
    .map(found => judged(found, []))
}

// How far each cell of a plan breaks the height or setback that a measurement is of.
fn TiledLot.violations(self, found: Measurement, plan: Plan) -> Map<(Tile, Int), Int> {
  district =
    @districts().first_where(each => each.name == found.rules[0].district) else panic("it's cited")
  row = district.limits.first_where(each => found.subject.source == each.id)
    else panic("it's cited")
  edge = found.subject.boundary.map(number => @edges[number - 1])
  raised = @cells(plan).filter(cell => cell.level > 0 and @is_in(cell.tile, district))
  Map.of(raised, cell => {
    over = match edge {
      some(line) => Int(found.limit) - line.distance_to(cell.tile, @world.step)
      none => cell.top - Int(found.limit)
    }

    ((cell.tile, cell.base), max(over - @relief(row, cell).1, 0))
  })
}

// Whether any floor breaks a height or a setback by more than the older floor in its place did, or
// the whole lot's coverage counts ground in full that it didn't count so. This knows nothing of the
// rules for protection.
pub fn is_worse_anywhere(world: World, found: Measurement) -> Bool {
  tiled = TiledLot(world)
  plans = [(world.site.older else return true).building, world.proposal]
  if found.subject.kind is :coverage {
    counted = plans.map(
      plan => Set.of(tiled.ground_under(tiled.cells(plan)))
        .difference(Set.of(tiled.takers(tiled.cells(plan)).keys()))
    )
    return not counted[0].has_all(counted[1])
  }

  all = plans.map(plan => tiled.violations(found, plan))
  all[1].any((place, over) => over > (all[0].get(place) else 0))
}

// The zones and overlays that have an outline, and none of the land.
pub fn missed(world: World) -> Set<Name> {
  tiled = TiledLot(world)
  Set.of(
    (world.site.zones + world.site.overlays)
      .filter(region => region.outline is not none)
      .map(region => region.name)
      .filter(name => not tiled.land.any((_, names) => names.has(name)))
  )
}

// What the bonuses on a ratio earned, and how far they raised the whole lot's limit.
pub fn bonus_effect(world: World, kind: Kind) -> (Amount, Amount)? {
  tiled = TiledLot(world)
  raised = try tiled.ratio(kind, tiled.offers(world.proposal), 0)
  (raised.grants.sum(grant => grant.amount), raised.limit - (try tiled.ratio(kind, [], 0)).limit)
}

// The area of the proposal's floor that's outside the lot, but within the tolerance.
pub fn fringe_area(world: World) -> Amount {
  tiled = TiledLot(world)
  (tiled.fine_quarters(tiled.fringe_cells(tiled.cells(world.proposal))) + 3) / 4
}

// Why an allowance did nothing, with the building's number and then its own.
pub type Unmet = low(Int, Int) | rooftop(rise: (Int, Int)?, area: (Amount, Amount)?)

pub fn unmet_allowances(world: World) -> List<(Name, Unmet)> {
  tiled = TiledLot(world)
  cells = tiled.cells(world.proposal)
  var all = List<(Name, Unmet)>()
  for allowance in world.tables.allowances {
    kinds = Kind.all.filter(
      kind => tiled.districts().any(
        district => tiled.land.any((tile, _) => tiled.is_in(tile, district))
          and tiled.roads.any(
            road => (kind is :front_setback or road.width == tiled.widest())
              and rows(district, kind, road.width).any(row => allowance.limits.has(row.id))
          )
      )
    )
    arcade = cells.first_where(cell => cell.level == 1 and allowance.uses.has(cell.use))
    if not kinds.is_empty()
        and arcade is some(cell)
        and allowance.arcade_height is some(least)
        and cell.top < least.units {
      all.push((allowance.id, :low(cell.top, least.units)))
    }

    if not kinds.has(:height) { continue }
    (_, rise, area) = tiled.above_roof(allowance, cells) else continue
    (most, cap) = (allowance.height?.units else 0, tiled.cap(allowance, cells) else area)
    if rise <= most and area <= cap { continue }
    all.push(
      (
        allowance.id,
        :rooftop(
          if rise > most { (rise, most) } else { none },
          if area > cap { (area, cap) } else { none },
        ),
      )
    )
  }

  all
}

// `spaces` has the counted and the exempt area of each space.
pub data Answer { findings: List<Judged>, spaces: List<(Amount, Amount)>, offers: List<Offer> }

// Returns none if the check has to be refused.
pub fn answer(world: World) -> Answer? {
  tiled = TiledLot(world)
  if tiled.districts().any(district => Kind.all.any(kind => tiled.has_gap(district, kind))) {
    return none
  }

  var found = try tiled.measure(world.proposal), before = List<Measurement>()
  if world.site.older is some(older) {
    before = try tiled.measure(older.building)
    before += tiled.from_lines(
      tiled.offers(older.building),
      tiled.cells(older.building),
      has_all: true,
    )
    before += tiled.on_fringe(
      tiled.offers(older.building),
      tiled.cells(older.building),
      has_all: true,
    )
    found = Kind.all.flat_map(kind => {
      measured = if older.protected.has(kind) {
        tiled.protect(kind, found, tiled.cells(older.building))
      } else {
        found
      }

      measured.filter(each => each.subject.kind == kind)
    })
  }

  cells = tiled.cells(world.proposal)
  var spaces = List<(Amount, Amount)>()
  for space, own in cells.group_by(cell => cell.space) {
    so_far = try tiled.counted(cells.filter(cell => cell.space <= space), cells)
    counted = so_far - spaces.sum(earlier => earlier.0)
    spaces.push((counted, tiled.quarters(own.size) / 4 - counted))
  }

  Answer {
    findings: found.map(each => judged_in(world, each, before)),
    spaces,
    offers: tiled.offers(world.proposal),
  }
}
