// A lot: its boundaries, and the zones and overlays on each piece of its land.
import json { Json }
import ./allowance_claims
import ./boundaries { Boundary, Street }
import ./building { Building }
import ./fraction { Fraction }
import ./fringe
import ./geometry { Outline, Point, segments_through }
import ./input { Invalid, Name }
import ./older { Older, OlderPlan }
import ./patches { Patch }
import ./placement_claims
import ./rectangles { Position, Rectangle }
import ./rules { District, Kind, Limit, Rules }
import ./tracts { Tract, area_of, has_tract_in }
import ./units { Amount, Coordinate, Length, Meters, Unit }

pub type Corner = (Coordinate, Coordinate)

// A site as it's written, in the map's coordinates.
pub data Site {
  outline: List<Corner>,
  streets: List<MappedStreet>,
  zones: List<Region>,
  overlays: List<Region> = [],
  grid: Grid?,
  tolerance: Meters = 0,  // How far outside the lot floor may be, along each axis of that grid.
  older: OlderPlan?,      // This is on the building's grid.
}

pub data MappedStreet { name: Name, width: Length, line: List<Corner> }

// With no outline, a zone has the land that no other zone has, and an overlay has the whole lot.
pub data Region { name: Name, outline: List<Corner>? }

// Where the building's grid lies on the map. Its x axis runs from `origin` through `toward`, and
// its y axis is a quarter turn counterclockwise from that. With no grid, it's the map's own.
pub data Grid { origin: Corner, toward: Corner }
  where origin != toward, "needs two different points"

pub Site is Json

const most_tolerance: Meters = 0.1

pub type Lot {
  pub readonly rules: Rules,  // The table that it was read with.
  site: Site,
  pub readonly boundaries: List<Boundary>,
  pub readonly streets: List<Street>,  // One may have no front, if a wider one has its boundary.
  pub readonly lands: List<Tract>,
  pub readonly tolerance: Amount,
  // The ground that's outside the lot, but within the tolerance.
  pub readonly fringe: List<Tract>,
  pub readonly districts: List<District>,  // Only those that have some of the land.
  pub readonly missed: List<Name>,  // The districts that have an outline, and none of the land.
  pub readonly widest_street: Amount,
  pub readonly older: Older?,
}
  claim @districts == (@rules.tables.zones + @rules.tables.overlays).filter(
    district => has_tract_in(@lands, district)
  )
  claim 0 <= @tolerance <= 100 and (@tolerance > 0 or @fringe.is_empty())

fn Grid.place(self, point: Point) -> Point fails Invalid {
  offset = (F64(point.x - @origin.0.units), F64(point.y - @origin.1.units))
  axis = (F64(@toward.0.units - @origin.0.units), F64(@toward.1.units - @origin.1.units))
  length = (axis.0 * axis.0 + axis.1 * axis.1).sqrt()
  Point {
    x: nearest((offset.0 * axis.0 + offset.1 * axis.1) / length),
    y: nearest((offset.1 * axis.0 - offset.0 * axis.1) / length),
  }
}

fn nearest(millimeters: F64) -> Position fails Invalid {
  whole = millimeters.round().to_int() else panic("coordinates are finite")
  Position.of(whole)
    else fail Invalid { message: "a point is over 20,000 km from the grid's origin" }
}

fn points(corners: [Corner]) -> List<Point> {
  corners.map(corner => Point { x: corner.0.units, y: corner.1.units })
}

// Moves a point from the map to the building's grid.
fn Site.place(self, point: Point) -> Point fails Invalid {
  if @grid is some(grid) { grid.place(point) } else { point }
}

// Moves an outline too, with a corner at each of the joints that's on it.
fn Site.place_outline(self, label: Str, outline: Outline, joints: [Point]) -> Outline
    fails Invalid {
  if @grid is none { return outline }
  Outline(label, outline.corners(joints).map(corner => @place(corner)))
}

// `label` names it in a refusal.
data Shape { name: Text, label: Text, outline: Outline? }

fn shapes_of(kind: Str, regions: [Region], known: [District]) -> List<Shape> fails Invalid {
  regions.map(region => {
    label = "the {kind} \"{region.name}\""
    if not known.any(district => district.name == region.name) {
      fail Invalid { message: "{label} isn't in the rule table" }
    }

    Shape {
      name: region.name,
      label,
      outline: region.outline.map(drawn => Outline(label, points(drawn))),
    }
  })
}

fn Site.place_shape(self, shape: Shape, joints: [Point]) -> Shape fails Invalid {
  Shape { ..shape, outline: shape.outline.map(drawn => @place_outline(shape.label, drawn, joints)) }
}

fn drawn_over(shapes: [Shape], patch: Patch) -> List<Text> {
  shapes
    .filter(shape => shape.outline is some(drawn) and patch.is_inside(drawn))
    .map(shape => shape.name)
}

fn undrawn(shapes: [Shape]) -> List<Text> {
  shapes.filter(shape => shape.outline is none).map(shape => shape.name)
}

fn divide(outline: Outline, zones: [Shape], overlays: [Shape]) -> List<Tract> fails Invalid {
  if undrawn(zones).size > 1 {
    fail Invalid { message: "only one zone may leave out its outline" }
  }

  var groups = Map<List<Text>, List<Patch>>(), unzoned = Fraction(0)
  for patch in patches.cut_up(outline, (zones + overlays).filter_map(shape => shape.outline)) {
    var names = drawn_over(zones, patch)
    if names.is_empty() { names = undrawn(zones) }
    if names.is_empty() { unzoned = unzoned.plus(patch.area()) }
    names = names.sorted() + (drawn_over(overlays, patch) + undrawn(overlays)).sorted()
    names.dedup()
    groups.get_or_insert(names, []).push(patch)
  }

  if unzoned.sign() > 0 {
    fail Invalid {
      message: "{Unit.area.show(unzoned.ceil())} of the lot is in no zone. "
        + "A zone that has no outline takes whatever is left",
    }
  }

  groups.map((districts, pieces) => Tract(districts, pieces)).sorted_by(land => land.districts)
}

data Ground { lands: List<Tract>, fringe: List<Tract> }

// A grid rounds every corner, which would pull apart two outlines that share a line but not its
// ends, and leave a sliver in the wrong zone or in none. So each first gets a corner wherever
// another meets it. The land may then differ from the boundaries by about a millimeter.
fn Site.ground(self, rules: Rules, mapped: Outline) -> Ground fails Invalid {
  claim if succeeds and @tolerance == 0 { result.fringe.is_empty() }

  zones = shapes_of("zone", @zones, rules.tables.zones)
  overlays = shapes_of("overlay", @overlays, rules.tables.overlays)
  box = mapped.bounds()
  near = (zones + overlays)
    .filter_map(shape => shape.outline)
    .flat_map(drawn => drawn.edges.filter(edge => edge.bounds().gap(box) <= 0))
  joints = geometry.joints(mapped.edges + near)
  outline = @place_outline("the lot", mapped, joints)
  lands = divide(
    outline,
    zones.map(zone => @place_shape(zone, joints)),
    overlays.map(overlay => @place_shape(overlay, joints)),
  )
  Ground { fringe: fringe.around(outline, lands, @tolerance.units), lands }
}

pub fn Lot.new(rules: Rules, site: Site) -> Lot fails Invalid {
  claim if succeeds { result.rules == rules }
  claim if succeeds { result.tolerance == site.tolerance.units }
  claim if succeeds {
    site.streets.map(street => street.width.units).max() is some(widest)
      and result.widest_street == widest
  }

  claim if succeeds {
    result.streets.size == site.streets.size and every at, street in site.streets {
      result.streets[at].name == street.name and result.streets[at].width == street.width.units
    }
  }

  // The older building and its rights are just those that the site gives.
  claim if succeeds {
    match site.older {
      some(plan) => result.older is some(older)
        and older.protected == plan.protected
        and older.building == Building(plan.building)
        and allowance_claims.are_pieces_of(
          older.pieces, rules.tables.allowances, older.building.parts,
        )
      none => result.older is none
    }
  }

  if not (0 <= site.tolerance <= most_tolerance) {
    fail Invalid {
      message: "the tolerance is {Unit.length.show(site.tolerance.units)}, "
        + "but has to be from 0 to {Unit.length.show(most_tolerance.units)}",
    }
  }

  input.refuse_repeats("street", site.streets.map(street => street.name))
  mapped = Outline("the lot", points(site.outline))
  outline = site.place_outline("the lot", mapped, [])
  streets = site.streets.map(street => Street {
    name: street.name,
    width: street.width.units,
    line: segments_through(points(street.line).map(point => site.place(point))),
  })

  ground = site.ground(rules, mapped)
  lands = ground.lands
  drawn = (site.zones + site.overlays).filter(region => region.outline is not none)
  Lot {
    rules,
    site,
    boundaries: boundaries.identify(outline, streets),
    streets,
    districts: rules.districts()
      .filter(district => lands.any(land => land.districts.has(district.name))),
    missed: Set.of(drawn.map(region => region.name))
      .keys()
      .filter(name => not lands.any(land => land.districts.has(name))),
    lands,
    tolerance: site.tolerance.units,
    fringe: ground.fringe,
    widest_street: boundaries.main_street(streets).width,
    older: site.older.map(plan => Older(rules, plan) catch e {
      fail Invalid { message: "older: {e.message}" }
    }),
  }
}

pub fn Lot.read(rules: Rules, source: [u8]) -> Lot fails Invalid {
  Lot(rules, input.decode<Site>(source))
}

// The lot as it would be if its site had no overlays, or none if it has none. This reads the site
// again, since on a grid an overlay's outline also moves the land a little.
pub fn Lot.without_overlays(self) -> Lot? fails Invalid {
  if @site.overlays.is_empty() { return none }
  Lot(@rules, Site { ..@site, overlays: [] })
}

// The same tracts, under just the zones' rules. `without_overlays` can't do this job, since its
// tracts no longer say which overlays they're in, or match this lot's. Nor can this do that one's,
// since its land is still as the overlays' outlines left it.
pub fn Lot.ignoring_overlays(self) -> Lot {
  rules = @rules.without_overlays()
  districts =
    rules.districts().filter(district => @lands.any(land => land.districts.has(district.name)))
  Lot { ..self, rules, districts }
}

// A width that falls between a table's rows would get no limit at all.
pub fn Lot.refuse_skipped_widths(self) fails Invalid {
  claim if succeeds { placement_claims.has_no_gap(self) }

  for district in @districts {
    for street in @streets { district.refuse_skipped(:front_setback, street.width) }
    for kind in Kind.all {
      if kind is not :front_setback { district.refuse_skipped(kind, @widest_street) }
    }
  }
}

// The rows that hold somewhere on the lot.
pub fn Lot.rows_in_force(self) -> List<Limit> {
  @districts.flat_map(district => district.limits).filter(row => if row.kind is :front_setback {
    @streets.any(street => row.fits_street(street.width))
  } else {
    row.fits_street(@widest_street)
  })
}

pub fn Lot.area(self) -> Fraction { fraction.total(@lands.map(land => land.area)) }

// Slanted lines leave parts of a square millimeter. Claims count land in grains, this many to the
// square millimeter, so that every piece is a whole number of them.
pub spec fn Lot.grain(self) -> Int {
  claim result > 0

  fraction.product(@lands.map(land => land.area.bottom()))
}

pub spec fn Lot.grains(self, land: Tract) -> Int { land.area.parts(@grain()) }

pub spec fn Lot.grains_in(self, district: Str) -> Int {
  @lands.filter(land => land.districts.has(district)).sum(land => @grains(land))
}

pub proof fn has_whole_grains(lot: Lot) {
  claim every land in lot.lands { land.area.fits(lot.grain()) and lot.grains(land) > 0 } by {
    fraction.divides_product(lot.lands.map(each => each.area.bottom()), land.area.bottom())
  }
}

pub fn Lot.area_in(self, district: Str) -> Fraction {
  claim result.fits(@grain()) and result.parts(@grain()) == @grains_in(district)

  proof has_whole_grains(self)
  prove fraction.Scale { parts: @grain() }.parts > 0
  fraction.total(@lands.filter(land => land.districts.has(district)).map(land => land.area))
}

pub fn Lot.land_under(self, rectangle: Rectangle) -> List<Tract> { tracts.under(@lands, rectangle) }

pub fn Lot.fringe_under(self, rectangle: Rectangle) -> List<Tract> {
  tracts.under(@fringe, rectangle)
}

// The ground under a rectangle that counts for its districts' floor area and coverage, which is the
// fringe as well as the land.
pub fn Lot.ground_under(self, rectangle: Rectangle) -> List<Tract> {
  @land_under(rectangle) + @fringe_under(rectangle)
}

pub fn Lot.fringe_area_under(self, rectangle: Rectangle) -> Fraction {
  claim result.top() >= 0

  area_of(@fringe_under(rectangle))
}

// Whether a rectangle lies over any of a district's land, or the fringe beside it.
pub fn Lot.has_ground_under(self, rectangle: Rectangle, district: Str) -> Bool {
  @lands.any(land => land.is_under(rectangle, district))
    or @fringe.any(tract => tract.is_under(rectangle, district))
}
