// A local rule table: what each zone and overlay allows.
import json { Json }
import ./input { Invalid, Name, refuse_repeats }
import ./units { Amount, Length, Number, Unit }

// What a finding can be about. A setback is a minimum, and the rest are maximums.
pub table Kind  | unit: Unit | is_minimum: Bool | title: Str {
  floor_area    | :area      | false            | "Counted floor area"
  coverage      | :area      | false            | "Ground covered"
  height        | :length    | false            | "Height"
  front_setback | :length    | true             | "Front setback"
  side_setback  | :length    | true             | "Side setback"
  rear_setback  | :length    | true             | "Rear setback"
  use           | :area      | false            | "Floor used"
  lot_line      | :area      | false            | "Floor outside the lot"
}

pub fn Kind.is_setback(self) -> Bool { self is :front_setback | :side_setback | :rear_setback }

pub type Factor = Decimal(3) where -1000 <= it <= 1000

// One row of a table. `value` is in meters, or for floor area and coverage in percent of the land.
pub data Limit {
  id: Name,
  kind: Kind,
  value: Number,
  cite: Name,
  with_permission: Number?,      // How far the value can be stretched by a special permission.
  per_street_width: Factor = 0,  // This many street widths are added to both.
  street_from: Number = 0,       // The row is only for streets that are at least this wide,
  street_under: Length?,         // and narrower than this.
}

// Without `allowed`, a use that isn't listed is allowed. With it, such a use is prohibited.
pub data UseRule {
  cite: Name,
  allowed: List<Name>?,
  with_permission: List<Name> = [],
  prohibited: List<Name> = [],
}

// A zone or an overlay.
pub data District { name: Name, limits: List<Limit> = [], uses: UseRule? }

pub type Levels = all | above_ground | below_ground

// `percent_of_floor` is of the other spaces on the same floor. `percent_of_base` is for the whole
// building, and is of the lot's floor area limit before any bonus.
pub type ExemptionCap = percent_of_floor(Number) | percent_of_base(Number)

// Floor that doesn't count toward the floor area limit.
pub data Exemption {
  id: Name,
  uses: List<Name>,
  cite: Name,
  levels: Levels = :all,
  cap: ExemptionCap?,
}

// `percent` is of the limit before any bonus. `amount` is in meters or square meters.
pub type BonusCap = percent(Number) | amount(Number)

// Each square meter of public space relaxes one limit by `rate` meters or square meters.
pub data Bonus {
  id: Name,
  relaxes: Name,
  rate: Number,
  cap: BonusCap,
  cite: Name,
  min_area: Number = 0,
}

// `percent` is of the ground that's covered by floor that doesn't fit the allowance, and `at_least`
// is in square meters.
pub data AllowanceCap { percent: Number, at_least: Number = 0 }

// Excuses some floor from the rows whose ids are in `limits`. It changes what's measured for them,
// and never a limit.
pub data Allowance {
  id: Name,
  cite: Name,
  uses: List<Name>,
  limits: List<Name>,
  arcade_height: Number?,  // What fits is then a 1F that's this high, and the floor over it.
  depth: Number?,          // How much further from a boundary or a line its floor is measured.
  height: Number?,         // How far its floor may rise above the roof.
  cap: AllowanceCap?,
}

pub fn Allowance.names(self, row: Limit) -> Bool { @limits.has(row.id) }

pub data Table {
  uses: List<Name>,
  zones: List<District>,
  overlays: List<District> = [],
  exemptions: List<Exemption> = [],
  bonuses: List<Bonus> = [],
  allowances: List<Allowance> = [],
}

pub Table is Json

// A table whose names all refer to something, and whose rows make sense.
pub type Rules { pub readonly tables: Table }

pub fn Rules.new(take tables: Table) -> Rules fails Invalid {
  rules = Rules { tables }
  districts = rules.districts()
  refuse_repeats("use", rules.tables.uses)
  refuse_repeats("zone or overlay", districts.map(district => district.name))
  refuse_repeats("limit", rules.limits().map(limit => limit.id))
  for limit in rules.limits() {
    if limit.mistake() is some(reason) {
      fail Invalid { message: "the limit \"{limit.id}\" {reason}" }
    }
  }

  if rules.tables.zones.first_where(zone => zone.uses is none) is some(zone) {
    fail Invalid { message: "the zone \"{zone.name}\" needs a rule for its uses" }
  }

  for rule in districts.filter_map(district => district.uses) {
    listed = (rule.allowed else []) + rule.with_permission + rule.prohibited
    refuse_repeats("use", listed)
    rules.require_uses(listed)
  }

  refuse_repeats("exemption", rules.tables.exemptions.map(exemption => exemption.id))
  for exemption in rules.tables.exemptions { rules.require_uses(exemption.uses) }

  refuse_repeats("bonus", rules.tables.bonuses.map(bonus => bonus.id))
  ids = rules.limits().map(limit => limit.id)
  if rules.tables.bonuses.first_where(bonus => not ids.has(bonus.relaxes)) is some(bonus) {
    fail Invalid {
      message: "the bonus \"{bonus.id}\" relaxes \"{bonus.relaxes}\", which is no limit's id",
    }
  }

  refuse_repeats("allowance", rules.tables.allowances.map(allowance => allowance.id))
  for allowance in rules.tables.allowances {
    rules.require_uses(allowance.uses)
    if allowance.mistake(rules.limits()) is some(reason) {
      fail Invalid { message: "the allowance \"{allowance.id}\" {reason}" }
    }
  }

  rules
}

pub fn Rules.read(source: [u8]) -> Rules fails Invalid { Rules(input.decode<Table>(source)) }

pub fn Rules.districts(self) -> List<District> { @tables.zones + @tables.overlays }

fn Rules.limits(self) -> List<Limit> { @districts().flat_map(district => district.limits) }

// The table with nothing left of its overlays. Its allowances keep their positions.
pub fn Rules.without_overlays(self) -> Rules {
  ids = @tables.zones.flat_map(zone => zone.limits.map(row => row.id))
  Rules {
    tables: Table {
      ..@tables,
      overlays: [],
      bonuses: @tables.bonuses.filter(bonus => ids.has(bonus.relaxes)),
      allowances: @tables.allowances.map(allowance => Allowance {
        ..allowance,
        limits: allowance.limits.filter(id => ids.has(id)),
      }),
    },
  }
}

pub spec fn Rules.names_setback(self, allowance: Allowance) -> Bool {
  any district in @tables.zones + @tables.overlays {
    any row in district.limits {
      row.kind is :front_setback | :side_setback | :rear_setback and allowance.limits.has(row.id)
    }
  }
}

// The positions of the allowances that name a setback, in any of the table's districts.
pub fn Rules.setback_allowances(self) -> List<Size> {
  claim every at in result { at < @tables.allowances.size }
  claim every at, allowance in @tables.allowances { result.has(at) == @names_setback(allowance) }

  setbacks = @limits().filter(row => row.kind.is_setback())
  var all = List<Size>()
  for at, allowance in @tables.allowances {
    invariant every each in all { each < at }
    invariant every done in 0..at { all.has(done) == @names_setback(@tables.allowances[done]) }

    prove setbacks.any(row => allowance.names(row)) == @names_setback(allowance)
    if setbacks.any(row => allowance.names(row)) { all.push(at) }
  }

  all
}

pub fn Rules.require_uses(self, names: [Name]) fails Invalid {
  if names.first_where(name => not @tables.uses.has(name)) is some(name) {
    fail Invalid { message: "the use \"{name}\" isn't among the rule table's uses" }
  }
}

fn Limit.mistake(self) -> Str? {
  if @kind is :use | :lot_line { return "is of a kind that has no number" }
  if @kind.unit is :area and @per_street_width != 0 {
    return "is a ratio, so it can't add street widths"
  }

  if @street_under is some(under) and under.units <= @street_from.units { return "fits no street" }
  stretched = try @with_permission
  is_stricter = if @kind.is_minimum { stretched > @value } else { stretched < @value }
  if is_stricter { "is stricter with permission than without" } else { none }
}

fn Allowance.mistake(self, rows: [Limit]) -> Text? {
  for id in @limits {
    row = rows.first_where(each => each.id == id)
      else return "names \"{id}\", which is no limit's id"
    if row.kind is :floor_area { return "names \"{id}\", but can't excuse floor area" }
    if row.kind.is_setback() and @depth is none {
      return "names the setback \"{id}\", so it needs a depth"
    }

    if row.kind is :height and @height is none {
      return "names the height limit \"{id}\", so it needs a height"
    }
  }

  none
}

pub spec fn Limit.applies(self, kind: Kind, street_width: Int) -> Bool {
  @kind == kind
    and street_width >= @street_from.units
    and (@street_under is none or (@street_under is some(under) and street_width < under.units))
}

pub fn Limit.fits_street(self, width: Amount) -> Bool {
  @street_from.units <= width and not (@street_under is some(under) and width >= under.units)
}

pub fn District.rows(self, kind: Kind, street_width: Amount) -> List<Limit> {
  claim result == @limits.filter(row => row.applies(kind, street_width))

  @limits.filter(row => row.kind == kind and row.fits_street(street_width))
}

// Whether there are rows of one kind for narrower streets and for wider ones, but none for this
// one.
pub spec fn District.skips(self, kind: Kind, width: Int) -> Bool {
  any row in @limits {
    row.kind == kind
      and row.street_from.units <= width
      and row.street_under is some(under)
      and under.units <= width
  }
    and any row in @limits { row.kind == kind and row.street_from.units > width }
    and not any row in @limits { row.applies(kind, width) }
}

pub fn District.refuse_skipped(self, kind: Kind, street_width: Amount) fails Invalid {
  claim fails == @skips(kind, street_width)

  own = @limits.filter(row => row.kind == kind)
  if not own.any(row => row.fits_street(street_width))
      and own.any(row => row.street_from.units <= street_width)
      and own.any(row => row.street_from.units > street_width) {
    fail Invalid {
      message: "the rule table has no {kind.name} limit for {@name} on a street "
        + "{Unit.length.show(street_width)} wide, though it has them for narrower and wider streets",
    }
  }
}

// The length that the table gives, with a setback rounded up and a height rounded down.
pub spec fn Limit.millimeters(self, value: Number, street_width: Int) -> Int {
  exact = max(1000 * value.units + @per_street_width.units * street_width, 0)
  exact / 1000 + if @kind is not :height and exact % 1000 > 0 { 1 } else { 0 }
}

// Turns the row's `value` or `with_permission` into millimeters. A part of a millimeter is rounded
// to the strict side. That matters only at a slanted boundary, since buildings are drawn in whole
// ones.
pub fn Limit.length(self, value: Number, street_width: Amount) -> Amount {
  claim result >= 0
  claim if @kind.unit is :length { result == @millimeters(value, street_width) }

  micrometers = 1000 * value.units + @per_street_width.units * street_width
  if micrometers <= 0 { return 0 }
  if @kind.is_minimum { (micrometers + 999) / 1000 } else { micrometers / 1000 }
}

pub table Verdict          | text: Str {
  allowed                  | "allowed"
  needs_special_permission | "needs special permission"
  prohibited               | "prohibited"
}

pub spec fn UseRule.prohibits(self, use: Str) -> Bool {
  @prohibited.any(name => name == use)
    or (@allowed is some(names) and not names.any(name => name == use) and not @permits(use))
}

pub spec fn UseRule.permits(self, use: Str) -> Bool { @with_permission.any(name => name == use) }

pub spec fn UseRule.restricts(self, use: Str) -> Bool { @prohibits(use) or @permits(use) }

pub fn UseRule.verdict(self, use: Name) -> Verdict {
  claim (result is :prohibited) == @prohibits(use)
  claim (result is :allowed) == not @restricts(use)

  if @prohibited.has(use) { return :prohibited }
  if @with_permission.has(use) { return :needs_special_permission }
  if @allowed is some(names) and not names.has(use) { :prohibited } else { :allowed }
}

// Rounds down, so that a cap is never passed.
pub fn percent_of(amount: Amount, percent: Number) -> Amount {
  claim result * 100_000 <= amount * percent.units < (result + 1) * 100_000

  (amount * percent.units).floor_div(100_000)
}
