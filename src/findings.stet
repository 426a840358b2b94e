// What was measured, how it compares with its limit, and the verdict on the whole.
import ./bonuses { Grant }
import ./rules { District, Kind, Limit, Verdict }
import ./tracts { Extent }
import ./units { Amount }

// What a measurement is of. `source` is a limit's id, or the district of a use rule. The whole
// lot's ratios have none.
pub data Subject {
  kind: Kind,
  source: Text? = none,
  boundary: Int? = none,   // A setback is from a boundary,
  street: Text? = none,    // or from this street's line.
  district: Text? = none,  // A ratio may be this district's own. Read it by `extent`.
  use: Text? = none,
  // It's of the floor that's outside the lot but within the tolerance.
  is_on_fringe: Bool = false,
}

// The same thing, for the floor on the fringe.
pub fn Subject.on_fringe(self) -> Subject { Subject { ..self, is_on_fringe: true } }

// Where a floor area or a coverage is measured.
pub fn Subject.extent(self) -> Extent {
  claim if result is :district(name) { @district == name } else { @district is none }

  if @district is some(name) { :district(name) } else { :whole_lot }
}

// Whether it's the whole lot's floor area or coverage.
pub fn Subject.is_total(self) -> Bool { @kind is :floor_area | :coverage and @district is none }

pub data Citation { district: Text, limit: Text?, cite: Text }

pub spec fn Citation.names(self, district: District, row: Limit) -> Bool {
  @district == district.name and @limit == row.id and @cite == row.cite
}

// How far a special permission could go.
pub type Leeway = nothing | up_to(Amount) | any_amount

// Which floor was measured: all of it, what an older building already had, or the rest.
pub type Scope = whole | kept | new

// How allowances changed a measure. `drawn` is what it would be without them, and `allowances` has
// the table's positions of those that took some of the floor or the ground.
pub data Excuse { drawn: Amount, allowances: List<Size> }

pub data Measurement {
  subject: Subject,
  scope: Scope = :whole,
  rules: List<Citation>,
  measured: Amount,
  limit: Amount,
  leeway: Leeway = :nothing,
  grants: List<Grant> = [],  // These are in `limit`, except what the whole lot's ratio loses.
  levels: List<Int> = [],    // The floors that break the limit, unless it's a ratio.
  excuse: Excuse? = none,
}

pub spec fn Measurement.drawn(self) -> Int { @excuse?.drawn else @measured }

// Replaces the measure that was drawn with the one after some allowances.
pub fn Measurement.excused(
  take self,
  measured: Amount,
  take allowances: List<Size>,
) -> Measurement {
  if measured == @measured { return self }
  Measurement { ..self, measured, excuse: Excuse { drawn: @measured, allowances } }
}

pub spec fn breaks(kind: Kind, measured: Int, limit: Int) -> Bool {
  if kind is :front_setback | :side_setback | :rear_setback {
    measured < limit
  } else {
    measured > limit
  }
}

// How far a measure is on the wrong side of a limit, or 0 if it meets it.
pub fn excess(kind: Kind, measured: Amount, limit: Amount) -> Amount {
  claim result == if breaks(kind, measured, limit) { (measured - limit).abs() } else { 0 }

  max(if kind.is_minimum { limit - measured } else { measured - limit }, 0)
}

pub fn Measurement.excess(self) -> Amount { excess(@subject.kind, @measured, @limit) }

pub spec fn Measurement.is_over(self) -> Bool { breaks(@subject.kind, @measured, @limit) }

spec fn Measurement.gap(self) -> Int { max(@measured - @limit, @limit - @measured) }

spec fn Measurement.can_be_permitted(self) -> Bool {
  @leeway is :any_amount or (@leeway is :up_to(most) and not breaks(@subject.kind, @measured, most))
}

pub table Status           | text: Str {
  within                   | "within the limit"
  protected                | "protected"
  needs_special_permission | "needs special permission"
  prohibited               | "prohibited"
}

// Whether kept floor is no worse than the older building was. The limit mustn't be tighter either,
// as it is when public space that earned a bonus is given up.
spec fn is_kept_right(now: Measurement, before: Measurement?) -> Bool {
  now.scope is :kept
    and before is some(earlier)
    and earlier.subject == now.subject
    and not breaks(now.subject.kind, now.measured, earlier.measured)
    and not breaks(now.subject.kind, earlier.limit, now.limit)
}

// `before` is the same measurement of the older building. An excess is forfeit if only the overlays
// would protect it.
pub type Finding {
  pub readonly measurement: Measurement,
  pub readonly before: Measurement?,
  pub readonly is_forfeit: Bool,
  pub readonly status: Status,
}
  claim (@status is :within) == not @measurement.is_over()
  claim (@status is :protected)
    == (@measurement.is_over() and is_kept_right(@measurement, @before) and not @is_forfeit)
  claim if @status is :needs_special_permission { @measurement.can_be_permitted() }
  claim if @status is :prohibited { not @measurement.can_be_permitted() }

  // What's protected is never a new violation, or a larger one.
  claim if @status is :protected {
    @before is some(earlier)
      and earlier.subject == @measurement.subject
      and earlier.is_over()
      and @measurement.gap() <= earlier.gap()
  }

fn Measurement.is_protected_by(self, earlier: Measurement) -> Bool {
  @scope is :kept
    and @subject == earlier.subject
    and excess(@subject.kind, @measured, earlier.measured) == 0
    and excess(@subject.kind, earlier.limit, @limit) == 0
}

pub fn judge(
  take measurement: Measurement,
  take before: Measurement? = none,
  is_forfeit: Bool = false,
) -> Finding {
  claim result.measurement == old measurement and result.before == old before
  claim result.is_forfeit == is_forfeit

  can_be_permitted = match measurement.leeway {
    :nothing => false
    :up_to(most) => excess(measurement.subject.kind, measurement.measured, most) == 0
    :any_amount => true
  }

  status: Status = if measurement.excess() == 0 {
    :within
  } else if not is_forfeit and before is some(earlier) and measurement.is_protected_by(earlier) {
    :protected
  } else if can_be_permitted {
    :needs_special_permission
  } else {
    :prohibited
  }

  Finding { measurement, before, is_forfeit, status }
}

pub fn verdict(findings: [Finding]) -> Verdict {
  claim (result is :allowed) == every finding in findings {
    not finding.measurement.is_over() or finding.status is :protected
  }

  claim (result is :prohibited) == any finding in findings { finding.status is :prohibited }

  if findings.any(finding => finding.status is :prohibited) { return :prohibited }
  if findings.any(finding => finding.status is :needs_special_permission) {
    :needs_special_permission
  } else {
    :allowed
  }
}
