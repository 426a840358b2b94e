# Can This Be Built Here

Tests a proposed building against a lot's zoning: split zones, overlays, setbacks, height, floor
area, coverage, uses, public space bonuses, allowances for arcades, balconies and stair heads, and the
rights of an older building. The answer is **allowed**, **needs special permission** or
**prohibited**, with each excess and the rule behind it.

It's a library, with a small command. It knows only the rule table that you give it. The tables in
examples/ are made up, and aren't any city's law.

## Running it
    stet build
    tmp/main examples/rules.json examples/corner.json examples/apartments.json
    tmp/main --json examples/rules.json examples/townhouse-lot.json examples/extension.json
    tmp/main examples/shophouse-rules.json examples/shophouse-lot.json examples/shophouse.json

The first report begins like this, and goes on to the limits that are met, the floor area of each
space, the land in each zone and the boundaries:

    Verdict: prohibited

    Excesses
      Side setback from boundary 4: prohibited
        0.5 m short: measured 1 m, minimum 1.5 m
        Floors: 3F
        Rule: Sample §16 (R3-side)

A "Warnings" section comes just after the verdict if a zone or an overlay misses the lot, if bonuses
raise a limit on the whole lot by less than they earned, if an allowance's arcade is too low or its
floor above the roof is too high or large, or if floor is outside the lot but within the tolerance.
The JSON always has `warnings`, a list of those sentences. Among its findings, a setback has the
`boundary` that it's from, or the `street` whose line it's from, and a limit on one district's floor
area or coverage has that `district`. One for floor that's within the tolerance has `off_lot`.

A finding's measure, excess and floors are after allowances. Where they changed the measure, the JSON
adds `drawn`, the measure without them, and `allowances`, each with its `id` and `cite`. The text
gives the same, also for limits that are met, as in examples/shophouse.txt.

It exits with 0 for allowed, 3 for needs special permission, 4 for prohibited, and 2 if a file is
refused. From a module in src/, the library is called like this:

```stet
import ./building { Building }
import ./lot { Lot }
import ./rules { Rules, Verdict }
import ./zoning

pub fn verdict(rules_json: Str, site_json: Str, proposal_json: Str) -> Verdict {
  rules = Rules.read(rules_json)
  zoning.check(rules, Lot.read(rules, site_json), Building.read(proposal_json)).verdict
}
```

`report.text` and `report_json.text` turn what `check` returns into the two reports.

## The three files
They are JSON, and examples/ has one to copy for each. Lengths are meters, with at most three
decimal places, and no number may be over 10,000,000. A `?` marks a field that can be left out.
NOTES.md has the finer rules.

### The rule table
| Field | What it holds |
|-|-|
| `uses` | The name of every use |
| `zones`, `overlays?` | Each has a `name`, `limits?` and `uses`, which an overlay may leave out |
| `exemptions?` | `id`, `uses`, `cite`, `levels?` (`above_ground` or `below_ground`), and `cap?` (`{"percent_of_floor": n}` or `{"percent_of_base": n}`) |
| `bonuses?` | `id`, `relaxes` (a limit's id), `rate` (m or m² for each m² of public space), `cap` (`{"percent": n}` of the limit, or `{"amount": n}` in m or m²), `min_area?` and `cite` |
| `allowances?` | `id`, `cite`, `uses`, `limits` (the ids of its rows), `arcade_height?`, `depth?`, `height?` and `cap?` (`{"percent": n}`, with `at_least?` in m²) |

A limit has an `id`, a `kind`, a `value` and a `cite`. The kinds are `floor_area` and `coverage`, in
percent of the land, and `height`, `front_setback`, `side_setback` and `rear_setback`, in meters.
- `with_permission?` is how far a special permission can take the value.
- `per_street_width?` adds that many street widths to a length. It may be negative.
- `street_from?` and `street_under?` keep the limit to streets of those widths. If a street falls in
  a gap between a district's rows of one kind, the check is refused.

A district that has only part of the lot is held to its own floor area, and such an overlay to its
own coverage, beside the limits on the whole lot.

A district's `uses` has a `cite`, and the lists `allowed?`, `with_permission?` and `prohibited?`. A
use that's in none of them is prohibited if there's an `allowed` list, and allowed if there isn't.

An allowance changes what's measured for the rows that it names, and never a limit. Floor above ground
fits it by having one of its `uses`. With `arcade_height`, what fits is instead 1F floor of those
uses, if 1F is at least that high, and all floor directly over it.
- For a setback, floor that fits is measured as `depth` meters further away.
- For coverage, ground is left out, up to the cap, if all the floor above it fits and the allowance
  names every coverage row there. The cap's `percent` is of the ground that other floor covers.
- For a height, floor above the roof is measured as ending there, if it rises at most `height` meters
  and covers no more than the cap. The roof is the top of the highest floor that doesn't fit.

### The site
| Field | What it holds |
|-|-|
| `outline` | The lot's corners as `[x, y]`, in either direction |
| `streets` | `name`, `width` and `line`, which is the street's edge (建築線) and not its middle |
| `zones` | `name` and `outline?`. One zone may have no outline, and takes the rest of the lot |
| `overlays?` | `name` and `outline?`. With no outline, it covers the whole lot |
| `grid?` | `origin` and `toward`, two map points on the building's x axis. Use it for a map such as TWD97. The y axis is a quarter turn counterclockwise |
| `tolerance?` | How far floor may be outside the lot, from 0 to 0.1 m. It's 0 if it's left out |
| `older?` | `building`, written like a proposal, with only what was built lawfully, and `protected`, the kinds of limit that it may go on breaking, which can include `use` |

The rear is across from the widest street. Of two that are equally wide, the one that you list first
chooses the rear, which can change the verdict.

Draw a street's line along a cut corner, or that boundary is taken for a side. Front setbacks hold
from the line as well as from the boundaries on it, and a site is refused if a line passes over 10
cm inside the lot.

No survey is exact, so give a `tolerance` for a house that's built up to the lot line. Floor is
within it if moving at most that far along the building's x axis, and at most that far along its y
axis, could put it on the lot. Such floor gets a warning, and only floor beyond it is prohibited as
outside the lot. The lot doesn't grow, and no limit is relaxed. The floor counts toward the whole
lot's floor area and coverage, and keeps to the heights, setbacks and uses of the land beside it. It
gets a finding of its own, marked "outside the lot", if it's further over one than the floor on the
lot is.

### The proposal
This is the whole building as it would stand, including whatever is kept of an older one.

| Field | What it holds |
|-|-|
| `floors`, `basements?` | From the ground up, and from the ground down. Each has a `height` and `spaces` |
| a space | `use`, `x`, `y`, `width` (along x) and `depth` (along y) |
| `public_spaces?` | `bonus`, `x`, `y`, `width` and `depth` |

## What's proved, and what's only tested
The proofs are about what `zoning.check` returns, and its claims are in src/zoning.stet. They take
the lot's geometry as given: how much land is in each district, which land is under a rectangle,
which ground is within the tolerance and beside which district, and which boundaries are fronts,
sides and rears, and on which street. They don't say that `check` gives an answer. That it does for
good files, and refuses mistakes, is only tested, except that it's proved to refuse a lot that was
read with another rule table, and a street that falls between two rows.

**Floor is counted or exempted exactly once.** It's proved that an accepted building has no spaces
that overlap on a floor, and that each has the use, place and height that it was drawn with. The
ledger has one line for each space, and counted and exempt floor add up to the floor that was drawn.
A space takes the first exemption for its use and level, and each exemption takes off all the floor
that's under it, up to its cap. There's always a finding for the whole lot's floor area, and it
measures the ledger's counted total. Which spaces get a cap that runs out is only tested.

**A protected violation is never new or larger.** It's proved that a finding is protected only if it's
marked as kept floor, and the older building's measurement of the same thing broke its limit by at
least as much. It's marked as kept only for a kind of limit that the site protects, and only if:
- for a height, a setback or a use, it measures just the square millimeters that the older building
  had, at the same height. For a use they have the same use, and for a setback they still fit each
  allowance that they did, if it names a setback. All other floor is judged as new.
- for floor area, the exemptions have room for all of the new floor.
- for coverage, all the ground that's covered is under floor that the older building had, or is found
  to be taken by allowances whose caps have room. Finding that is only tested, and so is that ground
  is new once an allowance no longer takes it.

For a district's own floor area or coverage, the last two are about the floor and the ground in it.

**An allowance excuses only what it should.** It's proved that each square millimeter of floor is
marked with just the allowances that it fits, however the spaces are cut or listed, and that:
- a height or a setback is changed only by allowances that name its row. Floor area, uses and the lot
  line are never changed, and nor is anything under a table without allowances.
- a setback grows by no more than one allowance's depth. That only floor which fits gets that depth
  is only tested, as the distance is.
- floor is measured as lower than it is only down to a roof, where all the floor above that roof fits
  and keeps to the allowance's height and cap.
- an allowance takes ground only where all the floor above fits and it names every coverage row, and
  coverage leaves out no more than the caps of those that take some, if they all have one. How much
  they take, that no ground is taken twice, and an overlay's proportion are only tested.

That an allowance gives all that it should, and that floor takes the best one, are only tested.

**A bonus stays within its cap and its limit.** It's proved that no finding's limit is relaxed by
more than the caps of the bonuses that name its rows, whatever public space is offered. A height, a
setback or a district's own ratio is relaxed by just what those bonuses earn at their rates. The
whole lot's floor area and coverage are raised by no more than that, and just how much of it they
get is only tested. So are measuring the open space, and refusing a table in which two bonuses or
two limits have the same id.

**What one district earns isn't spent in another.** It's proved that a district with only part of
the lot gets a finding for each floor area row that applies, and an overlay for each coverage row
too. Its limit is that row's ratio of the district's land, rounded down, plus the bonuses that name
the row, and its ceiling is the row's own. Measuring the floor and the ground in a district is only
tested, however the spaces are cut or listed. So is that the whole lot's limits hold a district that
has all of the lot.

**New floor keeps back from the street's line.** It's proved that each district's floor is measured
to every street's line, for each front setback row, and that the answer is "allowed" only if none of
those measures is over 10 cm short after allowances, apart from older floor that's protected. The
distance itself is only tested, and so are just when it gets a finding, and refusing a line that
passes inside the lot.

**The tolerance lets only the lot line pass.** It's proved that the answer is "prohibited" if any
piece of floor is larger than the land and the ground within the tolerance that are under it. Floor
that's within the tolerance is measured for each height, setback and use of the districts beside it,
and the answer is "allowed" only if none of those measures is over its limit, or over 10 cm short
from a street's line, apart from older floor that's protected. An accepted tolerance is from 0 to
0.1 m, one of 0 adds no ground, and the limits above are worked out from the lot's land alone. These
are only tested: finding the ground that's within the tolerance, the areas in the finding and the
warning, the distances, just when such floor gets a finding, and that a tolerance changes no land,
public space or other finding.

**No rule is skipped.** It's proved that all floor gets a finding for each height, setback and use
that restricts it, in each district that it stands in, with that rule's limit and its ceiling for a
permission, on the right street. A height's finding reaches the top of that floor, or the roof of an
allowance that names the row, and a restricted use always has an excess. Before allowances, the whole
lot's coverage is just the ground that has floor above it. Before any bonus, the whole lot's limits
on floor area and coverage are what the land earns at its lowest ratios, rounded down, and a ceiling
is never higher than the table's plus the bonuses. These are only tested: the distance to a boundary,
the area of a use or of floor outside the lot, that a height isn't overstated, the floors that a
finding lists, and the rules that a ratio or a use cites.

**The verdict.** It's proved that the answer is "allowed" just if every finding is within its limit or
protected, and "prohibited" just if some unprotected excess is past what a special permission could
allow.

The geometry of lots, zones and boundaries, the reading of the files, the warnings and the reports
are only tested. src/model.tests is a plain model that counts small triangles, and every number,
floor and rule of every finding is compared with it. The comparison is on made-up rule tables, on
lots with notches, cut corners and up to four streets, with overlays, bonuses, allowances,
tolerances and older buildings. Its lines are square or at 45 degrees, and other slants are tested
against exact sums. Streets that wander near a boundary or into the lot are tested against a walk
along them, and a `grid` is tested to leave the land in the same districts.

Adding, multiplying, dividing, comparing and rounding fractions are proved exact. It's checked at run
time that reducing one leaves no remainder and that each piece of land has some area, and so are
overflow and indexes.

The examples take a few milliseconds. A tower of 4,040 different spaces, with an older one as large,
on a lot with 200 corners, takes about 12 seconds, or up to 20 with allowances. A tolerance can
double the time, if much of the tower crosses the lot line.
