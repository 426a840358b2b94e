# Can This Be Built Here

Tests a proposed building against a lot's zoning: split zones, overlays, setbacks, height, floor
area, coverage, uses, public space bonuses, allowances for arcades, balconies and stair heads, and the
rights of an older building. The answer is **allowed**, **needs special permission** or
**prohibited**, with each excess and the rule behind it.

It's a library, with a small command. It knows only the rule table that you give it. The tables in
examples/ are made up, and aren't any city's law.

## Running it
    stet build
    tmp/main examples/rules.json examples/corner.json examples/apartments.json
    tmp/main --json examples/rules.json examples/townhouse-lot.json examples/extension.json
    tmp/main examples/shophouse-rules.json examples/shophouse-lot.json examples/shophouse.json

The first report begins like this, and goes on to the limits that are met, the floor area of each
space, the land in each zone and the boundaries:

    Verdict: prohibited

    Excesses
      Side setback from boundary 4: prohibited
        0.5 m short: measured 1 m, minimum 1.5 m
        Floors: 3F
        Rule: Sample §16 (R3-side)

A "Warnings" section comes just after the verdict if a zone or an overlay misses the lot, if bonuses
raise a limit on the whole lot by less than they earned, if an allowance's arcade is too low or its
floor above the roof is too high or large, or if floor is outside the lot but within the tolerance.
The JSON always has `warnings`, a list of those sentences. Among its findings, a setback has the
`boundary` that it's from, or the `street` whose line it's from, and a limit on one district's floor
area or coverage has that `district`. One for floor that's within the tolerance has `off_lot`.

A finding's measure, excess and floors are after allowances. Where they changed the measure, the JSON
adds `drawn`, the measure without them, and `allowances`, each with its `id` and `cite`. The text
gives the same, also for limits that are met, as in examples/shophouse.txt.

It exits with 0 for allowed, 3 for needs special permission, 4 for prohibited, and 2 if a file is
refused. From a module in src/, the library is called like this:

```stet
import ./building { Building }
import ./lot { Lot }
import ./rules { Rules, Verdict }
import ./zoning

pub fn verdict(rules_json: Str, site_json: Str, proposal_json: Str) -> Verdict {
  rules = Rules.read(rules_json)
  zoning.check(rules, Lot.read(rules, site_json), Building.read(proposal_json)).verdict
}
```

`report.text` and `report_json.text` turn what `check` returns into the two reports.

## The three files
They are JSON, and examples/ has one to copy for each. Lengths are meters, with at most three
decimal places, and no number may be over 10,000,000. A `?` marks a field that can be left out.
NOTES.md has the finer rules.

### The rule table
| Field | What it holds |
|-|-|
| `uses` | The name of every use |
| `zones`, `overlays?` | Each has a `name`, `limits?` and `uses`, which an overlay may leave out |
| `exemptions?` | `id`, `uses`, `cite`, `levels?` (`above_ground` or `below_ground`), and `cap?` (`{"percent_of_floor": n}` or `{"percent_of_base": n}`) |
| `bonuses?` | `id`, `relaxes` (a limit's id), `rate` (m or m² for each m² of public space), `cap` (`{"percent": n}` of the limit, or `{"amount": n}` in m or m²), `min_area?` and `cite` |
| `allowances?` | `id`, `cite`, `uses`, `limits` (the ids of its rows), `arcade_height?`, `depth?`, `height?` and `cap?` (`{"percent": n}`, with `at_least?` in m²) |

A limit has an `id`, a `kind`, a `value` and a `cite`. The kinds are `floor_area` and `coverage`, in
percent of the land, and `height`, `front_setback`, `side_setback` and `rear_setback`, in meters.
- `with_permission?` is how far a special permission can take the value.
- `per_street_width?` adds that many street widths to a length. It may be negative.
- `street_from?` and `street_under?` keep the limit to streets of those widths. If a street falls in
  a gap between a district's rows of one kind, so that none of them fits, the check is refused.

A district that has only part of the lot is held to its own floor area, and such an overlay to its
own coverage, beside the limits on the whole lot. In the whole lot's limit, bonuses raise no coverage
ratio past 100% of its district's land.

A district's `uses` has a `cite`, and the lists `allowed?`, `with_permission?` and `prohibited?`. A
use that's in none of them is prohibited if there's an `allowed` list, and allowed if there isn't.

An allowance changes what's measured for the rows that it names, and never a limit. Floor above ground
fits it by having one of its `uses`. With `arcade_height`, what fits is instead 1F floor of those
uses, if 1F is at least that high, and all floor directly over it.
- For a setback, floor that fits is measured as `depth` meters further away.
- For coverage, ground is left out, up to the cap, if all the floor above it fits and the allowance
  names every coverage row there. The cap's `percent` is of the ground that other floor covers.
- For a height, floor above the roof is measured as ending there, if it rises at most `height` meters
  and covers no more than the cap. The roof is the top of the highest floor that doesn't fit.

### The site
| Field | What it holds |
|-|-|
| `outline` | The lot's corners as `[x, y]`, in either direction |
| `streets` | `name`, `width` and `line`, which is the street's edge (建築線) and not its middle |
| `zones` | `name` and `outline?`. One zone may have no outline, and takes the rest of the lot |
| `overlays?` | `name` and `outline?`. With no outline, it covers the whole lot |
| `grid?` | `origin` and `toward`, two map points on the building's x axis. Use it for a map such as TWD97. The y axis is a quarter turn counterclockwise |
| `tolerance?` | How far floor may be outside the lot, from 0 to 0.1 m. It's 0 if it's left out |
| `older?` | `building`, written like a proposal, with only what was built lawfully, and `protected`, the kinds of limit that it may go on breaking, which can include `use` |

The rear is across from the widest street. Of two that are equally wide, the one that you list first
chooses the rear, which can change the verdict.

Draw a street's line along a cut corner, or that boundary is taken for a side. Front setbacks hold
from the line as well as from the boundaries on it, and a site is refused if a line passes over 10
cm inside the lot.

A long cut would turn the frontage away from the back of the lot. So a boundary is a rear if it faces
away, by less than 45 degrees, from either the whole frontage on the widest street, or what's left of
it without each boundary that shares a corner with another street's front. The outline can't always
show which boundary is a cut, so check the report's list of boundaries:
- A cut can still make the rear a side if it's drawn as several boundaries, like a rounded corner, or
  if it doesn't touch the other street's front. So can one whose frontage ends at a third street, since
  the straight part is then left out too.
- A boundary that's no cut is left out just the same. On a frontage that bends, that can make a side a
  rear.

No survey is exact, so give a `tolerance` for a house that's built up to the lot line. Floor is
within it if moving at most that far along the building's x axis, and at most that far along its y
axis, could put it on the lot. Such floor gets a warning, and only floor beyond it is prohibited as
outside the lot. The lot doesn't grow, and no limit is relaxed. The floor counts toward the floor
area and coverage of the whole lot and of each district beside it, and an allowance takes its ground
as it would on the lot. It keeps to the heights, setbacks and uses of the land beside it, and gets a
finding of its own, marked "outside the lot", if it's further over one than the floor on the lot is.

### The proposal
This is the whole building as it would stand, including whatever is kept of an older one.

| Field | What it holds |
|-|-|
| `floors`, `basements?` | From the ground up, and from the ground down. Each has a `height` and `spaces` |
| a space | `use`, `x`, `y`, `width` (along x) and `depth` (along y) |
| `public_spaces?` | `bonus`, `x`, `y`, `width` and `depth` |

## What's proved, and what's only tested
The proofs are about what `zoning.check` returns, and its claims are in src/zoning.stet. Three gaps
hold for every rule below, and what's in them is only tested:
- **The map.** The proofs take as given how much land is in each district, which land is under a
  rectangle, which ground is within the tolerance and beside which district, and which boundaries are
  fronts, sides and rears, and on which street.
- **Most measuring.** That's every setback's distance, and the area of a use, of public space, of floor
  outside the lot, and of the floor or the ground in one district. So it's proved that a setback is
  judged by the right limit, but not that its distance is right.
- **Getting an answer.** It isn't proved that good files get one, or that mistakes are refused. Two
  refusals are proved: a lot that was read with another rule table, and a street in a gap between a
  district's rows. It's a gap only if no row of that kind fits, so a row for all streets hides it.

**Floor is counted or exempted exactly once.** It's proved that:
- an accepted building has no spaces that overlap on a floor, and each has the use, place and height
  that it was drawn with.
- each space is listed once, and counted and exempt floor add up to the floor that was drawn.
- a space takes the first exemption for its use and level, and each exemption takes off all the floor
  that it's for, up to its cap. Which spaces get a cap that runs out is only tested.
- the whole lot's floor area always has a finding, which measures all the counted floor.

**A protected violation is never new or larger.** It's proved that an excess is protected only if the
site protects that kind of limit, the older building broke the same limit by at least as much, and:
- for a height, a setback or a use, the finding measures only floor that the older building had, in
  the same place and at the same height. All other floor is judged as new. So is floor that changes
  its use, for uses, and floor that stops fitting a setback's allowance, for setbacks.
- for floor area, all the new floor is exempt, and the caps have room for it.
- for coverage, no new ground is covered, except what's taken by allowances whose caps have room.
  Finding that ground is only tested, and so is that ground is new once its allowance stops taking it,
  or would stop with no overlays.

For a district's own floor area or coverage, the last two look only in and beside that district.

**Overlays don't protect an excess of the whole lot's floor area or coverage.** It's proved that one is
called protected only after that limit is judged again with no overlays, and isn't found to be
unprotected. That this second judgment is the one that the site would get with no overlays is only
tested.

**An allowance excuses only what it should.** It's proved that the program finds just which allowances
each bit of floor fits, however the spaces are cut or listed. Comparing a finding's measure with the
one that it gives as drawn, it's proved that:
- a height or a setback is changed only by allowances that name its row. Floor area, uses and the lot
  line are never changed, and nor is anything under a table without allowances.
- a setback grows by no more than one allowance's depth. That only floor which fits gets that depth
  is only tested.
- a height is lowered no further than a roof, and only if all the floor above that roof fits and keeps
  to the allowance's height and cap.
- an allowance takes ground only where all the floor above fits and it names every coverage row.
- coverage leaves out no more than the caps of the allowances that take ground, if they all have one.
  How much they take, that no ground is taken twice, and an overlay's share are only tested.

That an allowance gives all that it should, and that floor takes the best one, are only tested.

**A bonus stays within its cap and its limit.** It's proved that no limit is relaxed by more than the
caps of the bonuses that name its rows, whatever public space is offered. A height, a setback or a
district's own ratio is relaxed by just what those bonuses earn at their rates. The whole lot's floor
area and coverage are raised by no more than that, and just how much they get is only tested. So is
refusing a table in which two bonuses or two limits have the same id.

It's also proved that bonuses take the whole lot's coverage limit, and its ceiling, no higher than if
all the land were covered in the districts that earned one, and the rest kept to the table. So a
sliver that alone earns one adds no more than its own area. That it adds no more when other districts
earn one too is only tested. A table may itself give a ratio of over 100%.

**Each district has its own limit on floor area.** It's proved that a district with only part of the
lot gets a finding for each floor area row that applies, and an overlay for each coverage row too. The
limit is that row's ratio of the district's land, rounded down, plus the bonuses that name the row,
and a permission goes only as far as the row says. That floor earned in one district is never spent
in another rests on the measuring, so it's only tested. So is that the whole lot's limits hold a
district that has all of the lot, and that floor within the tolerance counts in the districts beside
it. Zones share their coverage.

**New floor keeps back from the street's line.** It's proved that each district's floor above ground
is measured to every street's line, for each front setback row. The answer is "allowed" only if none
of those measures is over 10 cm short after allowances, apart from older floor that's protected.
Floor that crosses the line measures 0 from it, however far it crosses. Just when a line gets a
finding, and refusing a line that passes inside the lot, are only tested.

**The tolerance lets only the lot line pass.** It's proved that:
- floor that's beyond the tolerance makes the answer "prohibited".
- the answer is "allowed" only if floor within the tolerance keeps to the heights, setbacks and uses
  of the districts beside it, apart from older floor that's protected. It too may be 10 cm short from
  a street's line.
- an accepted tolerance is from 0 to 0.1 m, one of 0 adds no ground, and floor area and coverage are
  earned by the lot's land alone.

It's only tested that a tolerance changes no land or public space, and that floor within it is
measured for floor area and coverage as if the lot reached it. Just when that floor gets a finding of
its own, or is prohibited and can't get a permission, isn't proved either.

**No rule is skipped.** It's proved that:
- all floor gets a finding for each height, setback and use that restricts it, in each district that
  it stands in. The finding has that rule's limit, for the right street, and how far a permission goes.
- a height reaches the top of that floor, or the roof of an allowance that names the row. That it
  isn't overstated is only tested.
- a restricted use always has an excess.
- before allowances, the whole lot's coverage is just the ground that has floor above it.
- before bonuses, the whole lot's limits on floor area and coverage are what the land earns at its
  lowest ratios, rounded down. A permission goes no further than the table says, plus the bonuses.

The floors that a finding lists, and the rules that a ratio or a use cites, are only tested.

**The verdict.** It's proved that the answer is "allowed" just if every finding is within its limit or
protected, and "prohibited" just if some unprotected excess is past what a special permission could
allow.

Reading the files, the warnings and the reports are only tested too.

src/model.tests is a plain model that counts small triangles, and every number, floor and rule of
every finding is compared with it. The comparison is on made-up rule tables, on lots with notches,
cut corners and up to four streets, with overlays, bonuses, allowances, tolerances and older
buildings. Its lines are square or at 45 degrees, and other slants are tested against exact sums.
Streets that wander near a boundary or into the lot are tested against a walk along them, and a
`grid` is tested to leave the land in the same districts. In the model each street has one boundary,
so a corner that's cut along a street's line is tested against the uncut lot.

Adding, multiplying, dividing, comparing and rounding fractions are proved exact. It's checked at run
time that reducing one leaves no remainder and that each piece of land has some area, and so are
overflow and indexes.

The examples take a few milliseconds. A tower of 4,040 different spaces, with an older one as large,
on a lot with 200 corners, takes about 12 seconds, or up to 20 with allowances. A tolerance can
double the time, if much of the tower crosses the lot line.
