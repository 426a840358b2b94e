# Can This Be Built Here

This program lets a resident check a proposed building against the zoning of its lot. You give it the
local rule table, the lot and the building. It answers **allowed**, **needs special permission** or
**prohibited**, and lists each excess with the rule behind it.

It checks floor area, coverage, height, setbacks and uses. It understands lots that are split between
zones, overlays, bonuses for public space, allowances for arcades, balconies and stair heads, and the
rights of an older building. It knows only the rule table that you give it. The tables in examples/
are made up, and aren't any city's law.

## Checking a building
Build the command, and give it a rule table, a site and a proposal:

    stet build
    tmp/main examples/rules.json examples/corner.json examples/apartments.json

The report begins like this:

    Verdict: prohibited

    Excesses
      Side setback from boundary 4: prohibited
        0.5 m short: measured 1 m, minimum 1.5 m
        Floors: 3F
        Rule: Sample §16 (R3-side)
      Floor used as restaurant: needs special permission
        28 m² over: measured 28 m², maximum 0 m²
        Floors: 1F
        Rule: Sample §5 (住三)

It goes on to the limits that are met, the floor area of each space and the land in each zone. It ends
with the boundaries, where you can see which it took for fronts, sides and rears. The command exits
with 0 for allowed, 3 for needs special permission, 4 for prohibited, and 2 if a file is refused.

There are two more examples. One is a shophouse with an arcade, and the other extends an older house:

    tmp/main examples/shophouse-rules.json examples/shophouse-lot.json examples/shophouse.json
    tmp/main --json examples/rules.json examples/townhouse-lot.json examples/extension.json

A finding's measure, excess and floors are after allowances. Where those changed the measure, the
report also gives it as drawn. Warnings come just after the verdict. You get one if a zone or an
overlay misses the lot, if bonuses raise the whole lot's limit by less than they earned, if an arcade
is too low or the floor above the roof is too high or large for its allowance, or if floor is outside
the lot but within the tolerance.

With `--json` the same report comes as JSON, which always has a list of `warnings`. A setback's finding
has the `boundary` or the `street` that it's from, and a district's own limit has its `district`. A
finding for floor within the tolerance has `off_lot`, which the text calls "outside the lot". One that
allowances changed has `drawn` and `allowances`.

## Writing the three files
They are JSON, and the easiest start is to copy one from examples/. Lengths are meters, with at most
three decimal places, and no number may be over 10,000,000. A `?` marks a field that you can leave
out. A *district* is a zone or an overlay. NOTES.md has the finer rules.

### The proposal
This is the whole building as it would stand, including whatever is kept of an older one.

| Field | What it holds |
|-|-|
| `floors` | The floors from the ground up, each with a `height` and `spaces` |
| `basements?` | The same, from the ground down |
| each space | A rectangle with a `use`, `x`, `y`, `width` (along x) and `depth` (along y) |
| `public_spaces?` | Rectangles with the `bonus` that they're for, and `x`, `y`, `width` and `depth` |

### The site
| Field | What it holds |
|-|-|
| `outline` | The lot's corners as `[x, y]`, in order around it |
| `streets` | Each has a `name`, a `width` and a `line`, which is the street's edge (建築線) and not its middle |
| `zones` | Each has a `name` and an `outline?`. One zone may have no outline, and takes the rest of the lot |
| `overlays?` | Each has a `name` and an `outline?`. With no outline, it covers the whole lot |
| `grid?` | For a map such as TWD97, `origin` and `toward` are two map points on the building's x axis. The y axis is a quarter turn counterclockwise |
| `tolerance?` | How far floor may be outside the lot, from 0 to 0.1 m. It's 0 if it's left out, and any other value is refused |
| `older?` | An older `building`, written like a proposal, with only what was built lawfully. `protected` lists the kinds of limit that it may go on breaking, which can include `use` |

Front setbacks hold from a street's line as well as from the boundaries on it, and the site is refused
if a line passes over 10 cm inside the lot. Draw the line along a cut corner, or that boundary is taken
for a side. The rear is across from the widest street.

No survey is exact, so give a `tolerance` for a house that's built up to the lot line. Floor is within
it if moving at most that far along the x axis, and at most that far along the y axis, could put it on
the lot. Such floor gets a warning, and still keeps to the rules of the land beside it. The lot itself
doesn't grow.

### The rule table
| Field | What it holds |
|-|-|
| `uses` | The name of every use |
| `zones`, `overlays?` | Each has a `name`, `limits?` and `uses`, which an overlay may leave out |
| `exemptions?` | Floor that doesn't count toward floor area |
| `bonuses?` | What public space earns |
| `allowances?` | Floor that's measured leniently for heights, setbacks or coverage |

A district's `uses` has a `cite`, and the lists `allowed?`, `with_permission?` and `prohibited?`. A
use that's in none of them is prohibited if there's an `allowed` list, and allowed if there isn't.

| A limit's field | What it holds |
|-|-|
| `id`, `cite` | The name of this row, and the law that the report cites for it |
| `kind` | `floor_area`, `coverage`, `height`, `front_setback`, `side_setback` or `rear_setback` |
| `value` | A percent of the land for the first two kinds, and meters for the rest |
| `with_permission?` | How far a special permission can take the value |
| `per_street_width?` | How many street widths are added to a length. It may be negative |
| `street_from?`, `street_under?` | The widths of street that the row is for. If a street falls in a gap between a district's rows of one kind, the check is refused |

| An exemption's field | What it holds |
|-|-|
| `id`, `cite`, `uses` | Its name, its law and the uses that it's for |
| `levels?` | `above_ground` or `below_ground` |
| `cap?` | `{"percent_of_floor": n}` or `{"percent_of_base": n}` |

| A bonus's field | What it holds |
|-|-|
| `id`, `cite`, `relaxes` | Its name, its law and the id of the limit that it relaxes |
| `rate` | The m or m² that each m² of public space earns |
| `cap` | `{"percent": n}` of the limit, or `{"amount": n}` in m or m² |
| `min_area?` | The least public space that earns anything |

| An allowance's field | What it holds |
|-|-|
| `id`, `cite` | Its name and its law |
| `uses` | Floor above ground fits the allowance if it has one of these uses |
| `arcade_height?` | With this, what fits is instead 1F floor of those uses, if 1F is at least this high, and all floor directly over it |
| `limits` | The ids of the rows that it's for. It changes what's measured for them, and never a limit |
| `depth?` | How much further away its floor is measured for a setback |
| `height?` | How far its floor may rise above the roof, and still be measured as ending there |
| `cap?` | The most ground that it excuses, as `{"percent": n}` of what other floor covers, with `at_least?` in m² |

## Limits that you could meet
These answers follow the rules, but could surprise you.

It may allow what a planner would refuse:
- **Zones share their coverage.** On a split lot, a house may stand wholly in a zone whose coverage is
  0%, if the other zone earns enough.
- **An overlay can turn "prohibited" into "allowed".** If the first allowance for balconies doesn't
  name the overlay's coverage row, a later and more generous one can take that ground.
- **A bonus can take an overlay's own coverage limit past 100% of its land.** Only the whole lot's
  limit stops there.
- **A row for all streets hides a gap between the others.** With heights for streets under 6 m and
  from 8 m, a 7 m street is refused. Add a row for all streets, and that row alone holds there, with no
  warning.
- **An arcade's `depth` doesn't limit the ground that it takes.** Unless the allowance has a `cap`, a
  house whose whole 1F is called an arcade covers 0 m².
- **Floor that crosses a street's line measures 0 from it,** however far it crosses. So an arcade can
  reach a little into the street and be allowed.

It may prohibit for a reason that you wouldn't expect:
- **Two things on a roof can cancel each other's allowances.** Stairs and a tank that have separate
  allowances may each be allowed alone. Together they count in full, and no warning says why.
- **Just pulling floor down can end a protection.** A smaller floor has a smaller exemption for its
  balcony, so more of the balcony counts, and a zone's excess of floor area can grow.
- **The tolerance doesn't reach a zone's line.** If a zone is drawn 1 mm short of the lot's edge, the
  floor on that strip has to keep the next zone's setbacks.
- **A district's own limit can't always be met exactly.** The measure is rounded up and the limit
  down, so filling a slanted overlay whose coverage is 100% can be 0.000001 m² over.

The way that you draw the site can decide the verdict:
- **Of two streets that are equally wide, the first listed chooses the rear,** with no warning.
- **The order of the corners matters at an inner corner where two zones meet.** Floor within the
  tolerance there takes the zone that comes first along the outline. So listing the corners backward,
  or from another start, can prohibit a house that was allowed.
- **A cut corner can turn the rear into a side.** That can happen if the cut is drawn as several
  boundaries, if it doesn't touch the other street's front, or if its frontage ends at a third street.
  On a frontage that bends, a side can also become a rear. Check the report's list of boundaries.

The examples take a few milliseconds. A tower of 4,040 different spaces, with an older one as large,
on a lot with 200 corners, takes about 12 seconds, or up to 20 with allowances. A tolerance can
double the time, if much of the tower crosses the lot line.

## What's proved, and what's only tested
The compiler proves these of every answer that the library gives:
- **The verdict follows from the findings.** It's "allowed" just if every excess is protected, and
  "prohibited" just if an unprotected one is past what a special permission could allow.
- **Floor is counted or exempted exactly once.** Each exemption takes off the floor that it's for, up
  to its cap, and all the rest is judged as the whole lot's floor area.
- **A protected violation is never new or larger.** The site protects that kind of limit, and the older
  building broke the same limit by at least as much. A protected height, setback or use measures only
  floor that was already there. A protected floor area or coverage counts nothing new where it holds.
  The whole lot's is also judged again with no overlays, and isn't protected if it fails there.
- **A bonus relaxes only the limit that it names, and never by more than its cap.** Bonuses take the
  whole lot's coverage limit no higher than if the districts that earned one were wholly covered.
- **No rule is skipped.** All floor is judged by each height, setback and use of the districts that it
  stands in, with the table's limit for the right street. A district with only part of the lot is
  judged by its own floor area too, and such an overlay by its own coverage.
- **An allowance changes only the rows that it names.** A setback grows by one allowance's depth at
  most. Only floor that fits is left out of coverage, and no more in all than the allowances' caps.
  Floor is lowered to a roof only if it fits, and keeps to the allowance's height and cap.
- **New floor keeps back from the street.** None is allowed if it measures over 10 cm short of a front
  setback from a street's line, after allowances.
- **The tolerance lets only the lot line pass.** Floor beyond it is prohibited. Floor within it keeps to
  the heights, setbacks and uses beside it, unless it's protected, though it too may be 10 cm short
  from a street's line.
- **Two mistakes are refused:** a street in a gap between a district's rows, and a lot that was read
  with another rule table.

Those proofs take the following as given, or leave it out. It's only tested:
- **The map.** That's which land is in each district or under each space, which ground is within the
  tolerance and beside which district, and which boundaries are fronts, sides and rears.
- **Most measuring.** That's every setback's distance, and the area of a use, of public space, of floor
  outside the lot, and of the floor or the ground in one district. So it's proved that a setback is
  judged by the right limit, but not that its distance is right. That a height isn't overstated is
  only tested too.
- **Who gets how much.** That's which spaces get an exemption's cap when it runs out, and how much of a
  bonus reaches the whole lot's limit. It's also how much each allowance gives, that only floor which
  fits gets a setback's depth, and that no ground is taken twice.
- **Two steps of protection.** One is finding the ground that allowances take, or have stopped taking.
  The other is that the judgment with no overlays is the one that such a site would really get.
- **Reading and reporting.** That's whether good files get an answer and other mistakes are refused,
  the warnings, the floors that a finding lists, the rules that a ratio or a use cites, and just when a
  street's line or floor within the tolerance gets a finding of its own.

The tests compare every number of every finding with a slow, plain model, on made-up tables, lots and
buildings whose lines are square or at 45 degrees. Other slants are tested against exact sums.
Arithmetic on fractions is proved exact, while overflow, indexes and reducing a fraction are checked
as the program runs.

## For programmers
From a module in src/, the library is called like this:

```stet
import ./building { Building }
import ./lot { Lot }
import ./rules { Rules, Verdict }
import ./zoning

pub fn verdict(rules_json: Str, site_json: Str, proposal_json: Str) -> Verdict {
  rules = Rules.read(rules_json)
  zoning.check(rules, Lot.read(rules, site_json), Building.read(proposal_json)).verdict
}
```

`report.text` and `report_json.text` turn what `check` returns into the two reports.

Start reading at src/zoning.stet, whose claims are in the order of the list above. A check has three
steps. figures.stet measures a building, scopes.stet divides kept floor from new, and weighing.stet
weighs each measurement against the older building's. The files that end in _claims.stet only define
the terms that claims use, and src/proofs/ has the lemmas.

Tests take their tables from fixtures.tests and their sites from sites.tests. surprises.tests has the
limits above, apart from the cut corner and the times. Before you commit, run `stet prove --thorough`
and `stet test --thorough --scripts`.
