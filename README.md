# Can This Be Built Here

Tests a proposed building against a lot's zoning: split zones, overlays, setbacks, height, floor
area, coverage, uses, public space bonuses and the rights of an older building. The answer is
**allowed**, **needs special permission** or **prohibited**, with each excess and the rule behind it.

It's a library, with a small command. It knows only the rule table that you give it. The table in
examples/ is made up, and isn't any city's law.

## Running it
    stet build
    tmp/main examples/rules.json examples/corner.json examples/apartments.json
    tmp/main --json examples/rules.json examples/townhouse-lot.json examples/extension.json

The first report begins like this, and goes on to the limits that are met, the floor area of each
space, the land in each zone and the boundaries:

    Verdict: prohibited

    Excesses
      Side setback from boundary 4: prohibited
        0.5 m short: measured 1 m, minimum 1.5 m
        Floors: 3F
        Rule: Sample §16 (R3-side)

It exits with 0 for allowed, 3 for needs special permission, 4 for prohibited, and 2 if a file is
refused. From a module in src/, the library is called like this:

```stet
import ./building { Building }
import ./lot { Lot }
import ./rules { Rules, Verdict }
import ./zoning

pub fn verdict(rules_json: Str, site_json: Str, proposal_json: Str) -> Verdict {
  rules = Rules.read(rules_json)
  zoning.check(rules, Lot.read(rules, site_json), Building.read(proposal_json)).verdict
}
```

## The three files
They are JSON, and examples/ has one to copy for each. Lengths are meters, with at most three
decimal places, and no number may be over 10,000,000. A `?` marks a field that can be left out.
NOTES.md has the finer rules.

### The rule table
| Field | What it holds |
|-|-|
| `uses` | The name of every use |
| `zones`, `overlays?` | Each has a `name`, `limits?` and `uses`, which an overlay may leave out |
| `exemptions?` | `id`, `uses`, `cite`, `levels?` (`above_ground` or `below_ground`), and `cap?` (`{"percent_of_floor": n}` or `{"percent_of_base": n}`) |
| `bonuses?` | `id`, `relaxes` (a limit's id), `rate` (m or m² for each m² of public space), `cap` (`{"percent": n}` of the limit, or `{"amount": n}` in m or m²), `min_area?` and `cite` |

A limit has an `id`, a `kind`, a `value` and a `cite`. The kinds are `floor_area` and `coverage`, in
percent of the land, and `height`, `front_setback`, `side_setback` and `rear_setback`, in meters.
- `with_permission?` is how far a special permission can take the value.
- `per_street_width?` adds that many street widths to a length. It may be negative.
- `street_from?` and `street_under?` keep the limit to streets of those widths.

A district's `uses` has a `cite`, and the lists `allowed?`, `with_permission?` and `prohibited?`. A
use that's in none of them is prohibited if there's an `allowed` list, and allowed if there isn't.

### The site
| Field | What it holds |
|-|-|
| `outline` | The lot's corners as `[x, y]`, in either direction |
| `streets` | `name`, `width` and `line`, which is the street's edge (建築線) and not its middle |
| `zones` | `name` and `outline?`. One zone may have no outline, and takes the rest of the lot |
| `overlays?` | `name` and `outline?`. With no outline, it covers the whole lot |
| `grid?` | `origin` and `toward`, two map points on the building's x axis. Use it for a map such as TWD97. The y axis is a quarter turn counterclockwise |
| `older?` | `building`, written like a proposal, with only what was built lawfully, and `protected`, the kinds of limit that it may go on breaking, which can include `use` |

### The proposal
This is the whole building as it would stand, including whatever is kept of an older one.

| Field | What it holds |
|-|-|
| `floors`, `basements?` | From the ground up, and from the ground down. Each has a `height` and `spaces` |
| a space | `use`, `x`, `y`, `width` (along x) and `depth` (along y) |
| `public_spaces?` | `bonus`, `x`, `y`, `width` and `depth` |

## What's proved, and what's only tested
**Floor is counted or exempted exactly once.** It's proved that an accepted building has no spaces
that overlap on a floor, that the ledger has one line for each space, that counted and exempt floor
add up to the floor that was drawn, and that only an exemption for a space's use and level exempts
any of it. The exemptions' caps, and carrying the total to the floor area finding, are only tested.

**A protected violation is never new or larger.** It's proved that a finding is protected only if it's
marked as kept floor, and the older building's measurement of the same thing broke its limit by at
least as much. It's also proved that, given the older floor that a space may replace, each square
millimeter of the space is kept just if that floor was there, at the same height, and is otherwise
new. Choosing that older floor, measuring the two portions and marking them are only tested.

**A bonus stays within its cap and its limit.** It's proved that a limit is granted something only by
the bonuses that name it, and that each grant is what the public space earns at its rate, up to the
cap. Measuring the open space, and adding the grants to the limit, are only tested.

**The verdict.** It's proved that the answer is "allowed" just if every finding is within its limit or
protected, and that an excess is sent for special permission only within the ceiling for that.
Whether every limit gets a finding, with the right numbers, is only tested.

The geometry of lots, zones and boundaries, the reading of the files and the reports are only
tested. One test compares the whole check with a model that walks over square meters, on generated
split lots with overlays, bonuses and older buildings. Slanted lines are tested against exact sums.
Overflow and indexes are checked at run time.

The examples take a few milliseconds. A tower of 4,040 different spaces, with an older one as large,
on a lot with 200 corners, takes about 10 seconds.
