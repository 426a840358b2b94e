# Reviews

## 2027-01-09, after the survey tolerance
I read the code and ran the built command. I tried 4,000 random slanted lots with split zones,
overlays, allowances and tolerances. Each was also recut, listed backward, put on a turned map, run
with no tolerance and given an older building, and its floor outside the lot was compared with an
exact sum. I also tried damaged and odd JSON, control characters in names, the largest numbers, curves
of up to 1,000 corners, towers of 4,000 spaces, and the gaps that README.md and NOTES.md name.

Nothing panicked. The slowest was a zone with 100,000 corners, at 22 s, or 45 s on a `grid`. With
20,000 it took 2 s. There's one bug.

### Bug: floor within the tolerance is prohibited for a setback that the same wall meets on the lot
With examples/rules.json, this site and this proposal:

    {"outline": [[0, 0], [10, 0], [10, 20], [-5, 20]], "tolerance": 0.02, "zones": [{"name": "商二"}],
     "streets": [{"name": "路", "width": 8, "line": [[-50, 0.02], [50, 0.02]]}]}

    {"floors": [{"height": 3, "spaces": [{"use": "home", "x": -0.92, "y": 3.64, "width": 8, "depth": 10}]}]}

The lot widens away from the street, whose line is 2 cm off the boundary. The house's front corner
is 1 cm over the side line.

**The right answer** is "allowed", with the tolerance's warning. NOTES.md says that such floor "gets a
finding only where it's further over a limit than the floor on the lot is", and README.md agrees. The
whole front wall is 3.62 m from the street's line, on the lot and off it, and that passes on the lot:
with `x` at -0.91, the house is allowed.

**The program** says "prohibited", and exits with 4:

    Front setback from the line of 路, outside the lot: prohibited
      0.02 m short: measured 3.62 m, minimum 3.64 m

It shows even with the street's line exactly on the boundary, at y = 0. A house at (-0.885, 3.5, 8,
10) is then reported as 0.14 m short twice, once from boundary 1 and once "outside the lot".

### For the owner to decide
Each of these follows NOTES.md, but could hurt a user. They use examples/rules.json, a street 8 m wide
along y = 0 and floors 3 m high, unless they say otherwise. Spaces are (x, y, width, depth).

Allowed, where a planner might refuse:
1. **A row for all streets hides a gap between the others.** Give 商二 heights of 9 m for streets
   under 6 m, and 15 m for those from 8 m. A 7 m street is refused. Add a 50 m row for all streets,
   and a 40 m building is allowed on the 7 m street with no warning, but prohibited on 5 m and 8 m.
2. **A street that's beyond all the rows gets no limit.** Leave `R3-lane` out of the table. A house in
   住三 may then stand right on a 6 m lane, with no warning.
3. **Zones share their coverage.** Set 住三's coverage to 0%, on a 10 by 30 m lot that's 商二 up to
   y = 15. A house at (0, 16, 9, 10), wholly in 住三, breaks no coverage limit.
4. **Floor within the tolerance isn't in a district's own floor area.** On a 5 by 40 m lot that's 商二
   up to y = 15 and then 住三, with a tolerance of 0.1, five floors at (-0.1, 4, 5.2, 10.8) are allowed.
   They have 280.8 m² in and beside 商二, whose limit is 270 m². This is an open question in NOTES.md.
5. **Floor that crosses a line measures 0 from it, however far it crosses.** Take the shophouse's table
   and lot, with a tolerance of 0.1 and the street's line at y = 0.1. On a 1F that's 3.6 m high, an
   arcade at (0, -0.1, 5, 3.84) is allowed. It reaches 20 cm into the street, and 3.84 m into a
   setback for which its allowance gives 3.64 m. Rules 7 and 9 could be read to forbid that.

Prohibited, for a reason that a resident wouldn't expect:

6. **At an inner corner, the order of the outline can decide the verdict.** The lot is (0, 0), (10, 0),
   (10, 10), (5, 10), (5, 20), (0, 20), in 商二 up to y = 10 and then 住三, with a tolerance of 0.02. A
   house at (5, 4, 5, 6.01) is allowed. List the corners backward, or start at (5, 10), and it's
   prohibited for 住三's side and rear setbacks, though README.md says that either direction will do.
   A larger tolerance can hurt there too: listed backward, (5.03, 4, 4.97, 6.01) is allowed with 0.02
   and prohibited with 0.05.
7. **The tolerance doesn't reach a zone's line.** On a 5 by 20 m lot with a tolerance of 0.1, draw 商二
   from x = 0.001, and let 住三 take the rest. A row house at (0, 4, 5, 12) is prohibited, as 1.5 m
   short of 住三's side setback. Zone maps are no more exact than the surveys that the ticket is about.
8. **Of two streets as wide, the first listed chooses the rear.** On a 10 by 20 m corner lot in 住三,
   with a second 8 m street along x = 10, a house at (1.5, 3, 5.5, 14) is allowed or prohibited by the
   order of `streets`, with no warning.

## 2027-01-09, a second look
I read the code, and looked where the review above didn't: bonuses, exemptions, changes to an older
building, and rules that meet. I compared the setbacks, floor areas and limits of 3,000 random slanted
lots with a separate calculation, with split zones and bonuses on every kind of row. I checked as many
older buildings, kept whole and then partly pulled down. I put nearly 3,000 maps whose zones share
lines on a `grid`, and ran winding zone lines of 1,000 corners under a 12-floor block (3 s at most).
I also tried links, pipes, swapped files, other encodings and a full disk.

Nothing panicked, and the numbers agreed. There are two new bugs, and the one above is still there.
Unless a case says otherwise, the street is 8 m wide along y = 0, floors are 3 m high, and spaces are
homes, given as (x, y, width, depth).

### Bug 1: a sliver of one zone earns a coverage bonus that a house in another zone spends
Add this to the bonuses in examples/rules.json:

    {"id": "court", "relaxes": "C2-coverage", "rate": 1, "cap": {"amount": 30}, "cite": "§79"}

In this site, the neighbor's 商二 laps 1 mm onto a lot in 住三. The house is wholly in 住三.

    {"outline": [[0, 0], [10, 0], [10, 20], [0, 20]],
     "streets": [{"name": "路", "width": 8, "line": [[-50, 0], [50, 0]]}],
     "zones": [{"name": "商二", "outline": [[-20, 0], [0.001, 0], [0.001, 20], [-20, 20]]}, {"name": "住三"}]}

    {"floors": [{"height": 3, "spaces": [{"use": "home", "x": 1.5, "y": 3, "width": 7, "depth": 14.5}]}],
     "public_spaces": [{"bonus": "court", "x": 0, "y": 0, "width": 10, "depth": 3}]}

**The right answer** is "prohibited", for about 11.5 m² of coverage, as it is with 0 in place of 0.001.
NOTES.md says that a sliver earns the whole of such a bonus "only for its own floor", and no floor
stands in 商二. SPEC.md says that a bonus relaxes only the limit it names, and none names 住三's 45%.
Zones do share their coverage, but here 0.02 m² of land adds 30 m² to it.

**The program** says "allowed", with no warning: 101.5 m² is covered, against a maximum of 120.004 m².

### Bug 2: adding an overlay turns a new violation into a protected one
Add this to examples/shophouse-rules.json:

    "overlays": [{"name": "core", "limits": [{"id": "core-coverage", "kind": "coverage", "value": 90, "cite": "§81"}]}]

The lot is 5 by 25 m in 商二, so it may cover 81.25 m². The older building has `coverage` protected. It
has two floors at (0, 4, 5, 16), and a `balcony` on 2F at (0, 20, 5, 1). It meets 商二's limit, since
an allowance takes the balcony. The proposal walls that in and builds up, with four floors at
(0, 4, 5, 17). With no overlay on the site, it's prohibited, for 3.75 m² over C2-coverage. Now give
the site `"overlays": [{"name": "core"}]`.

**The right answer** is still "prohibited". NOTES.md says "Overlays only tighten", and this one's own
limit of 90% is nowhere near being reached.

**The program** says "allowed", with no warning, and calls the same 3.75 m² "protected". Each step
follows some other line of NOTES.md, so those lines and this one can't all stand.

### For the owner to decide
Each of these follows NOTES.md, but could hurt a user. They're numbered on from the list above.

Allowed, where a planner might refuse:

9. **A cut corner can take away the rear setback.** Use the shophouse's table, and the lot (0, 0),
   (3, 0), (8, 5), (8, 20), (0, 22), with a 6 m lane along x = 8. Draw the 8 m street's line along the
   cut, as README.md asks. The back boundary is only 14 degrees off that street, but becomes a side,
   and a house at (0, 8, 4, 13) that touches it is allowed, with no warning. With no cut, or with the
   cut on the lane's line alone, it's prohibited, as 4 m short.
10. **An arcade's `depth` doesn't limit the ground that it takes.** On the shophouse's table and lot,
    call all of a 3.6 m high 1F an `arcade`, at (0, 0, 5, 16), and put three floors of homes over it.
    It's allowed, and covers 0 m² where 80 m² is drawn, though the allowance's depth is 3.64 m.

Prohibited, for a reason that a resident wouldn't expect:

11. **Two things on a roof cancel each other's allowances.** Give the shophouse's table a use `tank`,
    with its own copy of the `rooftop` allowance. On its lot, build five floors 3.6 m high at
    (0, 4, 5, 12). A 6F with `stairs` at (0, 4, 3, 4) is allowed, and so is one with a `tank` at
    (3, 10, 2, 2). With both it's prohibited, as 3 m too high, and no warning says why.
12. **Just pulling floor down can end a protection.** Use examples/rules.json, and a 10 by 30 m lot
    that's 商二 up to y = 15 and then 住三. The older building has `floor_area` protected, and five floors
    at (1.5, 4, 7, 22), each with a `balcony` at (1.5, 26, 7, 1.5). Unchanged, it's allowed. Cut 5F's
    home back to (1.5, 15, 7, 11), and it's prohibited, since 2.8 m² more of its balcony counts in 住三.
13. **A district's own limit can't always be met exactly.** Give examples/rules.json an overlay whose
    coverage is 100%, and draw it at (-1, 8), (8, 9), (8, 12), (-1, 12), on a 5 by 20 m lot in 商二. A
    house at (0, 4, 5, 12) is prohibited, as 0.000001 m² over. Floor area does the same. NOTES.md gives
    this rounding, but also says that a limit may be met exactly, and that rounding changes no verdict.
