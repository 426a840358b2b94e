# Reviews

## 2027-01-09, after the survey tolerance
I read the code and ran the built command. I tried 4,000 random slanted lots with split zones,
overlays, allowances and tolerances. Each was also recut, listed backward, put on a turned map, run
with no tolerance and given an older building, and its floor outside the lot was compared with an
exact sum. I also tried damaged and odd JSON, control characters in names, the largest numbers, curves
of up to 1,000 corners, towers of 4,000 spaces, and the gaps that README.md and NOTES.md name.

Nothing panicked. The slowest was a zone with 100,000 corners, at 22 s, or 45 s on a `grid`. With
20,000 it took 2 s. There's one bug.

### Bug: floor within the tolerance is prohibited for a setback that the same wall meets on the lot
With examples/rules.json, this site and this proposal:

    {"outline": [[0, 0], [10, 0], [10, 20], [-5, 20]], "tolerance": 0.02, "zones": [{"name": "商二"}],
     "streets": [{"name": "路", "width": 8, "line": [[-50, 0.02], [50, 0.02]]}]}

    {"floors": [{"height": 3, "spaces": [{"use": "home", "x": -0.92, "y": 3.64, "width": 8, "depth": 10}]}]}

The lot widens away from the street, whose line is 2 cm off the boundary. The house's front corner
is 1 cm over the side line.

**The right answer** is "allowed", with the tolerance's warning. NOTES.md says that such floor "gets a
finding only where it's further over a limit than the floor on the lot is", and README.md agrees. The
whole front wall is 3.62 m from the street's line, on the lot and off it, and that passes on the lot:
with `x` at -0.91, the house is allowed.

**The program** says "prohibited", and exits with 4:

    Front setback from the line of 路, outside the lot: prohibited
      0.02 m short: measured 3.62 m, minimum 3.64 m

It shows even with the street's line exactly on the boundary, at y = 0. A house at (-0.885, 3.5, 8,
10) is then reported as 0.14 m short twice, once from boundary 1 and once "outside the lot".

### For the owner to decide
Each of these follows NOTES.md, but could hurt a user. They use examples/rules.json, a street 8 m wide
along y = 0 and floors 3 m high, unless they say otherwise. Spaces are (x, y, width, depth).

Allowed, where a planner might refuse:
1. **A row for all streets hides a gap between the others.** Give 商二 heights of 9 m for streets
   under 6 m, and 15 m for those from 8 m. A 7 m street is refused. Add a 50 m row for all streets,
   and a 40 m building is allowed on the 7 m street with no warning, but prohibited on 5 m and 8 m.
2. **A street that's beyond all the rows gets no limit.** Leave `R3-lane` out of the table. A house in
   住三 may then stand right on a 6 m lane, with no warning.
3. **Zones share their coverage.** Set 住三's coverage to 0%, on a 10 by 30 m lot that's 商二 up to
   y = 15. A house at (0, 16, 9, 10), wholly in 住三, breaks no coverage limit.
4. **Floor within the tolerance isn't in a district's own floor area.** On a 5 by 40 m lot that's 商二
   up to y = 15 and then 住三, with a tolerance of 0.1, five floors at (-0.1, 4, 5.2, 10.8) are allowed.
   They have 280.8 m² in and beside 商二, whose limit is 270 m². This is an open question in NOTES.md.
5. **Floor that crosses a line measures 0 from it, however far it crosses.** Take the shophouse's table
   and lot, with a tolerance of 0.1 and the street's line at y = 0.1. On a 1F that's 3.6 m high, an
   arcade at (0, -0.1, 5, 3.84) is allowed. It reaches 20 cm into the street, and 3.84 m into a
   setback for which its allowance gives 3.64 m. Rules 7 and 9 could be read to forbid that.

Prohibited, for a reason that a resident wouldn't expect:

6. **At an inner corner, the order of the outline can decide the verdict.** The lot is (0, 0), (10, 0),
   (10, 10), (5, 10), (5, 20), (0, 20), in 商二 up to y = 10 and then 住三, with a tolerance of 0.02. A
   house at (5, 4, 5, 6.01) is allowed. List the corners backward, or start at (5, 10), and it's
   prohibited for 住三's side and rear setbacks, though README.md says that either direction will do.
   A larger tolerance can hurt there too: listed backward, (5.03, 4, 4.97, 6.01) is allowed with 0.02
   and prohibited with 0.05.
7. **The tolerance doesn't reach a zone's line.** On a 5 by 20 m lot with a tolerance of 0.1, draw 商二
   from x = 0.001, and let 住三 take the rest. A row house at (0, 4, 5, 12) is prohibited, as 1.5 m
   short of 住三's side setback. Zone maps are no more exact than the surveys that the ticket is about.
8. **Of two streets as wide, the first listed chooses the rear.** On a 10 by 20 m corner lot in 住三,
   with a second 8 m street along x = 10, a house at (1.5, 3, 5.5, 14) is allowed or prohibited by the
   order of `streets`, with no warning.
