# Notes

## Rules that must always hold
1. Every square meter of my floor is counted or exempted exactly once.
2. An older building's protected violation never permits a new or larger one. An excess of the whole
   lot's floor area or coverage that's unprotected without overlays is never protected with them.
3. A bonus relaxes only the limit that it names, and never by more than its cap. It never lets land
   earn more than its own area toward the whole lot's coverage.
4. I'm told "allowed" only if nothing is over a limit, apart from what's protected. Each excess
   comes with its size and the rule behind it.
5. Every part of my building answers to the zone and the overlays that it stands in, however I cut
   it into rectangles.
6. A mistake in the files, such as a misspelled name or unzoned land, is refused and never guessed at.
7. No new floor is allowed more than 10 cm into its front setback, measured from the street's line
   and after allowances, wherever the boundary lies. Floor that crosses a line measures 0 from it,
   however far it crosses.
8. Floor area that one district earns, by its ratio or a bonus, never lets me exceed another's,
   however I cut or list my spaces.
9. Floor is measured as it's drawn unless an allowance excuses it. An allowance excuses only floor
   that fits it, from only the rows that it names, and never beyond its depth, height or cap, however
   I cut or list my spaces.
10. The tolerance lets only the lot line pass. Floor beyond it is always prohibited, however I cut it
    into spaces, and floor within it never escapes a district's own floor area or coverage. It never
    raises a limit or a bonus.

## Other rules
These are the ones that neither SPEC.md nor README.md gives.

### Boundaries
- A boundary is a front if a street's line runs along it, within 10 cm, for all but half a meter. One
  that's only partly on a street is refused, as are a street that's on no boundary and a lot with none.
  A boundary that draws away from the line at under about 11 degrees, as at a very sharp tip, is
  partly on the street, and needs a corner where it's 10 cm away.
- A boundary on two streets' lines, such as a cut corner, fronts the wider.
- A boundary is a rear if it faces away, by less than 45 degrees, from either the whole frontage on
  the widest street, or what's left of that without each boundary that shares a corner with another
  street's front. Each counts as running straight between its ends. Every other boundary is a side,
  so a lot may have no rear, as when one street bends around two sides of a square.
- Where a district has no rear setback for the lot's street, its side setback holds at the rear.
  An older building needs `side_setback` protected for that.
- Where a district's floor above ground comes over 10 cm nearer to a street's line than it comes to
  any boundary that fronts that street, each front setback row gets one more finding, measured to
  the line. Each row compares its own two distances as they're reported, after allowances and in
  whole millimeters. A street with no front of its own always gets that finding.
- A front setback follows the width of its own street. Every other limit follows the widest street.

### Measuring
- A setback is the shortest distance to the boundary, at any angle.
- The ground is level, and height is to the top of the highest floor that has a space there.
- Every space above ground, even an exempt one or an overhang, counts for setbacks and coverage,
  unless an allowance excuses it. Basements don't, but they count for uses and floor area.
- Geometry is exact, except that a `grid` rounds each map point to the nearest millimeter. Outlines
  that share a line on the map still share it on a `grid`.
- A measure meets a limit that it equals, once both are rounded to a millimeter or a square
  millimeter. Measures, limits and bonuses are each rounded to the strict side, which can change a
  verdict. So at a slanted boundary, a setback of 0.9995 m isn't met by 0.9997 m.

### The tolerance
- The finding for floor outside the lot measures only what's beyond the tolerance, above ground or
  below, and lists only the floors that have some. It has no `drawn`, and is never protected.
- Floor that's within the tolerance counts toward the floor area and coverage of the whole lot and of
  each district beside it, and is kept or new there like any other floor. Public space there earns
  nothing.
- An allowance takes ground that's within the tolerance as it would on the land beside it, under the
  same cap. It takes none beyond the tolerance.
- Floor that's within the tolerance is measured apart for the heights, setbacks and uses of the land
  beside it. It gets a finding only where it's further over a limit than the floor on the lot is.
  Older floor there is weighed against the older building's floor there.
- For that floor, a street's line gets a finding only if it comes over 10 cm nearer to the line than
  any of the district's floor, on the lot or within the tolerance, comes to that street's fronts.
  Kept and new floor are judged separately.
- The land beside a point is at the boundary that's straight across from it, within the tolerance:
  along x for a boundary that's nearer to the y axis or at 45 degrees, and otherwise along y. With
  none, as around a corner, it's at any boundary within the tolerance. Of several such places, it's
  the first along the outline.

### Zones and exemptions
- Every rule that covers a place holds there, so land under two zones' outlines obeys both. An overlay
  raises no limit, but it can change which allowance takes some ground, and so lower a measure.
- Any sliver of a zone counts. It brings its limits onto the floor that stands in it, and earns the
  whole of a bonus whose cap is an `amount`.
- A street in a gap between a district's rows is refused even if nothing stands in the district, or
  the lot has no boundary of that kind. A width that's beyond all the rows has no limit.
- All land needs a floor area limit and a coverage limit, or the check is refused.
- The whole lot's limits on floor area and coverage are what each piece of land earns at its lowest
  ratio.
- A district that has only part of the lot also gets a finding for each of its floor area rows, even
  if nothing stands in it. The limit is the row's ratio of the district's land, plus the bonuses
  that name the row, and the row's `with_permission` sets the ceiling. An overlay's coverage rows
  work the same way. Zones have no coverage findings of their own, and share their bonuses for it.
- A space takes the first exemption that fits it, and whatever is over that one's cap is counted.
  The spaces that are listed first get the cap in the table of spaces, with floors before basements.
  In a district's findings, all the floor that shares the cap counts in the same proportion.
- `percent_of_floor` is of the floor's spaces that aren't under that exemption. `percent_of_base` is
  of the lot's floor area limit before any bonus, and is shared by the whole building. So one zone's
  ratio can make more stairs exempt in another, though counted floor keeps to each district's limit.

### Bonuses
- Public space counts where it's on the lot, in any zone, and has no floor above it. Two public spaces
  can't overlap, so each square meter earns one bonus.
- All the spaces for one bonus are added up, against one `min_area` and one cap. Different bonuses
  that name the same limit add up, each to its own cap.
- A bonus and a permission don't add up within one row, whose ceiling stays where the table puts it.
  They may in the whole lot's ceiling, where each piece of land takes the better of the two.
- In the whole lot's limit, a bonus to a ratio is spread evenly over its district's land, and is
  lost where another ratio is stricter. Bonuses raise no coverage ratio there past 100%, and the rest
  is lost. A table may itself give a ratio of over 100%.
- An overlay's own coverage limit earns the lot nothing, so a bonus may take it past 100% of its land.

### Allowances
- A cap is `percent` of the ground that's covered by floor that doesn't fit, rounded down, or
  `at_least` if that's more. Coverage and height each have the whole cap, and setbacks have none.
- For coverage, an allowance takes ground if all floor above it fits, and the allowance names every
  coverage row that's in force there. Taken ground is left out, up to the cap. An overlay's own
  finding leaves out the same proportion of its taken ground.
- For height, the roof is the top of the whole building's highest floor that doesn't fit. The floor
  above it is measured as ending there, if it rises at most `height` and the ground that it covers is
  within the cap. Otherwise, or with no such roof above ground, it all counts in full. So one stair
  head that's too high makes all the others count in full, in every district.
- Allowances never add up. Floor takes the best for each setback or height row, and the first listed
  of two as good. Ground goes to the first listed that can take it, even if its cap is spent. So an
  overlay whose row the first doesn't name passes the ground to a later one, even a more generous one.
- A row is in force on its district's land if it's for the lot's widest street, or for a front
  setback any of its streets. That holds even if nothing stands there.
- Where allowances changed a measure, the reports name each one that took any of its floor or ground.
  For a setback, that includes floor that isn't the nearest, such as a rear balcony in a front setback.
- A table is refused for a repeated allowance id, an unknown row or use, a floor area row, a setback
  row without `depth`, or a height row without `height`.

### Older buildings
- An older building is measured with the same allowances, by its own roof and its own caps. Kept
  floor is measured by the proposal's.
- Floor is kept if older floor was in the same place, at the same height, with a ceiling no lower.
  Other floor is new, and the two are judged separately for height, setbacks and uses. So violations
  can't be traded: floor that's moved has to meet today's rules, and lowering one ceiling by a
  millimeter makes every floor above it new.
- Older floor that stops fitting an allowance that names a setback is new for all setbacks, even if
  that row isn't in force on the lot.
- Kept floor near a street's line stays protected when the part that was near the frontage is pulled
  down.
- A protected use has to stay the same use in the same place.
- An excess of floor area is protected only if it doesn't grow, and no new floor is counted. Floor
  that had an exemption and changes its use is new.
- An excess of coverage is protected only if it doesn't grow, and all new ground is taken by an
  allowance whose cap has room for all that it takes. Covered ground is new if no kept floor covers
  it, or if an allowance took it and that one no longer does. It's also new if, with no overlays, an
  allowance would have taken it from the older building, and that one no longer would. Only ground
  that's still covered can be new, so pulling down a balcony doesn't end the protection.
- For a district's own floor area or coverage, those two rules look only at that district. New floor
  elsewhere can still make the excess grow, by using up an exemption's or an allowance's cap.
- Giving up public space, so that a limit gets tighter, ends the protection for that limit.
- Where only an overlay gives some land its floor area or coverage limit, the site would be refused
  with no overlays. Rule 2 then takes no protection from that limit, and the other of the two is
  judged as usual.

### Warnings
- A zone or an overlay that has an outline and none of the lot is ignored, and gets one warning, even
  if it touches the lot. One that's drawn in several pieces gets none if any piece is on the lot.
- Floor area and coverage each have their own warning for a lost bonus. Everywhere else, the reports
  give what a bonus earned.
- An arcade that's too low gets one if any of its allowance's rows is in force on the lot, and floor
  above the roof gets one if a height row of its allowance is. Each gives the building's number and
  the allowance's. They're only about the proposal.
- The warning for the proposal's floor within the tolerance gives the tolerance and that floor's
  area, with all floors and basements added up, and then rounded up.
- Warnings change no verdict or exit code.

### The library
- A lot is checked only against the rule table that it was read with. Any other table is refused.
- Only modules in src/ can import it. Other programs run the command with `--json`.
