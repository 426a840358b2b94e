# Notes

## Open questions about the spec
The spec is a short brief. These are the choices most likely to need a planner's word.

- **Should each district have its own cap on an exemption?** Here `percent_of_base` is of the whole
  lot's limit, and the whole building shares it. So one zone's ratio can make more stairs exempt in
  another. Counted floor still keeps to each district's limit.
- **Should one stray outline get a warning?** Here a zone or an overlay that's drawn in several
  pieces gets none if any piece is on the lot, since its rules were applied.
- **Should a gap between rows be refused if it can't matter?** Here it is, as with rear setbacks on
  a lot that has no rear.

## Rules that must always hold
1. Every square meter of my floor is counted or exempted exactly once.
2. An older building's protected violation never permits a new or larger one.
3. A bonus relaxes only the limit that it names, and never by more than its cap.
4. I'm told "allowed" only if nothing is over a limit, apart from what's protected. Each excess
   comes with its size and the rule behind it.
5. Every part of my building answers to the zone and the overlays that it stands in, however I cut
   it into rectangles.
6. A mistake in the files, such as a misspelled name or unzoned land, is refused and never guessed at.
7. No new floor is allowed more than 10 cm into its front setback, measured from the street's line,
   wherever the boundary lies.
8. Floor area that one district earns, by its ratio or a bonus, never lets me exceed another's,
   however I cut or list my spaces.

## Other rules
### Boundaries
- A boundary is a front if a street's line runs along it, within 10 cm, for all but half a meter. One
  that's only partly on a street is refused, as are a street that's on no boundary and a lot with none.
  A boundary that draws away from the line at under about 11 degrees, as at a very sharp tip, is
  partly on the street, and needs a corner where it's 10 cm away.
- A site is refused if a street's line passes inside the lot, over 10 cm from every boundary.
- A boundary on two streets' lines, such as a cut corner, fronts the wider.
- A rear faces away from the widest street, by less than 45 degrees. Of two as wide, the first listed
  counts. Every other boundary is a side. A frontage that bends counts as running straight between
  its ends.
- A lot may have no rear, as when one street bends around two sides of a square.
- Where a district has no rear setback for the lot's street, its side setback holds at the rear.
  An older building needs `side_setback` protected for that.
- Where a district's floor above ground comes over 10 cm nearer to a street's line than it comes to
  any boundary that fronts that street, each front setback row gets one more finding, measured to
  the line. The two distances are compared as they're reported, in whole millimeters. A street with
  no front of its own always gets that finding.
- A front setback follows the width of its own street. Every other limit follows the widest street.

### Measuring
- A limit may be met exactly. A setback is the shortest distance to the boundary, at any angle.
- The ground is level, and height is to the top of the highest floor that has a space there.
- Every space above ground, even an exempt one or an overhang, counts for setbacks and coverage.
  Basements don't, but they count for uses and floor area.
- Floor outside the lot is always prohibited, and is never protected.
- Geometry is exact, except that a `grid` rounds each map point to the nearest millimeter. Reported
  numbers are rounded to a millimeter or a square millimeter, in a way that changes no verdict,
  except in deciding whether a street's line gets a finding.
- A limit or a bonus that falls between millimeters is rounded to the strict side. So at a slanted
  boundary, a setback of 0.9995 m isn't met by 0.9997 m.

### Zones and exemptions
- A lot is checked only against the rule table that it was read with. Any other table is refused.
- Land under two zones' outlines obeys both. A zone or an overlay that misses the lot is ignored,
  with a warning.
- Overlays only tighten. Every rule that covers a place holds there.
- Any sliver of a zone counts. It brings its limits onto the floor that stands in it, and earns the
  whole of a bonus whose cap is an `amount`, though only for its own floor.
- Outlines that share a line on the map still share it on a `grid`.
- The check is refused if a district on the lot has rows of one kind for both narrower and wider
  streets, and none for a width that it follows. That holds even if nothing stands in the district,
  or the lot has no boundary of that kind. A width that's beyond all the rows has no limit.
- All land needs a floor area limit and a coverage limit, or the check is refused.
- The whole lot's limits on floor area and coverage are what each piece of land earns at its lowest
  ratio.
- A district that has only part of the lot also gets a finding for each of its floor area rows, even
  if nothing stands in it. The limit is the row's ratio of the district's land, plus the bonuses
  that name the row, and the row's `with_permission` sets the ceiling. An overlay's coverage rows
  work the same way, but zones share their coverage. The measure is rounded up, and the limit down.
- A space takes the first exemption that fits it, and whatever is over that one's cap is counted.
  The spaces that are listed first get the cap in the table of spaces, with floors before basements.
  In a district's findings, all the floor that shares the cap counts in the same proportion.
- `percent_of_floor` is of the floor's spaces that aren't under that exemption. `percent_of_base` is
  of the lot's floor area limit before any bonus, and is shared by the whole building.

### Bonuses
- Public space counts where it's on the lot, in any zone, and has no floor above it. Two public spaces
  can't overlap, so each square meter earns one bonus.
- All the spaces for one bonus are added up, against one `min_area` and one cap. Different bonuses
  that name the same limit add up, each to its own cap.
- A bonus and a permission don't add up within one row, whose ceiling stays where the table puts it.
  They may in the whole lot's ceiling, where each piece of land takes the better of the two.
- In the whole lot's limit, a bonus to a ratio is spread evenly over its district's land, and is
  lost where another ratio is stricter.

### Older buildings
- Floor is kept if older floor was in the same place, at the same height, with a ceiling no lower.
  Other floor is new. The two are judged separately for height, setbacks and uses.
- Older violations can't be traded. Floor that's moved, or rebuilt at another level, has to meet
  today's rules, so lowering one ceiling by a millimeter makes every floor above it new.
- Kept floor near a street's line stays protected when the part that was near the frontage is pulled
  down.
- A protected use has to stay the same use in the same place.
- An excess of floor area is protected only if it doesn't grow, and no new floor is counted. Floor
  that had an exemption and changes its use is new.
- An excess of coverage is protected only if kept floor covers all of the ground that's covered.
- For a district's own floor area or coverage, those two rules look only at that district. New floor
  elsewhere can still make the excess grow, by using up an exemption's cap.
- Giving up public space, so that a limit gets tighter, ends the protection for that limit.

### Warnings
- There's one for each zone or overlay that has an outline and none of the lot, even if it touches
  it.
- There's one for floor area, and one for coverage, if bonuses raise the whole lot's limit by less
  than they earned. Everywhere else, the reports give what a bonus earned.
- Warnings change no verdict or exit code.

### The library
- Only modules in src/ can import it. Other programs run the command with `--json`.
