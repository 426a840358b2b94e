# Notes

## Open questions about the spec
The spec is a short brief. These are the choices most likely to need a planner's word.

- **May floor area move between the zones of a split lot?** Here it may. Each piece of land earns
  floor area and coverage at its own ratio, and the building may spend the total anywhere on the
  lot. Heights, setbacks and uses hold where each part of the building stands. A city that holds
  each zone to its own floor area would refuse some buildings that this allows.
- **May an overlay loosen a zone?** Here it can't. Every rule that covers a place holds there.
- **May an older building trade one violation for another of the same size?** Here it can't. Floor
  that is moved or rebuilt at another level is new, and has to meet today's rules.
- **Do a bonus and a special permission add up?** Here they don't. The ceiling for a permission
  stays where the table puts it.

## Rules that must always hold
1. Every square meter of my floor is counted or exempted exactly once.
2. An older building's protected violation never permits a new or larger one.
3. A bonus relaxes only the limit that it names, and never by more than its cap.
4. I'm told "allowed" only if nothing is over a limit, apart from what's protected. Each excess
   comes with its size and the rule behind it.
5. Every part of my building answers to the zone and the overlays that it stands in, however I cut
   it into rectangles.
6. A mistake in the files, such as a misspelled name or unzoned land, is refused and never guessed at.
