// A lot's fringe: the ground that's outside it, but within its survey tolerance. It's no part of
// the lot and earns nothing, but each piece has the districts of the land beside it.
import ./geometry { Outline }
import ./lot { Land }
import ./patches { Patch, Stretch }
import ./units { Amount }

// Some of the lot's outline, and the districts of the land that's just inside it.
data Rim { districts: List<Text>, stretch: Stretch }

// The rims cover the outline once, in its order.
fn rims_of(outline: Outline, lands: [Land]) -> List<Rim> {
  outline.edges.flat_map(edge => {
    var rims = lands.flat_map(land => land.patches.filter_map(patch => Rim {
      districts: land.districts,
      stretch: try patch.stretch_of(edge),
    }))

    rims.sort_with((a, b) => a.stretch.start.is_below(b.stretch.start))
    rims
  })
}

fn straight_across(stretch: Stretch, tolerance: Amount) -> Patch {
  box = stretch.edge.bounds()
  is_steep = box.back - box.front >= box.right - box.left
  if is_steep { stretch.swept(tolerance, 0) } else { stretch.swept(0, tolerance) }
}

// `lands` has to be all the ground inside the outline. Each rim first gets the ground that's
// straight across from it, so that a house which ends at a zone's line takes nothing from the next
// zone.
pub fn around(outline: Outline, lands: [Land], tolerance: Amount) -> List<Land> {
  claim tolerance != 0 or result.is_empty()

  if tolerance == 0 { return [] }

  rims = rims_of(outline, lands)
  reaches = rims.map(rim => (rim.districts, straight_across(rim.stretch, tolerance)))
    + rims.map(rim => (rim.districts, rim.stretch.swept(tolerance, tolerance)))
  var groups = Map<List<Text>, List<Patch>>()
  for at, (districts, reach) in reaches {
    var pieces = reach.outside(outline)
    for (_, earlier) in reaches[..at] {
      if earlier.bounds.gap(reach.bounds) >= 0 { continue }
      pieces = pieces.flat_map(piece => piece.without(earlier))
    }

    if not pieces.is_empty() { groups.get_or_insert(districts, []).append(pieces) }
  }

  groups.map((districts, pieces) => Land(districts, pieces))
}
