// A lot's fringe: the ground that's outside it, but within its site's tolerance. It's no part of
// the lot and earns nothing, but each piece has the districts of the land beside it.
import ./geometry { Outline, Segment, Stretch }
import ./lot
import ./patches { Patch, swept }
import ./tracts { Tract }
import ./units { Amount }

// Some of the lot's outline, and the districts of the land that's just inside it.
data Rim { districts: List<Text>, edge: Segment, stretch: Stretch }

// The rims cover the outline once, in its order.
fn rims_of(outline: Outline, lands: [Tract]) -> List<Rim> {
  outline.edges.flat_map(edge => {
    var rims = lands.flat_map(land => land.patches.filter_map(patch => Rim {
      districts: land.districts,
      edge,
      stretch: try patch.stretch_of(edge),
    }))

    rims.sort_with((a, b) => a.stretch.from.is_below(b.stretch.from))
    rims
  })
}

fn Rim.straight_across(self, tolerance: Amount) -> Patch {
  box = @edge.bounds()
  is_steep = box.back - box.front >= box.right - box.left
  if is_steep { swept(@edge, @stretch, tolerance, 0) } else { swept(@edge, @stretch, 0, tolerance) }
}

// `lands` has to be all the ground inside the outline. Each rim first gets the ground that's
// straight across from it, so that a house which ends at a zone's line takes nothing from the next
// zone.
pub fn around(outline: Outline, lands: [Tract], tolerance: Amount) -> List<Tract> {
  claim tolerance != 0 or result.is_empty()

  if tolerance == 0 { return [] }

  rims = rims_of(outline, lands)
  bands = rims.map(rim => (rim.districts, rim.straight_across(tolerance)))
    + rims.map(rim => (rim.districts, swept(rim.edge, rim.stretch, tolerance, tolerance)))
  var groups = Map<List<Text>, List<Patch>>()
  for at, (districts, band) in bands {
    var pieces = band.outside(outline)
    for (_, earlier) in bands[..at] {
      if earlier.bounds.gap(band.bounds) >= 0 { continue }
      pieces = pieces.flat_map(piece => piece.without(earlier))
    }

    if not pieces.is_empty() { groups.get_or_insert(districts, []).append(pieces) }
  }

  groups.map((districts, pieces) => Tract(districts, pieces))
}
