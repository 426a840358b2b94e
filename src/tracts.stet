// Pieces of ground, sorted by their zones and overlays. Three words keep their meanings everywhere:
// "land" is on the lot, "fringe" is outside it but within the site's tolerance, and "ground" may be
// either.
import ./fraction { Fraction }
import ./patches { Patch }
import ./rectangles { Rectangle }
import ./rules { District }

// Land that's in just these zones and overlays, or fringe that's beside such land.
pub data Tract { districts: List<Text>, area: Fraction, patches: List<Patch> } where area.sign() > 0

pub fn Tract.new(take districts: List<Text>, take pieces: List<Patch>) -> Tract {
  Tract { districts, area: fraction.total(pieces.map(piece => piece.area())), patches: pieces }
}

pub fn area_of(ground: [Tract]) -> Fraction {
  claim result.top() >= 0 and (ground.is_empty() or result.top() > 0)

  fraction.total(ground.map(tract => tract.area))
}

// What lies under a rectangle, if any of it does.
pub fn Tract.under(self, rectangle: Rectangle) -> Tract? {
  claim if result is some(piece) {
    not piece.patches.is_empty() and piece.districts == @districts
  }

  pieces = @patches.filter_map(patch => patch.under(rectangle))
  if pieces.is_empty() { none } else { Tract(@districts, pieces) }
}

pub fn under(ground: [Tract], rectangle: Rectangle) -> List<Tract> {
  claim every piece in result {
    not piece.patches.is_empty() and any tract in ground { tract.districts == piece.districts }
  }

  ground.filter_map(tract => tract.under(rectangle))
}

pub fn Tract.is_under(self, rectangle: Rectangle, district: Str) -> Bool {
  @districts.has(district) and @patches.any(patch => patch.under(rectangle) is not none)
}

pub spec fn has_tract_in(ground: [Tract], district: District) -> Bool {
  ground.any(tract => tract.districts.has(district.name))
}

// Where a limit on floor area or coverage holds. A district's own counts its land and the fringe
// beside that. The whole lot's counts everything, even what's beyond the tolerance.
pub type Extent = whole_lot | district(Text)

pub fn Extent.has(self, tract: Tract) -> Bool {
  match self {
    :whole_lot => true
    :district(name) => tract.districts.has(name)
  }
}
