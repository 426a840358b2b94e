// Builds sites for tests, as values. To vary one, write `Site { ..plot, tolerance: 0.02 }`.
import ./building { Plan }
import ./lot { Corner, MappedStreet, Region, Site }
import ./older { OlderPlan }
import ./rules { Kind }
import ./units { Coordinate, Length }

pub fn box(
  left: Coordinate,
  front: Coordinate,
  right: Coordinate,
  back: Coordinate,
) -> List<Corner> {
  [(left, front), (right, front), (right, back), (left, back)]
}

pub fn region(name: Str, take outline: List<Corner>? = none) -> Region { Region { name, outline } }

pub fn street(name: Str, width: Length, take line: List<Corner>) -> MappedStreet {
  MappedStreet { name, width, line }
}

// An 8 m street, whose line is along this y.
pub fn road_at(y: Coordinate) -> MappedStreet { street("路", 8, [(-50, y), (50, y)]) }

// A lot on that street at y = 0, with no overlay, tolerance or older building.
pub fn road_site(take zones: List<Region>, take outline: List<Corner> = box(0, 0, 20, 30)) -> Site {
  Site { outline, streets: [road_at(0)], zones, grid: none, older: none }
}

pub fn with_older(plot: Site, take protected: List<Kind>, take building: Plan) -> Site {
  Site { ..plot, older: OlderPlan { protected, building } }
}
