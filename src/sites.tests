// Builds sites for tests, as values. To vary one, write `Site { ..plot, tolerance: 0.02 }`.
import ./building { Plan }
import ./lot { Corner, MappedStreet, Region, Site }
import ./older { OlderPlan }
import ./rules { Kind }
import ./units { Coordinate, Length }

pub fn box(
  left: Coordinate,
  front: Coordinate,
  right: Coordinate,
  back: Coordinate,
) -> List<Corner> {
  [(left, front), (right, front), (right, back), (left, back)]
}

pub fn region(name: Str, take outline: List<Corner>? = none) -> Region { Region { name, outline } }

pub fn street(name: Str, width: Length, take line: List<Corner>) -> MappedStreet {
  MappedStreet { name, width, line }
}

// An 8 m street, whose line is along this y.
pub fn road_at(y: Coordinate) -> MappedStreet { street("路", 8, [(-50, y), (50, y)]) }

// A lot for the tables in examples/, on that street at y = 0.
pub fn sample_site(
  take zones: List<Region>,
  take outline: List<Corner> = box(0, 0, 20, 30),
) -> Site {
  Site { outline, streets: [road_at(0)], zones, grid: none, older: none }
}

// A lot for the fixtures' town, on an 8 m street along y = 0.
pub fn town_site(take zones: List<Region>, take outline: List<Corner> = box(0, 0, 20, 30)) -> Site {
  Site { ..sample_site(zones, outline), streets: [street("Main", 8, [(-9, 0), (99, 0)])] }
}

// The lot with one more street, which is listed first.
pub fn with_street(plot: Site, take first: MappedStreet) -> Site {
  Site { ..plot, streets: [first] + plot.streets }
}

pub fn with_overlay(plot: Site, name: Str, take outline: List<Corner>? = none) -> Site {
  Site { ..plot, overlays: plot.overlays + [region(name, outline)] }
}

pub fn with_older(plot: Site, take protected: List<Kind>, take building: Plan) -> Site {
  Site { ..plot, older: OlderPlan { protected, building } }
}
