// Short ways to build the values that tests need.
import ./building { Beam, Building, Wall }
import ./geometry { Cuboid, Span }
import ./routes { Route, Segment }
import ./site { Site }

pub fn cuboid(x: (Int, Int), y: (Int, Int), z: (Int, Int)) -> Cuboid {
  Cuboid { x: Span(x.0, x.1), y: Span(y.0, y.1), z: Span(z.0, z.1) }
}

pub fn route_of(segments: [Segment]) -> Route { Route { trade: "air", name: "A", segments } }
pub fn bare_route(boxes: [Cuboid]) -> Route { route_of(boxes.map(bare => Segment { bare })) }

pub fn named(name: Str, segments: [Segment], joins: [Text] = []) -> Route {
  Route { trade: "air", name, segments, joins }
}

pub fn from_other_end(route: Route) -> Route {
  Route { ..route, segments: route.segments.reversed() }
}

// This is 10 m long, 200 mm thick and 4 m high, and routes cross it along y.
pub fn long_wall() -> Wall {
  Wall { name: "W", box: cuboid((0, 10_000), (0, 200), (0, 4000)), edge_distance: 100 }
}

pub fn hall(routes: [Route], beams: [Cuboid] = [], walls: List<Wall> = [long_wall()]) -> Site {
  building = Building {
    walls,
    beams: beams.map(box => Beam { name: "B", box }),
    clearance: 20,
    merge_distance: 150,
  }

  Site(building, routes)
}

// A piece of a 400 by 300 duct that's square to `long_wall`.
pub fn duct(y: (Int, Int)) -> Cuboid { cuboid((1000, 1400), y, (2000, 2300)) }

// Moves a box east or upward by just its own width or height, so that it lies against where it was.
pub fn moved_aside(box: Cuboid, is_upward: Bool = false) -> Cuboid {
  if is_upward {
    Cuboid { ..box, z: Span(box.z.high, box.z.high + box.z.length()) }
  } else {
    Cuboid { ..box, x: Span(box.x.high, box.x.high + box.x.length()) }
  }
}

// A hole through `long_wall`.
pub fn hole(x: (Int, Int), z: (Int, Int)) -> Cuboid { cuboid(x, (0, 200), z) }
