// Short ways to build the values that tests need.
import ./geometry { Cuboid, Span }
import ./routes { Route, Segment }

pub fn cuboid(x: (Int, Int), y: (Int, Int), z: (Int, Int)) -> Cuboid {
  Cuboid { x: Span(x.0, x.1), y: Span(y.0, y.1), z: Span(z.0, z.1) }
}

pub fn route_of(segments: [Segment]) -> Route { Route { trade: "air", name: "A", segments } }
pub fn bare_route(boxes: [Cuboid]) -> Route { route_of(boxes.map(bare => Segment { bare })) }
