// Finds where routes go straight through walls.
import ./building { Wall }
import ./geometry { Cuboid }
import ./routes { Route }
import ./site { Site }

// Some segments in a row, by their positions in a route.
pub data Stretch { first: Size, last: Size }

pub fn Stretch.has(self, at: Size) -> Bool { @first <= at <= @last }

pub data Crossing {
  route: Size,
  wall: Size,
  inside: Stretch,    // The segments that are in the wall, if only with their insulation.
  approach: Stretch,  // Those, and the ones in line with them whose maintenance space is in it.
  outline: Cuboid,    // This encloses the solids of the segments that are inside.
}

// Returns a route's crossings, in the order of its segments.
pub fn find_crossings(site: Site, route: Size) -> List<Crossing> {
  claim every crossing in result { crossing.route == route }

  var crossings = List<Crossing>()
  for at, segment in site.routes[route].segments {
    for part in site.parts_in(segment.solid()) {
      if part is :wall(wall) and crossing_from(site, route, at, wall) is some(crossing) {
        crossings.push(crossing)
      }
    }
  }

  crossings
}

// Returns the crossing that begins with the segment at `first`, if there is one.
fn crossing_from(site: Site, route_id: Size, first: Size, wall_id: Size) -> Crossing? {
  route = site.routes[route_id]
  wall = site.building.walls[wall_id]
  if not enters(route, first, wall) { return none }
  if first > 0 and enters(route, first - 1, wall) { return none }

  inside = stretch_around(route, first, at => enters(route, at, wall))
  var bare = route.segments[first].bare, outline = route.segments[first].solid()
  for segment in route.segments[first..inside.last + 1] {
    bare = bare.hull(segment.bare)
    outline = outline.hull(segment.solid())
  }

  // A duct that stops inside the wall hasn't crossed it, even if its insulation comes out.
  if not bare.span(wall.across()).contains(wall.box.span(wall.across())) { return none }

  approach = stretch_around(route, first, at => approaches(route, at, wall))
  Crossing { route: route_id, wall: wall_id, inside, approach, outline }
}

fn enters(route: Route, at: Size, wall: Wall) -> Bool {
  route.segments[at].solid().overlaps(wall.box) and route.runs_along(at, wall.across())
}

fn approaches(route: Route, at: Size, wall: Wall) -> Bool {
  route.segments[at].envelope().overlaps(wall.box) and route.runs_along(at, wall.across())
}

// Goes both ways from the segment at `start`, for as long as the segments belong.
fn stretch_around(route: Route, start: Size, belongs: fn(Size) -> Bool) -> Stretch {
  var first = start, last = start
  while first > 0 and belongs(first - 1) { first -= 1 }
  while last + 1 < route.segments.size and belongs(last + 1) { last += 1 }
  Stretch { first, last }
}
