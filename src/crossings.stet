// Finds where routes go straight through walls.
import ./building { Wall }
import ./geometry { Cuboid }
import ./routes { Route }
import ./site { Site }

// Some segments in a row, by their positions in a route.
pub data Stretch { first: Size, last: Size }

pub fn Stretch.has(self, at: Size) -> Bool { @first <= at <= @last }

pub data Crossing {
  route: Size,
  wall: Size,
  inside: Stretch,    // From the first segment in the wall, if only with insulation, to the last.
  approach: Stretch,  // Those, and the ones that lead to them whose maintenance space is in it.
  outline: Cuboid,    // This encloses the solids of the segments that are in the wall.
}

// Returns a route's crossings. Those of each wall are in the order of its segments.
pub fn find_crossings(site: Site, route: Size) -> List<Crossing> {
  claim every crossing in result { crossing.route == route }

  var crossings = List<Crossing>()
  for wall, stretches in stretches_by_wall(site, site.routes[route]) {
    for inside in stretches {
      if as_crossing(site, route, wall, inside) is some(crossing) { crossings.push(crossing) }
    }
  }

  crossings
}

// Returns the stretches in which the route runs straight into a wall, whether or not it comes out.
fn stretches_by_wall(site: Site, route: Route) -> Map<Size, List<Stretch>> {
  var by_wall = Map<Size, List<Stretch>>()
  for at, segment in route.segments {
    for part in site.parts_in(segment.solid()) {
      :wall(wall_id) = part else continue
      wall = site.building.walls[wall_id]
      if not route.runs_along(at, wall.across()) { continue }

      edit stretches = by_wall.get_or_insert(wall_id, [])
      if edit stretches.last() is some(latest)
          and only_fittings_between(route, latest.last, at, wall)
          and not is_dogleg(route, at, wall) {
        latest.last = at
      } else {
        stretches.push(Stretch { first: at, last: at })
      }
    }
  }

  by_wall
}

// A duct or its insulation may reach into the wall past fittings that are in line in front of it,
// such as flanges. Those don't divide a crossing.
fn only_fittings_between(route: Route, earlier: Size, later: Size, wall: Wall) -> Bool {
  axis = wall.across()
  reach = route.segments[earlier].solid().hull(route.segments[later].solid()).span(axis)
  for at in earlier + 1..later {
    ends = route.segments[at].bare.span(axis)

    // Beyond their reach, the route has to turn to come back, so there's no need to follow it.
    if not ends.overlaps(reach) { return false }
    if ends.overlaps(wall.box.span(axis)) { return false }  // It's beside the wall, or turns in it.
    if not (route.is_in_line(at, axis) and route.runs_along(at, axis)) { return false }
  }

  true
}

// Says whether the route steps aside within the wall's thickness to reach this segment. Such a turn
// has no box of its own, so both segments may still run toward the wall.
fn is_dogleg(route: Route, at: Size, wall: Wall) -> Bool {
  before = route.segments.get(at - 1)?.bare else return false
  (bare, axis) = (route.segments[at].bare, wall.across())
  before.span(axis).overlaps(wall.box.span(axis))
    and bare.span(axis).overlaps(wall.box.span(axis))
    and not wall.hole_for(before).overlaps(wall.hole_for(bare))
    and not (route.is_in_line(at - 1, axis) or route.is_in_line(at, axis))
}

fn as_crossing(site: Site, route_id: Size, wall_id: Size, inside: Stretch) -> Crossing? {
  route = site.routes[route_id]
  wall = site.building.walls[wall_id]
  var bare = route.segments[inside.first].bare, outline = route.segments[inside.first].solid()
  for segment in route.segments[inside.first..inside.last + 1] {
    if not segment.solid().overlaps(wall.box) { continue }
    bare = bare.hull(segment.bare)
    outline = outline.hull(segment.solid())
  }

  // A duct that stops inside the wall hasn't crossed it, even if its insulation comes out.
  if not bare.span(wall.across()).contains(wall.box.span(wall.across())) { return none }

  approach = stretch_around(route, inside, at => approaches(route, at, wall))
  Crossing { route: route_id, wall: wall_id, inside, approach, outline }
}

fn approaches(route: Route, at: Size, wall: Wall) -> Bool {
  route.segments[at].envelope().overlaps(wall.box) and route.runs_along(at, wall.across())
}

// Goes both ways from `start`, for as long as the segments belong.
fn stretch_around(route: Route, start: Stretch, belongs: fn(Size) -> Bool) -> Stretch {
  var first = start.first, last = start.last
  while first > 0 and belongs(first - 1) { first -= 1 }
  while last + 1 < route.segments.size and belongs(last + 1) { last += 1 }
  Stretch { first, last }
}
