// Finds where routes go straight through walls.
part proofs/crossings

import ./building { Wall }
import ./crossing_rules as rules
import ./entries { are_entries, entries_by_wall, has_all_entries }
import ./geometry { Cuboid }
import ./routes { Route }
import ./site { Site }
import ./stretches { Stretch, straight_stretches }

pub data Crossing {
  route: Size,
  wall: Size,
  inside: Stretch,  // From the first segment in the wall, if only with insulation, to the last.
  outline: Cuboid,  // This encloses the solids of the segments that are in the wall.
}

// Returns a route's crossings. Those of each wall are in the order of its segments.
pub fn find_crossings(site: Site, route: Size) -> List<Crossing> {
  claim every crossing in result { crossing.route == route and rules.is_real(site, crossing) }

  // None is missed, and no segment is in two crossings of one wall.
  claim every wall in 0..site.building.walls.size { has_all_of_wall(result, site, route, wall) }
  claim are_in_order(result)

  by_wall = entries_by_wall(site, route)
  var crossings = List<Crossing>()
  walls = by_wall.keys()
  for done, wall in walls {
    invariant every crossing in crossings {
      crossing.route == route and rules.is_real(site, crossing) and walls[..done].has(crossing.wall)
    }

    invariant are_in_order(crossings)
    invariant every other in walls[..done] { has_all_of_wall(crossings, site, route, other) }

    found = crossings_of_wall(site, route, wall, by_wall[wall])
    prove not walls[..done].has(wall)
    proof joined_in_order(crossings, found)
    proof joining_loses_none(crossings, found, site, route)
    crossings.append(found)
  }

  prove every wall in 0..site.building.walls.size {
    if not by_wall.has(wall) { has_all_of_wall(crossings, site, route, wall) }
  }

  prove every wall in 0..site.building.walls.size { by_wall.has(wall) == walls.has(wall) }
  prove every wall in 0..site.building.walls.size {
    if walls.has(wall) { has_all_of_wall(crossings, site, route, wall) }
  }

  crossings
}

// Says that each stretch that goes through the wall is part of one of the crossings.
pub spec fn has_all_of_wall(crossings: [Crossing], site: Site, route: Size, wall: Size) -> Bool {
  every stretch: Stretch {
    if rules.goes_through(site.routes[route], site.building.walls[wall], stretch) {
      any crossing in crossings { crossing.wall == wall and crossing.inside.covers(stretch) }
    }
  }
}

pub spec fn are_in_order(crossings: [Crossing]) -> Bool {
  every later in 0..crossings.size, earlier in 0..later {
    crossings[earlier].wall != crossings[later].wall
      or crossings[earlier].inside.last < crossings[later].inside.first
  }
}

fn crossings_of_wall(
  site: Site,
  route_id: Size,
  wall_id: Size,
  entering: [Size],
) -> List<Crossing> {
  spec route = site.routes[route_id]
  spec wall = site.building.walls[wall_id]
  proved require route_id < site.routes.size, wall_id < site.building.walls.size
  proved require are_entries(entering, route, wall, route.segments.size)
  proved require has_all_entries(entering, route, wall, route.segments.size)
  claim has_all_of_wall(result, site, route_id, wall_id)
  claim are_in_order(result)
  claim every crossing in result { crossing.is_of(site, route_id, wall_id) }

  stretches = straight_stretches(site.routes[route_id], site.building.walls[wall_id], entering)
  var crossings = List<Crossing>()
  for done, inside in stretches {
    invariant every crossing in crossings { crossing.is_of(site, route_id, wall_id) }
    invariant every crossing in crossings, later in done..stretches.size {
      crossing.inside.last < stretches[later].first
    }

    invariant every stretch in stretches[..done] {
      if rules.reaches_both_faces(route, wall, stretch) {
        any crossing in crossings { crossing.inside == stretch }
      }
    }

    if as_crossing(site, route_id, wall_id, inside) is some(crossing) {
      prove crossing.is_of(site, route_id, wall_id)
      crossings.push(crossing)
    }
  }

  prove every run: Stretch, stretch: Stretch {
    if stretch.covers(run) and rules.reaches_both_faces(route, wall, run) {
      rules.reaches_both_faces(route, wall, stretch)
    }
  }

  crossings
}

// Says that this is a real crossing of the wall by the route.
spec fn Crossing.is_of(self, site: Site, route_id: Size, wall_id: Size) -> Bool {
  @route == route_id and @wall == wall_id and rules.is_real(site, self)
}

fn as_crossing(site: Site, route_id: Size, wall_id: Size, inside: Stretch) -> Crossing? {
  proved require route_id < site.routes.size, wall_id < site.building.walls.size
  proved require rules.runs_straight(site.routes[route_id], site.building.walls[wall_id], inside)
  claim (result is not none)
    == rules.reaches_both_faces(site.routes[route_id], site.building.walls[wall_id], inside)
  claim if result is some(crossing) {
    crossing.is_of(site, route_id, wall_id) and crossing.inside == inside
  }

  route = site.routes[route_id]
  wall = site.building.walls[wall_id]
  if not reaches_both_faces(route, wall, inside) { return none }

  var outline = route.segments[inside.first].solid()
  for at in inside.first + 1..inside.last + 1 {
    invariant every done in inside.first..at {
      if rules.is_in_wall(route, wall, done) { outline.contains(route.segments[done].solid()) }
    }

    invariant every box: Cuboid {
      if rules.encloses(box, route, wall, inside) { box.contains(outline) }
    }

    solid = route.segments[at].solid()
    if solid.overlaps(wall.box) { outline = outline.hull(solid) }
  }

  Crossing { route: route_id, wall: wall_id, inside, outline }
}

// A duct that stops in the wall or passes its edge hasn't crossed it, wherever its insulation goes.
fn reaches_both_faces(route: Route, wall: Wall, stretch: Stretch) -> Bool {
  claim result == rules.reaches_both_faces(route, wall, stretch)

  (axis, faces) = (wall.across(), wall.box.span(wall.across()))
  segments = route.segments[stretch.first..stretch.last + 1]
  segments.any(one => one.bare.overlaps(wall.box) and one.bare.span(axis).low <= faces.low)
    and segments.any(one => one.bare.overlaps(wall.box) and one.bare.span(axis).high >= faces.high)
}

// Says whether the segment can do without its maintenance space in the crossed wall.
pub fn is_at_crossing(site: Site, crossing: Crossing, at: Size) -> Bool {
  claim result == rules.is_at_crossing(site, crossing, at)

  route = site.routes[crossing.route]
  wall = site.building.walls[crossing.wall]
  needs_space_in_wall = route.segments[at].envelope().overlaps(wall.box)
  crossing.inside.has(at)
    or (needs_space_in_wall
      and all_lead_to(route, wall, at, crossing.inside.first)
      and all_lead_to(route, wall, crossing.inside.last + 1, at + 1))
}

fn all_lead_to(route: Route, wall: Wall, start: Size, end: Size) -> Bool {
  claim result == every at in start..end { rules.leads_to(route, wall, at) }

  axis = wall.across()
  for at in start..end {
    if not route.runs_along(at, axis) { return false }
    if not (route.segments[at].envelope().overlaps(wall.box) or route.is_in_line(at, axis)) {
      return false
    }
  }

  true
}
