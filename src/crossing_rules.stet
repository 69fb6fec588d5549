// What it means for a route to go straight through a wall. Only claims use this.
import ./building { Wall }
import ./crossings { Crossing }
import ./dogleg_rules { is_in_dogleg }
import ./geometry { Cuboid }
import ./routes { Route }
import ./site { Site }
import ./stretches { Stretch }

// Says that the segment is in the wall, if only with its insulation.
pub spec fn is_in_wall(route: Route, wall: Wall, at: Int) -> Bool {
  0 <= at < route.segments.size and route.segments[at].solid().overlaps(wall.box)
}

spec fn is_bare_in_wall(route: Route, wall: Wall, at: Int) -> Bool {
  0 <= at < route.segments.size and route.segments[at].bare.overlaps(wall.box)
}

pub spec fn enters(route: Route, wall: Wall, at: Int) -> Bool {
  is_in_wall(route, wall, at)
    and route.runs_along(at, wall.across())
    and not is_in_dogleg(route, wall, at)
}

pub spec fn is_in_plane(box: Cuboid, wall: Wall) -> Bool {
  box.span(wall.across()).overlaps(wall.box.span(wall.across()))
}

pub spec fn is_fitting_in_front(route: Route, wall: Wall, at: Int) -> Bool {
  0 <= at < route.segments.size
    and not is_in_plane(route.segments[at].bare, wall)
    and route.is_in_line(at, wall.across())
    and route.runs_along(at, wall.across())
}

// Says that the segment lies beside the one before it, as seen through the wall, and that neither
// is a fitting on a duct's side.
pub spec fn turns_aside(route: Route, wall: Wall, at: Int) -> Bool {
  opaque
  if not (0 < at < route.segments.size) { return false }
  (from, to) = (route.segments[at - 1].bare, route.segments[at].bare)
  not (from.span(wall.along()).overlaps(to.span(wall.along())) and from.z.overlaps(to.z))
    and not route.is_side_fitting(at - 1, wall.across())
    and not route.is_side_fitting(at, wall.across())
}

// Says that the stretch begins and ends in the wall, and doesn't turn.
pub spec fn runs_straight(route: Route, wall: Wall, stretch: Stretch) -> Bool {
  stretch.first <= stretch.last
    and enters(route, wall, stretch.first)
    and enters(route, wall, stretch.last)
    and every at in stretch.first + 1..stretch.last + 1 { carries_on(route, wall, at) }
}

pub spec fn carries_on(route: Route, wall: Wall, at: Int) -> Bool {
  (is_fitting_in_front(route, wall, at) or enters(route, wall, at))
    and not turns_aside(route, wall, at)
}

// Insulation doesn't count toward reaching a face.
pub spec fn reaches_both_faces(route: Route, wall: Wall, stretch: Stretch) -> Bool {
  (axis, faces) = (wall.across(), wall.box.span(wall.across()))
  reaches_low = any at in stretch.first..stretch.last + 1 {
    is_bare_in_wall(route, wall, at) and route.segments[at].bare.span(axis).low <= faces.low
  }

  reaches_low and any at in stretch.first..stretch.last + 1 {
    is_bare_in_wall(route, wall, at) and route.segments[at].bare.span(axis).high >= faces.high
  }
}

pub spec fn goes_through(route: Route, wall: Wall, stretch: Stretch) -> Bool {
  runs_straight(route, wall, stretch) and reaches_both_faces(route, wall, stretch)
}

// Says that `outline` contains each of the stretch's segments that's in the wall, with insulation.
pub spec fn encloses(outline: Cuboid, route: Route, wall: Wall, stretch: Stretch) -> Bool {
  every at in stretch.first..stretch.last + 1 {
    if is_in_wall(route, wall, at) { outline.contains(route.segments[at].solid()) }
  }
}

spec fn is_outline(outline: Cuboid, route: Route, wall: Wall, stretch: Stretch) -> Bool {
  encloses(outline, route, wall, stretch) and every box: Cuboid {
    if encloses(box, route, wall, stretch) { box.contains(outline) }
  }
}

pub spec fn is_real(site: Site, crossing: Crossing) -> Bool {
  route = site.routes.get(crossing.route) else return false
  wall = site.building.walls.get(crossing.wall) else return false
  goes_through(route, wall, crossing.inside)
    and is_outline(crossing.outline, route, wall, crossing.inside)
}

// Says that the segment is in the crossing, or that it needs space in the wall and leads there.
pub spec fn is_at_crossing(site: Site, crossing: Crossing, at: Size) -> Bool {
  route = site.routes.get(crossing.route) else return false
  wall = site.building.walls.get(crossing.wall) else return false
  segment = route.segments.get(at) else return false
  crossing.inside.first <= at <= crossing.inside.last
    or (segment.envelope().overlaps(wall.box)
      and (every step in at..crossing.inside.first { leads_to(route, wall, step) })
      and every step in crossing.inside.last + 1..at + 1 { leads_to(route, wall, step) })
}

pub spec fn leads_to(route: Route, wall: Wall, at: Int) -> Bool {
  0 <= at < route.segments.size
    and route.runs_along(at, wall.across())
    and (route.segments[at].envelope().overlaps(wall.box) or route.is_in_line(at, wall.across()))
}
