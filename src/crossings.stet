// Finds where routes go straight through walls.
import ./building { Wall }
import ./crossing_rules as rules
import ./geometry { Cuboid }
import ./routes { Route, fittings_lie_between_ends }
import ./site { Site }

// Some segments in a row, by their positions in a route.
pub data Stretch { first: Size, last: Size }

pub fn Stretch.has(self, at: Size) -> Bool { @first <= at <= @last }

pub spec fn Stretch.covers(self, other: Stretch) -> Bool {
  @first <= other.first and other.last <= @last
}

pub data Crossing {
  route: Size,
  wall: Size,
  inside: Stretch,    // From the first segment in the wall, if only with insulation, to the last.
  approach: Stretch,  // Those, and the ones that lead to them whose maintenance space is in it.
  outline: Cuboid,    // This encloses the solids of the segments that are in the wall.
}

// Returns a route's crossings. Those of each wall are in the order of its segments.
pub fn find_crossings(site: Site, route: Size) -> List<Crossing> {
  claim every crossing in result { crossing.route == route and rules.is_real(site, crossing) }

  // None is missed, and no segment is in two crossings of one wall.
  claim every wall in 0..site.building.walls.size { has_all_of_wall(result, site, route, wall) }
  claim are_in_order(result)

  by_wall = entries_by_wall(site, site.routes[route])
  var crossings = List<Crossing>()
  walls = by_wall.keys()
  for done, wall in walls {
    invariant every crossing in crossings {
      crossing.route == route and rules.is_real(site, crossing) and walls[..done].has(crossing.wall)
    }

    invariant are_in_order(crossings)
    invariant every other in walls[..done] { has_all_of_wall(crossings, site, route, other) }

    found = crossings_of_wall(site, route, wall, by_wall[wall])
    prove not walls[..done].has(wall)
    proof joined_in_order(crossings, found)
    proof joining_loses_none(crossings, found, site, route)
    crossings.append(found)
  }

  prove every wall in 0..site.building.walls.size {
    if not by_wall.has(wall) { has_all_of_wall(crossings, site, route, wall) }
  }

  prove every wall in 0..site.building.walls.size { by_wall.has(wall) == walls.has(wall) }
  prove every wall in 0..site.building.walls.size {
    if walls.has(wall) { has_all_of_wall(crossings, site, route, wall) }
  }

  crossings
}

pub spec fn has_all_of_wall(crossings: [Crossing], site: Site, route: Size, wall: Size) -> Bool {
  every stretch: Stretch {
    if rules.goes_through(site.routes[route], site.building.walls[wall], stretch) {
      any crossing in crossings { crossing.wall == wall and crossing.inside.covers(stretch) }
    }
  }
}

pub spec fn are_in_order(crossings: [Crossing]) -> Bool {
  every later in 0..crossings.size, earlier in 0..later {
    crossings[earlier].wall != crossings[later].wall
      or crossings[earlier].inside.last < crossings[later].inside.first
  }
}

proof fn joined_in_order(front: [Crossing], back: [Crossing]) {
  require are_in_order(front), are_in_order(back)
  require every earlier in front, later in back {
    earlier.wall != later.wall or earlier.inside.last < later.inside.first
  }

  claim are_in_order(front + back)
}

proof fn joining_loses_none(front: [Crossing], back: [Crossing], site: Site, route: Size) {
  require route < site.routes.size

  claim every wall in 0..site.building.walls.size {
    if has_all_of_wall(front, site, route, wall) or has_all_of_wall(back, site, route, wall) {
      has_all_of_wall(front + back, site, route, wall)
    }
  }
}

// Returns the positions of the segments that run straight into each wall.
fn entries_by_wall(site: Site, route: Route) -> Map<Size, List<Size>> {
  claim every wall, entering in result {
    wall < site.building.walls.size
      and are_entries(entering, route, site.building.walls[wall], route.segments.size)
  }

  claim every id, wall in site.building.walls {
    has_all_entries(listed(result, id), route, wall, route.segments.size)
  }

  var by_wall = Map<Size, List<Size>>()
  for at in 0..route.segments.size {
    invariant every id, wall in site.building.walls {
      has_all_entries(listed(by_wall, id), route, wall, at)
    }

    invariant every wall, entering in by_wall {
      wall < site.building.walls.size
        and are_entries(entering, route, site.building.walls[wall], at)
    }

    add_entry(edit by_wall, walls_entered(site, route, at), at)
  }

  by_wall
}

spec fn are_entries(entering: [Size], route: Route, wall: Wall, end: Int) -> Bool {
  every i, at in entering {
    at < end and rules.enters(route, wall, at) and every j in 0..i { entering[j] < at }
  }
}

spec fn has_all_entries(entering: [Size], route: Route, wall: Wall, end: Size) -> Bool {
  every at in 0..end {
    if rules.enters(route, wall, at) { entering.has(at) }
  }
}

fn walls_entered(site: Site, route: Route, at: Size) -> List<Size> {
  claim every wall in result { wall < site.building.walls.size }
  claim every id, wall in site.building.walls { result.has(id) == rules.enters(route, wall, at) }
  claim result.all_distinct(wall => wall)

  parts = site.parts_in(route.segments[at].solid())
  prove every id, wall in site.building.walls {
    site.has(:wall(id)) and parts.has(:wall(id)) == rules.is_in_wall(route, wall, at)
  }

  var entered = List<Size>()
  for done, part in parts {
    invariant entered.all_distinct(wall => wall)
    invariant every id: Size {
      entered.has(id)
        == (parts[..done].has(:wall(id))
          and id < site.building.walls.size
          and rules.enters(route, site.building.walls[id], at))
    }

    :wall(wall) = part else continue
    if route.runs_along(at, site.building.walls[wall].across()) { entered.push(wall) }
  }

  entered
}

fn add_entry(edit by_wall: Map<Size, List<Size>>, walls: [Size], at: Size) {
  proved require walls.all_distinct(wall => wall)
  claim every wall: Size {
    by_wall.has(wall) == ((old by_wall).has(wall) or walls.has(wall))
  }

  claim every wall: Size {
    listed(by_wall, wall)
      == if walls.has(wall) { listed(old by_wall, wall) + [at] } else { listed(old by_wall, wall) }
  }

  for i, one in walls {
    invariant every wall: Size {
      by_wall.has(wall) == ((old by_wall).has(wall) or walls[..i].has(wall))
    }

    invariant every wall: Size {
      listed(by_wall, wall)
        == if walls[..i].has(wall) {
          listed(old by_wall, wall) + [at]
        } else {
          listed(old by_wall, wall)
        }
    }

    by_wall.get_or_insert(one, []).push(at)
  }
}

spec fn listed(by_wall: Map<Size, List<Size>>, wall: Size) -> [Size] { by_wall.get(wall) else [] }

fn crossings_of_wall(site: Site, route: Size, wall: Size, entering: [Size]) -> List<Crossing> {
  proved require route < site.routes.size, wall < site.building.walls.size
  proved require are_entries(
    entering,
    site.routes[route],
    site.building.walls[wall],
    site.routes[route].segments.size,
  )
  proved require has_all_entries(
    entering,
    site.routes[route],
    site.building.walls[wall],
    site.routes[route].segments.size,
  )
  claim has_all_of_wall(result, site, route, wall)
  claim are_in_order(result)
  claim every crossing in result {
    crossing.route == route and crossing.wall == wall and rules.is_real(site, crossing)
  }

  stretches = straight_stretches(site.routes[route], site.building.walls[wall], entering)
  var crossings = List<Crossing>()
  for done, inside in stretches {
    invariant are_in_order(crossings)
    invariant every crossing in crossings {
      crossing.route == route and crossing.wall == wall and rules.is_real(site, crossing)
    }

    invariant every crossing in crossings, later in done..stretches.size {
      crossing.inside.last < stretches[later].first
    }

    invariant every stretch in stretches[..done] {
      if rules.reaches_both_faces(site.routes[route], site.building.walls[wall], stretch) {
        any crossing in crossings { crossing.inside == stretch }
      }
    }

    if as_crossing(site, route, wall, inside) is some(crossing) {
      proof joined_in_order(crossings, [crossing])
      crossings.push(crossing)
    }
  }

  prove every run: Stretch, stretch: Stretch {
    if stretch.covers(run)
        and rules.reaches_both_faces(site.routes[route], site.building.walls[wall], run) {
      rules.reaches_both_faces(site.routes[route], site.building.walls[wall], stretch)
    }
  }

  crossings
}

// Returns the stretches in which the route runs straight into the wall, whether or not it comes
// out.
fn straight_stretches(route: Route, wall: Wall, entering: [Size]) -> List<Stretch> {
  proved require are_entries(entering, route, wall, route.segments.size)
  proved require has_all_entries(entering, route, wall, route.segments.size)
  claim every stretch in result { rules.runs_straight(route, wall, stretch) }
  claim follow_each_other(result)
  claim every run: Stretch {
    if rules.runs_straight(route, wall, run) {
      any stretch in result { stretch.covers(run) }
    }
  }

  var stretches = List<Stretch>()
  for done, at in entering {
    invariant every stretch in stretches { rules.runs_straight(route, wall, stretch) }
    invariant every stretch in stretches { begins_anew(route, wall, stretch.first) }
    invariant follow_each_other(stretches)
    invariant every entry in entering[..done] {
      any stretch in stretches { stretch.has(entry) }
    }

    invariant stretches.last()?.last == entering[..done].last()

    if edit stretches.last() is some(latest)
        and only_fittings_between(route, latest.last, at, wall)
        and not is_dogleg(route, at, wall) {
      latest.last = at
    } else {
      prove begins_anew(route, wall, at)
      stretches.push(Stretch { first: at, last: at })
    }
  }

  stretches
}

spec fn follow_each_other(stretches: [Stretch]) -> Bool {
  every at, later in stretches {
    every before in 0..at { stretches[before].last < later.first }
  }
}

// Says that no straight stretch leads up to this segment from an earlier one.
spec fn begins_anew(route: Route, wall: Wall, at: Size) -> Bool {
  every run: Stretch {
    if run.first < at <= run.last { not rules.runs_straight(route, wall, run) }
  }
}

// A duct or its insulation may reach into the wall past fittings that are in line in front of it,
// such as flanges. Those don't divide a crossing.
fn only_fittings_between(route: Route, earlier: Size, later: Size, wall: Wall) -> Bool {
  claim result == every at in earlier + 1..later { rules.is_fitting_in_front(route, wall, at) }

  axis = wall.across()
  reach = route.segments[earlier].solid().hull(route.segments[later].solid()).span(axis)
  for at in earlier + 1..later {
    ends = route.segments[at].bare.span(axis)

    // Beyond their reach, the route has to turn to come back, so there's no need to follow it.
    proof fittings_lie_between_ends(route, earlier, at, later, axis)
    if not ends.overlaps(reach) { return false }
    if ends.overlaps(wall.box.span(axis)) { return false }  // It's beside the wall, or turns in it.
    if not (route.is_in_line(at, axis) and route.runs_along(at, axis)) { return false }
  }

  true
}

// Says whether the route steps aside within the wall's thickness to reach this segment. Such a turn
// has no box of its own, so both segments may still run toward the wall.
fn is_dogleg(route: Route, at: Size, wall: Wall) -> Bool {
  claim result == rules.steps_aside(route, wall, at)

  before = route.segments.get(at - 1)?.bare else return false
  (bare, axis) = (route.segments[at].bare, wall.across())
  before.span(axis).overlaps(wall.box.span(axis))
    and bare.span(axis).overlaps(wall.box.span(axis))
    and not wall.hole_for(before).overlaps(wall.hole_for(bare))
    and not (route.is_in_line(at - 1, axis) or route.is_in_line(at, axis))
}

fn as_crossing(site: Site, route_id: Size, wall_id: Size, inside: Stretch) -> Crossing? {
  proved require route_id < site.routes.size, wall_id < site.building.walls.size
  proved require rules.runs_straight(site.routes[route_id], site.building.walls[wall_id], inside)
  claim (result is not none)
    == rules.reaches_both_faces(site.routes[route_id], site.building.walls[wall_id], inside)
  claim if result is some(crossing) {
    crossing.route == route_id
      and crossing.wall == wall_id
      and crossing.inside == inside
      and rules.is_real(site, crossing)
  }

  route = site.routes[route_id]
  wall = site.building.walls[wall_id]
  var bare = route.segments[inside.first].bare, outline = route.segments[inside.first].solid()
  for at in inside.first + 1..inside.last + 1 {
    invariant every done in inside.first..at {
      if rules.is_in_wall(route, wall, done) {
        outline.contains(route.segments[done].solid()) and bare.contains(route.segments[done].bare)
      }
    }

    invariant every box: Cuboid {
      if rules.encloses(box, route, wall, inside) { box.contains(outline) }
    }

    invariant any done in inside.first..at {
      rules.is_in_wall(route, wall, done)
        and route.segments[done].bare.span(wall.across()).low == bare.span(wall.across()).low
    }

    invariant any done in inside.first..at {
      rules.is_in_wall(route, wall, done)
        and route.segments[done].bare.span(wall.across()).high == bare.span(wall.across()).high
    }

    segment = route.segments[at]
    if not segment.solid().overlaps(wall.box) { continue }
    bare = bare.hull(segment.bare)
    outline = outline.hull(segment.solid())
  }

  // A duct that stops inside the wall hasn't crossed it, even if its insulation comes out.
  if not bare.span(wall.across()).contains(wall.box.span(wall.across())) { return none }

  approach = stretch_around(route, inside, at => approaches(route, at, wall))
  Crossing { route: route_id, wall: wall_id, inside, approach, outline }
}

fn approaches(route: Route, at: Size, wall: Wall) -> Bool {
  route.segments[at].envelope().overlaps(wall.box) and route.runs_along(at, wall.across())
}

// Goes both ways from `start`, for as long as the segments belong.
fn stretch_around(route: Route, start: Stretch, belongs: fn(Size) -> Bool) -> Stretch {
  var first = start.first, last = start.last
  while first > 0 and belongs(first - 1) { first -= 1 }
  while last + 1 < route.segments.size and belongs(last + 1) { last += 1 }
  Stretch { first, last }
}
