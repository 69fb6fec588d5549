// What holds of a route's bends, however their legs are cut into boxes. These claims go by the
// shape of a bend, so they don't share the mistakes of the rules that look for one.
import ./building { Wall }
import ./clashes { Clash, miss_nothing }
import ./crossing_rules { carries_on, enters, turns_aside }
import ./crossings { find_crossings }
import ./dogleg_rules as rules
import ./geometry { Axis }
import ./review { Review }
import ./routes { Route, are_joined }
import ./site { SegmentId, Site, is_among }
import ./stretches { Stretch }

// Says that one leg follows the other at its side, and goes on the way that the other came.
spec fn is_offset(route: Route, one: Stretch, other: Stretch, axis: Axis) -> Bool {
  if not route.is_leg(one.first, one.last + 1, axis) { return false }
  if not route.is_leg(other.first, other.last + 1, axis) { return false }
  (start, end) = (route.extent(one.first, axis), route.extent(other.last, axis))
  (before, after) = (route.extent(one.last, axis), route.extent(other.first, axis))
  one.last + 1 == other.first
    and route.turns_aside(other.first, axis)
    and ((start.low < after.low and before.high < end.high)
      or (end.low < before.low and after.high < start.high))
}

// Wherever the legs of an offset are side by side in a wall's thickness, they collide with it.
pub proof fn doglegs_collide(
  site: Site,
  review: Review,
  id: SegmentId,
  wall: Size,
  one: Stretch,
  other: Stretch,
  beside: Size,
) {
  require review == Review(site), is_among(id, site.routes), wall < site.building.walls.size
  require site.routes[id.route].is_chain()
  require is_offset(site.routes[id.route], one, other, site.building.walls[wall].across())
  require (one.has(id.at) and other.has(beside)) or (other.has(id.at) and one.has(beside))
  require are_abreast(site.routes[id.route], site.building.walls[wall], id.at, beside)
  require site.segment(id).solid().overlaps(site.building.walls[wall].box)

  claim review.clashes.has(Clash { kind: :collision, segment: id, obstacle: :wall(wall) })

  (route, crossed) = (site.routes[id.route], site.building.walls[wall])
  legs_are_found(route, crossed, one, other, min(id.at, beside), max(id.at, beside))
  prove rules.are_side_by_side(route, crossed, id.at, beside)
  prove rules.are_across_step(route, crossed, id.at, beside)
  prove not enters(route, crossed, id.at) and not carries_on(route, crossed, id.at)
  crossings = find_crossings(site, id.route)
  prove every crossing in crossings { crossing.wall != wall or not crossing.inside.has(id.at) }
  prove site.has(:wall(wall))
  prove miss_nothing(review.clashes, site, id, crossings, review.joints)
}

proof fn legs_are_found(
  route: Route,
  wall: Wall,
  one: Stretch,
  other: Stretch,
  earlier: Size,
  later: Size,
) {
  require route.is_chain(), is_offset(route, one, other, wall.across())
  require one.has(earlier), other.has(later), are_abreast(route, wall, earlier, later)

  claim rules.are_side_by_side(route, wall, earlier, later)
  claim rules.are_across_step(route, wall, earlier, later)

  axis = wall.across()
  prove are_joined(route.segments[other.first - 1].bare, route.segments[other.first].bare)
  prove turns_aside(route, wall, other.first)
  prove rules.all_line_up(route, one.first, other.first, other.first - 1, axis)
  prove rules.all_line_up(route, other.first, other.last + 1, other.first, axis)
  prove rules.goes_on(route, earlier, other.first, later, axis)
  prove are_joined(route.segments[earlier].bare, route.segments[later].bare)
}

// Says that both boxes run toward the wall, and pass some one depth in it.
spec fn are_abreast(route: Route, wall: Wall, one: Size, other: Size) -> Bool {
  axis = wall.across()
  route.extent(one, axis).overlaps(route.extent(other, axis)) and every at in [one, other] {
    route.extent(at, axis).overlaps(wall.box.span(axis)) and route.runs_along(at, axis)
  }
}
