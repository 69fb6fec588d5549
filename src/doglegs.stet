// Finds where a route steps aside within a wall's thickness. The segments on both sides of such a
// step may run toward the wall, so their directions don't show the turn. A step is given by the
// position of the segment just after it.
import ./building { Wall }
import ./dogleg_rules as rules
import ./geometry { Axis, Span }
import ./routes { Route }
import ./site { SegmentId, Site, is_among }

pub fn is_in_dogleg(site: Site, id: SegmentId, wall: Wall) -> Bool {
  proved require is_among(id, site.routes)
  claim result == rules.is_in_dogleg(site.routes[id.route], wall, id.at)

  (route, axis) = (site.routes[id.route], wall.across())
  others = segments_beside(site, id, wall)

  // A box between two legs can seem to run toward the wall, if neither's piece covers its end.
  is_between_legs = others.any(other => other < id.at)
    and others.any(other => other > id.at)
    and route.turns_aside(id.at, axis)
    and route.turns_aside(id.at + 1, axis)
  prove is_between_legs == rules.is_between_legs(route, wall, id.at)
  is_between_legs or others.any(other => are_across_step(route, wall, id.at, other))
}

// If the legs are in pieces, those that lie against this segment may be anywhere in the route.
fn segments_beside(site: Site, id: SegmentId, wall: Wall) -> List<Size> {
  proved require is_among(id, site.routes)
  claim every other in result {
    other < site.routes[id.route].segments.size
      and rules.are_side_by_side(site.routes[id.route], wall, id.at, other)
  }

  claim every other in 0..site.routes[id.route].segments.size {
    if rules.are_side_by_side(site.routes[id.route], wall, id.at, other) { result.has(other) }
  }

  route = site.routes[id.route]
  bare = site.segment(id).bare
  in_plane = bare.intersection(wall.hole_for(bare)) else return []

  // The index finds overlaps, and boxes side by side only touch, so this looks 1 mm farther.
  touching = site.parts_in(in_plane.grown(1))
  prove every other in 0..route.segments.size {
    if rules.are_side_by_side(route, wall, id.at, other) {
      touching.has(:segment(SegmentId { route: id.route, at: other }))
    }
  }

  touching.filter_map(part => {
    :segment(other) = part else return none
    if other.route == id.route and are_side_by_side(route, wall, id.at, other.at) {
      other.at
    } else {
      none
    }
  })
}

fn are_side_by_side(route: Route, wall: Wall, one: Size, other: Size) -> Bool {
  claim result == rules.are_side_by_side(route, wall, one, other)

  axis = wall.across()
  (own, beside) = (route.segments[one].bare, route.segments[other].bare)
  not own.lines_up_with(beside, axis) and own.joins(beside) and [one, other].all(at => {
    route.segments[at].bare.span(axis).overlaps(wall.box.span(axis)) and route.runs_along(at, axis)
  })
}

fn are_across_step(route: Route, wall: Wall, one: Size, other: Size) -> Bool {
  require one < route.segments.size, other < route.segments.size
  claim result == rules.are_across_step(route, wall, one, other)

  (earlier, later, axis) = (min(one, other), max(one, other), wall.across())
  for step in earlier + 1..later + 1 {
    if route.turns_aside(step, axis)
        and (later == earlier + 1 or goes_on(route, earlier, step, later, axis)) {
      return true
    }
  }

  false
}

// Tells an offset from a hairpin, whose legs may lie against each other too. It follows the route
// through all the boxes that line up with those at the step, so a flange or a reducer can't hide
// where the route comes from or goes.
fn goes_on(route: Route, earlier: Size, step: Size, later: Size, axis: Axis) -> Bool {
  proved require earlier < step <= later < route.segments.size
  claim result == rules.goes_on(route, earlier, step, later, axis)

  (first, last) = (first_lined_up(route, step - 1, axis), last_lined_up(route, step, axis))
  if earlier < first or last < later { return false }
  (before, after) = (route.segments[step - 1].bare.span(axis), route.segments[step].bare.span(axis))
  (coming, going) = (reach(route, first, earlier, axis), reach(route, later, last, axis))
  (coming.low < after.low and before.high < going.high)
    or (going.low < before.low and after.high < coming.high)
}

// Returns where the unbroken row begins whose outlines all overlap that of `end`.
fn first_lined_up(route: Route, end: Size, axis: Axis) -> Size {
  proved require end < route.segments.size
  claim result <= end
  claim every first in 0..end + 1 {
    rules.all_line_up(route, first, end + 1, end, axis) == (result <= first)
  }

  bare = route.segments[end].bare
  var first = end
  while first > 0 and route.segments[first - 1].bare.lines_up_with(bare, axis) { first -= 1 }
  first
}

// Returns where the unbroken row ends whose outlines all overlap that of `start`.
fn last_lined_up(route: Route, start: Size, axis: Axis) -> Size {
  proved require start < route.segments.size
  claim start <= result < route.segments.size
  claim every last in start..route.segments.size {
    rules.all_line_up(route, start, last + 1, start, axis) == (last <= result)
  }

  bare = route.segments[start].bare
  var last = start
  while route.segments.get(last + 1) is some(next) and next.bare.lines_up_with(bare, axis) {
    last += 1
  }

  last
}

// Returns how far the segments from `first` to `last` reach along `axis`.
fn reach(route: Route, first: Size, last: Size, axis: Axis) -> Span {
  proved require first <= last < route.segments.size
  claim every at in first..last + 1 { result.contains(route.extent(at, axis)) }
  claim any at in first..last + 1 { route.extent(at, axis).low == result.low }
  claim any at in first..last + 1 { route.extent(at, axis).high == result.high }

  var whole = route.segments[first].bare.span(axis)
  for next in first + 1..last + 1 { whole = whole.hull(route.segments[next].bare.span(axis)) }

  whole
}
