// What it means for a route to step aside within a wall's thickness. Only claims use this.
import ./building { Wall }
import ./crossing_rules { is_in_plane, turns_aside }
import ./geometry { Axis }
import ./routes { Route, are_joined }

// Says that the segment is a piece of a dogleg's leg, or the box between its two legs.
pub spec fn is_in_dogleg(route: Route, wall: Wall, at: Int) -> Bool {
  opaque
  is_between_legs(route, wall, at) or any other in 0..route.segments.size {
    are_side_by_side(route, wall, at, other) and are_across_step(route, wall, at, other)
  }
}

pub spec fn is_between_legs(route: Route, wall: Wall, at: Int) -> Bool {
  turns_aside(route, wall, at)
    and turns_aside(route, wall, at + 1)
    and (any other in 0..at { are_side_by_side(route, wall, at, other) })
    and any other in at + 1..route.segments.size { are_side_by_side(route, wall, at, other) }
}

// Says that the two segments run toward the wall, and are joined side by side in its plane.
pub spec fn are_side_by_side(route: Route, wall: Wall, one: Int, other: Int) -> Bool {
  opaque
  runs_into_plane(route, wall, one)
    and runs_into_plane(route, wall, other)
    and are_joined(route.segments[one].bare, route.segments[other].bare)
    and not route.segments[one].bare.lines_up_with(route.segments[other].bare, wall.across())
}

// Says that the segment runs toward the wall, and is at least partly between the planes of its
// faces.
spec fn runs_into_plane(route: Route, wall: Wall, at: Int) -> Bool {
  0 <= at < route.segments.size
    and is_in_plane(route.segments[at].bare, wall)
    and route.runs_along(at, wall.across())
}

// Says that the route turns aside between the two. Unless they follow each other, it has to go on
// from there.
pub spec fn are_across_step(route: Route, wall: Wall, one: Int, other: Int) -> Bool {
  opaque
  (earlier, later) = (min(one, other), max(one, other))
  any step in earlier + 1..later + 1 {
    turns_aside(route, wall, step)
      and (later == earlier + 1 or goes_on(route, earlier, step, later, wall.across()))
  }
}

// Says that the boxes that line up before the step come from beyond one end of it, and that those
// that line up after it lead beyond the other.
pub spec fn goes_on(route: Route, earlier: Int, step: Int, later: Int, axis: Axis) -> Bool {
  opaque
  if not (0 <= earlier < step <= later < route.segments.size) { return false }
  (before, after) = (route.extent(step - 1, axis), route.extent(step, axis))
  any first in 0..earlier + 1, last in later..route.segments.size {
    (start, end) = (route.extent(first, axis), route.extent(last, axis))
    all_line_up(route, first, step, step - 1, axis)
      and all_line_up(route, step, last + 1, step, axis)
      and ((start.low < after.low and before.high < end.high)
        or (end.low < before.low and after.high < start.high))
  }
}

pub spec fn all_line_up(route: Route, start: Int, end: Int, with_one: Int, axis: Axis) -> Bool {
  every at in start..end {
    route.segments[at].bare.lines_up_with(route.segments[with_one].bare, axis)
  }
}
