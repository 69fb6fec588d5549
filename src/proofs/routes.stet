part of routes

// A row of segments that are all in line can't reach beyond the two at its ends.
pub proof fn fittings_lie_between_ends(
  route: Route,
  first: Size,
  at: Size,
  last: Size,
  axis: Axis,
) {
  require first < at < last < route.segments.size

  claim if are_in_line(route, first + 1, last, axis) {
    min(route.extent(first, axis).low, route.extent(last, axis).low) < route.extent(at, axis).low
      and route.extent(at, axis).high
        < max(route.extent(first, axis).high, route.extent(last, axis).high)
  }

  if are_in_line(route, first + 1, last, axis) {
    keeps_going_forward(route, at, last, axis)
    keeps_going_back(route, at, first, axis)
  }
}

pub spec fn are_in_line(route: Route, start: Size, end: Size, axis: Axis) -> Bool {
  every at in start..end { route.is_in_line(at, axis) }
}

// Says that `far` reaches beyond each end of `start` that `near` does.
spec fn keeps_going(start: Span, near: Span, far: Span) -> Bool {
  (near.low >= start.low or far.low < start.low)
    and (near.high <= start.high or far.high > start.high)
}

proof fn keeps_going_forward(route: Route, at: Size, last: Size, axis: Axis) {
  require at < last < route.segments.size, are_in_line(route, at + 1, last, axis)
  decreases last - at

  claim keeps_going(route.extent(at, axis), route.extent(at + 1, axis), route.extent(last, axis))

  if at + 1 < last { keeps_going_forward(route, at + 1, last, axis) }
}

proof fn keeps_going_back(route: Route, at: Size, first: Size, axis: Axis) {
  require first < at < route.segments.size, are_in_line(route, first + 1, at, axis)
  decreases at

  claim keeps_going(route.extent(at, axis), route.extent(at - 1, axis), route.extent(first, axis))

  if first < at - 1 { keeps_going_back(route, at - 1, first, axis) }
}
