// Decides where a route collides with itself.
import ./geometry { Axis, Cuboid, Span }
import ./routes { Route }

// Says whether two boxes of the route collide. Their insulation doesn't count.
pub fn hits_itself(route: Route, earlier: Size, later: Size) -> Bool {
  claim if runs_back_through(route, earlier, later) { result }
  claim if result { later > earlier + 1 and not is_elbow(route, earlier, later) }

  is_hairpin(route, earlier, later) or loops_back(route, earlier, later)
}

// A hairpin's bend may touch both of its legs, so `loops_back` doesn't find it.
fn is_hairpin(route: Route, earlier: Size, later: Size) -> Bool {
  claim result == runs_back_through(route, earlier, later)

  (start, end) = (route.segments[earlier].bare, route.segments[later].bare)
  start.overlaps(end) and Axis.all.any(axis => {
    both = start.hull(end).span(axis)
    route.runs_along(earlier, axis)
      and route.runs_along(later, axis)
      and route.segments[earlier + 1..later].any(one => not one.bare.span(axis).overlaps(both))
  })
}

// The boxes at a bend may overlap, and a duct may reach through its fittings. Any other overlap
// closes a loop.
fn loops_back(route: Route, earlier: Size, later: Size) -> Bool {
  route.segments[earlier].bare.overlaps(route.segments[later].bare)
    and not is_one_bend(route, earlier, later)
    and not Axis.all.any(axis => is_straight(route, earlier, later, axis))
}

// Says whether the route never leaves the place where the two boxes overlap: each box between them
// touches both, or is a piece of either one's leg in an elbow's corner.
fn is_one_bend(route: Route, earlier: Size, later: Size) -> Bool {
  (start, end) = (route.segments[earlier].bare, route.segments[later].bare)
  route.segments[earlier + 1..later].all(one => {
    (one.bare.is_near(start, 0) and one.bare.is_near(end, 0))
      or is_in_corner(route, one.bare, earlier, later)
      or is_in_corner(route, one.bare, later, earlier)
  })
}

// Says whether the box is a further piece of the leg that `piece` is in, and lies in the corner
// where `other` turns off from that leg.
fn is_in_corner(route: Route, box: Cuboid, piece: Size, other: Size) -> Bool {
  (own, turning) = (route.segments[piece].bare, route.segments[other].bare)
  box.overlaps(turning) and Axis.all.any(axis => {
    box.has_outline_of(own, axis) and Axis.all.any(side => {
      side != axis
        and (route.runs_along(other, side) or leads_off(turning.span(side), own.span(side)))
    })
  })
}

// Says whether a box takes in a corner and goes on at one side. If it's short and wide, that's all
// that shows which way it runs.
fn leads_off(span: Span, corner: Span) -> Bool {
  span.contains(corner) and (span.low == corner.low) != (span.high == corner.high)
}

fn is_straight(route: Route, earlier: Size, later: Size, axis: Axis) -> Bool {
  ends = [route.segments[earlier].bare, route.segments[later].bare]
  for at in earlier + 1..later {
    if not route.is_in_line(at, axis) { return false }

    // Boxes that are each in line could still drift sideways, into a loop.
    if not ends.all(end => end.lines_up_with(route.segments[at].bare, axis)) { return false }
  }

  true
}

// Says that the route passes the same place twice along one axis, and has left it in between.
pub spec fn runs_back_through(route: Route, earlier: Size, later: Size) -> Bool {
  opaque
  if not (earlier < later < route.segments.size) { return false }
  route.segments[earlier].bare.overlaps(route.segments[later].bare) and any axis: Axis {
    (one, other) = (route.extent(earlier, axis), route.extent(later, axis))
    route.runs_along(earlier, axis)
      and route.runs_along(later, axis)
      and any at in earlier + 1..later {
        route.extent(at, axis).low >= max(one.high, other.high)
          or route.extent(at, axis).high <= min(one.low, other.low)
      }
  }
}

// Says that the boxes from `earlier` to `later` are two legs at a right angle, which overlap at
// the corner. `turn` is the first piece of the second leg.
pub spec fn is_elbow(route: Route, earlier: Size, later: Size) -> Bool {
  opaque
  later < route.segments.size and any turn in earlier + 1..later + 1, from: Axis, to: Axis {
    from != to
      and is_one_way_leg(route, earlier, turn, from)
      and is_one_way_leg(route, turn, later + 1, to)
      and route.segments[turn - 1].bare.overlaps(route.segments[turn].bare)
  }
}

// Says that the boxes are a leg whose pieces all run along `axis`, and never double back.
spec fn is_one_way_leg(route: Route, start: Int, end: Int, axis: Axis) -> Bool {
  if not route.is_leg(start, end, axis) { return false }
  rises = every i in start..end, j in i..end {
    is_behind(route.extent(i, axis), route.extent(j, axis))
  }

  falls = every i in start..end, j in i..end {
    is_behind(route.extent(j, axis), route.extent(i, axis))
  }

  (rises or falls) and every at in start..end { route.runs_along(at, axis) }
}

spec fn is_behind(one: Span, other: Span) -> Bool {
  one.low <= other.low and one.high <= other.high
}
