// Finds where a route steps aside within a wall's thickness. The segments on both sides of such a
// joint may run toward the wall, so their directions don't show the turn.
import ./building { Wall }
import ./crossing_rules as rules
import ./routes { Route }

pub fn is_leg_of_dogleg(route: Route, wall: Wall, at: Size) -> Bool {
  claim result == (rules.steps_aside(route, wall, at) or rules.steps_aside(route, wall, at + 1))

  is_dogleg(route, wall, at) or is_dogleg(route, wall, at + 1)
}

// Judges the joint between this segment and the one before it.
fn is_dogleg(route: Route, wall: Wall, at: Int) -> Bool {
  claim result == rules.steps_aside(route, wall, at)

  before = route.segments.get(at - 1)?.bare else return false
  bare = route.segments.get(at)?.bare else return false
  axis = wall.across()
  before.span(axis).overlaps(wall.box.span(axis))
    and bare.span(axis).overlaps(wall.box.span(axis))
    and route.turns_aside(at, axis)
    and route.runs_along(at - 1, axis)
    and route.runs_along(at, axis)
}
