// Joins the segments that run into a wall, where the route goes straight from one to the next.
import ./building { Wall }
import ./crossing_rules as rules
import ./entries { are_entries, has_all_entries }
import ./routes { Route, fittings_lie_between_ends }

// Some segments in a row, by their positions in a route.
pub data Stretch { first: Size, last: Size }

pub fn Stretch.has(self, at: Size) -> Bool { @first <= at <= @last }

pub spec fn Stretch.covers(self, other: Stretch) -> Bool {
  @first <= other.first and other.last <= @last
}

// Returns the stretches that run straight into the wall, whether or not they come out.
pub fn straight_stretches(route: Route, wall: Wall, entering: [Size]) -> List<Stretch> {
  proved require are_entries(entering, route, wall, route.segments.size)
  proved require has_all_entries(entering, route, wall, route.segments.size)
  claim every stretch in result { rules.runs_straight(route, wall, stretch) }
  claim follow_each_other(result)
  claim every run: Stretch {
    if rules.runs_straight(route, wall, run) {
      any stretch in result { stretch.covers(run) }
    }
  }

  var stretches = List<Stretch>()
  for done, at in entering {
    invariant every stretch in stretches { rules.runs_straight(route, wall, stretch) }
    invariant every stretch in stretches { begins_anew(route, wall, stretch.first) }
    invariant every entry in entering[..done] {
      any stretch in stretches { stretch.has(entry) }
    }

    invariant stretches.last()?.last == entering[..done].last()

    if edit stretches.last() is some(latest)
        and only_fittings_between(route, latest.last, at, wall)
        and not turns_between(route, latest.last, at, wall) {
      latest.last = at
    } else {
      stretches.push(Stretch { first: at, last: at })
    }
  }

  stretches
}

spec fn follow_each_other(stretches: [Stretch]) -> Bool {
  every at, later in stretches {
    every before in 0..at { stretches[before].last < later.first }
  }
}

// Says that no straight stretch leads up to this segment from an earlier one.
spec fn begins_anew(route: Route, wall: Wall, at: Size) -> Bool {
  every run: Stretch {
    if run.first < at <= run.last { not rules.runs_straight(route, wall, run) }
  }
}

// A duct or its insulation may reach into the wall past fittings that are in line in front of it,
// such as flanges. Those don't divide a crossing.
fn only_fittings_between(route: Route, earlier: Size, later: Size, wall: Wall) -> Bool {
  claim result == every at in earlier + 1..later { rules.is_fitting_in_front(route, wall, at) }

  axis = wall.across()
  reach = route.segments[earlier].solid().hull(route.segments[later].solid()).span(axis)
  for at in earlier + 1..later {
    ends = route.segments[at].bare.span(axis)

    // Beyond their reach, the route has to turn to come back, so there's no need to follow it.
    proof fittings_lie_between_ends(route, earlier, at, later, axis)
    if not ends.overlaps(reach) { return false }
    if ends.overlaps(wall.box.span(axis)) { return false }  // It's beside the wall, or turns in it.
    if not (route.is_in_line(at, axis) and route.runs_along(at, axis)) { return false }
  }

  true
}

// Insulation can bring a bend's boxes into the wall, though the bend itself is outside it.
fn turns_between(route: Route, earlier: Size, later: Size, wall: Wall) -> Bool {
  claim result == any at in earlier + 1..later + 1 { rules.turns_aside(route, wall, at) }

  for at in earlier + 1..later + 1 {
    if route.turns_aside(at, wall.across()) { return true }
  }

  false
}
