// Turns a wall's crossings into its schedule of openings.
import ./crossings { Crossing }
import ./geometry { Cuboid }
import ./layout { choose_cuts }
import ./layout_rules { are_apart, reaches }
import ./limits { Limits, Refusal, is_safe_to_cut }
import ./site { Site }

// The hole that a crossing would need if it were alone, with its clearance.
pub data Request { crossing: Crossing, hole: Cuboid }

pub data Opening { cut: Cuboid, requests: List<Request> }

// A crowded request overlaps an opening that can't be widened to take it.
pub type Reason = refused(Refusal) | crowded(opening: Size)

pub data Unresolved { request: Request, reason: Reason }

pub data Schedule { wall: Size, openings: List<Opening>, unresolved: List<Unresolved> }

// `crossings` are those of this wall. Openings are listed along the wall, and then upward.
pub fn schedule_wall(site: Site, wall: Size, crossings: [Crossing]) -> Schedule {
  claim result.wall == wall
  claim every opening in result.openings { is_safe_to_cut(site, wall, opening.cut) }
  claim are_apart(result.openings.map(opening => opening.cut))
  claim every opening in result.openings {
    every request in opening.requests { fits_through(site, wall, request.crossing, opening.cut) }
  }

  claim every crossing in crossings { result.accounts_for(crossing) }

  // No crossing is turned down without cause.
  claim every unresolved in result.unresolved {
    if Limits(site, wall).allow(unresolved.request.hole) {
      reaches(result.openings.map(opening => opening.cut), unresolved.request.hole)
    }
  }

  limits = Limits(site, wall)
  requests = crossings.map(crossing => request_for(site, wall, crossing))
  holes = requests.map(request => request.hole)
  cuts = choose_cuts(limits, holes, site.building.merge_distance)
    .sorted_by(cut => (cut.x.low, cut.y.low, cut.z.low))
  assign(wall, limits, cuts, requests)
}

// Gives each request to the cut that contains its hole, if there is one.
fn assign(wall: Size, limits: Limits, cuts: [Cuboid], requests: [Request]) -> Schedule {
  proved require are_apart(cuts)
  proved require every a in requests {
    every b in requests { a.crossing != b.crossing or a.hole == b.hole }
  }

  claim result.wall == wall and result.openings.map(opening => opening.cut) == cuts
  claim every opening in result.openings {
    every request in opening.requests {
      requests.has(request) and opening.cut.contains(request.hole)
    }
  }

  claim every request in requests { result.accounts_for(request.crossing) }
  claim every unresolved in result.unresolved { requests.has(unresolved.request) }

  openings = cuts.map(cut => Opening {
    cut,
    requests: requests.filter(request => cut.contains(request.hole)),
  })

  left_out = requests.filter(request => not cuts.any(cut => cut.contains(request.hole)))
  unresolved = left_out.map(request => Unresolved {
    request,
    reason: reason_left_out(limits, cuts, request.hole),
  })

  prove every request in requests {
    openings.count(opening => opening.serves(request.crossing)) == Int(not left_out.has(request))
  } by {
    prove every at, cut in cuts {
      openings[at].serves(request.crossing) == cut.contains(request.hole)
    }

    // This is why no crossing is in two openings.
    served_once(openings, cuts, request)
  }

  Schedule { wall, openings, unresolved }
}

fn request_for(site: Site, wall: Size, crossing: Crossing) -> Request {
  Request {
    crossing,
    hole: site.building.walls[wall].hole_for(crossing.outline.grown(site.building.clearance)),
  }
}

fn reason_left_out(limits: Limits, cuts: [Cuboid], hole: Cuboid) -> Reason {
  if limits.refusal(hole) is some(refusal) { return :refused(refusal) }
  :crowded(cuts.find_where(cut => cut.overlaps(hole)) else panic("an allowed hole overlaps a cut"))
}

pub spec fn fits_through(site: Site, wall_id: Size, crossing: Crossing, cut: Cuboid) -> Bool {
  wall = site.building.walls.get(wall_id) else return false
  every axis in [wall.along(), :z] {
    crossing.outline.span(axis).low - cut.span(axis).low >= site.building.clearance
      and cut.span(axis).high - crossing.outline.span(axis).high >= site.building.clearance
  }
}

// Says that the crossing is in exactly one opening, or else in none and listed as unresolved.
pub spec fn Schedule.accounts_for(self, crossing: Crossing) -> Bool {
  openings = @openings.count(opening => opening.serves(crossing))
  is_unresolved = any unresolved in @unresolved { unresolved.request.crossing == crossing }
  openings == if is_unresolved { 0 } else { 1 }
}

pub spec fn Opening.serves(self, crossing: Crossing) -> Bool {
  any request in @requests { request.crossing == crossing }
}

// Two cuts that are apart can't both contain a hole.
proof fn served_once(openings: [Opening], cuts: [Cuboid], request: Request) {
  require are_apart(cuts), openings.size == cuts.size
  require every at, cut in cuts {
    openings[at].serves(request.crossing) == cut.contains(request.hole)
  }

  claim openings.count(opening => opening.serves(request.crossing))
    == Int(any cut in cuts { cut.contains(request.hole) })

  if cuts.size > 0 {
    served_once(openings[..cuts.size - 1], cuts[..cuts.size - 1], request)
  }
}
