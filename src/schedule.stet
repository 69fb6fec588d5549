// Turns a wall's crossings into its schedule of openings.
part proofs/schedule

import ./crossings { Crossing }
import ./geometry { Cuboid, Distance }
import ./layout { choose_cuts }
import ./layout_rules {
  are_apart, are_merged, are_neighbors, has_no_room, is_settled, is_tight, straddles,
}
import ./limits { Limits, Refusal, is_safe_to_cut }
import ./site { Site }

// The hole that a crossing would need if it were alone, with its clearance, rounded to the grid.
// Merging and the wall's limits only ever see this hole, so rounding can't break their rules.
pub data Request { crossing: Crossing, hole: Cuboid }

pub data Opening { cut: Cuboid, requests: List<Request> }

// A crowded request overlaps an opening that can't be widened to take it.
pub type Reason = refused(Refusal) | crowded(opening: Size)

pub data Unresolved { request: Request, reason: Reason }

pub data Schedule { wall: Size, openings: List<Opening>, unresolved: List<Unresolved> }

// `crossings` are those of this wall. Openings are listed along the wall, and then upward.
pub fn schedule_wall(site: Site, wall: Size, crossings: [Crossing]) -> Schedule {
  proved require wall < site.building.walls.size
  claim result.wall == wall
  claim every opening in result.openings { opening.is_right(site, wall) }
  claim are_apart(result.cuts())
  claim are_shared_where_possible(site, wall, result.cuts())
  claim every crossing in crossings { result.accounts_for(crossing) }
  claim every crossing: Crossing { result.lists(crossing) == crossings.has(crossing) }
  claim every unresolved in result.unresolved { unresolved.has_cause(site, wall, result.cuts()) }

  limits = Limits(site, wall)
  requests = crossings.map(crossing => request_for(site, wall, crossing))
  holes = requests.map(request => request.hole)
  cuts = sorted_cuts(limits, holes, site.building.merge_distance)
  schedule = assign(wall, limits, cuts, requests)

  prove every opening in schedule.openings { opening.is_right(site, wall) } by {
    opening_is_right(site, wall, opening, requests)
  }

  proof merged_cuts_are_shared(site, wall, limits, cuts)
  schedule
}

fn sorted_cuts(limits: Limits, holes: [Cuboid], merge_distance: Distance) -> List<Cuboid> {
  claim every cut in result { limits.allow(cut) and is_tight(cut, holes) }
  claim are_apart(result)
  claim every hole in holes { is_settled(limits, result, hole) }
  claim are_merged(limits, result, merge_distance)

  var cuts = choose_cuts(limits, holes, merge_distance)
  spec chosen = cuts
  cuts.sort_by(cut => (cut.x.low, cut.y.low, cut.z.low))
  prove every box: Cuboid { straddles(box, cuts) == straddles(box, chosen) }
  cuts
}

// Gives each request to the cut that contains its hole, if there is one.
fn assign(wall: Size, limits: Limits, cuts: [Cuboid], requests: [Request]) -> Schedule {
  proved require are_apart(cuts)
  proved require every a in requests {
    every b in requests { a.crossing != b.crossing or a.hole == b.hole }
  }

  claim result.wall == wall and result.cuts() == cuts
  claim every opening in result.openings {
    every request in opening.requests {
      requests.has(request) and opening.cut.contains(request.hole)
    }
  }

  claim every request in requests { result.accounts_for(request.crossing) }
  claim every opening in result.openings, request in requests {
    if opening.cut.contains(request.hole) { opening.requests.has(request) }
  }

  claim every unresolved in result.unresolved {
    requests.has(unresolved.request) and unresolved.is_left_out(limits, cuts)
  }

  openings = cuts.map(cut => Opening {
    cut,
    requests: requests.filter(request => cut.contains(request.hole)),
  })

  left_out = requests.filter(request => not cuts.any(cut => cut.contains(request.hole)))
  unresolved = left_out.map(request => Unresolved {
    request,
    reason: reason_left_out(limits, cuts, request.hole),
  })

  prove every request in requests {
    openings.count(opening => opening.serves(request.crossing)) == Int(not left_out.has(request))
  } by {
    // This is why no crossing is in two openings.
    served_once(openings, cuts, request)
  }

  Schedule { wall, openings, unresolved }
}

fn request_for(site: Site, wall: Size, crossing: Crossing) -> Request {
  claim result.crossing == crossing and result.is_right(site, wall)

  crossed = site.building.walls[wall]
  needed = crossed.hole_for(crossing.outline.grown(site.building.clearance))
  Request { crossing, hole: crossed.round_out(needed) }
}

fn reason_left_out(limits: Limits, cuts: [Cuboid], hole: Cuboid) -> Reason {
  claim result.applies(limits, cuts, hole)

  if limits.refusal(hole) is some(refusal) { return :refused(refusal) }
  :crowded(cuts.find_where(cut => cut.overlaps(hole)) else panic("an allowed hole overlaps a cut"))
}

pub spec fn Schedule.cuts(self) -> [Cuboid] { @openings.map(opening => opening.cut) }

// Says that the wall's openings are right, apart and shared where they can be, and that each
// unresolved crossing has a cause.
pub spec fn Schedule.is_right(self, site: Site, wall: Size) -> Bool {
  @wall == wall
    and (every opening in @openings { opening.is_right(site, wall) })
    and are_apart(@cuts())
    and are_shared_where_possible(site, wall, @cuts())
    and every unresolved in @unresolved { unresolved.has_cause(site, wall, @cuts()) }
}

// Says that the hole goes from face to face, and that each side is on the nearest grid line that
// leaves the clearance around the crossing. On a grid of 1, it leaves just the clearance.
pub spec fn Request.is_right(self, site: Site, wall_id: Size) -> Bool {
  wall = site.building.walls.get(wall_id) else return false
  @hole.span(wall.across()) == wall.box.span(wall.across())
    and wall.has_on_grid(@hole)
    and every axis in [wall.along(), :z] {
      (sides, outline) = (@hole.span(axis), @crossing.outline.span(axis))
      0 <= outline.low - sides.low - site.building.clearance < wall.grid
        and 0 <= sides.high - outline.high - site.building.clearance < wall.grid
    }
}

pub spec fn Opening.is_right(self, site: Site, wall_id: Size) -> Bool {
  wall = site.building.walls.get(wall_id) else return false
  is_safe_to_cut(site, wall_id, @cut)
    and @cut.span(wall.across()) == wall.box.span(wall.across())
    and wall.has_on_grid(@cut)
    and @requests.size > 0
    and is_tight(@cut, @requests.map(request => request.hole))
    and every request in @requests {
      request.is_right(site, wall_id) and fits_through(site, wall_id, request.crossing, @cut)
    }
}

// Says that any safe cut around `wanted` would take in only a part of one of `cuts`.
spec fn cannot_be_cut(site: Site, wall: Size, cuts: [Cuboid], wanted: Cuboid) -> Bool {
  every box: Cuboid {
    if box.contains(wanted) and is_safe_to_cut(site, wall, box) { straddles(box, cuts) }
  }
}

pub spec fn are_shared_where_possible(site: Site, wall: Size, cuts: [Cuboid]) -> Bool {
  every a in cuts, b in cuts {
    if are_neighbors(a, b, site.building.merge_distance) {
      cannot_be_cut(site, wall, cuts, a.hull(b))
    }
  }
}

// Says that the crossing can't have an opening, even a shared one, and that its reason is true.
pub spec fn Unresolved.has_cause(self, site: Site, wall: Size, cuts: [Cuboid]) -> Bool {
  hole = @request.hole
  @request.is_right(site, wall) and cannot_be_cut(site, wall, cuts, hole) and match @reason {
    :refused(refusal) => refusal.is_true(site, wall, hole)
    :crowded(opening) =>
      is_safe_to_cut(site, wall, hole) and cuts.get(opening) is some(cut) and cut.overlaps(hole)
  }
}

pub spec fn Schedule.lists(self, crossing: Crossing) -> Bool {
  (any opening in @openings { opening.serves(crossing) })
    or any unresolved in @unresolved { unresolved.request.crossing == crossing }
}

pub spec fn fits_through(site: Site, wall_id: Size, crossing: Crossing, cut: Cuboid) -> Bool {
  wall = site.building.walls.get(wall_id) else return false
  every axis in [wall.along(), :z] {
    crossing.outline.span(axis).low - cut.span(axis).low >= site.building.clearance
      and cut.span(axis).high - crossing.outline.span(axis).high >= site.building.clearance
  }
}

// Says that the crossing is in exactly one opening, or else in none and listed as unresolved.
pub spec fn Schedule.accounts_for(self, crossing: Crossing) -> Bool {
  openings = @openings.count(opening => opening.serves(crossing))
  is_unresolved = any unresolved in @unresolved { unresolved.request.crossing == crossing }
  openings == if is_unresolved { 0 } else { 1 }
}

pub spec fn Opening.serves(self, crossing: Crossing) -> Bool {
  any request in @requests { request.crossing == crossing }
}
