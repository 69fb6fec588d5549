part of schedule

// Two cuts that are apart can't both contain a hole.
proof fn served_once(openings: [Opening], cuts: [Cuboid], request: Request) {
  require are_apart(cuts), openings.size == cuts.size
  require every at, cut in cuts {
    openings[at].serves(request.crossing) == cut.contains(request.hole)
  }

  claim openings.count(opening => opening.serves(request.crossing))
    == Int(any cut in cuts { cut.contains(request.hole) })

  if cuts.size > 0 {
    served_once(openings[..cuts.size - 1], cuts[..cuts.size - 1], request)
  }
}

spec fn Reason.applies(self, limits: Limits, cuts: [Cuboid], hole: Cuboid) -> Bool {
  match self {
    :refused(refusal) => refusal.applies(limits, hole)
    :crowded(opening) =>
      limits.allow(hole) and cuts.get(opening) is some(cut) and cut.overlaps(hole)
  }
}

spec fn Unresolved.is_left_out(self, limits: Limits, cuts: [Cuboid]) -> Bool {
  @reason.applies(limits, cuts, @request.hole)
    and every cut in cuts { not cut.contains(@request.hole) }
}

proof fn opening_is_right(site: Site, wall: Size, opening: Opening, requests: [Request]) {
  require is_safe_to_cut(site, wall, opening.cut)
  require is_tight(opening.cut, requests.map(request => request.hole))
  require every request in opening.requests {
    request.is_right(site, wall) and opening.cut.contains(request.hole)
  }

  require every request in requests {
    if opening.cut.contains(request.hole) { opening.requests.has(request) }
  }

  claim opening.is_right(site, wall)

  holes = opening.requests.map(request => request.hole)
  prove every hole in requests.map(request => request.hole) {
    if opening.cut.contains(hole) { holes.has(hole) }
  }
}

proof fn merged_cuts_are_shared(site: Site, wall: Size, limits: Limits, cuts: [Cuboid]) {
  require limits.are_those_of(site, wall), are_merged(limits, cuts, site.building.merge_distance)

  claim are_shared_where_possible(site, wall, cuts)
}
