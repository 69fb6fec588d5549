// Chooses the cuts in one wall, given the holes that its crossings need.
import ./geometry { Cuboid, Distance }
import ./limits { Limits }

pub spec fn are_apart(cuts: [Cuboid]) -> Bool {
  every i, cut in cuts {
    every j, other in cuts { i == j or not cut.overlaps(other) }
  }
}

// A hole is left without a cut only if it isn't allowed, or if another cut takes some of its room.
pub fn choose_cuts(limits: Limits, holes: [Cuboid], merge_distance: Distance) -> List<Cuboid> {
  claim every cut in result { limits.allow(cut) }
  claim are_apart(result)
  claim every hole in holes {
    if limits.allow(hole) { reaches(result, hole) }
  }

  // Where two holes compete, the smaller one loses, since its route is the easier one to move.
  // Ties go by position, so that the order of the input makes no difference.
  ordered = holes.sorted_by(hole => (-(hole.x.length() + hole.y.length() + hole.z.length()), hole))
  var layout = Layout { limits, cuts: [] }
  for at, hole in ordered {
    invariant layout.limits == limits
    invariant every done in ordered[..at] {
      if limits.allow(done) { reaches(layout.cuts, done) }
    }

    _ = layout.cover(hole)
  }

  // This comes last, so that a merge that isn't necessary never costs a hole its place.
  layout.merge_neighbors(merge_distance)
  layout.cuts
}

pub spec fn reaches(cuts: [Cuboid], hole: Cuboid) -> Bool {
  any cut in cuts { cut.overlaps(hole) }
}

type Layout { limits: Limits, cuts: List<Cuboid> }
  claim every cut in @cuts { @limits.allow(cut) }
  claim are_apart(@cuts)

// Cuts only grow, so a merge that's refused once would be refused again, and only a new cut needs
// another look.
fn Layout.merge_neighbors(edit self, distance: Distance) {
  claim @limits == old @limits
  claim every hole: Cuboid {
    if reaches(old @cuts, hole) { reaches(@cuts, hole) }
  }

  var waiting = @cuts.reversed()
  while waiting.pop() is some(cut) {
    invariant every hole: Cuboid {
      if reaches(old @cuts, hole) { reaches(@cuts, hole) }
    }

    if not @cuts.has(cut) { continue }  // It has been merged since it began to wait.
    for neighbor in @cuts.filter(other => other.is_near(cut, distance) and other != cut) {
      if @cover(cut.hull(neighbor)) is some(merged) {
        waiting.push(merged)
        break
      }
    }
  }
}

// Makes and returns a cut that contains `wanted`, and that replaces every cut it runs into. If that
// isn't allowed, it changes nothing.
fn Layout.cover(edit self, wanted: Cuboid) -> Cuboid? {
  claim @limits == old @limits
  claim every hole: Cuboid {
    if reaches(old @cuts, hole) { reaches(@cuts, hole) }
  }

  claim if @limits.allow(wanted) { reaches(@cuts, wanted) }

  cut = try @cut_around(wanted)
  @cuts.retain(other => not cut.overlaps(other))
  @cuts.push(cut)
  cut
}

// Widens `wanted` until each cut is wholly inside it or wholly outside.
fn Layout.cut_around(self, wanted: Cuboid) -> Cuboid? {
  claim if result is some(cut) {
    @limits.allow(cut)
      and cut.contains(wanted)
      and every other in @cuts { cut.contains(other) or not cut.overlaps(other) }
  } else {
    not @limits.allow(wanted) or reaches(@cuts, wanted)
  }

  var cut = wanted
  while @limits.refusal(cut) is none {
    invariant cut.contains(wanted) and (cut == wanted or reaches(@cuts, wanted))

    straddling =
      @cuts.first_where(other => cut.overlaps(other) and not cut.contains(other)) else return cut
    cut = cut.hull(straddling)
  }

  none
}
