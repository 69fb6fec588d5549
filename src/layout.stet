// Chooses the cuts in one wall, given the holes that its crossings need.
part proofs/layout

import ./geometry { Cuboid, Distance }
import ./layout_rules {
  are_apart, are_merged, are_neighbors, has_no_room, is_settled, is_tight, reaches, straddles,
}
import ./limits { Limits }

pub fn choose_cuts(limits: Limits, holes: [Cuboid], merge_distance: Distance) -> List<Cuboid> {
  claim every cut in result { limits.allow(cut) }
  claim every cut in result { is_tight(cut, holes) }
  claim are_apart(result)
  claim every hole in holes { is_settled(limits, result, hole) }
  claim are_merged(limits, result, merge_distance)

  // A hole is left without a cut only if it isn't allowed, or if a cut takes some of its room.
  claim every hole in holes {
    if limits.allow(hole) { reaches(result, hole) }
  }

  // Where two holes compete, the smaller one loses, since its route is the easier one to move.
  // All the holes are as deep as the wall, so the sum of three sides ranks them by perimeter,
  // whichever way the wall runs. Ties go by position, so the order of the input doesn't matter.
  ordered = holes.sorted_by(hole => (-(hole.x.length() + hole.y.length() + hole.z.length()), hole))
  var layout = Layout { limits, cuts: [], holes: proof_only(holes) }
  for at, hole in ordered {
    invariant every done in ordered[..at] { is_settled(limits, layout.cuts, done) }

    _ = layout.cover(hole)
  }

  // This comes last, so that a merge that isn't necessary never costs a hole its place.
  layout.merge_neighbors(merge_distance)
  layout.cuts
}

type Layout { limits: Limits, cuts: List<Cuboid>, holes: ProofOnly<List<Cuboid>> }
  claim every cut in @cuts { @limits.allow(cut) }
  claim every cut in @cuts { is_tight(cut, @holes) }
  claim are_apart(@cuts)

// Cuts only grow, so a merge that's refused once would be refused again, and only a new cut needs
// another look.
fn Layout.merge_neighbors(edit self, distance: Distance) {
  claim @limits == old @limits and @holes == old @holes
  claim every hole: Cuboid {
    if is_settled(@limits, old @cuts, hole) { is_settled(@limits, @cuts, hole) }
  }

  claim are_merged(@limits, @cuts, distance)

  var waiting = @cuts.reversed()
  while waiting.pop() is some(cut) {
    invariant every hole: Cuboid {
      if is_settled(@limits, old @cuts, hole) { is_settled(@limits, @cuts, hole) }
    }

    invariant are_merged_or_waiting(@limits, @cuts, distance, waiting)

    if not @cuts.has(cut) { continue }  // It has been merged since it began to wait.
    spec before = @cuts
    if @merge_with_a_neighbor(cut, distance) is some(merged) {
      proof merged_cut_waits_instead(@limits, before, @cuts, distance, waiting, cut, merged)
      waiting.push(merged)
    } else {
      prove are_merged_or_waiting(@limits, @cuts, distance, waiting)
    }
  }
}

fn Layout.merge_with_a_neighbor(edit self, cut: Cuboid, distance: Distance) -> Cuboid? {
  proved require @cuts.has(cut)
  claim @limits == old @limits and @holes == old @holes
  claim only_adds(old @cuts, @cuts, result)
  claim settles_as_much(@limits, old @cuts, @cuts)
  claim if result is some(merged) { merged == cut or not @cuts.has(cut) }
  claim if result is none {
    every a in @cuts, b in @cuts {
      if are_neighbors(a, b, distance) and (a == cut or b == cut) {
        has_no_room(@limits, @cuts, a.hull(b))
      }
    }
  }

  neighbors = @cuts.filter(other => other.is_near(cut, distance) and other != cut)
  for at, neighbor in neighbors {
    invariant @limits == old @limits and @holes == old @holes and @cuts == old @cuts
    invariant every tried in neighbors[..at] { has_no_room(@limits, @cuts, cut.hull(tried)) }

    proof hull_is_tight(cut, neighbor, @holes)
    if @cover(cut.hull(neighbor)) is some(merged) { return merged }
  }

  prove every other in @cuts { other.hull(cut) == cut.hull(other) }
  prove every other in @cuts { are_neighbors(cut, other, distance) == neighbors.has(other) }

  none
}

// Makes and returns a cut that contains `wanted`, and that replaces every cut it runs into. If that
// isn't allowed, it changes nothing.
fn Layout.cover(edit self, wanted: Cuboid) -> Cuboid? {
  proved require is_tight(wanted, @holes)
  claim @limits == old @limits and @holes == old @holes
  claim only_adds(old @cuts, @cuts, result)
  claim settles_as_much(@limits, old @cuts, @cuts)
  claim is_settled(@limits, @cuts, wanted)
  claim if result is some(cut) {
    @cuts.has(cut) and cut.contains(wanted)
  } else {
    has_no_room(@limits, @cuts, wanted)
  }

  cut = try @cut_around(wanted)
  @cuts.retain(other => not cut.overlaps(other))
  @cuts.push(cut)

  // Cuts only grow, which is why no hole loses its cut, and none that had no room gains any.
  prove every small in old @cuts {
    any large in @cuts { large.contains(small) }
  }

  cut
}

// Widens `wanted` until each cut is wholly inside it or wholly outside.
fn Layout.cut_around(self, wanted: Cuboid) -> Cuboid? {
  proved require is_tight(wanted, @holes)
  claim if result is some(cut) {
    @limits.allow(cut)
      and cut.contains(wanted)
      and is_tight(cut, @holes)
      and every other in @cuts { cut.contains(other) or not cut.overlaps(other) }
  } else {
    has_no_room(@limits, @cuts, wanted)
  }

  var cut = wanted
  while @limits.refusal(cut) is none {
    invariant every box: Cuboid {
      if box.contains(wanted) and not straddles(box, @cuts) { box.contains(cut) }
    }

    straddling =
      @cuts.first_where(other => cut.overlaps(other) and not cut.contains(other)) else return cut
    proof hull_is_tight(cut, straddling, @holes)
    cut = cut.hull(straddling)
  }

  none
}
