// What has to be true of the cuts in one wall. Only claims use this.
import ./geometry { Axis, Cuboid }
import ./limits { Limits }

pub spec fn are_apart(cuts: [Cuboid]) -> Bool {
  every i, cut in cuts {
    every j, other in cuts { i == j or not cut.overlaps(other) }
  }
}

pub spec fn reaches(cuts: [Cuboid], hole: Cuboid) -> Bool {
  any cut in cuts { cut.overlaps(hole) }
}

// Says that each side of the cut is a side of some hole in it.
pub spec fn is_tight(cut: Cuboid, holes: [Cuboid]) -> Bool {
  every axis: Axis {
    (any hole in holes {
      cut.contains(hole) and hole.span(axis).low == cut.span(axis).low
    })
      and any hole in holes {
        cut.contains(hole) and hole.span(axis).high == cut.span(axis).high
      }
  }
}

// Says that the box takes in only a part of some cut.
pub spec fn straddles(box: Cuboid, cuts: [Cuboid]) -> Bool {
  any cut in cuts { box.overlaps(cut) and not box.contains(cut) }
}

// Says that no cut around `wanted` is allowed, alone or in place of some of `cuts`.
pub spec fn has_no_room(limits: Limits, cuts: [Cuboid], wanted: Cuboid) -> Bool {
  every box: Cuboid {
    if box.contains(wanted) and limits.allow(box) { straddles(box, cuts) }
  }
}

pub spec fn is_settled(limits: Limits, cuts: [Cuboid], hole: Cuboid) -> Bool {
  has_no_room(limits, cuts, hole) or any cut in cuts { cut.contains(hole) }
}

pub spec fn are_neighbors(a: Cuboid, b: Cuboid, distance: Int) -> Bool {
  a != b and every axis: Axis {
    a.span(axis).low - b.span(axis).high <= distance
      and b.span(axis).low - a.span(axis).high <= distance
  }
}

pub spec fn are_merged(limits: Limits, cuts: [Cuboid], distance: Int) -> Bool {
  every a in cuts, b in cuts {
    if are_neighbors(a, b, distance) { has_no_room(limits, cuts, a.hull(b)) }
  }
}
