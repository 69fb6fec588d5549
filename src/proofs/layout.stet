part of layout

spec fn are_merged_or_waiting(
  limits: Limits,
  cuts: [Cuboid],
  distance: Int,
  waiting: [Cuboid],
) -> Bool {
  every a in cuts, b in cuts {
    if are_neighbors(a, b, distance) {
      waiting.has(a) or waiting.has(b) or has_no_room(limits, cuts, a.hull(b))
    }
  }
}

spec fn only_adds(before: [Cuboid], after: [Cuboid], added: Cuboid?) -> Bool {
  new = added else return after == before
  every cut in after { cut == new or before.has(cut) }
}

spec fn settles_as_much(limits: Limits, before: [Cuboid], after: [Cuboid]) -> Bool {
  every hole: Cuboid {
    (if has_no_room(limits, before, hole) { has_no_room(limits, after, hole) })
      and (if is_settled(limits, before, hole) { is_settled(limits, after, hole) })
  }
}

proof fn hull_is_tight(a: Cuboid, b: Cuboid, holes: [Cuboid]) {
  require is_tight(a, holes), is_tight(b, holes)

  claim is_tight(a.hull(b), holes)
}

proof fn merged_cut_waits_instead(
  limits: Limits,
  before: [Cuboid],
  after: [Cuboid],
  distance: Int,
  waiting: [Cuboid],
  cut: Cuboid,
  merged: Cuboid,
) {
  require are_merged_or_waiting(limits, before, distance, waiting + [cut])
  require only_adds(before, after, merged), settles_as_much(limits, before, after)
  require merged == cut or not after.has(cut)

  claim are_merged_or_waiting(limits, after, distance, waiting + [merged])
}
