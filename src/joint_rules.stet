// What a joint is, and what it excuses. Only claims use this.
import ./geometry { Axis, Cuboid }
import ./joints { Joint }
import ./routes { Segment, are_joined }
import ./site { SegmentId, Site, is_among }
import ./stretches { Stretch }
import ./zones { Zone }

pub spec fn is_branch_of(site: Site, branch: Size, main: Size) -> Bool {
  branch < site.routes.size
    and main < site.routes.size
    and branch != main
    and site.routes[branch].trade == site.routes[main].trade
    and site.routes[branch].joins.has(site.routes[main].name)
}

pub spec fn is_end(site: Site, id: SegmentId) -> Bool {
  is_among(id, site.routes) and (id.at == 0 or id.at + 1 == site.routes[id.route].segments.size)
}

pub spec fn ends_at(site: Site, end: SegmentId, main: Size, at: Int) -> Bool {
  if not (0 <= at < site.routes[main].segments.size) { return false }
  (own, met) = (site.segment(end).bare, site.routes[main].segments[at].bare)
  are_joined(own, met) and any axis: Axis {
    site.routes[end.route].runs_along(end.at, axis) and leads_out_of(own, met, axis)
  }
}

spec fn leads_out_of(own: Cuboid, met: Cuboid, axis: Axis) -> Bool {
  (ends, faces) = (own.span(axis), met.span(axis))
  Int(ends.low < faces.low) + Int(faces.high < ends.high) == 1
    and every side: Axis { side == axis or own.span(side).overlaps(met.span(side)) }
}

pub spec fn is_whole_row(site: Site, end: SegmentId, main: Size, row: Stretch) -> Bool {
  row.first <= row.last < site.routes[main].segments.size
    and (every at in row.first..row.last + 1 { ends_at(site, end, main, at) })
    and not ends_at(site, end, main, row.first - 1)
    and not ends_at(site, end, main, row.last + 1)
}

// Returns the ends, on one axis, of the grown place where the end box meets a box of the main.
pub spec fn reach(site: Site, end: SegmentId, main: Size, at: Int, axis: Axis) -> (Int, Int) {
  (a, b) = (site.segment(end), site.routes[main].segments[at])
  margin = a.insulation + a.maintenance.largest() + b.insulation + b.maintenance.largest()
  (own, met) = (a.bare.span(axis), b.bare.span(axis))
  (max(own.low, met.low) - margin, min(own.high, met.high) + margin)
}

// Says that the zone holds the place of each box of the row, and that each of its faces touches
// one.
pub spec fn is_zone_of(zone: Zone, site: Site, end: SegmentId, main: Size, row: Stretch) -> Bool {
  every axis: Axis {
    (low, high) = zone.ends(axis)
    (every at in row.first..row.last + 1 {
      low <= reach(site, end, main, at, axis).0 and reach(site, end, main, at, axis).1 <= high
    })
      and (any at in row.first..row.last + 1 { reach(site, end, main, at, axis).0 == low })
      and any at in row.first..row.last + 1 { reach(site, end, main, at, axis).1 == high }
  }
}

pub spec fn is_real(site: Site, joint: Joint) -> Bool {
  is_end(site, joint.end)
    and is_branch_of(site, joint.end.route, joint.main)
    and is_whole_row(site, joint.end, joint.main, joint.row)
    and is_zone_of(joint.zone, site, joint.end, joint.main, joint.row)
}

// Says that each route's list has only joints of that route, each with one of its mains.
pub spec fn are_by_branch(joints: [List<Joint>], site: Site) -> Bool {
  joints.size == site.routes.size and every branch, own in joints {
    every joint in own {
      joint.end.route == branch and is_branch_of(site, branch, joint.main)
    }
  }
}

pub spec fn all_of(joints: [List<Joint>]) -> [Joint] { joints.flat_map(own => own) }

// Says that the route names no main twice, and has a joint with each one that it names.
pub spec fn has_sound_joins(site: Site, branch: Size) -> Bool {
  names = site.routes[branch].joins
  names.all_distinct(name => name) and every name in names {
    any joint: Joint {
      joint.end.route == branch and is_real(site, joint) and site.routes[joint.main].name == name
    }
  }
}

pub spec fn concerns(site: Site, joint: Joint, one: Size, other: Size) -> Bool {
  one != other
    and (one == joint.end.route or other == joint.end.route)
    and every route in [one, other] { route == joint.main or is_branch_of(site, route, joint.main) }
}

spec fn solid_ends(segment: Segment, axis: Axis) -> (Int, Int) {
  bare = segment.bare.span(axis)
  (bare.low - segment.insulation, bare.high + segment.insulation)
}

spec fn space_ends(segment: Segment, axis: Axis) -> (Int, Int) {
  ((low, high), margins) = (solid_ends(segment, axis), segment.maintenance)
  match axis {
    :x => (low - margins.west, high + margins.east)
    :y => (low - margins.south, high + margins.north)
    :z => (low - margins.below, high + margins.above)
  }
}

// Says that all that `filler` takes of the other segment and its maintenance space is in the zone.
pub spec fn holds_intrusion(zone: Zone, filler: Segment, filled: Segment) -> Bool {
  (any axis: Axis {
    intrusion(filler, filled, axis).0 >= intrusion(filler, filled, axis).1
  })
    or every axis: Axis {
      zone.ends(axis).0 <= intrusion(filler, filled, axis).0
        and intrusion(filler, filled, axis).1 <= zone.ends(axis).1
    }
}

spec fn intrusion(filler: Segment, filled: Segment, axis: Axis) -> (Int, Int) {
  (solid, space) = (solid_ends(filler, axis), space_ends(filled, axis))
  (max(solid.0, space.0), min(solid.1, space.1))
}

pub spec fn covers(site: Site, joint: Joint, a: SegmentId, b: SegmentId) -> Bool {
  if not (is_among(a, site.routes) and is_among(b, site.routes)) { return false }
  (one, other) = (site.routes[a.route].segments[a.at], site.routes[b.route].segments[b.at])
  concerns(site, joint, a.route, b.route)
    and holds_intrusion(joint.zone, one, other)
    and holds_intrusion(joint.zone, other, one)
}

pub spec fn are_sides(joint: Joint, a: SegmentId, b: SegmentId) -> Bool {
  (a == joint.end and b.route == joint.main and joint.row.first <= b.at <= joint.row.last)
    or (b == joint.end and a.route == joint.main and joint.row.first <= a.at <= joint.row.last)
}

pub spec fn are_excused(site: Site, a: SegmentId, b: SegmentId, joints: [Joint]) -> Bool {
  opaque
  if not (is_among(a, site.routes) and is_among(b, site.routes)) { return false }
  (one, other) = (site.routes[a.route].segments[a.at], site.routes[b.route].segments[b.at])
  (any joint in joints { covers(site, joint, a, b) })
    and (not one.bare.overlaps(other.bare) or any joint in joints { are_sides(joint, a, b) })
}
