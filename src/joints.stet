// Finds where branches end at their mains, and what those joints excuse.
import ./geometry { Axis }
import ./joint_rules as rules
import ./routes { Route, Segment }
import ./site { SegmentId, Site, is_among }
import ./stretches { Stretch }
import ./zones { Zone }

pub data Joint {
  end: SegmentId,  // The branch's first or last segment.
  main: Size,
  row: Stretch,  // A whole unbroken row of the main's segments that it ends at.
  zone: Zone,
}

// Returns a branch's joints, in the order of its segments, its mains and their segments.
pub fn find_joints(site: Site, branch: Size) -> List<Joint> {
  claim every joint: Joint {
    result.has(joint) == (joint.end.route == branch and rules.is_real(site, joint))
  }

  route = site.routes[branch]
  if route.joins.is_empty() { return [] }

  var joints = List<Joint>()
  for at in 0..route.segments.size {
    invariant every joint: Joint {
      joints.has(joint)
        == (joint.end.route == branch and joint.end.at < at and rules.is_real(site, joint))
    }

    if at == 0 or at == route.segments.size - 1 {
      joints.append(joints_at(site, SegmentId { route: branch, at }))
    }
  }

  joints
}

fn joints_at(site: Site, end: SegmentId) -> List<Joint> {
  proved require rules.is_end(site, end)
  claim every joint: Joint {
    result.has(joint) == (joint.end == end and rules.is_real(site, joint))
  }

  // The extra millimeter takes in the boxes that only touch it.
  nearby = site.parts_in(site.segment(end).bare.grown(1))
  prove every joint: Joint {
    if joint.end == end and rules.is_real(site, joint) {
      site.has(:segment(SegmentId { route: joint.main, at: joint.row.first }))
        and nearby.has(:segment(SegmentId { route: joint.main, at: joint.row.first }))
    }
  }

  var joints = List<Joint>()
  for done, part in nearby {
    invariant every joint: Joint {
      joints.has(joint)
        == (joint.end == end
          and rules.is_real(site, joint)
          and nearby[..done].has(:segment(SegmentId { route: joint.main, at: joint.row.first })))
    }

    :segment(first) = part else continue
    if joint_from(site, end, first) is some(joint) { joints.push(joint) }
  }

  joints
}

// Returns the joint whose row begins with `first`, if there is one.
fn joint_from(site: Site, end: SegmentId, first: SegmentId) -> Joint? {
  proved require rules.is_end(site, end), is_among(first, site.routes)
  claim every joint: Joint {
    (result == joint)
      == (joint.end == end
        and joint.main == first.route
        and joint.row.first == first.at
        and rules.is_real(site, joint))
  }

  (branch, main) = (site.routes[end.route], site.routes[first.route])
  if first.route == end.route or not branch.is_branch_of(main) { return none }
  if not ends_at(branch, end.at, main.segments[first.at]) { return none }
  if first.at > 0 and ends_at(branch, end.at, main.segments[first.at - 1]) { return none }

  var last = first.at, zone = zone_of(site.segment(end), main.segments[first.at])
  while last + 1 < main.segments.size and ends_at(branch, end.at, main.segments[last + 1]) {
    invariant first.at <= last < main.segments.size
    invariant every at in first.at..last + 1 { rules.ends_at(site, end, first.route, at) }
    invariant rules.is_zone_of(zone, site, end, first.route, Stretch { first: first.at, last })

    last += 1
    zone = zone.hull(zone_of(site.segment(end), main.segments[last]))
  }

  // No other row begins here, and no other zone fits it.
  prove every row: Stretch {
    if row.first == first.at and rules.is_whole_row(site, end, first.route, row) {
      row.last == last
    }
  }

  prove every other: Zone {
    if rules.is_zone_of(other, site, end, first.route, Stretch { first: first.at, last }) {
      every axis: Axis { other.ends(axis) == zone.ends(axis) }
    }
  }

  Joint { end, main: first.route, row: Stretch { first: first.at, last }, zone }
}

// A box that sticks out at both ends goes through the main, and one at neither is lost inside it.
fn ends_at(branch: Route, at: Size, main: Segment) -> Bool {
  bare = branch.segments[at].bare
  bare.joins(main.bare) and Axis.all.any(axis => {
    (own, mains) = (bare.span(axis), main.bare.span(axis))
    branch.runs_along(at, axis)
      and bare.lines_up_with(main.bare, axis)
      and (own.low < mains.low) != (own.high > mains.high)
  })
}

fn zone_of(end: Segment, main: Segment) -> Zone {
  margin = end.insulation + main.insulation + end.maintenance.largest() + main.maintenance.largest()
  Zone.around(end.bare, main.bare, margin)
}

// Says whether two routes' segments have no finding, however close they are. `joints` has a list
// for each route.
pub fn are_excused(site: Site, a: SegmentId, b: SegmentId, joints: [List<Joint>]) -> Bool {
  claim if rules.are_by_branch(joints, site) and a.route != b.route {
    result == rules.are_excused(site, a, b, rules.all_of(joints))
  }

  (of_a, of_b) = (joints[a.route], joints[b.route])
  if not (of_a.any(one => one.covers(site, a, b)) or of_b.any(one => one.covers(site, b, a))) {
    return false
  }

  not site.segment(a).bare.overlaps(site.segment(b).bare)
    or of_a.any(one => one.has_sides(a, b))
    or of_b.any(one => one.has_sides(b, a))
}

// Says whether the joint concerns the other route, and its zone holds all that either segment takes
// of the other's space. `own` is a segment of the joint's branch.
fn Joint.covers(self, site: Site, own: SegmentId, other: SegmentId) -> Bool {
  claim if own.route == @end.route
      and own.route != other.route
      and rules.is_branch_of(site, own.route, @main) {
    result == rules.covers(site, self, own, other)
  }

  (a, b) = (site.segment(own), site.segment(other))
  @zone.holds_overlap(a.solid(), b.envelope())
    and @zone.holds_overlap(b.solid(), a.envelope())
    and (other.route == @main or site.routes[other.route].is_branch_of(site.routes[@main]))
}

fn Joint.has_sides(self, end: SegmentId, other: SegmentId) -> Bool {
  end == @end and other.route == @main and @row.has(other.at)
}
