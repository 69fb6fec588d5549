// Finds what's in the way of a route, and tells solid collisions from blocked access.
import ./crossing_rules as rules
import ./crossings { Crossing, is_at_crossing }
import ./geometry { Axis, Cuboid }
import ./joint_rules
import ./joints { Joint, are_excused }
import ./loops { hits_itself, is_elbow, runs_back_through }
import ./site { PartId, SegmentId, Site }

pub type Kind = collision | blocked_access

// The obstacle is in the segment's solid, or else in its maintenance space.
pub data Clash { kind: Kind, segment: SegmentId, obstacle: PartId }

pub spec fn Clash.is_real(self, site: Site) -> Bool {
  segment = site.segment(@segment)
  obstacle = site.solid(@obstacle)
  segment.envelope().overlaps(obstacle)
    and (@kind == :collision) == segment.solid().overlaps(obstacle)
}

pub spec fn miss_nothing(
  clashes: [Clash],
  site: Site,
  id: SegmentId,
  crossings: [Crossing],
  joints: [Joint],
) -> Bool {
  every obstacle: PartId {
    if site.has(obstacle) and must_collide(site, id, obstacle, crossings, joints) {
      clashes.has(Clash { kind: :collision, segment: id, obstacle })
    } else if site.has(obstacle) and must_block_access(site, id, obstacle, crossings, joints) {
      clashes.has(Clash { kind: :blocked_access, segment: id, obstacle })
    }
  }
}

spec fn must_collide(
  site: Site,
  id: SegmentId,
  obstacle: PartId,
  crossings: [Crossing],
  joints: [Joint],
) -> Bool {
  site.segment(id).solid().overlaps(site.solid(obstacle)) and match obstacle {
    :beam(_) => true
    :segment(other) if other.route == id.route =>
      runs_back_through(site.routes[id.route], id.at, other.at)
    :segment(other) =>
      id.route < other.route and not joint_rules.are_excused(site, id, other, joints)
    :wall(wall) => every crossing in crossings {
      crossing.wall != wall or not crossing.inside.has(id.at)
    }
  }
}

spec fn must_block_access(
  site: Site,
  id: SegmentId,
  obstacle: PartId,
  crossings: [Crossing],
  joints: [Joint],
) -> Bool {
  Clash { kind: :blocked_access, segment: id, obstacle }.is_real(site) and match obstacle {
    :segment(other) =>
      id.route != other.route and not joint_rules.are_excused(site, id, other, joints)
    :wall(_) | :beam(_) => site.segment(id).envelope().intersection(site.solid(obstacle))
        is some(region)
      and not is_walled_in(site, id.at, region, crossings)
  }
}

// Says that a clash isn't one that a crossing or a joint excuses, or that another route reports.
pub spec fn Clash.is_due(self, site: Site, crossings: [Crossing], joints: [Joint]) -> Bool {
  match @kind {
    :collision => must_collide(site, @segment, @obstacle, crossings, joints)
      or (@obstacle is :segment(other)
        and other.route == @segment.route
        and other.at > @segment.at + 1
        and not is_elbow(site.routes[other.route], @segment.at, other.at))
    :blocked_access => must_block_access(site, @segment, @obstacle, crossings, joints)
  }
}

// Returns a segment's clashes. `crossings` are those of its route, and `joints` has a list for each
// route.
pub fn find_clashes(
  site: Site,
  id: SegmentId,
  crossings: [Crossing],
  joints: [List<Joint>],
) -> List<Clash> {
  claim every clash in result { clash.segment == id and clash.is_real(site) }
  claim if joint_rules.are_by_branch(joints, site) {
    every clash in result { clash.is_due(site, crossings, joint_rules.all_of(joints)) }
  }

  claim if joint_rules.are_by_branch(joints, site) {
    miss_nothing(result, site, id, crossings, joint_rules.all_of(joints))
  }

  site.parts_in(site.segment(id).envelope()).filter_map(obstacle => {
    Clash { kind: try judge(site, id, obstacle, crossings, joints), segment: id, obstacle }
  })
}

fn judge(
  site: Site,
  id: SegmentId,
  obstacle: PartId,
  crossings: [Crossing],
  joints: [List<Joint>],
) -> Kind? {
  if obstacle is :segment(other)
      and other.route != id.route
      and are_excused(site, id, other, joints) {
    return none
  }

  segment = site.segment(id)
  if segment.solid().overlaps(site.solid(obstacle)) {
    if is_collision(site, id, obstacle, crossings) { return :collision }
  } else if segment.envelope().intersection(site.solid(obstacle)) is some(region) {
    if blocks_access(site, id, obstacle, region, crossings) { return :blocked_access }
  }

  none
}

// Says whether an overlap of solids counts. Of two segments, only the earlier one reports it.
fn is_collision(site: Site, id: SegmentId, obstacle: PartId, crossings: [Crossing]) -> Bool {
  match obstacle {
    :beam(_) => true
    :wall(wall) =>
      not crossings.any(crossing => crossing.wall == wall and crossing.inside.has(id.at))
    :segment(other) if other.route != id.route => id.route < other.route
    :segment(other) => id.at < other.at and hits_itself(site.routes[id.route], id.at, other.at)
  }
}

// Says whether an obstacle counts, given the region of the maintenance space that it fills.
fn blocks_access(
  site: Site,
  id: SegmentId,
  obstacle: PartId,
  region: Cuboid,
  crossings: [Crossing],
) -> Bool {
  match obstacle {
    :segment(other) => other.route != id.route
    :wall(_) | :beam(_) => not is_walled_in(site, id.at, region, crossings)
  }
}

// Nobody needs to reach a route within the thickness of the walls that it crosses. It may take
// several to hide a region, as the leaves of a double wall do.
fn is_walled_in(site: Site, at: Size, region: Cuboid, crossings: [Crossing]) -> Bool {
  claim result
    == (is_hidden(site, at, region, :x, crossings) or is_hidden(site, at, region, :y, crossings))

  is_walled_in_along(site, at, region, :x, crossings)
    or is_walled_in_along(site, at, region, :y, crossings)
}

fn is_walled_in_along(
  site: Site,
  at: Size,
  region: Cuboid,
  axis: Axis,
  crossings: [Crossing],
) -> Bool {
  claim result == is_hidden(site, at, region, axis, crossings)

  var depth = region.span(axis).low
  while depth < region.span(axis).high {
    invariant every passed in region.span(axis).low..depth {
      is_in_crossed_wall(site, at, axis, passed, crossings)
    }

    leaf = crossings.first_where(crossing => {
      site.building.walls[crossing.wall].has_between_faces(axis, depth)
        and is_at_crossing(site, crossing, at)
    }) else return false

    depth = site.building.walls[leaf.wall].box.span(axis).high
  }

  true
}

spec fn is_hidden(site: Site, at: Size, region: Cuboid, axis: Axis, crossings: [Crossing]) -> Bool {
  every depth in region.span(axis).low..region.span(axis).high {
    is_in_crossed_wall(site, at, axis, depth, crossings)
  }
}

spec fn is_in_crossed_wall(
  site: Site,
  at: Size,
  axis: Axis,
  depth: Int,
  crossings: [Crossing],
) -> Bool {
  any crossing in crossings {
    site.building.walls.get(crossing.wall) is some(wall)
      and wall.across() == axis
      and wall.box.span(axis).low <= depth < wall.box.span(axis).high
      and rules.is_at_crossing(site, crossing, at)
  }
}
