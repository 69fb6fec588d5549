// Checks a whole site.
import ./clashes { Clash, Kind, find_clashes, miss_nothing }
import ./crossings { Crossing, find_crossings }
import ./joint_rules
import ./joints { Joint, find_joints }
import ./schedule { Schedule, schedule_wall }
import ./site { SegmentId, Site, is_among, segment_ids }

// There's a schedule for every wall, in the building's order.
pub data Review { clashes: List<Clash>, joints: List<Joint>, schedules: List<Schedule> }

pub fn Review.new(site: Site) -> Review {
  claim every clash in result.clashes { clash.is_real(site) }
  claim every clash in result.clashes {
    clash.is_due(site, find_crossings(site, clash.segment.route), result.joints)
  }

  claim every id in segment_ids(site.routes) {
    miss_nothing(result.clashes, site, id, find_crossings(site, id.route), result.joints)
  }

  claim every joint: Joint { result.joints.has(joint) == joint_rules.is_real(site, joint) }
  claim result.schedules.size == site.building.walls.size
  claim every wall, schedule in result.schedules { schedule.is_right(site, wall) }

  // A wall's schedule lists its crossings, and nothing else.
  claim every wall, schedule in result.schedules {
    every crossing: Crossing {
      if schedule.lists(crossing) {
        crossing.wall == wall
          and crossing.route < site.routes.size
          and find_crossings(site, crossing.route).has(crossing)
      }
    }
  }

  claim every route in 0..site.routes.size {
    every crossing in find_crossings(site, route) {
      result.schedules[crossing.wall].accounts_for(crossing)
    }
  }

  by_route = List.filled_by(site.routes.size, route => find_crossings(site, route))
  joints = List.filled_by(site.routes.size, branch => find_joints(site, branch))
  Review {
    clashes: all_clashes(site, by_route, joints),
    joints: joints.flatten(),
    schedules: all_schedules(site, by_route.flat_map(crossings => crossings)),
  }
}

// No zone hides a route that's really in another, whether or not the rest of the site is clear.
pub proof fn bare_overlaps_collide(site: Site, review: Review, id: SegmentId, other: SegmentId) {
  require review == Review(site), is_among(id, site.routes), is_among(other, site.routes)
  require id.route < other.route, site.segment(id).bare.overlaps(site.segment(other).bare)

  claim review.clashes.has(Clash { kind: :collision, segment: id, obstacle: :segment(other) })
    or any joint in review.joints { joint_rules.are_sides(joint, id, other) }

  prove miss_nothing(review.clashes, site, id, find_crossings(site, id.route), review.joints)
}

pub spec fn Review.clashes_of(self, kind: Kind) -> [Clash] {
  @clashes.filter(clash => clash.kind == kind)
}

pub fn Review.is_clear(self) -> Bool {
  @clashes.is_empty() and @schedules.all(schedule => schedule.unresolved.is_empty())
}

fn all_clashes(site: Site, by_route: [List<Crossing>], joints: [List<Joint>]) -> List<Clash> {
  proved require joint_rules.are_by_branch(joints, site)
  claim every clash in result { clash.is_real(site) }
  claim every clash in result {
    clash.segment.route < by_route.size
      and clash.is_due(site, by_route[clash.segment.route], joint_rules.all_of(joints))
  }

  claim every id in segment_ids(site.routes) {
    miss_nothing(result, site, id, by_route[id.route], joint_rules.all_of(joints))
  }

  segment_ids(site.routes).flat_map(id => find_clashes(site, id, by_route[id.route], joints))
}

fn all_schedules(site: Site, crossings: [Crossing]) -> List<Schedule> {
  claim result.size == site.building.walls.size
  claim every wall, schedule in result { schedule.is_right(site, wall) }
  claim every wall, schedule in result {
    every crossing: Crossing {
      if schedule.lists(crossing) { crossing.wall == wall and crossings.has(crossing) }
    }
  }

  claim every crossing in crossings { result[crossing.wall].accounts_for(crossing) }

  var by_wall = List.filled(site.building.walls.size, List<Crossing>())
  for at, crossing in crossings {
    invariant every done in crossings[..at] {
      done.wall < by_wall.size and by_wall[done.wall].has(done)
    }

    invariant every wall, own in by_wall {
      every done in own { done.wall == wall and crossings.has(done) }
    }

    by_wall[crossing.wall].push(crossing)
  }

  List.filled_by(by_wall.size, wall => schedule_wall(site, wall, by_wall[wall]))
}
