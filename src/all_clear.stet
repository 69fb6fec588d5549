// What the builder can count on when a review is clear. These claims don't mention crossings or
// clashes, so they share none of the mistakes in those rules.
import ./clashes { miss_nothing }
import ./crossing_rules as rules
import ./crossings { Crossing, find_crossings }
import ./geometry { Axis }
import ./joint_rules { are_sides, concerns }
import ./review { Review }
import ./schedule { Schedule }
import ./site { SegmentId, Site, is_among, segment_ids }

pub proof fn no_route_is_in_a_beam(site: Site, id: SegmentId, beam: Size) {
  require Review(site).is_clear(), is_among(id, site.routes), beam < site.building.beams.size

  claim not site.segment(id).solid().overlaps(site.building.beams[beam].box)

  has_no_clash(site, id)
  prove site.has(:beam(beam))
}

// Only a listed joint of the two routes lets one into the other's space, and only within its zone.
pub proof fn no_route_is_in_anothers_space(site: Site, id: SegmentId, other: SegmentId) {
  require Review(site).is_clear(), is_among(id, site.routes), is_among(other, site.routes)
  require id.route != other.route

  claim if site.segment(id).envelope().intersection(site.segment(other).solid()) is some(common) {
    any joint in Review(site).joints {
      concerns(site, joint, id.route, other.route) and every axis: Axis {
        joint.zone.ends(axis).0 <= common.span(axis).low
          and common.span(axis).high <= joint.zone.ends(axis).1
      }
    }
  }

  // So routes that join nothing keep out of each other's space altogether.
  claim if site.routes[id.route].joins.is_empty() and site.routes[other.route].joins.is_empty() {
    not site.segment(id).envelope().overlaps(site.segment(other).solid())
  }

  has_no_clash(site, id)
  has_no_clash(site, other)
  prove site.has(:segment(id)) and site.has(:segment(other))
}

// However large the zones are, only the two sides of a listed joint overlap without insulation.
pub proof fn no_route_is_in_another(site: Site, id: SegmentId, other: SegmentId) {
  require Review(site).is_clear(), is_among(id, site.routes), is_among(other, site.routes)
  require id.route != other.route

  claim if site.segment(id).bare.overlaps(site.segment(other).bare) {
    any joint in Review(site).joints { are_sides(joint, id, other) }
  }

  has_no_clash(site, id)
  has_no_clash(site, other)
  prove site.has(:segment(id)) and site.has(:segment(other))
}

// Whatever a route takes up of a wall is cut out of it.
pub proof fn no_route_is_left_in_a_wall(site: Site, id: SegmentId, wall: Size) {
  require Review(site).is_clear(), is_among(id, site.routes), wall < site.building.walls.size

  claim if site.segment(id).solid().intersection(site.building.walls[wall].box) is some(common) {
    any opening in Review(site).schedules[wall].openings { opening.cut.contains(common) }
  }

  has_no_clash(site, id)
  prove site.has(:wall(wall))
  crossings = find_crossings(site, id.route)
  if crossings.first_where(one => one.wall == wall and one.inside.has(id.at)) is some(crossing) {
    is_found_only_if_real(site, id.route, crossing)
    crossing_is_cut_out(site, Review(site).schedules[wall], crossing, id.at)
  }
}

proof fn has_no_clash(site: Site, id: SegmentId) {
  require Review(site).is_clear(), is_among(id, site.routes)

  claim miss_nothing([], site, id, find_crossings(site, id.route), Review(site).joints)
}

proof fn is_found_only_if_real(site: Site, route: Size, crossing: Crossing) {
  require find_crossings(site, route).has(crossing)

  claim crossing.route == route and rules.is_real(site, crossing)
}

proof fn crossing_is_cut_out(site: Site, schedule: Schedule, crossing: Crossing, at: Size) {
  require rules.is_real(site, crossing), crossing.inside.has(at)
  require schedule.is_right(site, crossing.wall), schedule.unresolved.size == 0
  require schedule.accounts_for(crossing)

  claim if site.routes[crossing.route].segments[at].solid()
        .intersection(site.building.walls[crossing.wall].box)
      is some(common) {
    any opening in schedule.openings { opening.cut.contains(common) }
  }

  prove any opening in schedule.openings { opening.serves(crossing) }
}
