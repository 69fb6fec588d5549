// Checks a whole site.
import ./clashes { Clash, find_clashes, miss_nothing }
import ./crossings { Crossing, find_crossings }
import ./limits { is_safe_to_cut }
import ./schedule { Schedule, schedule_wall }
import ./site { Site, segment_ids }

// There's a schedule for every wall, in the building's order.
pub data Review { clashes: List<Clash>, schedules: List<Schedule> }

pub fn Review.new(site: Site) -> Review {
  claim every clash in result.clashes { clash.is_real(site) }
  claim every id in segment_ids(site.routes) {
    miss_nothing(result.clashes, site, id, find_crossings(site, id.route))
  }

  claim every wall, schedule in result.schedules {
    every opening in schedule.openings { is_safe_to_cut(site, wall, opening.cut) }
  }

  claim every route in 0..site.routes.size {
    every crossing in find_crossings(site, route) {
      result.schedules[crossing.wall].accounts_for(crossing)
    }
  }

  by_route = List.filled_by(site.routes.size, route => find_crossings(site, route))
  Review {
    clashes: all_clashes(site, by_route),
    schedules: all_schedules(site, by_route.flat_map(crossings => crossings)),
  }
}

pub fn Review.is_clear(self) -> Bool {
  @clashes.is_empty() and @schedules.all(schedule => schedule.unresolved.is_empty())
}

fn all_clashes(site: Site, by_route: [List<Crossing>]) -> List<Clash> {
  claim every clash in result { clash.is_real(site) }
  claim every id in segment_ids(site.routes) { miss_nothing(result, site, id, by_route[id.route]) }

  segment_ids(site.routes).flat_map(id => find_clashes(site, id, by_route[id.route]))
}

fn all_schedules(site: Site, crossings: [Crossing]) -> List<Schedule> {
  claim every wall, schedule in result {
    every opening in schedule.openings { is_safe_to_cut(site, wall, opening.cut) }
  }

  claim every crossing in crossings { result[crossing.wall].accounts_for(crossing) }

  var by_wall = List.filled(site.building.walls.size, List<Crossing>())
  for at, crossing in crossings {
    invariant every done in crossings[..at] {
      done.wall < by_wall.size and by_wall[done.wall].has(done)
    }

    by_wall[crossing.wall].push(crossing)
  }

  List.filled_by(by_wall.size, wall => schedule_wall(site, wall, by_wall[wall]))
}
