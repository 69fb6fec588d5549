// Finds the segments of a route that run straight into each wall.
import ./building { Wall }
import ./crossing_rules as rules
import ./doglegs { is_in_dogleg }
import ./routes { Route }
import ./site { SegmentId, Site }

// Each wall's segments are given by their positions, in rising order.
pub fn entries_by_wall(site: Site, route_id: Size) -> Map<Size, List<Size>> {
  spec route = site.routes[route_id]
  spec walls = site.building.walls
  claim every id, entering in result {
    id < walls.size and are_entries(entering, route, walls[id], route.segments.size)
  }

  claim every id, wall in walls {
    has_all_entries(listed(result, id), route, wall, route.segments.size)
  }

  var by_wall = Map<Size, List<Size>>()
  for at in 0..site.routes[route_id].segments.size {
    invariant every id, wall in walls { has_all_entries(listed(by_wall, id), route, wall, at) }
    invariant every id, entering in by_wall {
      id < walls.size and are_entries(entering, route, walls[id], at)
    }

    add_entry(edit by_wall, walls_entered(site, SegmentId { route: route_id, at }), at)
  }

  by_wall
}

pub spec fn are_entries(entering: [Size], route: Route, wall: Wall, end: Int) -> Bool {
  every i, at in entering {
    at < end and rules.enters(route, wall, at) and every j in 0..i { entering[j] < at }
  }
}

pub spec fn has_all_entries(entering: [Size], route: Route, wall: Wall, end: Size) -> Bool {
  every at in 0..end {
    if rules.enters(route, wall, at) { entering.has(at) }
  }
}

fn walls_entered(site: Site, segment: SegmentId) -> List<Size> {
  claim every wall in result { wall < site.building.walls.size }
  claim every id, wall in site.building.walls {
    result.has(id) == rules.enters(site.routes[segment.route], wall, segment.at)
  }

  claim result.all_distinct(wall => wall)

  (route, at) = (site.routes[segment.route], segment.at)
  parts = site.parts_in(route.segments[at].solid())
  var entered = List<Size>()
  for done, part in parts {
    invariant every id: Size {
      entered.has(id)
        == (parts[..done].has(:wall(id))
          and id < site.building.walls.size
          and rules.enters(route, site.building.walls[id], at))
    }

    :wall(wall_id) = part else continue
    wall = site.building.walls[wall_id]
    if route.runs_along(at, wall.across()) and not is_in_dogleg(site, segment, wall) {
      entered.push(wall_id)
    }
  }

  entered
}

fn add_entry(edit by_wall: Map<Size, List<Size>>, walls: [Size], at: Size) {
  proved require walls.all_distinct(wall => wall)
  claim every wall: Size {
    by_wall.has(wall) == ((old by_wall).has(wall) or walls.has(wall))
  }

  claim every wall: Size {
    listed(by_wall, wall)
      == if walls.has(wall) { listed(old by_wall, wall) + [at] } else { listed(old by_wall, wall) }
  }

  for i, one in walls {
    invariant every wall: Size {
      by_wall.has(wall) == ((old by_wall).has(wall) or walls[..i].has(wall))
    }

    invariant every wall: Size {
      listed(by_wall, wall)
        == if walls[..i].has(wall) {
          listed(old by_wall, wall) + [at]
        } else {
          listed(old by_wall, wall)
        }
    }

    by_wall.get_or_insert(one, []).push(at)
  }
}

pub spec fn listed(by_wall: Map<Size, List<Size>>, wall: Size) -> [Size] {
  by_wall.get(wall) else []
}
