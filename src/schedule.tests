import ./crossings { find_crossings }
import ./samples { bare_route, cuboid, hall, hole }

// Each pipe is 100 mm square, and is given by its lower left corner.
fn schedule_for(pipes: [(Int, Int)], beams: [Cuboid] = []) -> Schedule {
  routes = pipes.map(((x, z)) => bare_route([cuboid((x, x + 100), (-900, 900), (z, z + 100))]))
  site = hall(routes, beams)
  var crossings = List<Crossing>()
  for route in 0..routes.size { crossings.append(find_crossings(site, route)) }
  schedule_wall(site, 0, crossings)
}

fn Schedule.assignments(self) -> List<(Cuboid, List<Size>)> {
  @openings.map(opening => (opening.cut, opening.requests.map(request => request.crossing.route)))
}

fn Schedule.reasons(self) -> List<(Size, Reason)> {
  @unresolved.map(unresolved => (unresolved.request.crossing.route, unresolved.reason))
}

test "neighbors share an opening, and the clearance counts toward the edge distance" {
  schedule = schedule_for([(5000, 120), (1000, 1000), (119, 1000), (1290, 1000)])
  expect schedule.assignments()
    == [(hole((980, 1410), (980, 1120)), [1, 3]), (hole((4980, 5120), (100, 240)), [0])]
  expect schedule.reasons() == [(2, :refused(:near_edge))]
}

test "a pipe that touches a beam is unresolved, since its clearance would cut the beam" {
  schedule = schedule_for([(1000, 1000)], beams: [hole((0, 5000), (1100, 1400))])
  expect schedule.openings.is_empty()
  expect schedule.reasons() == [(0, :refused(:obstructed(:beam(0))))]
}

test "a crowded crossing names the opening that's in its way" {
  schedule = schedule_for([(500, 3000), (1100, 1100), (1000, 1000)], beams: [
    hole((1150, 5000), (700, 1050)),
  ])
  expect schedule.reasons() == [(1, :crowded(1))]
}
