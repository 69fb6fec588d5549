import ./building { Grid, Wall }
import ./crossings { find_crossings }
import ./samples { bare_route, cuboid, hall, hole, long_wall }

// Each pipe is 100 mm square, and is given by its lower left corner.
fn schedule_for(pipes: [(Int, Int)], beams: [Cuboid] = [], grid: Grid = 1) -> Schedule {
  routes = pipes.map(((x, z)) => bare_route([cuboid((x, x + 100), (-900, 900), (z, z + 100))]))
  site = hall(routes, beams, [Wall { ..long_wall(), grid }])
  var crossings = List<Crossing>()
  for route in 0..routes.size { crossings.append(find_crossings(site, route)) }
  schedule_wall(site, 0, crossings)
}

fn Schedule.assignments(self) -> List<(Cuboid, List<Size>)> {
  @openings.map(opening => (opening.cut, opening.requests.map(request => request.crossing.route)))
}

fn Schedule.reasons(self) -> List<(Size, Reason)> {
  @unresolved.map(unresolved => (unresolved.request.crossing.route, unresolved.reason))
}

test "neighbors share an opening, and the clearance counts toward the edge distance" {
  schedule = schedule_for([(5000, 120), (1000, 1000), (119, 1000), (1290, 1000)])
  expect schedule.assignments()
    == [(hole((980, 1410), (980, 1120)), [1, 3]), (hole((4980, 5120), (100, 240)), [0])]
  expect schedule.reasons() == [(2, :refused(:near_edge))]
}

test "a pipe that touches a beam is unresolved, since its clearance would cut the beam" {
  schedule = schedule_for([(1000, 1000)], beams: [hole((0, 5000), (1100, 1400))])
  expect schedule.openings.is_empty()
  expect schedule.reasons() == [(0, :refused(:obstructed(:beam(0))))]
}

test "a crowded crossing names the opening that's in its way" {
  schedule = schedule_for([(500, 3000), (1100, 1100), (1000, 1000)], beams: [
    hole((1150, 5000), (700, 1050)),
  ])
  expect schedule.reasons() == [(1, :crowded(1))]
}

test "the merge distance is measured between the rounded holes" {
  pipes = [(1040, 1040), (1360, 1040)]
  expect schedule_for(pipes).openings.size == 2
  expect schedule_for(pipes, grid: 100).assignments()
    == [(hole((1000, 1500), (1000, 1200)), [0, 1])]
}

test "a hole that's rounded into a beam or too near an edge is unresolved" {
  (pipes, beams) = ([(1000, 1000), (3000, 150)], [hole((0, 2000), (1150, 1400))])
  expect schedule_for(pipes, beams).unresolved.is_empty()

  schedule = schedule_for(pipes, beams, grid: 200)
  expect schedule.reasons() == [(0, :refused(:obstructed(:beam(0)))), (1, :refused(:near_edge))]
  expect schedule.unresolved.map(left => left.request.hole)
    == [hole((800, 1200), (800, 1200)), hole((2800, 3200), (0, 400))]
}

test "of two holes that compete once they're rounded, the larger rounded one is cut" {
  (pipes, beams) = ([(1040, 1040), (1200, 1200)], [hole((1200, 5000), (700, 1100))])
  expect schedule_for(pipes, beams).openings.size == 2

  schedule = schedule_for(pipes, beams, grid: 100)
  expect schedule.assignments() == [(hole((1100, 1400), (1100, 1400)), [1])]
  expect schedule.reasons() == [(0, :crowded(0))]
}
