import random
import ./building { Wall }
import ./drawing { in_pieces, random_upright_pose }
import ./routes { Margins, Segment }
import ./samples { bare_route, cuboid, duct, hall, long_wall, route_of }

test "a site is clear only if it has no clash and no unresolved crossing" {
  through = bare_route([duct((-1000, 1000))])
  expect Review(hall([], walls: [])).is_clear()
  expect Review(hall([through])).is_clear()
  expect not Review(hall([through, through])).is_clear()
  expect not Review(hall([through], walls: [Wall { ..long_wall(), allows_openings: false }]))
    .is_clear()
}

test "a duct gets an opening in each leaf of a double wall" {
  leaf = Wall { ..long_wall(), box: cuboid((0, 10_000), (200, 300), (0, 4000)) }
  review = Review(hall([bare_route([duct((-1000, 1000))])], walls: [long_wall(), leaf]))
  expect review.is_clear()
  expect review.schedules.flat_map(schedule => schedule.openings.map(opening => opening.cut))
    == [cuboid((980, 1420), (0, 200), (1980, 2320)), cuboid((980, 1420), (200, 300), (1980, 2320))]
}

test "a beam that's hidden in both leaves of a double wall doesn't block access" {
  leaf = Wall { ..long_wall(), box: cuboid((0, 10_000), (200, 300), (0, 4000)) }
  ring = cuboid((0, 10_000), (0, 300), (2500, 2800))
  serviced = route_of([Segment { bare: duct((-1000, 1000)), maintenance: Margins { above: 400 } }])
  expect Review(hall([serviced], [ring], [long_wall(), leaf])).clashes.is_empty()
}

test "a beam blocks access just where it shows, however many leaves the wall has" {
  var rng = random.new(each(0..500))
  var leaves = in_pieces(cuboid((0, 10_000), (-100, 300), (0, 4000)), edit rng)
  rng.shuffle(edit leaves)
  if rng.chance(0.3) { _ = leaves.pop() }  // This may leave a cavity.

  (start, end) = (50 - 50 * rng.below(5), 100 + 50 * rng.below(6))
  shows = List
    .filled_by(end - start, step => start + step)
    .any(y => not leaves.any(leaf => leaf.y.low <= y < leaf.y.high))

  beam = cuboid((0, 10_000), (start, end), (2500, 2800))
  serviced = route_of([Segment { bare: duct((-1000, 1000)), maintenance: Margins { above: 400 } }])
  pose = random_upright_pose(edit rng)
  walls = leaves.map(box => pose.wall(Wall { ..long_wall(), box }))
  site = hall([pose.route(serviced)], [pose.box(beam)], walls)
  expect Review(site).clashes.size == Int(shows)
}
