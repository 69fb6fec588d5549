import ./building { Wall }
import ./samples { bare_route, cuboid, duct, hall, long_wall }

test "a site is clear only if it has no clash and no unresolved crossing" {
  through = bare_route([duct((-1000, 1000))])
  expect Review(hall([], walls: [])).is_clear()
  expect Review(hall([through])).is_clear()
  expect not Review(hall([through, through])).is_clear()
  expect not Review(hall([through], walls: [Wall { ..long_wall(), allows_openings: false }]))
    .is_clear()
}

test "a duct gets an opening in each leaf of a double wall" {
  leaf = Wall { ..long_wall(), box: cuboid((0, 10_000), (200, 300), (0, 4000)) }
  review = Review(hall([bare_route([duct((-1000, 1000))])], walls: [long_wall(), leaf]))
  expect review.is_clear()
  expect review.schedules.flat_map(schedule => schedule.openings.map(opening => opening.cut))
    == [cuboid((980, 1420), (0, 200), (1980, 2320)), cuboid((980, 1420), (200, 300), (1980, 2320))]
}
