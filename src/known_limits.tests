// Examples of the limits that README.md gives. Those on branches are in branches.tests.
import ./building { Wall }
import ./geometry { Cuboid }
import ./review { Review }
import ./routes { Margins, Segment }
import ./samples { bare_route, cuboid, duct, hall, hole, long_wall, route_of }
import ./site { Site }

fn expect_clear(site: Site, cuts: [Cuboid]) {
  review = Review(site)
  expect review.is_clear()
  expect review.schedules.flat_map(schedule => schedule.openings.map(opening => opening.cut))
    == cuts
}

test "a flange that never enters the wall needn't fit the opening" {
  flange = cuboid((800, 1600), (-100, -50), (1800, 2500))
  route = bare_route([duct((-1000, 100)), flange, duct((-50, 1000))])
  expect_clear(hall([route]), [hole((980, 1420), (1980, 2320))])
}

test "two boxes whose outlines share 1 mm get an opening that fits both" {
  route = bare_route([duct((-1000, 100)), cuboid((1399, 1799), (100, 1000), (2000, 2300))])
  expect_clear(hall([route]), [hole((980, 1819), (1980, 2320))])
}

test "a beam directly above a low wall blocks no access at a crossing" {
  low_wall = Wall { ..long_wall(), box: cuboid((0, 10_000), (0, 200), (0, 2500)) }
  beam = cuboid((0, 10_000), (0, 200), (2600, 2900))
  serviced = route_of([Segment { bare: duct((-1000, 1000)), maintenance: Margins { above: 400 } }])
  expect_clear(hall([serviced], [beam], [low_wall]), [hole((980, 1420), (1980, 2320))])
}

test "flow and return whose insulation overlaps collide only if they're two routes" {
  flow = Segment { bare: cuboid((1000, 1100), (1000, 4000), (500, 600)), insulation: 50 }
  bend = Segment { bare: cuboid((1000, 1220), (4000, 4100), (500, 600)), insulation: 50 }
  stub = Segment { bare: cuboid((1120, 1220), (3800, 4000), (500, 600)), insulation: 50 }
  back = Segment { bare: cuboid((1120, 1220), (1000, 3800), (500, 600)), insulation: 50 }
  expect_clear(hall([route_of([flow, bend, stub, back])]), [])
  expect Review(hall([route_of([flow]), route_of([back])])).clashes.map(clash => clash.kind)
    == [:collision]
}

test "a route that ends between two leaves crosses the first, and only touches the second" {
  leaf = Wall { ..long_wall(), box: cuboid((0, 10_000), (200, 300), (0, 4000)) }
  site = hall([bare_route([duct((-1000, 200))])], walls: [long_wall(), leaf])
  expect_clear(site, [hole((980, 1420), (1980, 2320))])
}

test "a hairpin's legs may overlap if they take in its corners, or it has no box for its bend" {
  (out, back) = (duct((1000, 9000)), cuboid((1200, 1600), (1000, 9000), (2000, 2300)))
  bend = cuboid((1000, 1600), (8600, 9000), (2000, 2300))
  expect_clear(hall([bare_route(each([out, bend, back][..], [out, back][..]))]), [])
}

test "two boxes that lie in a wall together seem to cross it, unless they're given `along`" {
  (nearly_equal, side_by_side) = ([(-100, 300), (-100, 301)], [(-300, 100), (100, 500)])
  boxes = each(nearly_equal, side_by_side).map(y => cuboid((1000, 5000), y, (2000, 2300)))
  expect_clear(hall([bare_route(boxes)]), [hole((980, 5020), (1980, 2320))])

  review = Review(hall([route_of(boxes.map(bare => Segment { bare, along: :x }))]))
  expect review.clashes.map(clash => (clash.kind, clash.obstacle))
    == [(:collision, :wall(0)), (:collision, :wall(0))]
  expect review.schedules[0].openings.is_empty()
}
