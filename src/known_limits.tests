// Examples of the limits that README.md gives. Those on branches are in branches.tests.
import ./building { Wall }
import ./geometry { Cuboid, Span }
import ./review { Review }
import ./routes { Margins, Segment }
import ./samples { bare_route, cuboid, duct, hall, hole, long_wall, moved_aside, route_of }
import ./site { SegmentId, Site }

fn expect_clear(site: Site, cuts: [Cuboid]) {
  review = Review(site)
  expect review.is_clear()
  expect review.schedules.flat_map(schedule => schedule.openings.map(opening => opening.cut))
    == cuts
}

test "a flange that never enters the wall needn't fit the opening" {
  flange = cuboid((800, 1600), (-100, -50), (1800, 2500))
  route = bare_route([duct((-1000, 100)), flange, duct((-50, 1000))])
  expect_clear(hall([route]), [hole((980, 1420), (1980, 2320))])
}

test "two boxes whose outlines share 1 mm get an opening that fits both" {
  route = bare_route([duct((-1000, 100)), cuboid((1399, 1799), (100, 1000), (2000, 2300))])
  expect_clear(hall([route]), [hole((980, 1819), (1980, 2320))])
}

test "a unit that stands against the wall sizes the opening by its insulation alone" {
  unit = cuboid((500, 3500), (-1000, 0), (1000, 3500))
  boxes = [duct((-3000, -1000)), unit, duct((0, 3000))]
  expect_clear(hall([bare_route(boxes)]), [hole((980, 1420), (1980, 2320))])

  insulated = route_of(boxes.map(bare => Segment { bare, insulation: 50 }))
  expect_clear(hall([insulated]), [hole((430, 3570), (930, 3570))])
}

test "the edge distance counts from a wall's drawn end, even if that's buried in another wall" {
  end = each(0, 200)
  side_wall = Wall { ..long_wall(), box: cuboid((5000, 5200), (-5000, end), (0, 4000)) }
  in_corner = bare_route([cuboid((1000, 9000), (-420, -20), (2000, 2300))])
  expect Review(hall([in_corner], walls: [long_wall(), side_wall])).is_clear() == (end == 200)
}

test "a beam directly above a low wall blocks no access at a crossing" {
  low_wall = Wall { ..long_wall(), box: cuboid((0, 10_000), (0, 200), (0, 2500)) }
  beam = cuboid((0, 10_000), (0, 200), (2600, 2900))
  serviced = route_of([Segment { bare: duct((-1000, 1000)), maintenance: Margins { above: 400 } }])
  expect_clear(hall([serviced], [beam], [low_wall]), [hole((980, 1420), (1980, 2320))])
}

test "flow and return whose insulation overlaps collide only if they're two routes" {
  flow = Segment { bare: cuboid((1000, 1100), (1000, 4000), (500, 600)), insulation: 50 }
  bend = Segment { bare: cuboid((1000, 1220), (4000, 4100), (500, 600)), insulation: 50 }
  stub = Segment { bare: cuboid((1120, 1220), (3800, 4000), (500, 600)), insulation: 50 }
  back = Segment { bare: cuboid((1120, 1220), (1000, 3800), (500, 600)), insulation: 50 }
  expect_clear(hall([route_of([flow, bend, stub, back])]), [])
  expect Review(hall([route_of([flow]), route_of([back])])).clashes.map(clash => clash.kind)
    == [:collision]
}

test "a route never blocks its own access" {
  flow = Segment { bare: duct((1000, 9000)), maintenance: Margins { east: 800 } }
  bend = Segment { bare: cuboid((1000, 1850), (9000, 9400), (2000, 2300)) }
  back = Segment { bare: cuboid((1450, 1850), (1000, 9000), (2000, 2300)) }
  expect_clear(hall([route_of([flow, bend, back])]), [])
  expect Review(hall([route_of([flow]), route_of([back])])).clashes.map(clash => clash.kind)
    == [:blocked_access]
}

test "a route that ends between two leaves crosses the first, and only touches the second" {
  leaf = Wall { ..long_wall(), box: cuboid((0, 10_000), (200, 300), (0, 4000)) }
  site = hall([bare_route([duct((-1000, 200))])], walls: [long_wall(), leaf])
  expect_clear(site, [hole((980, 1420), (1980, 2320))])
}

test "a hairpin's legs may overlap if they take in its corners, or it has no box for its bend" {
  (out, back) = (duct((1000, 9000)), cuboid((1200, 1600), (1000, 9000), (2000, 2300)))
  bend = cuboid((1000, 1600), (8600, 9000), (2000, 2300))
  expect_clear(hall([bare_route(each([out, bend, back][..], [out, back][..]))]), [])
}

test "an offset that's one deep box can pass once its legs are cut, unless it's given `along`" {
  middle = cuboid((1000, 1850), (-300, 600), (2000, 2300))
  second = cuboid((1450, 1850), (-300, 3000), (2000, 2300))
  expect not Review(hall([bare_route([duct((-3000, 600)), middle, second])])).is_clear()

  var cut = bare_route([
    duct((-3000, 500)),
    duct((500, 600)),
    middle,
    Cuboid { ..second, y: Span(-300, -200) },
    Cuboid { ..second, y: Span(-200, 3000) },
  ])
  expect_clear(hall([cut]), [hole((980, 1870), (1980, 2320))])

  cut.segments[2].along = :x
  expect Review(hall([cut])).clashes.map(clash => (clash.segment.at, clash.obstacle))
    == [(2, :wall(0))]
}

test "at a sidestep, a cut leg that takes in the corner can seem to hit the corner's own box" {
  corner = duct((4600, 5000))
  rest = [corner] + [(4600, 4800), (4800, 9000)].map(y => moved_aside(duct(y)))
  expect_clear(hall([bare_route([duct((1000, 5000))] + rest)]), [])

  pieces = [(1000, 4700), (4700, 4900), (4900, 5000)].map(duct)
  expect Review(hall([bare_route(pieces + rest)])).clashes
      .map(clash => (clash.segment.at, clash.obstacle))
    == [(0, :segment(SegmentId { route: 0, at: 3 }))]
}

test "two boxes that lie in a wall together seem to cross it, unless they're given `along`" {
  (nearly_equal, side_by_side) = ([(-100, 300), (-100, 301)], [(-300, 100), (100, 500)])
  boxes = each(nearly_equal, side_by_side).map(y => cuboid((1000, 5000), y, (2000, 2300)))
  expect_clear(hall([bare_route(boxes)]), [hole((980, 5020), (1980, 2320))])

  review = Review(hall([route_of(boxes.map(bare => Segment { bare, along: :x }))]))
  expect review.clashes.map(clash => (clash.kind, clash.obstacle))
    == [(:collision, :wall(0)), (:collision, :wall(0))]
  expect review.schedules[0].openings.is_empty()
}
