import ./routes { Margins, Segment }
import ./samples { bare_route, cuboid, duct, hall, moved_aside, route_of }

fn crossings_of(route: Route) -> List<Crossing> { find_crossings(hall([route]), 0) }

fn stretches_of(route: Route) -> List<(Size, Size)> {
  crossings_of(route).map(crossing => (crossing.inside.first, crossing.inside.last))
}

test "a duct crosses only if it reaches both faces" {
  expect stretches_of(bare_route([duct((-1000, 1000))])) == [(0, 0)]
  expect stretches_of(bare_route([duct((-1000, 200))])) == [(0, 0)]
  expect stretches_of(bare_route([duct((-1000, 199))])).is_empty()
  expect stretches_of(bare_route([duct((1, 1000))])).is_empty()
  expect stretches_of(route_of([Segment { bare: duct((-1000, 199)), insulation: 50 }])).is_empty()
}

test "boxes that meet inside a wall make one crossing, in either direction" {
  boxes = [duct((-2000, -900)), duct((-900, 50)), duct((50, 150)), duct((150, 900))]
  expect stretches_of(bare_route(boxes)) == [(1, 3)]
  expect stretches_of(bare_route(boxes.reversed())) == [(0, 2)]
}

test "the outline covers both sides of a reducer, with their insulation" {
  crossings = crossings_of(route_of([
    Segment { bare: duct((-1000, 100)) },
    Segment { bare: cuboid((1000, 1200), (100, 1000), (2000, 2200)), insulation: 30 },
  ]))
  expect crossings.map(crossing => crossing.outline)
    == [cuboid((970, 1400), (-1000, 1030), (1970, 2300))]
}

// This is in front of the wall, and is wider than `sleeve`.
fn flange() -> Segment {
  Segment { bare: cuboid((900, 1500), (-50, -20), (1900, 2400)) }
}

fn sleeve() -> Segment {
  Segment { bare: cuboid((980, 1420), (-20, 300), (1980, 2320)) }
}

test "a duct that reaches through its flange and into a sleeve makes one crossing" {
  reaching = Segment { bare: duct((-1000, each(100, 250))) }
  route = route_of([reaching, flange(), sleeve(), Segment { bare: duct((300, 1000)) }])
  expect stretches_of(route) == [(0, 2)]
}

test "a duct whose insulation reaches past a flange makes one crossing, without the flange" {
  insulated = Segment { bare: duct((-1000, -50)), insulation: 60 }
  route = route_of([insulated, flange(), sleeve(), Segment { bare: duct((300, 1000)) }])
  expect stretches_of(route) == [(0, 2)]
  expect crossings_of(route)[0].outline == cuboid((940, 1460), (-1060, 300), (1940, 2360))
}

test "a route that comes back crosses twice" {
  route = bare_route([
    duct((-1000, 1000)),
    cuboid((1400, 1700), (600, 1000), (2000, 2300)),
    cuboid((1700, 2100), (-1000, 1000), (2000, 2300)),
  ])
  expect stretches_of(route) == [(0, 0), (2, 2)]
}

test "a route that comes back crosses twice, even if its bend is said to run toward the wall" {
  route = route_of([
    Segment { bare: duct((-1000, 1000)) },
    Segment { bare: cuboid((1400, 1700), (600, 1000), (2000, 2300)), along: :y },
    Segment { bare: cuboid((1700, 2100), (-1000, 1000), (2000, 2300)) },
  ])
  expect stretches_of(route) == [(0, 0), (2, 2)]
}

test "a flange that's said to run along the wall isn't part of a crossing" {
  turned = Segment { ..flange(), along: :x }
  route = route_of([
    Segment { bare: duct((-1000, 100)) },
    turned,
    sleeve(),
    Segment { bare: duct((300, 1000)) },
  ])
  expect stretches_of(route) == [(2, 2)]
}

test "a duct that narrows to pass the wall's end doesn't cross it, though it dents both faces" {
  route = bare_route([
    cuboid((-400, 400), (-1000, 50), (2000, 2300)),
    cuboid((-400, 0), (50, 150), (2000, 2300)),
    cuboid((-400, 400), (150, 1000), (2000, 2300)),
  ])
  expect stretches_of(route).is_empty()
}

test "a dogleg in the wall doesn't cross it, even with no box for its bend" {
  second = each(moved_aside(duct((50, 1000))), moved_aside(duct((50, 1000)), is_upward: true))
  boxes = [duct((-1000, 150)), second]
  expect stretches_of(bare_route(each(boxes[..], boxes.reversed()))).is_empty()
}

test "a dogleg doesn't cross, even if both of its legs go from face to face" {
  with_elbows = [
    duct((-2000, -100)),
    duct((-100, 300)),
    moved_aside(duct((-100, 300))),
    moved_aside(duct((300, 2000))),
  ]
  without = [duct((-2000, 300)), moved_aside(duct((-100, 2000)))]
  expect stretches_of(bare_route(each(with_elbows[..], without[..]))).is_empty()
}

test "two legs that are joined side by side within the wall are a dogleg, and neither crosses" {
  expect stretches_of(bare_route([duct((-1000, 1000)), moved_aside(duct((100, 1200)))])).is_empty()
}

test "a flange three meters away doesn't turn a dogleg into a crossing" {
  far_flange = cuboid((960, 1440), (-3030, -3000), (1960, 2340))
  expect stretches_of(bare_route([far_flange, duct((-3000, 150)), moved_aside(duct((50, 1000)))]))
    .is_empty()
}

test "two boxes that meet off center are no dogleg" {
  shifted = cuboid((1399, 1799), (50, 1000), (2000, 2300))
  expect stretches_of(bare_route([duct((-1000, 150)), shifted])) == [(0, 1)]
}

test "a fitting on a duct's side is no dogleg" {
  first =
    each(duct((-1000, 100)), duct((-1000, 60)), cuboid((1000, 1800), (-1000, 100), (2000, 2300)))
  boxes = [first, moved_aside(duct((50, 150))), duct((100, 1000))]
  expect stretches_of(bare_route(boxes)) == [(0, 2)]
}

test "a leg that doubles back and ends in the wall isn't part of the crossing" {
  boxes = [duct((-1000, 600)), duct((600, 1000)), moved_aside(duct((100, 1000)))]
  expect stretches_of(bare_route(boxes)) == [(0, 0)]
}

test "a second leg that goes on beyond the first one's end makes a dogleg, and neither crosses" {
  boxes = [duct((-1000, 600)), duct((600, 1000)), moved_aside(duct((100, each(1001, 1200))))]
  expect stretches_of(bare_route(boxes)).is_empty()
}

test "a dogleg may go on through a flange, a reducer or an elbow" {
  next = each(
    cuboid((1360, 1840), (400, 430), (1960, 2340)),
    cuboid((1500, 1700), (400, 2000), (2000, 2300)),
    cuboid((1400, 5000), (400, 800), (2000, 2300)),
  )
  boxes = [duct((-1000, 200)), duct((200, 400)), moved_aside(duct((-100, 400))), next]
  expect stretches_of(bare_route(each(boxes[..], boxes.reversed()))).is_empty()
}

test "the box between a dogleg's legs doesn't cross, though cuts make it seem to run through" {
  boxes = [
    duct((-1000, 200)),
    duct((200, 300)),
    cuboid((1400, 1600), (-100, 300), (2000, 2300)),
    cuboid((1600, 2000), (-100, 0), (2000, 2300)),
    cuboid((1600, 2000), (0, 1000), (2000, 2300)),
  ]
  expect stretches_of(bare_route(boxes)) == [(0, 0), (4, 4)]
}

test "a duct may step aside before the wall and again after it" {
  boxes = [duct((-3000, 0)), moved_aside(duct((-400, 600))), duct((200, 3000))]
  expect stretches_of(bare_route(boxes)) == [(1, 1)]
}

test "a hairpin is no dogleg, though its corners or its legs' ends aren't level" {
  boxes = [
    duct((-3000, 600)),
    duct((600, 1000)),
    moved_aside(duct((600, each(980, 1020)))),
    moved_aside(duct((each(-4000, -2000), 600))),
  ]
  expect stretches_of(bare_route(each(boxes[..], boxes.reversed()))) == [(0, 0), (3, 3)]
}

test "two legs may lie side by side in the wall, if their elbows are outside it" {
  boxes = [
    duct((-1000, 600)),
    duct((600, 1000)),
    moved_aside(duct((600, 1000))),
    moved_aside(duct((-1000, 600))),
  ]
  expect stretches_of(bare_route(boxes)) == [(0, 0), (3, 3)]
}

test "a duct or a riser that lies in the wall doesn't cross it, though it shows on both faces" {
  box = each(
    cuboid((1000, 5000), (-100, 300), (2000, 2300)),
    cuboid((1000, 1300), (-100, 300), (500, 3000)),
  )
  expect stretches_of(bare_route([box])).is_empty()
}

test "the approach takes in the segments whose maintenance space reaches the wall" {
  maintenance = Margins { south: 300, north: 300 }
  spans = [(-2000, -300), (-300, -100), (-100, 300), (300, 500), (500, 2000)]
  site = hall([route_of(spans.map(y => Segment { bare: duct(y), maintenance }))])
  approaches = find_crossings(site, 0)
    .map(crossing => [0, 1, 2, 3, 4].filter(at => is_at_crossing(site, crossing, at)))
  expect approaches == [[1, 2, 3]]
}
