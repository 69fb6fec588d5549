import ./samples { bare_route, cuboid, route_of }

fn Route.directions(self, at: Size) -> List<Axis> { Axis.all.filter(axis => @runs_along(at, axis)) }

test "maintenance space lies outside the insulation, on the sides that ask for it" {
  maintenance = Margins { west: 1, east: 2, south: 3, north: 4, below: 5, above: 6 }
  segment = Segment { bare: cuboid((0, 100), (0, 100), (0, 100)), insulation: 10, maintenance }
  expect segment.solid() == cuboid((-10, 110), (-10, 110), (-10, 110))
  expect segment.envelope() == cuboid((-11, 112), (-13, 114), (-15, 116))
}

test "a chain breaks at a gap, or where only an edge is shared" {
  first = cuboid((0, 100), (0, 10), (0, 10))
  expect bare_route([first, cuboid((100, 200), (9, 19), (0, 10))]).first_flaw() is none
  expect bare_route([first, cuboid((100, 200), (10, 20), (0, 10))]).first_flaw() == :gap(1)

  (inner, beyond) = (cuboid((1, 100), (0, 10), (0, 10)), cuboid((101, 200), (0, 10), (0, 10)))
  expect bare_route([first, inner, beyond]).first_flaw() == :gap(2)
}

test "of a repeat and a gap, the earlier one is found" {
  (first, beyond) = (cuboid((0, 100), (0, 10), (0, 10)), cuboid((101, 200), (0, 10), (0, 10)))
  expect bare_route([first, first, beyond]).first_flaw() == :repeat(1)
  expect bare_route([first, beyond, beyond]).first_flaw() == :gap(1)
}

test "a lone box runs along its longest side, unless it says otherwise" {
  bare = cuboid((0, 1200), (0, 500), (0, 600))
  expect bare_route([bare]).directions(0) == [:x]
  expect route_of([Segment { bare, along: :y }]).directions(0) == [:y]
  expect bare_route([cuboid((0, 600), (0, 600), (0, 300))]).directions(0) == [:x, :y]
}

test "a short piece of a wide duct runs toward its neighbor" {
  route =
    bare_route([cuboid((0, 1200), (0, 500), (0, 600)), cuboid((0, 1200), (500, 900), (0, 600))])
  expect route.directions(each(0, 1)) == [:y]
}

test "the two legs of an elbow keep their own directions, whether they butt or overlap" {
  route = bare_route([
    cuboid((0, 5000), (0, 400), (0, 300)),
    cuboid((4600, 5000), (each(0, 400), 700), (0, 300)),
  ])
  expect route.directions(0) == [:x] and route.directions(1) == [:y]
}

// This is longest on x.
fn damper() -> Cuboid { cuboid((0, 900), (0, 400), (0, 600)) }

test "a box is in line only if its neighbors reach beyond both of its ends" {
  (start, end) = (each(-1, 0), each(400, 401))
  boxes = [
    cuboid((50, 850), (start, 100), (50, 550)),
    damper(),
    cuboid((50, 850), (300, end), (50, 550)),
  ]
  route = route_of(each(boxes[..], boxes.reversed()).map(bare => Segment { bare, insulation: 30 }))
  expect route.directions(1) == [if start < 0 and end > 400 { :y } else { :x }]
}

test "a box is in line only if its neighbors' bare outlines overlap, sideways and in height" {
  (west, bottom) = (each(449, 450), each(299, 300))
  boxes = [
    cuboid((0, 450), (-2000, 0), (0, 300)),
    damper(),
    cuboid((west, 900), (400, 2000), (bottom, 600)),
  ]
  route = route_of(boxes.map(bare => Segment { bare, insulation: 30 }))
  expect route.directions(1) == [if west < 450 and bottom < 300 { :y } else { :x }]
}

test "a box in line also runs toward a neighbor that covers its whole end" {
  route = bare_route([
    cuboid((800, 1000), (-2000, 0), (0, 600)),
    damper(),
    cuboid((900, 1200), (0, 2000), (0, 600)),
  ])
  expect route.directions(1) == [:x, :y]
}
