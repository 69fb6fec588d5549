import random { Rng }
import ./building { Wall }
import ./clashes { Clash }
import ./drawing { in_pieces, near_wall, random_upright_pose }
import ./geometry { Cuboid, Distance, Span }
import ./routes { Margins, Route, Segment }
import ./samples {
  bare_route, cuboid, duct, from_other_end, hall, hole, long_wall, moved_aside, named, route_of,
}

test "a site is clear only if it has no clash and no unresolved crossing" {
  through = bare_route([duct((-1000, 1000))])
  expect Review(hall([], walls: [])).is_clear()
  expect Review(hall([through])).is_clear()
  expect not Review(hall([through, through])).is_clear()
  expect not Review(hall([through], walls: [Wall { ..long_wall(), allows_openings: false }]))
    .is_clear()
}

test "a duct gets an opening in each leaf of a double wall" {
  leaf = Wall { ..long_wall(), box: cuboid((0, 10_000), (200, 300), (0, 4000)) }
  review = Review(hall([bare_route([duct((-1000, 1000))])], walls: [long_wall(), leaf]))
  expect review.is_clear()
  expect review.schedules.flat_map(schedule => schedule.openings.map(opening => opening.cut))
    == [cuboid((980, 1420), (0, 200), (1980, 2320)), cuboid((980, 1420), (200, 300), (1980, 2320))]
}

test "a beam that's hidden in both leaves of a double wall doesn't block access" {
  leaf = Wall { ..long_wall(), box: cuboid((0, 10_000), (200, 300), (0, 4000)) }
  ring = cuboid((0, 10_000), (0, 300), (2500, 2800))
  serviced = route_of([Segment { bare: duct((-1000, 1000)), maintenance: Margins { above: 400 } }])
  expect Review(hall([serviced], [ring], [long_wall(), leaf])).clashes.is_empty()
}

fn expect_clear(site: Site, cuts: [Cuboid]) {
  review = Review(site)
  expect review.is_clear()
  expect review.schedules.flat_map(schedule => schedule.openings.map(opening => opening.cut))
    == cuts
}

test "a flange that never enters the wall needn't fit the opening" {
  flange = cuboid((800, 1600), (-100, -50), (1800, 2500))
  route = bare_route([duct((-1000, 100)), flange, duct((-50, 1000))])
  expect_clear(hall([route]), [hole((980, 1420), (1980, 2320))])
}

test "a joint whose outlines share 1 mm gets an opening that fits both" {
  route = bare_route([duct((-1000, 100)), cuboid((1399, 1799), (100, 1000), (2000, 2300))])
  expect_clear(hall([route]), [hole((980, 1819), (1980, 2320))])
}

test "a beam directly above a low wall blocks no access at a crossing" {
  low_wall = Wall { ..long_wall(), box: cuboid((0, 10_000), (0, 200), (0, 2500)) }
  beam = cuboid((0, 10_000), (0, 200), (2600, 2900))
  serviced = route_of([Segment { bare: duct((-1000, 1000)), maintenance: Margins { above: 400 } }])
  expect_clear(hall([serviced], [beam], [low_wall]), [hole((980, 1420), (1980, 2320))])
}

test "flow and return whose insulation overlaps collide only if they're two routes" {
  flow = Segment { bare: cuboid((1000, 1100), (1000, 4000), (500, 600)), insulation: 50 }
  bend = Segment { bare: cuboid((1000, 1220), (4000, 4100), (500, 600)), insulation: 50 }
  stub = Segment { bare: cuboid((1120, 1220), (3800, 4000), (500, 600)), insulation: 50 }
  back = Segment { bare: cuboid((1120, 1220), (1000, 3800), (500, 600)), insulation: 50 }
  expect_clear(hall([route_of([flow, bend, stub, back])]), [])
  expect Review(hall([route_of([flow]), route_of([back])])).clashes.map(clash => clash.kind)
    == [:collision]
}

test "a hairpin's legs may overlap if they take in its corners, or it has no box for its bend" {
  (out, back) = (duct((1000, 9000)), cuboid((1200, 1600), (1000, 9000), (2000, 2300)))
  bend = cuboid((1000, 1600), (8600, 9000), (2000, 2300))
  expect_clear(hall([bare_route(each([out, bend, back][..], [out, back][..]))]), [])
}

test "a route that ends between two leaves crosses the first, and only touches the second" {
  leaf = Wall { ..long_wall(), box: cuboid((0, 10_000), (200, 300), (0, 4000)) }
  site = hall([bare_route([duct((-1000, 200))])], walls: [long_wall(), leaf])
  expect_clear(site, [hole((980, 1420), (1980, 2320))])
}

test "two boxes that lie in a wall together seem to cross it, unless they're given `along`" {
  (nearly_equal, side_by_side) = ([(-100, 300), (-100, 301)], [(-300, 100), (100, 500)])
  boxes = each(nearly_equal, side_by_side).map(y => cuboid((1000, 5000), y, (2000, 2300)))
  expect_clear(hall([bare_route(boxes)]), [hole((980, 5020), (1980, 2320))])

  review = Review(hall([route_of(boxes.map(bare => Segment { bare, along: :x }))]))
  expect review.clashes.map(clash => (clash.kind, clash.obstacle))
    == [(:collision, :wall(0)), (:collision, :wall(0))]
  expect review.schedules[0].openings.is_empty()
}

// Its east side is at x = 1400.
fn serviced_main(maintenance: Margins) -> Route {
  named("Main", [Segment { bare: duct((1000, 9000)), maintenance }])
}

fn pipe(x: (Int, Int), y: (Int, Int), insulation: Distance = 0) -> Segment {
  Segment { bare: cuboid(x, y, (2100, 2200)), insulation }
}

test "a branch may run along its main as far as the zone's face, which any margin sets" {
  main = serviced_main(Margins { east: 200, above: 900 })
  end = each(5000, 5001)
  turning =
    named("Drop", [pipe((1400, 1600), (4000, 4100)), pipe((1500, 1600), (4100, end))], ["Main"])
  expect Review(hall([main, turning])).is_clear() == (end == 5000)
}

test "two branches' insulation may overlap in a zone, but not the branches themselves" {
  start = each(4100, 4099)
  one = named("One", [pipe((1400, 1700), (4000, 4100), 50)], ["Main"])
  other = named("Other", [pipe((1400, 3000), (start, 4200), 50)], ["Main"])
  site = hall([serviced_main(Margins { east: 500 }), one, other])
  expect Review(site).is_clear() == (start == 4100)
}

test "two zones don't add up to excuse what neither holds alone" {
  (out, back) = (pipe((1400, 1600), (4000, 4100)), pipe((1400, 1600), (4600, 4700)))
  bypass = named("Bypass", [out, pipe((1500, 1600), (4100, 4600)), back], ["Main"])
  review = Review(hall([serviced_main(Margins { east: 300 }), bypass]))
  expect review.joints.map(joint => joint.zone.y) == [(3700, 4400), (4300, 5000)]
  expect review.clashes.map(clash => (clash.kind, clash.obstacle))
    == [(:blocked_access, :segment(SegmentId { route: 1, at: 1 }))]
}

test "an end box may lie lengthwise in its main, and its zone is then as long" {
  inner = named("Inner", [pipe((1100, 1200), (2000, 9500))], ["Main"])
  review = Review(hall([serviced_main(Margins {}), inner]))
  expect review.is_clear() and review.joints.map(joint => joint.zone.y) == [(2000, 9000)]
}

test "two routes may join each other, and a joint with one then concerns the other too" {
  main = serviced_main(Margins { east: 200 })
  half = named("Half", [Segment { ..main.segments[0], bare: duct((9000, 15_000)) }], ["Main"])
  drop = named("Drop", [pipe((1400, 3000), (9010, 9110), 50)], ["Half"])
  ring = Review(hall([Route { ..main, joins: ["Half"] }, half, drop]))
  expect ring.is_clear()
  expect ring.joints.map(joint => (joint.end.route, joint.main)) == [(0, 1), (1, 0), (2, 1)]

  // Otherwise Main is only Drop's main's main.
  expect Review(hall([main, half, drop])).clashes.map(clash => (clash.kind, clash.segment.route))
    == [(:collision, 0)]
}

// Two long ducts with up to eight fittings between them, in or near `long_wall`. One line goes
// through every box, but each has a size of its own, and may reach into its neighbors.
fn random_straight_run(edit rng: Rng) -> List<Segment> {
  ends = (rng.sample(near_wall, rng.between(1, 9)) + [-3000, 3000]).sorted()
  insulation = 50 * rng.below(3)
  maintenance = Margins { west: 300, east: 300, south: 300, north: 300 }
  List.filled_by(ends.size - 1, at => {
    bare = cuboid(
      (5000 - rng.below(800), 5001 + rng.below(800)),
      (ends[at] - 25 * rng.below(2), ends[at + 1] + 25 * rng.below(2)),
      (2000 - rng.below(800), 2001 + rng.below(800)),
    )
    Segment { bare, insulation, maintenance }
  })
}

// From either end, the route has to need just one hole, around all that it has in the wall.
// Returns the clashes of both reviews.
fn check_one_crossing(segments: [Segment], edit rng: Rng) -> List<Clash> {
  pose = random_upright_pose(edit rng)
  wall = pose.wall(Wall { ..long_wall(), allows_openings: rng.chance(0.8) })
  posed = pose.route(route_of(segments))

  in_wall = posed.segments.filter_map(segment => segment.solid().intersection(wall.box))
  var outline = in_wall[0]
  for part in in_wall { outline = outline.hull(part) }

  [posed, from_other_end(posed)].flat_map(route => {
    site = hall([route], walls: [wall])
    review = Review(site)
    needed = wall.hole_for(outline.grown(site.building.clearance))
    cuts = review.schedules[0].openings.flat_map(opening => opening.requests.map(_ => opening.cut))
    unresolved = review.schedules[0].unresolved.map(left => left.request.hole)
    expect cuts + unresolved == [needed]
    expect unresolved.is_empty() == wall.allows_openings
    review.clashes
  })
}

test "a straight route with any fittings crosses once, and has no clash" {
  var rng = random.new(each(0..500))
  segments = random_straight_run(edit rng)
  expect check_one_crossing(segments, edit rng).is_empty()
}

test "it crosses once even if ducts or insulation reach past some of the fittings" {
  var rng = random.new(each(0..500))
  var segments = random_straight_run(edit rng)
    .map(segment => Segment { bare: segment.bare, insulation: 100 * rng.below(4) })
  last = segments.size - 1
  segments[0].bare.y.high += 200 * rng.below(4)
  segments[last].bare.y.low -= 200 * rng.below(4)
  expect check_one_crossing(segments, edit rng).is_empty()
}

test "the wall never blocks access to it, whatever space each of its boxes needs" {
  var rng = random.new(each(0..500))
  var segments = random_straight_run(edit rng)
  for edit segment in segments {
    side = 200 * rng.below(4)
    segment.maintenance = Margins { west: side, east: side, south: side, north: side }
  }

  expect check_one_crossing(segments, edit rng).is_empty()
}

// A duct that steps sideways or upward, at least partly in `long_wall`. Each of
// its two elbows may have a box of its own.
fn random_dogleg(edit rng: Rng) -> List<Cuboid> {
  (start, end) = (50 - 50 * rng.below(10), 150 + 50 * rng.below(10))
  incoming = if rng.chance(0.5) {
    [duct((-3000, end))][..]
  } else {
    in_pieces(duct((-3000, start)), edit rng) + [duct((start, end))]
  }

  outgoing = if rng.chance(0.5) {
    [duct((start, 3000))][..]
  } else {
    [duct((start, end))] + in_pieces(duct((end, 3000)), edit rng)
  }

  is_upward = rng.chance(0.5)
  incoming + outgoing.map(box => moved_aside(box, is_upward))
}

fn random_flange(leg: Cuboid, y: Span, edit rng: Rng) -> Cuboid {
  Cuboid { ..leg.grown(rng.below(800)), y }
}

test "a dogleg collides with the wall and gets no opening, however it's cut into boxes" {
  var rng = random.new(each(0..500))
  var boxes = random_dogleg(edit rng)
  if rng.chance(0.5) {
    boxes.insert(0, random_flange(boxes[0], Span(-3030, -3000), edit rng))
  }

  if rng.chance(0.5) {
    boxes.push(random_flange(boxes[boxes.size - 1], Span(3000, 3030), edit rng))
  }

  pose = random_upright_pose(edit rng)
  review = Review(hall([pose.route(bare_route(boxes))], walls: [pose.wall(long_wall())]))
  expect review.clashes.any(clash => clash.kind == :collision and clash.obstacle == :wall(0))
  expect review.schedules[0].openings.is_empty() and review.schedules[0].unresolved.is_empty()
}

// Reviews the boxes at `long_wall`, from either end and facing any way. Returns the boxes that
// collide with the wall, and the boxes of each crossing, all as they were given.
fn meeting_the_wall(
  boxes: [Cuboid],
  insulation: Distance,
  edit rng: Rng,
) -> (List<Cuboid>, List<List<Cuboid>>) {
  pose = random_upright_pose(edit rng)
  route = pose.route(route_of(boxes.map(bare => Segment { bare, insulation })))
  listed = pose.given_positions(boxes.size).map(at => boxes[at])
  review = Review(hall([route], walls: [pose.wall(long_wall())]))
  expect review.clashes.all(clash => clash.kind == :collision and clash.obstacle == :wall(0))
  expect review.schedules[0].unresolved.is_empty()
  crossings = review.schedules[0].openings.flat_map(opening => opening.requests).map(request => {
    listed[request.crossing.inside.first..request.crossing.inside.last + 1].sorted()
  })

  (review.clashes.map(clash => listed[clash.segment.at]).sorted(), crossings.sorted())
}

fn in_the_wall(boxes: [Cuboid], insulation: Distance) -> List<Cuboid> {
  boxes.filter(box => box.grown(insulation).overlaps(long_wall().box)).sorted()
}

test "past a bend just beyond the wall, a leg crosses only if it goes all the way back" {
  var rng = random.new(each(0..500))
  (start, insulation, is_upward) = (200 + 25 * rng.below(4), 25 * rng.below(20), rng.chance(0.5))
  corner = duct((start, start + 400))
  first = in_pieces(duct((-3000, start)), edit rng) + [corner]

  // The second leg goes on, or ends in the wall, or goes back through it.
  end = rng.choice([3000, 150, 1, 0, -3000]) else panic("there are some")
  rest = if end > start {
    in_pieces(duct((start + 400, end)), edit rng)
  } else {
    in_pieces(duct((end, start)), edit rng).reversed()
  }

  second = ([corner] + rest).map(box => moved_aside(box, is_upward))
  (one, other) = (in_the_wall(first, insulation), in_the_wall(second, insulation))
  expect meeting_the_wall(first + second, insulation, edit rng)
    == if end <= 0 { ([], [one, other].sorted()) } else { (other, [one]) }
}

test "a duct that steps aside in the wall and goes on collides, however it's cut or insulated" {
  var rng = random.new(each(0..1000))
  start = 150 - 50 * rng.below(12)
  end = max(start, 0) + 50 * rng.between(1, 9)
  first = in_pieces(duct((-3000, end)), edit rng)

  // The two boxes at the step have to share part of a face.
  cut = max(start, first[first.size - 1].y.low) + 25 * rng.between(1, 20)
  var second: List<Cuboid> = [duct((start, 3000))]
  if rng.chance(0.7) {
    second = [duct((start, cut))] + in_pieces(duct((cut, 3000)), edit rng)
  }

  (insulation, is_upward) = (50 * rng.below(6), rng.chance(0.5))
  boxes = first + second.map(box => moved_aside(box, is_upward))
  expect meeting_the_wall(boxes, insulation, edit rng) == (in_the_wall(boxes, insulation), [])
}

test "so does one with a box between its legs, whichever way their cuts make that box run" {
  var rng = random.new(each(0..1000))
  (start, gap) = (-50 * rng.below(5), 100 * rng.between(1, 6))
  end = start + 400
  middle = cuboid((1400, 1400 + gap), (start, end), (2000, 2300))
  second = cuboid((1400 + gap, 1800 + gap), (start, 3000), (2000, 2300))
  boxes = in_pieces(duct((-3000, end)), edit rng) + [middle] + in_pieces(second, edit rng)
  (colliding, _) = meeting_the_wall(boxes, 50 * rng.below(6), edit rng)
  expect colliding.has(middle)
}

test "a beam blocks access just where it shows, however many leaves the wall has" {
  var rng = random.new(each(0..500))
  var leaves = in_pieces(cuboid((0, 10_000), (-100, 300), (0, 4000)), edit rng)
  rng.shuffle(edit leaves)
  if rng.chance(0.3) { _ = leaves.pop() }  // This may leave a cavity.

  (start, end) = (50 - 50 * rng.below(5), 100 + 50 * rng.below(6))
  shows = List
    .filled_by(end - start, step => start + step)
    .any(y => not leaves.any(leaf => leaf.y.low <= y < leaf.y.high))

  beam = cuboid((0, 10_000), (start, end), (2500, 2800))
  serviced = route_of([Segment { bare: duct((-1000, 1000)), maintenance: Margins { above: 400 } }])
  pose = random_upright_pose(edit rng)
  walls = leaves.map(box => pose.wall(Wall { ..long_wall(), box }))
  site = hall([pose.route(serviced)], [pose.box(beam)], walls)
  expect Review(site).clashes.size == Int(shows)
}
