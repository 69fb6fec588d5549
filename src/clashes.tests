import random { Rng }
import ./crossings { find_crossings }
import ./drawing { in_pieces, random_pose }
import ./geometry { Span }
import ./joints { find_joints }
import ./routes { Margins, Route, Segment }
import ./samples { bare_route, cuboid, duct, hall, route_of }

fn clashes_at(site: Site, route: Size = 0, at: Size = 0) -> List<(Kind, PartId)> {
  joints = List.filled_by(site.routes.size, branch => find_joints(site, branch))
  find_clashes(site, SegmentId { route, at }, find_crossings(site, route), joints)
    .map(clash => (clash.kind, clash.obstacle))
}

fn segment_part(route: Size, at: Size) -> PartId { :segment(SegmentId { route, at }) }

// Its insulation reaches up to 2350, and its maintenance space to 2850.
fn serviced_duct(y: (Int, Int)) -> Route {
  route_of([Segment { bare: duct(y), insulation: 50, maintenance: Margins { above: 500 } }])
}

fn overhead(bottom: Int) -> Cuboid { cuboid((0, 5000), (2000, 2200), (bottom, 3500)) }

fn under_beam(bottom: Int) -> List<(Kind, PartId)> {
  clashes_at(hall([serviced_duct((1000, 5000))], beams: [overhead(bottom)]))
}

test "a beam that comes down first blocks access and then collides, but never by touching" {
  expect under_beam(2850).is_empty()
  expect under_beam(2849) == [(:blocked_access, :beam(0))]
  expect under_beam(2350) == [(:blocked_access, :beam(0))]
  expect under_beam(2349) == [(:collision, :beam(0))]
}

test "a collision of two routes is reported once" {
  site = hall([bare_route([overhead(2349)]), serviced_duct((1000, 5000))])
  expect clashes_at(site, route: 0) == [(:collision, segment_part(1, 0))]
  expect clashes_at(site, route: 1).is_empty()
}

test "blocked access is reported for the route that needs the space" {
  site = hall([bare_route([overhead(2350)]), serviced_duct((1000, 5000))])
  expect clashes_at(site, route: 0).is_empty()
  expect clashes_at(site, route: 1) == [(:blocked_access, segment_part(0, 0))]
}

test "routes may share their maintenance space" {
  upper = route_of([Segment { bare: overhead(2850), maintenance: Margins { below: 500 } }])
  expect clashes_at(hall([upper, serviced_duct((1000, 5000))]), route: each(0, 1)).is_empty()
}

test "a wall is no obstacle to a duct that crosses it, but is to one that stops inside" {
  expect clashes_at(hall([serviced_duct((-1000, 1000))])).is_empty()
  expect clashes_at(hall([serviced_duct((-1000, 100))])) == [(:collision, :wall(0))]
}

test "a duct that passes a wall collides with it, if only its insulation is in it" {
  over_the_top = cuboid((1000, 1400), (-1000, 1000), (4020, 4320))
  past_the_end = cuboid((-400, 0), (-1000, 1000), (2000, 2300))
  route = route_of([Segment { bare: each(over_the_top, past_the_end), insulation: 50 }])
  expect clashes_at(hall([route])) == [(:collision, :wall(0))]
}

test "a beam blocks access at a crossing only if it stands out from the wall" {
  routes = [serviced_duct((-1000, 1000))]
  expect clashes_at(hall(routes, beams: [cuboid((0, 5000), (0, 200), (2500, 3000))])).is_empty()
  expect clashes_at(hall(routes, beams: [cuboid((0, 5000), (0, 201), (2500, 3000))]))
    == [(:blocked_access, :beam(0))]
}

test "a crossed wall doesn't block access past a flange that needs none" {
  serviced = Segment { bare: duct((-2000, -100)), maintenance: Margins { north: 400 } }
  flange = Segment { bare: cuboid((960, 1440), (-100, -50), (1960, 2340)) }
  expect clashes_at(hall([route_of([serviced, flange, Segment { bare: duct((-50, 1000)) }])]))
    .is_empty()
}

test "a wall blocks access to a leg beside it, though the route crosses it later" {
  beside = Segment {
    bare: cuboid((1400, 5000), (-500, -100), (2000, 2300)),
    maintenance: Margins { north: 300 },
  }

  site = hall([route_of([beside, Segment { bare: duct((-500, 1000)) }])])
  expect clashes_at(site, at: 0) == [(:blocked_access, :wall(0))]
  expect clashes_at(site, at: 1).is_empty()
}

test "a route collides with itself in a loop, but not at its bends" {
  site = hall([
    bare_route([
      cuboid((0, 3000), (1000, 1100), (0, 100)),
      cuboid((2900, 3000), (1000, 2000), (0, 100)),
      cuboid((1000, 3000), (1900, 2000), (0, 100)),
      cuboid((1000, 1100), (500, 2000), (0, 100)),
    ]),
  ])
  expect clashes_at(site, at: 0) == [(:collision, segment_part(0, 3))]
  expect clashes_at(site, at: each(1, 2, 3)).is_empty()
}

fn clash_count(boxes: [Cuboid]) -> Int {
  site = hall([bare_route(boxes)])
  List.filled_by(boxes.size, at => clashes_at(site, at: at).size).sum()
}

test "a tight loop is a collision, from whichever end it's listed" {
  boxes = [
    cuboid((0, 3000), (1000, 1100), (0, 100)),
    cuboid((2900, 3000), (1000, 1200), (0, 100)),
    cuboid((1000, 3000), (1100, 1200), (0, 100)),
    cuboid((1000, 1100), (500, 1200), (0, 100)),
  ]
  expect clash_count(each(boxes[..], boxes.reversed())) == 1
}

test "a duct that reaches through two flanges into its sleeve is no loop, from either end" {
  fittings = [(-80, -50), (-50, -20), (-20, 300)].map(y => cuboid((960, 1440), y, (1960, 2340)))
  boxes = [duct((-1000, 100))] + fittings + [duct((300, 1000))]
  expect clash_count(each(boxes[..], boxes.reversed())) == 0
}

test "a loop is still a collision if it rises a little with each box, so that all are in line" {
  legs = [
    cuboid((0, 3000), (1000, 1100), (0, 100)),
    cuboid((2900, 3000), (1000, 2000), (0, 100)),
    cuboid((1000, 3000), (1900, 2000), (0, 100)),
    cuboid((1000, 1100), (500, 2000), (0, 100)),
  ]
  boxes = List.filled_by(6, at => Cuboid { ..legs[(at + 1) / 2], z: Span(at, at + 100) })
  expect bare_route(boxes).is_in_line(each(1..5), :z)
  expect clash_count(boxes) == 1
}

// Cuts a leg into up to five pieces, at multiples of 100 mm.
fn cut_leg(leg: Cuboid, axis: Axis, edit rng: Rng) -> List<Cuboid> {
  in_pieces(leg, edit rng, axis, List.filled_by(25, step => 100 * step), max_cuts: 4)
}

// Returns the pairs of boxes that collide in a random pose, by their positions as given.
fn self_collisions(boxes: [Cuboid], edit rng: Rng) -> List<(Int, Int)> {
  pose = random_pose(edit rng)
  site = hall([pose.route(bare_route(boxes))], walls: [])
  given = pose.given_positions(boxes.size)
  var pairs = List<(Int, Int)>()
  for at in 0..boxes.size {
    for (kind, obstacle) in clashes_at(site, at: at) {
      expect kind == :collision
      :segment(other) = obstacle else panic("there's only the route")
      expect at < other.at
      pairs.push((min(given[at], given[other.at]), max(given[at], given[other.at])))
    }
  }

  pairs.sorted()
}

test "a hairpin's legs collide just where they overlap, however they're cut" {
  var rng = random.new(each(0..500))
  shift = 100 * rng.between(1, 5)
  out = cut_leg(cuboid((0, 400), (-3000, 2000), (0, 300)), :y, edit rng)
  back = cut_leg(cuboid((shift, shift + 400), (-3000, 2000), (0, 300)), :y, edit rng).reversed()
  bend = cuboid((0, shift + 400), (2000, 2400), (0, 300))
  var expected = List<(Int, Int)>()
  for earlier, one in out {
    for later, other in back {
      if one.overlaps(other) { expected.push((earlier, out.size + 1 + later)) }
    }
  }

  expect self_collisions(out + [bend] + back, edit rng) == expected
}

test "a plain elbow never collides with itself, whatever its sizes and however it's cut" {
  var rng = random.new(each(0..1000))
  (width, depth) = (200 * rng.between(1, 6), 200 * rng.between(1, 6))
  height = (0, 200 * rng.between(1, 12))

  // Both legs take in the corner, which may have its own box too, or each goes to its middle.
  is_centered = rng.chance(0.3)
  (y_start, x_start) = if is_centered { (depth / 2, width / 2) } else { (0, 0) }
  lengths = List.filled_by(2, _ => if is_centered { 3000 } else { 100 * rng.between(1, 30) })
  first = cut_leg(cuboid((0, width), (y_start, depth + lengths[0]), height), :y, edit rng)
  second = cut_leg(cuboid((x_start, width + lengths[1]), (0, depth), height), :x, edit rng)
  var boxes = first.reversed()
  if rng.chance(0.3) { boxes.push(cuboid((0, width), (0, depth), height)) }
  boxes.append(second)
  boxes.dedup()
  expect self_collisions(boxes, edit rng).is_empty()
}

test "a leg that runs back through the pieces of another is no elbow" {
  pieces = [(1000, 4000), (4000, 7000), (7000, 9000)].map(duct)
  back = cuboid(each((1000, 1400), (1200, 1600)), (1000, 9000), (2000, 2300))
  expect clash_count(pieces + [back]) == 1
}
