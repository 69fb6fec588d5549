// Draws straight routes with random fittings, each of which has to cross its wall just once.
import random { Rng }
import ./building { Wall }
import ./clashes { Clash }
import ./drawing { near_wall, random_upright_pose }
import ./review { Review }
import ./routes { Margins, Segment }
import ./samples { cuboid, from_other_end, hall, long_wall, route_of }

// Two long ducts with up to eight fittings between them, in or near `long_wall`. One line goes
// through every box, but each has a size of its own, and may reach into its neighbors.
fn random_straight_run(edit rng: Rng) -> List<Segment> {
  ends = (rng.sample(near_wall, rng.between(1, 9)) + [-3000, 3000]).sorted()
  insulation = 50 * rng.below(3)
  maintenance = Margins { west: 300, east: 300, south: 300, north: 300 }
  List.filled_by(ends.size - 1, at => {
    bare = cuboid(
      (5000 - rng.below(800), 5001 + rng.below(800)),
      (ends[at] - 25 * rng.below(2), ends[at + 1] + 25 * rng.below(2)),
      (2000 - rng.below(800), 2001 + rng.below(800)),
    )
    Segment { bare, insulation, maintenance }
  })
}

// From either end, the route has to need just one hole, around all that it has in the wall.
// Returns the clashes of both reviews.
fn check_one_crossing(segments: [Segment], edit rng: Rng) -> List<Clash> {
  pose = random_upright_pose(edit rng)
  wall = pose.wall(Wall { ..long_wall(), allows_openings: rng.chance(0.8) })
  posed = pose.route(route_of(segments))

  in_wall = posed.segments.filter_map(segment => segment.solid().intersection(wall.box))
  var outline = in_wall[0]
  for part in in_wall { outline = outline.hull(part) }

  [posed, from_other_end(posed)].flat_map(route => {
    site = hall([route], walls: [wall])
    review = Review(site)
    needed = wall.hole_for(outline.grown(site.building.clearance))
    cuts = review.schedules[0].openings.flat_map(opening => opening.requests.map(_ => opening.cut))
    unresolved = review.schedules[0].unresolved.map(left => left.request.hole)
    expect cuts + unresolved == [needed]
    expect unresolved.is_empty() == wall.allows_openings
    review.clashes
  })
}

test "a straight route with any fittings crosses once, and has no clash" {
  var rng = random.new(each(0..500))
  segments = random_straight_run(edit rng)
  expect check_one_crossing(segments, edit rng).is_empty()
}

test "a straight route crosses once, even if ducts or insulation reach past its fittings" {
  var rng = random.new(each(0..500))
  var segments = random_straight_run(edit rng)
    .map(segment => Segment { bare: segment.bare, insulation: 100 * rng.below(4) })
  last = segments.size - 1
  segments[0].bare.y.high += 200 * rng.below(4)
  segments[last].bare.y.low -= 200 * rng.below(4)
  expect check_one_crossing(segments, edit rng).is_empty()
}

test "a wall never blocks access to a straight route, whatever space its boxes need" {
  var rng = random.new(each(0..500))
  var segments = random_straight_run(edit rng)
  for edit segment in segments {
    side = 200 * rng.below(4)
    segment.maintenance = Margins { west: side, east: side, south: side, north: side }
  }

  expect check_one_crossing(segments, edit rng).is_empty()
}
