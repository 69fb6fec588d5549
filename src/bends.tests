// Draws ducts that step aside in a wall or just beyond it, with their legs cut at random.
import random { Rng }
import ./drawing { in_pieces, random_upright_pose }
import ./geometry { Cuboid, Distance, Span }
import ./routes { Segment }
import ./samples { bare_route, cuboid, duct, hall, long_wall, moved_aside, route_of }

// A duct that steps sideways or upward, at least partly in `long_wall`. Each of its two elbows may
// have a box of its own.
fn random_dogleg(edit rng: Rng) -> List<Cuboid> {
  (start, end) = (50 - 50 * rng.below(10), 150 + 50 * rng.below(10))
  incoming = if rng.chance(0.5) {
    [duct((-3000, end))][..]
  } else {
    in_pieces(duct((-3000, start)), edit rng) + [duct((start, end))]
  }

  outgoing = if rng.chance(0.5) {
    [duct((start, 3000))][..]
  } else {
    [duct((start, end))] + in_pieces(duct((end, 3000)), edit rng)
  }

  is_upward = rng.chance(0.5)
  incoming + outgoing.map(box => moved_aside(box, is_upward))
}

fn random_flange(leg: Cuboid, y: Span, edit rng: Rng) -> Cuboid {
  Cuboid { ..leg.grown(rng.below(800)), y }
}

test "a dogleg collides with the wall and gets no opening, however it's cut into boxes" {
  var rng = random.new(each(0..500))
  var boxes = random_dogleg(edit rng)
  if rng.chance(0.5) {
    boxes.insert(0, random_flange(boxes[0], Span(-3030, -3000), edit rng))
  }

  if rng.chance(0.5) {
    boxes.push(random_flange(boxes[boxes.size - 1], Span(3000, 3030), edit rng))
  }

  pose = random_upright_pose(edit rng)
  review = Review(hall([pose.route(bare_route(boxes))], walls: [pose.wall(long_wall())]))
  expect review.clashes.any(clash => clash.kind == :collision and clash.obstacle == :wall(0))
  expect review.schedules[0].openings.is_empty() and review.schedules[0].unresolved.is_empty()
}

// Reviews the boxes at `long_wall`, from either end and facing any way. Returns the boxes that
// collide with the wall, and the boxes of each crossing, all as they were given.
fn meeting_the_wall(
  boxes: [Cuboid],
  insulation: Distance,
  edit rng: Rng,
) -> (List<Cuboid>, List<List<Cuboid>>) {
  pose = random_upright_pose(edit rng)
  route = pose.route(route_of(boxes.map(bare => Segment { bare, insulation })))
  listed = pose.given_positions(boxes.size).map(at => boxes[at])
  review = Review(hall([route], walls: [pose.wall(long_wall())]))
  expect review.clashes.all(clash => clash.kind == :collision and clash.obstacle == :wall(0))
  expect review.schedules[0].unresolved.is_empty()
  crossings = review.schedules[0].openings.flat_map(opening => opening.requests).map(request => {
    listed[request.crossing.inside.first..request.crossing.inside.last + 1].sorted()
  })

  (review.clashes.map(clash => listed[clash.segment.at]).sorted(), crossings.sorted())
}

fn in_the_wall(boxes: [Cuboid], insulation: Distance) -> List<Cuboid> {
  boxes.filter(box => box.grown(insulation).overlaps(long_wall().box)).sorted()
}

test "past a bend just beyond the wall, a leg crosses only if it goes all the way back" {
  var rng = random.new(each(0..500))
  (start, insulation, is_upward) = (200 + 25 * rng.below(4), 25 * rng.below(20), rng.chance(0.5))
  corner = duct((start, start + 400))
  first = in_pieces(duct((-3000, start)), edit rng) + [corner]

  // The second leg goes on, or ends in the wall, or goes back through it.
  end = rng.choice([3000, 150, 1, 0, -3000]) else panic("there are some")
  rest = if end > start {
    in_pieces(duct((start + 400, end)), edit rng)
  } else {
    in_pieces(duct((end, start)), edit rng).reversed()
  }

  second = ([corner] + rest).map(box => moved_aside(box, is_upward))
  (one, other) = (in_the_wall(first, insulation), in_the_wall(second, insulation))
  expect meeting_the_wall(first + second, insulation, edit rng)
    == if end <= 0 { ([], [one, other].sorted()) } else { (other, [one]) }
}

test "a duct that steps aside in the wall and goes on collides, however it's cut or insulated" {
  var rng = random.new(each(0..1000))
  start = 150 - 50 * rng.below(12)
  end = max(start, 0) + 50 * rng.between(1, 9)
  first = in_pieces(duct((-3000, end)), edit rng)

  // The two boxes at the step have to share part of a face.
  cut = max(start, first[first.size - 1].y.low) + 25 * rng.between(1, 20)
  var second: List<Cuboid> = [duct((start, 3000))]
  if rng.chance(0.7) {
    second = [duct((start, cut))] + in_pieces(duct((cut, 3000)), edit rng)
  }

  (insulation, is_upward) = (50 * rng.below(6), rng.chance(0.5))
  boxes = first + second.map(box => moved_aside(box, is_upward))
  expect meeting_the_wall(boxes, insulation, edit rng) == (in_the_wall(boxes, insulation), [])
}

test "a box between a dogleg's legs collides, whichever way their cuts make it run" {
  var rng = random.new(each(0..1000))
  (start, gap) = (-50 * rng.below(5), 100 * rng.between(1, 6))
  end = start + 400
  middle = cuboid((1400, 1400 + gap), (start, end), (2000, 2300))
  second = cuboid((1400 + gap, 1800 + gap), (start, 3000), (2000, 2300))
  boxes = in_pieces(duct((-3000, end)), edit rng) + [middle] + in_pieces(second, edit rng)
  (colliding, _) = meeting_the_wall(boxes, 50 * rng.below(6), edit rng)
  expect colliding.has(middle)
}
