import ./samples { cuboid, hall, hole, long_wall }

fn refusal_in(site: Site) -> Refusal? { Limits(site, 0).refusal(hole((1000, 2000), (1000, 2000))) }

fn refusal_beside_wall(box: Cuboid) -> Refusal? {
  refusal_in(hall([], walls: [long_wall(), Wall { ..long_wall(), box }]))
}

test "an opening may be at the edge distance, but no closer to any edge" {
  limits = Limits(hall([]), 0)
  expect limits.refusal(hole((100, 9900), (100, 3900))) is none
  expect limits.refusal(hole((99, 9900), (100, 3900))) == :near_edge
  expect limits.refusal(hole((100, 9901), (100, 3900))) == :near_edge
  expect limits.refusal(hole((100, 9900), (99, 3900))) == :near_edge
  expect limits.refusal(hole((100, 9900), (100, 3901))) == :near_edge
}

test "an opening may touch a beam, but not cut it" {
  expect refusal_in(hall([], beams: [cuboid((0, 5000), (0, 200), (2000, 2400))])) is none
  expect refusal_in(hall([], beams: [cuboid((0, 5000), (200, 400), (1500, 2400))])) is none
  expect refusal_in(hall([], beams: [cuboid((0, 5000), (199, 400), (1999, 2400))]))
    == :obstructed(:beam(0))
}

fn refusal_beside_beam(box: Cuboid) -> Refusal? { refusal_in(hall([], beams: [box])) }

test "an opening stays off a beam's end at either face, if no other side of the beam is longer" {
  y = each((200, 600), (-400, 0))
  expect refusal_beside_beam(cuboid((1999, 2399), y, (1500, 1900))) == :obstructed(:beam(0))
  expect refusal_beside_beam(cuboid((1999, 2400), y, (1500, 1900))) is none
  expect refusal_beside_beam(cuboid((1999, 2399), y, (1500, 1901))) is none
}

test "an opening may touch the outline of a beam's end, or lie behind a beam that stops short" {
  expect refusal_beside_beam(cuboid((2000, 2200), (200, 5000), (1500, 1900))) is none
  expect refusal_beside_beam(cuboid((1400, 1600), (200, 5000), (2000, 2400))) is none
  expect refusal_beside_beam(cuboid((1400, 1600), (201, 5000), (1500, 1900))) is none
}

test "a wall can forbid openings" {
  expect refusal_in(hall([], walls: [Wall { ..long_wall(), allows_openings: false }]))
    == :no_openings
}

test "an opening stays off a partition that butts against the wall, but may pass a second leaf" {
  expect refusal_beside_wall(cuboid((1400, 1500), (200, 5000), (0, 4000))) == :obstructed(:wall(1))
  expect refusal_beside_wall(cuboid((1400, 1500), (201, 5000), (0, 4000))) is none
  expect refusal_beside_wall(cuboid((2000, 2100), (200, 5000), (0, 4000))) is none
  expect refusal_beside_wall(cuboid((0, 10_000), (200, 300), (0, 4000))) is none
  expect refusal_beside_wall(cuboid((0, 10_000), (199, 300), (0, 4000))) == :obstructed(:wall(1))
}
