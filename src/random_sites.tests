// Makes small, crowded sites at random, for the tests that check whole reviews.
import random { Rng }
import ./blocks { Block, block, enclose }
import ./building { Beam, Building, Wall }
import ./geometry { Axis }
import ./routes { Margins, Route, Segment }
import ./site { Site }

// Each kind of site has the seeds from `start` up to `end`.
pub table SiteKind | start: Int | end: Int {
  plain            | 0          | 400
  fittings         | 400        | 700
  sidesteps        | 700        | 900
  branches         | 900        | 1300
  grids            | 1300       | 1733  // These are every third of the others, with grids added.
}

pub const site_count = SiteKind.grids.end

pub fn SiteKind.seeds(self) -> List<Int> { List.filled_by(@end - @start, at => @start + at) }

// Walls, beams and routes are named by their positions, as W0, B0 and R0.
pub fn random_site(seed: Int) -> Site {
  kind = SiteKind.all.first_where(one => one.start <= seed < one.end) else panic("no such seed")
  var rng = random.new(seed)
  match kind {
    :plain => site_around(edit rng, plain_routes)
    :fittings => site_around(edit rng, routes_with_fittings)
    :sidesteps => site_around(edit rng, routes_with_sidesteps)
    :branches => site_around(edit rng, mains_and_branches)
    :grids => with_grids(random_site(3 * (seed - kind.start)), () => rng.between(1, 6))
  }
}

pub fn with_grids(site: Site, grid: fn() -> Int) -> Site {
  walls = site.building.walls.map(wall => Wall { ..wall, grid: grid() })
  Site(Building { ..site.building, walls }, site.routes)
}

fn site_around(edit rng: Rng, draw_routes: fn(edit Rng) -> List<Route>) -> Site {
  walls = List.filled_by(rng.between(1, 3), at => random_wall(edit rng, "W{at}"))
  beams = List.filled_by(rng.below(16), at => Beam {
    name: "B{at}",
    box: random_block(edit rng).to_cuboid(),
  })

  routes = draw_routes(edit rng)
  Site(Building { walls, beams, clearance: rng.below(2), merge_distance: rng.below(5) }, routes)
}

fn plain_routes(edit rng: Rng) -> List<Route> { random_routes(edit rng, rng.below(20)) }

fn routes_with_fittings(edit rng: Rng) -> List<Route> {
  plain_routes(edit rng).map(route => with_fittings(route, edit rng))
}

fn routes_with_sidesteps(edit rng: Rng) -> List<Route> {
  random_routes(edit rng, rng.below(20), has_sidesteps: true)
}

// The first one or two routes are the mains. They may step aside, but the branches don't.
fn mains_and_branches(edit rng: Rng) -> List<Route> {
  var routes = random_routes(edit rng, rng.between(1, 2), has_sidesteps: true)
  route_count = rng.between(3, 12)
  while routes.size < route_count { routes.push(random_branch(edit rng, routes, route_count)) }
  routes
}

fn random_routes(edit rng: Rng, count: Int, has_sidesteps: Bool = false) -> List<Route> {
  List.filled_by(
    count,
    at => random_route(edit rng, "R{at}", random_block(edit rng), has_sidesteps),
  )
}

fn random_wall(edit rng: Rng, name: Str) -> Wall {
  var body = Block { low: [rng.between(-8, 4), rng.between(-8, 4), -8], high: [28, 28, 20] }
  axis = rng.below(2)
  body.low[axis] = rng.between(4, 14)
  body.high[axis] = body.low[axis] + rng.between(1, 3)
  Wall {
    name,
    box: body.to_cuboid(),
    edge_distance: rng.below(4),
    allows_openings: rng.chance(0.9),
  }
}

fn random_block(edit rng: Rng) -> Block {
  corner = [rng.below(20), rng.below(20), rng.below(12)]
  Block { low: corner, high: corner }.padded([0; 3], [
    rng.between(1, 3),
    rng.between(1, 3),
    rng.between(1, 3),
  ])
}

// Sweeps a small block along one axis after another. At a sidestep, it skips to just beside itself.
fn random_route(edit rng: Rng, name: Str, take head: Block, has_sidesteps: Bool = false) -> Route {
  var segments = List<Segment>()
  for _ in 0..rng.between(1, 6) {
    if has_sidesteps and rng.chance(0.5) {
      side = rng.below(3)
      (head.low[side], head.high[side]) = (head.high[side], 2 * head.high[side] - head.low[side])
    }

    (axis, step, start) = (rng.below(5) / 2, rng.between(-14, 14), head)
    head.low[axis] += step
    head.high[axis] += step
    maintenance = Margins {
      west: rng.below(3),
      east: rng.below(3),
      south: rng.below(3),
      north: rng.below(3),
      below: rng.below(3),
      above: rng.below(3),
    }

    bare = enclose([start, head]).to_cuboid()
    segments.push(Segment { bare, insulation: rng.below(2), maintenance, along: Axis.all[axis] })
  }

  Route { trade: "air", name, segments }
}

// Puts fittings of any size between the route's boxes, and leaves most directions to be worked out.
fn with_fittings(route: Route, edit rng: Rng) -> Route {
  var segments = List<Segment>()
  for at, segment in route.segments {
    segments.push(Segment { ..segment, along: if rng.chance(0.2) { segment.along } else { none } })
    next = route.segments.get(at + 1) else break
    var fitting = block(segment.bare)
    for axis in 0..3 {
      fitting.low[axis] = max(fitting.low[axis], block(next.bare).low[axis]) - rng.below(3)
      fitting.high[axis] = min(fitting.high[axis], block(next.bare).high[axis]) + rng.below(3)
    }

    if rng.chance(0.7) { segments.push(Segment { bare: fitting.to_cuboid() }) }
  }

  Route { ..route, segments }
}

// Begins in or near a box of one of the `routes`, and joins that one. It may name any other route
// too, itself and later ones included, whether or not it ends there.
fn random_branch(edit rng: Rng, routes: [Route], route_count: Int) -> Route {
  main = routes[rng.below(routes.size)]
  near = block(main.segments[rng.below(main.segments.size)].bare)
  var head = near
  for axis in 0..3 {
    head.low[axis] = rng.between(near.low[axis] - 1, near.high[axis])
    head.high[axis] = head.low[axis] + rng.between(1, 3)
  }

  var branch = random_route(edit rng, "R{routes.size}", head)
  branch.joins.push(main.name)
  while rng.chance(0.3) { branch.joins.push("R{rng.below(route_count)}") }
  for edit segment in branch.segments {
    if rng.chance(0.3) { segment = Segment { bare: segment.bare } }
  }

  if rng.chance(0.5) { branch.segments.reverse() }
  branch
}
