// A slow model of the rules, which tries every pair of parts a millimeter at a time. It calls none
// of the program's geometry. random_reviews.tests compares the program with it.
import ./blocks { Block, block, common, enclose, meet }
import ./building { Beam, Wall }
import ./clashes { Clash, Kind }
import ./routes { Margins, Route, Segment }
import ./site { PartId, SegmentId, Site }

fn solid(segment: Segment) -> Block {
  block(segment.bare).padded([segment.insulation; 3], [segment.insulation; 3])
}

fn space(segment: Segment) -> Block {
  Margins { west, east, south, north, below, above } = segment.maintenance
  solid(segment).padded([west, south, below], [east, north, above])
}

// `random_wall` makes no wall thicker than 3.
pub fn thin_axis(wall: Wall) -> Int {
  if wall.box.x.high - wall.box.x.low <= 3 { 0 } else { 1 }
}

pub fn sideways(axis: Int) -> List<Int> { [0, 1, 2].filter(other => other != axis) }

fn neighbors(route: Route, at: Int) -> List<Block> {
  [at - 1, at + 1].filter_map(beside => block((try route.segments.get(beside)).bare))
}

fn in_line(route: Route, at: Int, axis: Int) -> Bool {
  [one, other] = neighbors(route, at) else return false
  own = block(route.segments[at].bare).millimeters(axis)
  sideways(axis).all(side => not common(one, other, side).is_empty())
    and [(one, other), (other, one)].any(((lower, upper)) => {
      lower.millimeters(axis).any(place => own.all(inner => place < inner))
        and upper.millimeters(axis).any(place => own.all(inner => place > inner))
    })
}

pub fn directions(route: Route, at: Int) -> List<Int> {
  if route.segments[at].along is some(given) { return [Int(given)] }
  own = block(route.segments[at].bare)
  joined = [0, 1, 2].filter(axis => {
    in_line(route, at, axis) or neighbors(route, at).any(neighbor => {
      sideways(axis).all(side => common(own, neighbor, side) == own.millimeters(side))
    })
  })

  lengths = [0, 1, 2].map(axis => own.millimeters(axis).size)
  if joined.is_empty() { [0, 1, 2].filter(axis => lengths[axis] == lengths.max()) } else { joined }
}

pub data Crossing { route: Size, wall: Size, inside: List<Int>, approach: List<Int>, hole: Block }

// Returns the segments that point through the wall and have `extent` in it.
fn pointing_into(route: Route, wall: Wall, extent: fn(Segment) -> Block) -> List<Int> {
  positions(route).filter(at => {
    meet(extent(route.segments[at]), block(wall.box)) and directions(route, at).has(thin_axis(wall))
  })
}

fn fittings_in_front(route: Route, wall: Wall) -> List<Int> {
  axis = thin_axis(wall)
  positions(route).filter(at => {
    common(block(route.segments[at].bare), block(wall.box), axis).is_empty()
      and in_line(route, at, axis)
      and directions(route, at).has(axis)
  })
}

pub fn positions(route: Route) -> List<Int> { List.filled_by(route.segments.size, at => Int(at)) }

fn is_side_fitting(route: Route, at: Int, axis: Int) -> Bool {
  [one, other] = neighbors(route, at) else return false
  own = block(route.segments[at].bare)
  is_beside_both =
    [one, other].all(next => sideways(axis).any(side => common(own, next, side).is_empty()))
  in_line(route, at, axis) and (is_beside_both or meet(one.padded([1; 3], [1; 3]), other))
}

// Returns the segments that lie beside the one before them, where neither is a side fitting.
fn steps_aside(route: Route, axis: Int) -> List<Int> {
  positions(route)[1..].filter(at => {
    pair = [at - 1, at].map(one => block(route.segments[one].bare))
    sideways(axis).any(side => common(pair[0], pair[1], side).is_empty())
      and not [at - 1, at].any(one => is_side_fitting(route, one, axis))
  })
}

fn shares_a_face(one: Block, other: Block) -> Bool {
  [0, 1, 2].any(axis => {
    var step = [0; 3]
    step[axis] = 1
    meet(one.padded(step, step), other)
  })
}

// Says whether the route comes to the step from one side, by way of `earlier`, and leaves it on the
// other, by way of `later`.
fn goes_on(route: Route, earlier: Int, step: Int, later: Int, axis: Int) -> Bool {
  boxes = route.segments.map(segment => block(segment.bare))
  rows = [step - 1, step].map(end => {
    lined_up = positions(route)
      .filter(at => sideways(axis).all(side => not common(boxes[at], boxes[end], side).is_empty()))
    runs_of(route, lined_up).filter(run => run.has(end))[0]
  })

  if not (rows[0].has(earlier) and rows[1].has(later)) { return false }
  coming = enclose(rows[0].filter(at => at <= earlier).map(at => boxes[at]))
  going = enclose(rows[1].filter(at => at >= later).map(at => boxes[at]))
  (before, after) = (boxes[step - 1], boxes[step])
  (coming.low[axis] < after.low[axis] and going.high[axis] > before.high[axis])
    or (coming.high[axis] > after.high[axis] and going.low[axis] < before.low[axis])
}

fn are_beside(route: Route, first: Int, second: Int, axis: Int) -> Bool {
  (one, other) = (block(route.segments[first].bare), block(route.segments[second].bare))
  shares_a_face(one, other) and sideways(axis).any(side => common(one, other, side).is_empty())
}

// Returns the segments that run toward the wall within its thickness, beside another that does too
// and is across a step from them, or between two such.
fn doglegs(route: Route, wall: Wall) -> List<Int> {
  axis = thin_axis(wall)
  toward = positions(route).filter(at => {
    not common(block(route.segments[at].bare), block(wall.box), axis).is_empty()
      and directions(route, at).has(axis)
  })

  steps = steps_aside(route, axis)
  var found = toward.filter(at => {
    beside = toward.filter(other => are_beside(route, at, other, axis))
    steps.has(at)
      and steps.has(at + 1)
      and beside.any(one => one < at)
      and beside.any(one => one > at)
  })

  for step in steps {
    for earlier in toward.filter(at => at < step) {
      for later in toward.filter(at => at >= step) {
        if later == earlier + 1
            or (are_beside(route, earlier, later, axis)
              and goes_on(route, earlier, step, later, axis)) {
          found.extend([earlier, later])
        }
      }
    }
  }

  found
}

// Returns each longest run of segments that are all `members`. A new one begins at each of
// `breaks`.
fn runs_of(route: Route, members: [Int], breaks: [Int] = []) -> List<List<Int>> {
  var runs: List<List<Int>> = [[]]
  for at in positions(route) {
    if breaks.has(at) { runs.push([]) }
    if members.has(at) { runs[runs.size - 1].push(at) } else { runs.push([]) }
  }

  runs.filter(run => not run.is_empty())
}

// Moves each side outward a millimeter at a time, until it's on one of the wall's grid lines.
fn on_grid_lines(take hole: Block, wall: Wall) -> Block {
  for side in sideways(thin_axis(wall)) {
    start = block(wall.box).low[side]
    while (hole.low[side] - start) % wall.grid != 0 { hole.low[side] -= 1 }
    while (hole.high[side] - start) % wall.grid != 0 { hole.high[side] += 1 }
  }

  hole
}

pub fn find_crossings(site: Site) -> List<Crossing> {
  var crossings = List<Crossing>()
  for wall_id, wall in site.building.walls {
    (body, axis, gap) = (block(wall.box), thin_axis(wall), [Int(site.building.clearance); 3])
    for route_id, route in site.routes {
      turning = doglegs(route, wall)
      entering = pointing_into(route, wall, solid).filter(at => not turning.has(at))
      members = entering + fittings_in_front(route, wall)
      for straight in runs_of(route, members, steps_aside(route, axis)) {
        inside = straight.filter(at => entering.has(at))
        ducts = inside.map(at => block(route.segments[at].bare)).filter(bare => meet(bare, body))
        drilled = ducts.flat_map(bare => bare.millimeters(axis))
        if not body.millimeters(axis).all(layer => drilled.has(layer)) { continue }
        needed = enclose(inside.map(at => solid(route.segments[at]))).padded(gap, gap)
        var hole = on_grid_lines(needed, wall)
        hole.low[axis] = body.low[axis]
        hole.high[axis] = body.high[axis]
        listed = straight.filter(at => inside[0] <= at <= inside[inside.size - 1])
        nearby = listed + pointing_into(route, wall, space)
        fittings = positions(route)
          .filter(at => in_line(route, at, axis) and directions(route, at).has(axis))
        approach = runs_of(route, nearby + fittings)
          .filter(run => run.has(inside[0]))[0]
          .filter(at => nearby.has(at))
        crossings.push(Crossing { route: route_id, wall: wall_id, inside, approach, hole })
      }
    }
  }

  crossings
}

fn all_parts(site: Site) -> List<(PartId, Block)> {
  var parts = List<(PartId, Block)>()
  for at, wall in site.building.walls { parts.push((:wall(at), block(wall.box))) }
  for at, beam in site.building.beams { parts.push((:beam(at), block(beam.box))) }
  for route, chain in site.routes {
    for at, segment in chain.segments {
      parts.push((:segment(SegmentId { route, at }), solid(segment)))
    }
  }

  parts
}

// Says whether the box has the outline of `leg`, and is in `other`, which runs across that leg.
fn in_corner(route: Route, at: Int, leg: Int, other: Int) -> Bool {
  [own, piece, across] =
    [at, leg, other].map(one => block(route.segments[one].bare)) else return false
  meet(own, across) and [0, 1, 2].any(axis => {
    sideways(axis).all(side => own.millimeters(side) == piece.millimeters(side))
      and sideways(axis).any(side => {
        (whole, corner) = (across.millimeters(side), own.millimeters(side))
        directions(route, other).has(side)
          or (whole != corner
            and (whole.first_items(corner.size) == corner
              or whole.last_items(corner.size) == corner))
      })
  })
}

fn hits_itself(route: Route, first: Int, last: Int) -> Bool {
  boxes = route.segments.map(segment => block(segment.bare))
  between = positions(route).filter(at => first < at < last)
  pairs = between.flat_map(at => [first, last].map(end => (boxes[at], boxes[end])))
  is_straight = [0, 1, 2].any(axis => {
    between.all(at => in_line(route, at, axis))
      and pairs.all(
        ((box, end)) => sideways(axis).all(side => not common(box, end, side).is_empty())
      )
  })

  leaves = between
    .filter(at => not in_corner(route, at, first, last) and not in_corner(route, at, last, first))
    .any(at => [first, last].any(end => not meet(boxes[at].padded([1; 3], [1; 3]), boxes[end])))
  is_hairpin = directions(route, first)
    .filter(axis => directions(route, last).has(axis))
    .any(axis => {
      legs = boxes[first].millimeters(axis) + boxes[last].millimeters(axis)
      between.any(at => boxes[at].millimeters(axis).all(place => not legs.has(place)))
    })

  meet(boxes[first], boxes[last]) and (is_hairpin or (leaves and not is_straight))
}

pub data Joint { end: SegmentId, main: Size, row: List<Int>, zone: Block }

fn ends_at(branch: Route, at: Int, main: Block) -> Bool {
  end = block(branch.segments[at].bare)
  shares_a_face(end, main) and directions(branch, at).any(axis => {
    sticks_out = [
      end.millimeters(axis).any(place => place < main.low[axis]),
      end.millimeters(axis).any(place => place >= main.high[axis]),
    ]
    sideways(axis).all(side => not common(end, main, side).is_empty())
      and sticks_out.count(out => out) == 1
  })
}

fn zone_between(end: Segment, main: Segment) -> Block {
  var place = block(end.bare)
  for axis in 0..3 {
    // Where two boxes meet, they go from the second of their four faces to the third.
    faces = [end, main].flat_map(one => [block(one.bare).low[axis], block(one.bare).high[axis]])
    (place.low[axis], place.high[axis]) = (faces.sorted()[1], faces.sorted()[2])
  }

  for one in [end, main] {
    Margins { west, east, south, north, below, above } = one.maintenance
    margin = one.insulation + [west, east, south, north, below, above].sorted()[5]
    place = place.padded([margin; 3], [margin; 3])
  }

  place
}

pub fn is_branch_of(branch: Route, main: Route) -> Bool {
  branch.joins.any(name => (branch.trade, name) == (main.trade, main.name))
}

pub fn find_joints(site: Site) -> List<Joint> {
  var joints = List<Joint>()
  for route, branch in site.routes {
    for at, end in branch.segments {
      if 0 < at < branch.segments.size - 1 { continue }
      for main_id, main in site.routes {
        if main_id == route or not is_branch_of(branch, main) { continue }
        met = positions(main).filter(one => ends_at(branch, at, block(main.segments[one].bare)))
        for row in runs_of(main, met) {
          zone = enclose(row.map(one => zone_between(end, main.segments[one])))
          joints.push(Joint { end: SegmentId { route, at }, main: main_id, row, zone })
        }
      }
    }
  }

  joints
}

fn Joint.concerns(self, site: Site, one: Size, other: Size) -> Bool {
  one != other and [(one, other), (other, one)].any(((branch, second)) => {
    branch == @end.route
      and (second == @main or is_branch_of(site.routes[second], site.routes[@main]))
  })
}

fn Joint.holds(self, filler: Block, filled: Block) -> Bool {
  not meet(filler, filled)
    or [0, 1, 2].all(
      axis => common(filler, filled, axis).all(at => @zone.millimeters(axis).has(at))
    )
}

fn are_sides(joints: [Joint], one: SegmentId, other: SegmentId) -> Bool {
  [(one, other), (other, one)].any(((end, met)) => {
    joints.any(joint => joint.end == end and joint.main == met.route and joint.row.has(met.at))
  })
}

pub fn is_excused(site: Site, joints: [Joint], id: SegmentId, part: PartId) -> Bool {
  :segment(other) = part else return false
  (a, b) = (site.segment(id), site.segment(other))
  is_in_a_zone = joints.any(joint => {
    joint.concerns(site, id.route, other.route)
      and joint.holds(solid(a), space(b))
      and joint.holds(solid(b), space(a))
  })

  is_in_a_zone and (not meet(block(a.bare), block(b.bare)) or are_sides(joints, id, other))
}

// `crossings` are those that the segment is in, or on the approach to.
fn kind_of_clash(
  site: Site,
  id: SegmentId,
  part: PartId,
  body: Block,
  crossings: [Crossing],
) -> Kind? {
  chain = site.routes[id.route].segments
  if not meet(space(chain[id.at]), body) { return none }
  collides = meet(solid(chain[id.at]), body)
  is_let_off = match part {
    :segment(other) if other.route == id.route =>
      not hits_itself(site.routes[id.route], id.at, other.at)
    :segment(other) => collides and other.route < id.route
    _ if collides =>
      crossings.any(crossing => part == :wall(crossing.wall) and crossing.inside.has(id.at))
    _ => [0, 1].any(axis => {
      leaves = crossings.filter(crossing => thin_axis(site.building.walls[crossing.wall]) == axis)
      hidden = leaves.flat_map(crossing => crossing.hole.millimeters(axis))
      common(space(chain[id.at]), body, axis).all(at => hidden.has(at))
    })
  }

  if is_let_off { none } else if collides { :collision } else { :blocked_access }
}

pub fn find_clashes(site: Site) -> List<Clash> {
  (parts, crossings, joints) = (all_parts(site), find_crossings(site), find_joints(site))
  var clashes = List<Clash>()
  for (part, _) in parts {
    :segment(id) = part else continue
    own = crossings.filter(crossing => crossing.route == id.route and crossing.approach.has(id.at))
    for (obstacle, body) in parts {
      if kind_of_clash(site, id, obstacle, body, own) is some(kind)
          and not is_excused(site, joints, id, obstacle) {
        clashes.push(Clash { kind, segment: id, obstacle })
      }
    }
  }

  clashes
}

// Returns why a route's `joins` is refused.
pub fn fault_in_joins(site: Site, joints: [Joint], route: Size) -> Text? {
  branch = site.routes[route]
  for at, name in branch.joins {
    if name == branch.name { return "joins itself" }
    if branch.joins[..at].has(name) { return "joins {name} twice" }
    main = site.routes.find_where(one => one.name == name) else return "air has no route {name}"
    if not joints.any(joint => joint.end.route == route and joint.main == main) {
      return "doesn't end at {name}"
    }
  }

  none
}

// Returns the beam as if it went on through the wall, if it butts against it.
pub fn carried_through(beam: Beam, wall: Wall) -> Block {
  (own, body, axis) = (block(beam.box), block(wall.box), thin_axis(wall))
  var step = [0; 3]
  step[axis] = 1
  butts = meet(own.padded(step, step), body)
    and not meet(own, body)
    and [0, 1, 2].all(side => own.millimeters(side).size <= own.millimeters(axis).size)
  if butts { step[axis] = body.millimeters(axis).size } else { step[axis] = 0 }
  own.padded(step, step)
}

// Merges any two holes that are within `distance` of each other, until no two are.
pub fn merge_holes(holes: [Block], distance: Int) -> List<Block> {
  reach = [distance + 1; 3]
  for hole in holes {
    near = holes.filter(other => meet(hole.padded(reach, reach), other))
    if near.size > 1 {
      return merge_holes(holes.filter(other => not near.has(other)) + [enclose(near)], distance)
    }
  }

  holes
}
