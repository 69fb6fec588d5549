// What the trades submit: ducts, pipes and trays, each as a chain of boxes.
part proofs/routes

import ./geometry { Axis, Cuboid, Distance, Span }

pub data Margins {
  west: Distance = 0,
  east: Distance = 0,
  south: Distance = 0,
  north: Distance = 0,
  below: Distance = 0,
  above: Distance = 0,
}

pub fn Margins.largest(self) -> Distance {
  claim [@west, @east, @south, @north, @below, @above].max() == result

  max(max(max(@west, @east), max(@south, @north)), max(@below, @above))
}

pub data Segment {
  bare: Cuboid,
  insulation: Distance = 0,
  maintenance: Margins = Margins {},  // This is measured from the outside of the insulation.
  along: Axis? = none,                // The direction in which it runs, if the trade gave one.
}

// Returns the space that the segment fills, with its insulation.
pub fn Segment.solid(self) -> Cuboid {
  claim result.contains(@bare)
  claim every axis: Axis {
    @bare.span(axis).low - result.span(axis).low == @insulation
      and result.span(axis).high - @bare.span(axis).high == @insulation
  }

  @bare.grown(@insulation)
}

// Returns the solid together with its maintenance space.
pub fn Segment.envelope(self) -> Cuboid {
  claim result.contains(@solid())
  claim @solid().x.low - result.x.low == @maintenance.west
    and result.x.high - @solid().x.high == @maintenance.east
    and @solid().y.low - result.y.low == @maintenance.south
    and result.y.high - @solid().y.high == @maintenance.north
    and @solid().z.low - result.z.low == @maintenance.below
    and result.z.high - @solid().z.high == @maintenance.above

  solid = @solid()
  Cuboid {
    x: solid.x.grown(@maintenance.west, @maintenance.east),
    y: solid.y.grown(@maintenance.south, @maintenance.north),
    z: solid.z.grown(@maintenance.below, @maintenance.above),
  }
}

pub data Route {
  trade: Text,
  name: Text,
  segments: List<Segment>,
  joins: List<Text> = [],  // The names of its mains, which are routes of the same trade.
}

pub fn Route.is_branch_of(self, main: Route) -> Bool {
  @trade == main.trade and @joins.has(main.name)
}

// Returns where a segment begins and ends on `axis`, without its insulation.
pub spec fn Route.extent(self, at: Int, axis: Axis) -> Span { @segments[at].bare.span(axis) }

// Says that the segments from `start` up to `end` are the pieces of one leg. A leg is the straight
// part of a route on one side of a bend, and all its pieces have the same outline along `axis`.
pub spec fn Route.is_leg(self, start: Int, end: Int, axis: Axis) -> Bool {
  0 <= start < end <= @segments.size and every at in start..end {
    @segments[at].bare.has_outline_of(@segments[start].bare, axis)
  }
}

// Says that each segment overlaps the one before it, or shares part of a face with it.
pub spec fn Route.is_chain(self) -> Bool {
  every at in 1..@segments.size { are_joined(@segments[at - 1].bare, @segments[at].bare) }
}

pub spec fn are_joined(a: Cuboid, b: Cuboid) -> Bool {
  Int(a.x.overlaps(b.x)) + Int(a.y.overlaps(b.y)) + Int(a.z.overlaps(b.z)) >= 2
    and every axis: Axis {
      a.span(axis).low <= b.span(axis).high and b.span(axis).low <= a.span(axis).high
    }
}

// Says that no box is listed twice in a row. Each copy would cover all of the other's ends, so both
// would run every way, even through a wall that they lie in.
pub spec fn Route.has_no_repeats(self) -> Bool {
  every at in 1..@segments.size {
    any axis: Axis {
      @segments[at].bare.span(axis) != @segments[at - 1].bare.span(axis)
    }
  }
}

// Each holds the position of a segment that isn't joined to the one before it, or has the same box.
pub type Flaw = gap(Size) | repeat(Size)

pub fn Route.first_flaw(self) -> Flaw? {
  claim (result is none) == (@is_chain() and @has_no_repeats())

  for at in 1..@segments.size {
    (before, bare) = (@segments[at - 1].bare, @segments[at].bare)
    if not bare.joins(before) { return :gap(at) }
    if bare == before { return :repeat(at) }
  }

  none
}

// A bend or a cube can run along several axes. A box's neighbors count for more than its shape,
// since a short piece of a large duct is wider than it's long.
pub fn Route.runs_along(self, at: Size, axis: Axis) -> Bool {
  segment = @segments[at]
  if segment.along is some(given) { return given == axis }
  if @is_joined_along(at, axis) { return true }
  if Axis.all.any(other => @is_joined_along(at, other)) { return false }
  segment.bare.is_longest_along(axis)
}

fn Route.is_joined_along(self, at: Size, axis: Axis) -> Bool {
  @has_covered_end(at, axis) or @is_in_line(at, axis)
}

// Says whether a neighbor covers the segment's whole cross section, as seen along `axis`.
fn Route.has_covered_end(self, at: Size, axis: Axis) -> Bool {
  bare = @segments[at].bare
  [at - 1, at + 1].any(beside => {
    neighbor = @segments.get(beside) else return false
    Axis.all.all(other => other == axis or neighbor.bare.span(other).contains(bare.span(other)))
  })
}

// Says whether the two neighbors reach beyond the segment's opposite ends, and their outlines
// overlap as seen along `axis`.
pub fn Route.is_in_line(self, at: Size, axis: Axis) -> Bool {
  before = @segments.get(at - 1)?.bare else return false
  after = @segments.get(at + 1)?.bare else return false
  ends = @segments[at].bare.span(axis)
  rises = before.span(axis).low < ends.low and ends.high < after.span(axis).high
  falls = after.span(axis).low < ends.low and ends.high < before.span(axis).high
  (rises or falls) and before.lines_up_with(after, axis)
}

// Says whether the segment is a fitting on a duct's side, which the route goes straight on past.
pub fn Route.is_side_fitting(self, at: Size, axis: Axis) -> Bool {
  if not @is_in_line(at, axis) { return false }
  (before, bare, after) = (@segments[at - 1].bare, @segments[at].bare, @segments[at + 1].bare)
  before.joins(after) or not (bare.lines_up_with(before, axis) or bare.lines_up_with(after, axis))
}

// Says whether the route has a step just before the segment: it lies beside the one before it, as
// seen along `axis`, and neither is a fitting on a duct's side.
pub fn Route.turns_aside(self, at: Int, axis: Axis) -> Bool {
  before = @segments.get(at - 1)?.bare else return false
  bare = @segments.get(at)?.bare else return false
  not before.lines_up_with(bare, axis)
    and not (@is_side_fitting(at - 1, axis) or @is_side_fitting(at, axis))
}

// If a straight line leads from a point in one neighbor, past the whole segment, to a point in the
// other, the segment runs that way, whatever the three boxes' sizes.
pub proof fn fittings_run_with_their_line(
  route: Route,
  at: Size,
  axis: Axis,
  from: [Int; 3],
  to: [Int; 3],
) {
  require 0 < at < route.segments.size - 1, route.segments[at].along is none
  require route.segments[at - 1].bare.fills(from[0], from[1], from[2])
  require route.segments[at + 1].bare.fills(to[0], to[1], to[2])
  require every other: Axis { other == axis or from[Int(other)] == to[Int(other)] }
  require min(from[Int(axis)], to[Int(axis)]) < route.segments[at].bare.span(axis).low
  require max(from[Int(axis)], to[Int(axis)]) >= route.segments[at].bare.span(axis).high

  claim route.runs_along(at, axis)
}

pub proof fn directions_are_the_same_from_either_end(
  route: Route,
  back: Route,
  at: Size,
  axis: Axis,
) {
  require back.segments == route.segments.reversed(), at < route.segments.size

  claim if route.runs_along(at, axis) returns forward {
    if back.runs_along(route.segments.size - 1 - at, axis) returns backward { forward == backward }
  }
}
