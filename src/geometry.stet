// Upright boxes, in whole millimeters. x runs east, y north and z up.

pub type Axis = x | y | z

// This is only here to keep sums far from overflow. It's a billion kilometers.
pub const max_millimeters = 1_000_000_000_000_000

pub type Distance = Int where 0 <= it <= max_millimeters

// The millimeters from `low` up to `high`. There's always at least one.
pub data Span { low: Int, high: Int } where low < high

pub fn Span.new(low: Int, high: Int) -> Span {
  require low < high

  Span { low, high }
}

pub fn Span.length(self) -> Int { @high - @low }
pub fn Span.overlaps(self, other: Span) -> Bool { @low < other.high and other.low < @high }
pub fn Span.contains(self, other: Span) -> Bool { @low <= other.low and other.high <= @high }

// Says whether the spans overlap or touch.
fn Span.meets(self, other: Span) -> Bool { @low <= other.high and other.low <= @high }

// These lengths can't overflow, so the claims that depend on them cover every box.
fn Span.is_longer_than(self, other: Span) -> Bool {
  i128(@high) - @low > i128(other.high) - other.low
}

// This is zero for spans that touch, and negative for those that overlap.
pub fn Span.gap_to(self, other: Span) -> Int { max(@low, other.low) - min(@high, other.high) }

pub fn Span.grown(self, before: Int, after: Int) -> Span {
  require before >= 0, after >= 0

  Span(@low - before, @high + after)
}

// Returns the smallest span around this one whose ends are whole steps away from `origin`.
pub fn Span.rounded_out(self, origin: Int, step: Int) -> Span {
  require step > 0

  claim (result.low - origin) % step == 0 and 0 <= @low - result.low < step
  claim (result.high - origin) % step == 0 and 0 <= result.high - @high < step

  @grown((@low - origin).floor_mod(step), (origin - @high).floor_mod(step))
}

pub fn Span.hull(self, other: Span) -> Span { Span(min(@low, other.low), max(@high, other.high)) }

fn Span.intersection(self, other: Span) -> Span {
  require @overlaps(other)

  Span(max(@low, other.low), min(@high, other.high))
}

pub data Cuboid { x: Span, y: Span, z: Span }

pub Span is Ordered
pub Cuboid is Ordered

pub fn Cuboid.span(self, axis: Axis) -> Span {
  match axis {
    :x => @x
    :y => @y
    :z => @z
  }
}

// Several sides may tie for longest.
pub fn Cuboid.is_longest_along(self, axis: Axis) -> Bool {
  Axis.all.all(other => not @span(other).is_longer_than(@span(axis)))
}

// Says whether the box fills the cubic millimeter whose lowest corner is at x, y and z.
pub spec fn Cuboid.fills(self, x: Int, y: Int, z: Int) -> Bool {
  @x.low <= x < @x.high and @y.low <= y < @y.high and @z.low <= z < @z.high
}

pub fn Cuboid.overlaps(self, other: Cuboid) -> Bool {
  @x.overlaps(other.x) and @y.overlaps(other.y) and @z.overlaps(other.z)
}

// Two boxes overlap exactly when both fill some cubic millimeter, so touching doesn't count.
pub proof fn overlapping_is_sharing_volume(a: Cuboid, b: Cuboid) {
  claim a.overlaps(b) == any x: Int, y: Int, z: Int { a.fills(x, y, z) and b.fills(x, y, z) }

  (east, north, up) = (max(a.x.low, b.x.low), max(a.y.low, b.y.low), max(a.z.low, b.z.low))
  prove if a.overlaps(b) { a.fills(east, north, up) and b.fills(east, north, up) }
}

// Says whether the boxes' outlines overlap, as seen along `axis`.
pub fn Cuboid.lines_up_with(self, other: Cuboid, axis: Axis) -> Bool {
  Axis.all.all(side => side == axis or @span(side).overlaps(other.span(side)))
}

pub fn Cuboid.has_outline_of(self, other: Cuboid, axis: Axis) -> Bool {
  Axis.all.all(side => side == axis or @span(side) == other.span(side))
}

pub fn Cuboid.contains(self, other: Cuboid) -> Bool {
  @x.contains(other.x) and @y.contains(other.y) and @z.contains(other.z)
}

// Says whether the boxes are at most `distance` apart along each axis.
pub fn Cuboid.is_near(self, other: Cuboid, distance: Int) -> Bool {
  @x.gap_to(other.x) <= distance
    and @y.gap_to(other.y) <= distance
    and @z.gap_to(other.z) <= distance
}

// Says whether the boxes overlap or share part of a face. An edge or a corner isn't enough.
pub fn Cuboid.joins(self, other: Cuboid) -> Bool {
  Axis.all.all(axis => @span(axis).meets(other.span(axis)))
    and Axis.all.count(axis => @span(axis).overlaps(other.span(axis))) >= 2
}

pub fn Cuboid.grown(self, margin: Int) -> Cuboid {
  require margin >= 0

  Cuboid { x: @x.grown(margin, margin), y: @y.grown(margin, margin), z: @z.grown(margin, margin) }
}

// Returns the smallest box that contains both.
pub fn Cuboid.hull(self, other: Cuboid) -> Cuboid {
  claim result.contains(self) and result.contains(other)

  Cuboid { x: @x.hull(other.x), y: @y.hull(other.y), z: @z.hull(other.z) }
}

pub fn Cuboid.intersection(self, other: Cuboid) -> Cuboid? {
  claim (result is not none) == @overlaps(other)
  claim if result is some(common) { @contains(common) and other.contains(common) }

  if not @overlaps(other) { return none }
  Cuboid { x: @x.intersection(other.x), y: @y.intersection(other.y), z: @z.intersection(other.z) }
}
