// The space around a joint, in which a branch may come close to its main.
import ./geometry { Axis, Cuboid, Span }

// The lowest and highest coordinate on each axis. Unlike a Cuboid it can be flat, as it is where
// two bare boxes share only a face.
pub data Zone { x: (Int, Int), y: (Int, Int), z: (Int, Int) }

pub spec fn Zone.ends(self, axis: Axis) -> (Int, Int) {
  match axis {
    :x => @x
    :y => @y
    :z => @z
  }
}

// Returns the place where two joined boxes meet, grown by `margin` on all six sides.
pub fn Zone.around(a: Cuboid, b: Cuboid, margin: Int) -> Zone {
  Zone {
    x: ends_around(a.x, b.x, margin),
    y: ends_around(a.y, b.y, margin),
    z: ends_around(a.z, b.z, margin),
  }
}

fn ends_around(a: Span, b: Span, margin: Int) -> (Int, Int) {
  (max(a.low, b.low) - margin, min(a.high, b.high) + margin)
}

// Returns the smallest zone that holds both.
pub fn Zone.hull(self, other: Zone) -> Zone {
  Zone { x: outer_ends(@x, other.x), y: outer_ends(@y, other.y), z: outer_ends(@z, other.z) }
}

fn outer_ends(a: (Int, Int), b: (Int, Int)) -> (Int, Int) { (min(a.0, b.0), max(a.1, b.1)) }

// Says whether all that the boxes share, if anything, is in the zone.
pub fn Zone.holds_overlap(self, a: Cuboid, b: Cuboid) -> Bool {
  common = a.intersection(b) else return true
  is_between(common.x, @x) and is_between(common.y, @y) and is_between(common.z, @z)
}

fn is_between(span: Span, ends: (Int, Int)) -> Bool { ends.0 <= span.low and span.high <= ends.1 }
