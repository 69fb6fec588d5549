// What the tests that draw random routes have in common: cutting a box up, and laying a route down.
import random { Rng }
import ./building { Wall }
import ./geometry { Axis, Cuboid, Span }
import ./routes { Route, Segment }
import ./samples { from_other_end }

// Every 50 mm on y, from 400 mm before `long_wall` to 400 mm beyond it.
pub const near_wall: List<Int> = List.filled_by(21, step => -400 + 50 * step)

// Cuts a box along `axis`, at up to `max_cuts` of the `places`. The pieces are in rising order.
pub fn in_pieces(
  box: Cuboid,
  edit rng: Rng,
  axis: Axis = :y,
  places: List<Int> = near_wall,
  max_cuts: Int = 2,
) -> List<Cuboid> {
  whole = box.span(axis)
  inside = places.filter(at => whole.low < at < whole.high)
  ends = (rng.sample(inside, rng.below(max_cuts + 1)) + [whole.low, whole.high]).sorted()
  List.filled_by(ends.size - 1, at => {
    piece = Span(ends[at], ends[at + 1])
    match axis {
      :x => Cuboid { ..box, x: piece }
      :y => Cuboid { ..box, y: piece }
      :z => Cuboid { ..box, z: piece }
    }
  })
}

// A way to turn and mirror a whole site, and the end from which its route is listed. Neither should
// change a finding, so a test can describe its shape just one way.
pub type Pose {
  axes: [Axis; 3],       // The axes that become x, y and z.
  mirrored: List<Axis>,  // These are mirrored before they're turned.
  is_reversed: Bool,
}

// Up stays up, as it has to for a wall.
pub fn random_upright_pose(edit rng: Rng) -> Pose {
  Pose {
    axes: if rng.chance(0.5) { [:y, :x, :z] } else { [:x, :y, :z] },
    mirrored: [Axis.x, :y].filter(_ => rng.chance(0.5)),
    is_reversed: rng.chance(0.5),
  }
}

pub fn random_pose(edit rng: Rng) -> Pose {
  var axes: [Axis; 3] = [:x, :y, :z]
  rng.shuffle(edit axes)
  Pose { axes, mirrored: Axis.all.filter(_ => rng.chance(0.5)), is_reversed: rng.chance(0.5) }
}

pub fn Pose.box(self, box: Cuboid) -> Cuboid {
  spans = @axes.map(axis => {
    span = box.span(axis)
    if @mirrored.has(axis) { Span(-span.high, -span.low) } else { span }
  })

  Cuboid { x: spans[0], y: spans[1], z: spans[2] }
}

pub fn Pose.wall(self, wall: Wall) -> Wall { Wall { ..wall, box: @box(wall.box) } }

// This doesn't turn `along` or the maintenance space, so give a box none that would change.
pub fn Pose.route(self, route: Route) -> Route {
  segments = route.segments.map(segment => Segment { ..segment, bare: @box(segment.bare) })
  turned = Route { ..route, segments }
  if @is_reversed { from_other_end(turned) } else { turned }
}

// Returns where each box of a posed route was in the route as it was given.
pub fn Pose.given_positions(self, box_count: Size) -> List<Int> {
  List.filled_by(box_count, at => if @is_reversed { box_count - 1 - at } else { at })
}
