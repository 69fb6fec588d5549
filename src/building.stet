// The structure that the routes have to fit into, and its rules for openings.
import ./geometry { Axis, Cuboid, Distance, max_millimeters }

// The distance between grid lines. A grid of 1 rounds nothing.
pub type Grid = Int where 1 <= it <= max_millimeters

pub data Wall {
  name: Text,
  box: Cuboid,
  edge_distance: Distance,  // How close an opening may come to the wall's ends, top and bottom.
  allows_openings: Bool = true,
  grid: Grid = 1,  // Its lines are counted from the wall's start and from its foot.
}

pub data Beam { name: Text, box: Cuboid }

pub data Building {
  walls: List<Wall>,
  beams: List<Beam>,
  clearance: Distance,       // The gap between a route's insulation and the sides of its opening.
  merge_distance: Distance,  // Openings that are at most this far apart are merged if they can be.
}

// Returns the axis that leads through the wall's thickness.
pub fn Wall.across(self) -> Axis {
  claim result != :z
  claim every side in [@box.x, @box.y] {
    @box.span(result).high - @box.span(result).low <= side.high - side.low
  }

  // These lengths can't overflow, so the claims that depend on them cover every wall.
  if i128(@box.x.high) - @box.x.low < i128(@box.y.high) - @box.y.low { :x } else { :y }
}

// Returns the axis that leads from one end of the wall to the other.
pub fn Wall.along(self) -> Axis {
  claim result != :z and result != @across()

  if @across() == :x { :y } else { :x }
}

// Returns the hole, from face to face, that has the outline of `box` as seen through the wall.
pub fn Wall.hole_for(self, box: Cuboid) -> Cuboid {
  if @across() == :x { Cuboid { ..box, x: @box.x } } else { Cuboid { ..box, y: @box.y } }
}

// Moves each of the hole's four sides outward to the nearest grid line, unless it's on one.
pub fn Wall.round_out(self, hole: Cuboid) -> Cuboid {
  z = hole.z.rounded_out(@box.z.low, @grid)
  if @across() == :x {
    Cuboid { x: hole.x, y: hole.y.rounded_out(@box.y.low, @grid), z }
  } else {
    Cuboid { x: hole.x.rounded_out(@box.x.low, @grid), y: hole.y, z }
  }
}

pub spec fn Wall.has_grid_line(self, axis: Axis, place: Int) -> Bool {
  (place - @box.span(axis).low) % @grid == 0
}

// Says that each of the hole's four sides is on a grid line.
pub spec fn Wall.has_on_grid(self, hole: Cuboid) -> Bool {
  every axis in [@along(), :z] {
    @has_grid_line(axis, hole.span(axis).low) and @has_grid_line(axis, hole.span(axis).high)
  }
}

// Says whether the millimeter at `depth` on `axis` lies between the planes of the wall's two faces.
pub fn Wall.has_between_faces(self, axis: Axis, depth: Int) -> Bool {
  @across() == axis and @box.span(axis).low <= depth < @box.span(axis).high
}
