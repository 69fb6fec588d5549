// Decides where a wall may be cut.
import ./building { Wall }
import ./geometry { Cuboid }
import ./site { PartId, Site }

pub type Refusal = no_openings | near_edge | obstructed(PartId)

pub data Obstacle { id: PartId, box: Cuboid }
pub data Limits { wall: Wall, obstacles: List<Obstacle> }

pub fn Limits.new(site: Site, wall_id: Size) -> Limits {
  claim result.wall == site.building.walls[wall_id]
  claim every at, beam in site.building.beams {
    if beam.box.overlaps(result.wall.box) {
      result.obstacles.has(Obstacle { id: :beam(at), box: beam.box })
    }
  }

  wall = site.building.walls[wall_id]

  // The extra millimeter takes in the walls that only touch this one.
  obstacles = site.parts_in(wall.box.grown(1)).filter_map(id => as_obstacle(site, wall_id, id))
  Limits { wall, obstacles }
}

fn as_obstacle(site: Site, wall_id: Size, id: PartId) -> Obstacle? {
  walls = site.building.walls
  match id {
    :beam(_) => Obstacle { id, box: site.solid(id) }
    :wall(other) if other != wall_id and forms_junction(walls[wall_id], walls[other]) => Obstacle {
      id,
      box: walls[wall_id].hole_for(walls[other].box),
    }
    :wall(_) | :segment(_) => none
  }
}

// An opening behind the end of a partition would connect the rooms on its two sides. The leaves of
// a double wall, which only lie against each other, form no junction.
fn forms_junction(wall: Wall, other: Wall) -> Bool {
  if wall.across() == other.across() {
    wall.box.overlaps(other.box)
  } else {
    wall.box.joins(other.box)
  }
}

pub spec fn Limits.allow(self, cut: Cuboid) -> Bool {
  wall = @wall.box
  (ends, sides) = (wall.span(@wall.along()), cut.span(@wall.along()))
  @wall.allows_openings
    and wall.contains(cut)
    and min(sides.low - ends.low, ends.high - sides.high) >= @wall.edge_distance
    and min(cut.z.low - wall.z.low, wall.z.high - cut.z.high) >= @wall.edge_distance
    and every obstacle in @obstacles { not obstacle.box.overlaps(cut) }
}

pub fn Limits.refusal(self, cut: Cuboid) -> Refusal? {
  claim (result is none) == @allow(cut)

  if not @wall.allows_openings { return :no_openings }
  with_border = @wall.hole_for(cut.grown(@wall.edge_distance))
  if not (@wall.box.contains(cut) and @wall.box.contains(with_border)) { return :near_edge }
  obstacle = try @obstacles.first_where(obstacle => obstacle.box.overlaps(cut))
  :obstructed(obstacle.id)
}
