// Decides where a wall may be cut.
import ./building { Beam, Wall }
import ./geometry { Axis, Cuboid }
import ./site { PartId, Site }

pub type Refusal = no_openings | near_edge | obstructed(PartId)

// A beam or another wall, with the space that it keeps this wall's openings out of.
pub data Obstruction { id: PartId, box: Cuboid }

pub data Limits { wall: Wall, obstructions: List<Obstruction> }

pub fn Limits.new(site: Site, wall_id: Size) -> Limits {
  claim result.wall == site.building.walls[wall_id]
  claim result.are_those_of(site, wall_id)

  wall = site.building.walls[wall_id]

  // The extra millimeter takes in the walls and beams that only touch this one.
  nearby = site.parts_in(wall.box.grown(1))
  obstructions = nearby.filter_map(id => as_obstruction(site, wall_id, id))
  prove every id: PartId, cut: Cuboid {
    if wall.box.contains(cut) and is_in_the_way(site, wall_id, id, cut) {
      any obstruction in obstructions { obstruction.box.overlaps(cut) }
    }
  }

  prove every id, beam in site.building.beams {
    every cut: Cuboid {
      is_in_the_way(site, wall_id, :beam(id), cut) == undermines(cut, wall, beam)
    }
  }

  prove every id, other in site.building.walls {
    every cut: Cuboid {
      is_in_the_way(site, wall_id, :wall(id), cut) == (id != wall_id and meets_at(wall, other, cut))
    }
  }

  Limits { wall, obstructions }
}

fn as_obstruction(site: Site, wall_id: Size, id: PartId) -> Obstruction? {
  claim if result is some(obstruction) { obstruction.id == id }
  claim every cut: Cuboid {
    if site.building.walls.get(wall_id) is some(wall) and wall.box.contains(cut) {
      is_in_the_way(site, wall_id, id, cut)
        == (result is some(obstruction) and obstruction.box.overlaps(cut))
    }
  }

  walls = site.building.walls
  blocks_whole_thickness = match id {
    :beam(_) => butts_against(site.solid(id), walls[wall_id])
    :wall(other) if other != wall_id and forms_junction(walls[wall_id], walls[other]) => true
    :wall(_) | :segment(_) => return none
  }

  solid = site.solid(id)
  Obstruction {
    id,
    box: if blocks_whole_thickness { walls[wall_id].hole_for(solid) } else { solid },
  }
}

// The wall behind a beam's end carries it. A ledger or a column only lies along the face.
fn butts_against(beam: Cuboid, wall: Wall) -> Bool {
  axis = wall.across()
  beam.span(axis).gap_to(wall.box.span(axis)) == 0
    and beam.lines_up_with(wall.box, axis)
    and beam.is_longest_along(axis)
}

// An opening behind the end of a partition would connect the rooms on its two sides. The leaves of
// a double wall, which only lie against each other, form no junction.
fn forms_junction(wall: Wall, other: Wall) -> Bool {
  if wall.across() == other.across() {
    wall.box.overlaps(other.box)
  } else {
    wall.box.joins(other.box)
  }
}

pub spec fn Limits.allow(self, cut: Cuboid) -> Bool {
  @wall.allows_openings
    and keeps_edge_distance(@wall, cut)
    and every obstruction in @obstructions { not obstruction.box.overlaps(cut) }
}

pub fn Limits.refusal(self, cut: Cuboid) -> Refusal? {
  claim (result is none) == @allow(cut)
  claim if result is some(refusal) { refusal.applies(self, cut) }

  if not @wall.allows_openings { return :no_openings }
  with_border = @wall.hole_for(cut.grown(@wall.edge_distance))
  if not (@wall.box.contains(cut) and @wall.box.contains(with_border)) { return :near_edge }
  obstruction = try @obstructions.first_where(obstruction => obstruction.box.overlaps(cut))
  :obstructed(obstruction.id)
}

pub spec fn Refusal.applies(self, limits: Limits, cut: Cuboid) -> Bool {
  match self {
    :no_openings => not limits.wall.allows_openings
    :near_edge => not keeps_edge_distance(limits.wall, cut)
    :obstructed(id) => limits.wall.box.contains(cut) and any obstruction in limits.obstructions {
      obstruction.id == id and obstruction.box.overlaps(cut)
    }
  }
}

pub spec fn Limits.are_those_of(self, site: Site, wall_id: Size) -> Bool {
  site.building.walls.get(wall_id) == @wall
    and (every cut: Cuboid { @allow(cut) == is_safe_to_cut(site, wall_id, cut) })
    and every obstruction in @obstructions, cut: Cuboid {
      if @wall.box.contains(cut) and obstruction.box.overlaps(cut) {
        is_in_the_way(site, wall_id, obstruction.id, cut)
      }
    }
}

pub spec fn is_safe_to_cut(site: Site, wall_id: Size, cut: Cuboid) -> Bool {
  wall = site.building.walls.get(wall_id) else return false
  wall.allows_openings
    and keeps_edge_distance(wall, cut)
    and (every beam in site.building.beams { not undermines(cut, wall, beam) })
    and every id, other in site.building.walls { id == wall_id or not meets_at(wall, other, cut) }
}

spec fn keeps_edge_distance(wall: Wall, cut: Cuboid) -> Bool {
  (ends, sides) = (wall.box.span(wall.along()), cut.span(wall.along()))
  wall.box.contains(cut)
    and min(sides.low - ends.low, ends.high - sides.high) >= wall.edge_distance
    and min(cut.z.low - wall.box.z.low, wall.box.z.high - cut.z.high) >= wall.edge_distance
}

// Says that the cut takes out part of the beam, or of the wall behind the beam's end.
spec fn undermines(cut: Cuboid, wall: Wall, beam: Beam) -> Bool {
  (faces, depth) = (wall.box.span(wall.across()), beam.box.span(wall.across()))
  butts = (depth.low == faces.high or depth.high == faces.low) and every axis: Axis {
    beam.box.span(axis).high - beam.box.span(axis).low <= depth.high - depth.low
  }

  beam.box.overlaps(cut) or (butts and beam.box.lines_up_with(cut, wall.across()))
}

// Says that within the cut's outline, `other` is in the wall or butts against it at a right angle.
spec fn meets_at(wall: Wall, other: Wall, cut: Cuboid) -> Bool {
  (faces, depth) = (wall.box.span(wall.across()), other.box.span(wall.across()))
  butts = other.across() != wall.across() and (depth.low == faces.high or depth.high == faces.low)
  (depth.overlaps(faces) or butts)
    and other.box.span(wall.along()).overlaps(cut.span(wall.along()))
    and other.box.z.overlaps(cut.z)
}

spec fn is_in_the_way(site: Site, wall_id: Size, part: PartId, cut: Cuboid) -> Bool {
  wall = site.building.walls.get(wall_id) else return false
  match part {
    :beam(id) => site.building.beams.get(id) is some(beam) and undermines(cut, wall, beam)
    :wall(id) =>
      id != wall_id and site.building.walls.get(id) is some(other) and meets_at(wall, other, cut)
    :segment(_) => false
  }
}

pub spec fn Refusal.is_true(self, site: Site, wall_id: Size, cut: Cuboid) -> Bool {
  wall = site.building.walls.get(wall_id) else return false
  match self {
    :no_openings => not wall.allows_openings
    :near_edge => not keeps_edge_distance(wall, cut)
    :obstructed(part) => is_in_the_way(site, wall_id, part, cut)
  }
}

// Whatever the rule on junctions, a cut takes nothing out of any other wall.
pub proof fn cuts_spare_other_walls(site: Site, wall_id: Size, cut: Cuboid) {
  claim if is_safe_to_cut(site, wall_id, cut) {
    every id, other in site.building.walls { id == wall_id or not other.box.overlaps(cut) }
  }
}
