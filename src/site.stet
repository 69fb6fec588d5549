// The building together with every trade's routes, and a way to ask what's at a place.
import ./box_index { BoxIndex }
import ./building { Building }
import ./geometry { Cuboid }
import ./routes { Route, Segment }

// These ids are positions in the site's lists.
pub data SegmentId { route: Size, at: Size }
pub type PartId = wall(Size) | beam(Size) | segment(SegmentId)

pub type Site {
  pub readonly building: Building,
  pub readonly routes: List<Route>,
  parts: List<PartId>,
  solids: BoxIndex,
}
  claim @parts.size == @solids.boxes.size
  claim @parts.all_distinct(id => id)
  claim every at, id in @parts { solid_in(@building, @routes, id) == @solids.boxes[at] }
  claim every id: PartId {
    if solid_in(@building, @routes, id) is not none { @parts.has(id) }
  }
  claim every id: SegmentId {
    if is_among(id, @routes) { @parts.has(:segment(id)) }
  }

pub fn Site.new(take building: Building, take routes: List<Route>) -> Site {
  claim result.building == old building and result.routes == old routes

  parts = all_parts(building, routes)
  solids = parts.map(id => solid_in(building, routes, id) else panic("each listed part exists"))
  Site { building, routes, parts, solids: BoxIndex(solids) }
}

fn all_parts(building: Building, routes: [Route]) -> List<PartId> {
  claim every id: PartId {
    (solid_in(building, routes, id) is not none) == result.has(id)
  }

  claim every id: SegmentId {
    if is_among(id, routes) { result.has(:segment(id)) }
  }

  claim result.all_distinct(id => id)

  walls = List.filled_by(building.walls.size, wall => PartId.wall(wall))
  beams = List.filled_by(building.beams.size, beam => PartId.beam(beam))
  segments = segment_ids(routes).map(id => PartId.segment(id))

  prove every id: PartId {
    if id is :wall(wall) and wall < walls.size { walls[wall] == id and walls.has(id) }
  }

  prove every id: PartId {
    if id is :beam(beam) and beam < beams.size { beams[beam] == id and beams.has(id) }
  }

  walls + beams + segments
}

pub fn segment_ids(routes: [Route]) -> List<SegmentId> {
  claim every id: SegmentId { result.has(id) == is_among(id, routes) }
  claim result.all_distinct(id => id)

  var ids = List<SegmentId>()
  for route in 0..routes.size {
    for at in 0..routes[route].segments.size {
      invariant every id: SegmentId {
        ids.has(id) == (is_among(id, routes) and (id.route, id.at) < (route, at))
      }

      ids.push(SegmentId { route, at })
    }
  }

  ids
}

pub spec fn is_among(id: SegmentId, routes: [Route]) -> Bool {
  id.route < routes.size and id.at < routes[id.route].segments.size
}

fn solid_in(building: Building, routes: [Route], id: PartId) -> Cuboid? {
  match id {
    :wall(wall) => building.walls.get(wall)?.box
    :beam(beam) => building.beams.get(beam)?.box
    :segment(segment) => {
      route = try routes.get(segment.route)
      (try route.segments.get(segment.at)).solid()
    }
  }
}

pub spec fn Site.has(self, id: PartId) -> Bool { solid_in(@building, @routes, id) is not none }

// Returns the space that the part fills, with any insulation.
pub fn Site.solid(self, id: PartId) -> Cuboid {
  solid_in(@building, @routes, id) else panic("an id comes from this site")
}

pub fn Site.segment(self, id: SegmentId) -> Segment { @routes[id.route].segments[id.at] }

// Returns the parts that overlap `region`: first walls, then beams and then segments.
pub fn Site.parts_in(self, region: Cuboid) -> List<PartId> {
  claim every id in result { @has(id) and @solid(id).overlaps(region) }
  claim every id: PartId {
    if @has(id) and @solid(id).overlaps(region) { result.has(id) }
  }

  claim result.all_distinct(id => id)

  @solids.overlapping(region).map(position => @parts[position])
}
