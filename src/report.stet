// A review as its readers need it, with names for ids and with openings measured from their walls.
import json { Json }
import ./building { Wall }
import ./clashes { Clash, Kind }
import ./geometry { Axis, Cuboid }
import ./joints { Joint }
import ./report_rules { lists_clashes, lists_joints, tells_schedule }
import ./review { Review }
import ./schedule { Opening, Reason, Request, Schedule }
import ./site { PartId, Site }

pub data Report {
  collisions: List<ClashRow>,
  blocked_access: List<ClashRow>,
  joints: List<JointRow>,
  walls: List<WallSheet>,
}

// A box, in the form that the input has.
pub data Region { x: (Int, Int), y: (Int, Int), z: (Int, Int) }

// Boxes are counted from 1.
pub data Piece { trade: Text, route: Text, first_box: Int, last_box: Int }

pub type Obstacle = wall(Text) | beam(Text) | piece(Piece)
pub data ClashRow { piece: Piece, obstacle: Obstacle, region: Region }
pub data JointRow { branch: Piece, main: Piece, zone: Region }

// `start` is the wall's lowest coordinate on the axis `along`, and `foot` is its lowest z.
pub data WallSheet {
  name: Text,
  along: Axis,
  start: Int,
  foot: Int,
  thickness: Int,
  openings: List<OpeningRow>,
  unresolved: List<UnresolvedRow>,
}

// `offset` is measured from the wall's start, and `sill` from its foot.
pub data Dimensions { offset: Int, sill: Int, width: Int, height: Int }

pub data OpeningRow { mark: Text, dimensions: Dimensions, crossings: List<Piece> }
pub data UnresolvedRow { crossing: Piece, dimensions: Dimensions, reason: Text }

pub Report is Json

pub fn Report.new(site: Site, review: Review) -> Report {
  claim lists_clashes(result.collisions, site, review.clashes_of(:collision))
  claim lists_clashes(result.blocked_access, site, review.clashes_of(:blocked_access))
  claim lists_joints(result.joints, site, review.joints)
  claim result.walls.size == review.schedules.size
  claim every at, schedule in review.schedules { tells_schedule(result.walls[at], site, schedule) }
  claim result.has_no_findings() == review.is_clear()

  Report {
    collisions: clash_rows(site, review, :collision),
    blocked_access: clash_rows(site, review, :blocked_access),
    joints: review.joints.map(joint => joint_row(site, joint)),
    walls: review.schedules.map(schedule => wall_sheet(site, schedule)),
  }
}

pub spec fn Report.has_no_findings(self) -> Bool {
  @collisions.size == 0
    and @blocked_access.size == 0
    and every sheet in @walls { sheet.unresolved.size == 0 }
}

fn clash_rows(site: Site, review: Review, kind: Kind) -> List<ClashRow> {
  claim lists_clashes(result, site, review.clashes_of(kind))

  review.clashes.filter(clash => clash.kind == kind).map(clash => ClashRow {
    piece: piece_of(site, clash.segment.route, clash.segment.at, clash.segment.at),
    obstacle: obstacle_of(site, clash.obstacle),
    region: region_of(site, clash),
  })
}

fn piece_of(site: Site, route_id: Size, first: Size, last: Size) -> Piece {
  route = site.routes[route_id]
  Piece { trade: route.trade, route: route.name, first_box: first + 1, last_box: last + 1 }
}

fn obstacle_of(site: Site, id: PartId) -> Obstacle {
  match id {
    :wall(wall) => :wall(site.building.walls[wall].name)
    :beam(beam) => :beam(site.building.beams[beam].name)
    :segment(segment) => :piece(piece_of(site, segment.route, segment.at, segment.at))
  }
}

fn region_of(site: Site, clash: Clash) -> Region {
  segment = site.segment(clash.segment)
  needed = match clash.kind {
    :collision => segment.solid()
    :blocked_access => segment.envelope()
  }

  box = needed.intersection(site.solid(clash.obstacle)) else panic("a clash is an overlap")
  Region { x: (box.x.low, box.x.high), y: (box.y.low, box.y.high), z: (box.z.low, box.z.high) }
}

fn joint_row(site: Site, joint: Joint) -> JointRow {
  JointRow {
    branch: piece_of(site, joint.end.route, joint.end.at, joint.end.at),
    main: piece_of(site, joint.main, joint.row.first, joint.row.last),
    zone: Region { x: joint.zone.x, y: joint.zone.y, z: joint.zone.z },
  }
}

fn wall_sheet(site: Site, schedule: Schedule) -> WallSheet {
  claim tells_schedule(result, site, schedule)

  wall = site.building.walls[schedule.wall]
  WallSheet {
    name: wall.name,
    along: wall.along(),
    start: wall.box.span(wall.along()).low,
    foot: wall.box.z.low,
    thickness: wall.box.span(wall.across()).length(),
    openings: List.filled_by(schedule.openings.size, at => OpeningRow {
      mark: mark_of(wall, at),
      dimensions: dimensions_of(wall, schedule.openings[at].cut),
      crossings: schedule.openings[at].requests.map(request => crossing_piece(site, request)),
    }),
    unresolved: schedule.unresolved.map(unresolved => UnresolvedRow {
      crossing: crossing_piece(site, unresolved.request),
      dimensions: dimensions_of(wall, unresolved.request.hole),
      reason: explain(site, wall, unresolved.reason),
    }),
  }
}

fn mark_of(wall: Wall, opening: Size) -> Text { "{wall.name}-{opening + 1}" }

fn dimensions_of(wall: Wall, cut: Cuboid) -> Dimensions {
  sides = cut.span(wall.along())
  Dimensions {
    offset: sides.low - wall.box.span(wall.along()).low,
    sill: cut.z.low - wall.box.z.low,
    width: sides.length(),
    height: cut.z.length(),
  }
}

fn crossing_piece(site: Site, request: Request) -> Piece {
  crossing = request.crossing
  piece_of(site, crossing.route, crossing.inside.first, crossing.inside.last)
}

fn explain(site: Site, wall: Wall, reason: Reason) -> Text {
  match reason {
    :refused(:no_openings) => "the wall allows no openings"
    :refused(:near_edge) => "wouldn't stay {wall.edge_distance} mm inside the wall's edges"
    :refused(:obstructed(part)) => "would run into {obstacle_of(site, part).label()}"
    :crowded(opening) =>
      "overlaps {mark_of(wall, opening)}, and a shared opening would run into a beam or a wall"
  }
}

pub fn Piece.label(self) -> Text {
  boxes = if @first_box == @last_box {
    "box {@first_box}"
  } else {
    "boxes {@first_box}-{@last_box}"
  }

  "{@trade}/{@route} {boxes}"
}

pub fn Obstacle.label(self) -> Text {
  match self {
    :wall(name) => "wall {name}"
    :beam(name) => "beam {name}"
    :piece(piece) => piece.label()
  }
}
