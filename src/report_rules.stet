// What a report has to say, read back as the builder would read it. Only claims use this.
import ./building { Grid, Wall }
import ./clashes { Clash }
import ./crossings { Crossing }
import ./geometry { Cuboid, Span }
import ./joints { Joint }
import ./report {
  ClashRow, Dimensions, JointRow, Obstacle, OpeningRow, Piece, Region, Report, UnresolvedRow,
  WallSheet,
}
import ./review { Review }
import ./schedule { Opening, Schedule }
import ./site { PartId, Site }

// Says that there's one row for each clash.
pub spec fn lists_clashes(rows: [ClashRow], site: Site, clashes: [Clash]) -> Bool {
  rows.size == clashes.size and every at, clash in clashes { tells_clash(rows[at], site, clash) }
}

pub spec fn tells_clash(row: ClashRow, site: Site, clash: Clash) -> Bool {
  segment = site.segment(clash.segment)
  space = if clash.kind == :collision { segment.solid() } else { segment.envelope() }
  names_boxes(row.piece, site, clash.segment.route, clash.segment.at, clash.segment.at)
    and names_part(row.obstacle, site, clash.obstacle)
    and is_overlap(row.region.x, space.x, site.solid(clash.obstacle).x)
    and is_overlap(row.region.y, space.y, site.solid(clash.obstacle).y)
    and is_overlap(row.region.z, space.z, site.solid(clash.obstacle).z)
}

spec fn is_overlap(ends: (Int, Int), a: Span, b: Span) -> Bool {
  ends.0 == max(a.low, b.low) and ends.1 == min(a.high, b.high)
}

spec fn names_boxes(piece: Piece, site: Site, route_id: Size, first: Size, last: Size) -> Bool {
  route = site.routes.get(route_id) else return false
  piece.trade == route.trade
    and piece.route == route.name
    and piece.first_box - 1 == first
    and piece.last_box - 1 == last
}

spec fn names_part(obstacle: Obstacle, site: Site, id: PartId) -> Bool {
  match obstacle {
    :wall(name) =>
      id is :wall(at) and site.building.walls.get(at) is some(wall) and wall.name == name
    :beam(name) =>
      id is :beam(at) and site.building.beams.get(at) is some(beam) and beam.name == name
    :piece(piece) => id is :segment(box) and names_boxes(piece, site, box.route, box.at, box.at)
  }
}

// Says that there's one row for each joint.
pub spec fn lists_joints(rows: [JointRow], site: Site, joints: [Joint]) -> Bool {
  rows.size == joints.size and every at, joint in joints { tells_joint(rows[at], site, joint) }
}

spec fn tells_joint(row: JointRow, site: Site, joint: Joint) -> Bool {
  names_boxes(row.branch, site, joint.end.route, joint.end.at, joint.end.at)
    and names_boxes(row.main, site, joint.main, joint.row.first, joint.row.last)
    and (row.zone.x, row.zone.y, row.zone.z) == (joint.zone.x, joint.zone.y, joint.zone.z)
}

spec fn names_crossing(piece: Piece, site: Site, crossing: Crossing) -> Bool {
  names_boxes(piece, site, crossing.route, crossing.inside.first, crossing.inside.last)
}

// Says that the sheet has one row for each opening, and one for each unresolved crossing.
pub spec fn tells_schedule(sheet: WallSheet, site: Site, schedule: Schedule) -> Bool {
  wall = site.building.walls.get(schedule.wall) else return false
  is_sheet_of(sheet, wall)
    and sheet.openings.size == schedule.openings.size
    and (every at, opening in schedule.openings {
      tells_opening(sheet, sheet.openings[at], site, opening)
    })
    and sheet.unresolved.size == schedule.unresolved.size
    and every at, unresolved in schedule.unresolved {
      names_crossing(sheet.unresolved[at].crossing, site, unresolved.request.crossing)
        and marks_out(sheet, sheet.unresolved[at].dimensions, unresolved.request.hole)
    }
}

spec fn is_sheet_of(sheet: WallSheet, wall: Wall) -> Bool {
  faces = wall.box.span(wall.across())
  sheet.name == wall.name
    and sheet.along == wall.along()
    and sheet.start == wall.box.span(sheet.along).low
    and sheet.foot == wall.box.z.low
    and faces.low + sheet.thickness == faces.high
}

spec fn tells_opening(sheet: WallSheet, row: OpeningRow, site: Site, opening: Opening) -> Bool {
  marks_out(sheet, row.dimensions, opening.cut)
    and row.crossings.size == opening.requests.size
    and every at, request in opening.requests {
      names_crossing(row.crossings[at], site, request.crossing)
    }
}

// Says that measuring these dimensions from the sheet's start and foot gives the cut's outline.
spec fn marks_out(sheet: WallSheet, dimensions: Dimensions, cut: Cuboid) -> Bool {
  (left, bottom) = (sheet.start + dimensions.offset, sheet.foot + dimensions.sill)
  left == cut.span(sheet.along).low
    and left + dimensions.width == cut.span(sheet.along).high
    and bottom == cut.z.low
    and bottom + dimensions.height == cut.z.high
}

// The builder never has to round a figure by hand.
pub proof fn figures_are_round(site: Site, report: Report, wall: Size) {
  require report == Report(site, Review(site)), wall < site.building.walls.size

  claim has_round_figures(report.walls[wall], site.building.walls[wall].grid)

  sheet_is_round(report.walls[wall], site, wall, Review(site).schedules[wall])
}

spec fn has_round_figures(sheet: WallSheet, grid: Grid) -> Bool {
  (every row in sheet.openings { are_round(row.dimensions, grid) })
    and every row in sheet.unresolved { are_round(row.dimensions, grid) }
}

spec fn are_round(dimensions: Dimensions, grid: Grid) -> Bool {
  dimensions.offset % grid == 0
    and dimensions.sill % grid == 0
    and dimensions.width % grid == 0
    and dimensions.height % grid == 0
}

proof fn sheet_is_round(sheet: WallSheet, site: Site, wall_id: Size, schedule: Schedule) {
  require wall_id < site.building.walls.size
  require schedule.is_right(site, wall_id), tells_schedule(sheet, site, schedule)

  claim has_round_figures(sheet, site.building.walls[wall_id].grid)

  wall = site.building.walls[wall_id]
  prove every at, row in sheet.openings { are_round(row.dimensions, wall.grid) } by {
    row_is_round(sheet, row.dimensions, wall, schedule.openings[at].cut)
  }

  // An unresolved row marks out its crossing's own hole, which is on the grid too.
  prove every at, row in sheet.unresolved { are_round(row.dimensions, wall.grid) } by {
    row_is_round(sheet, row.dimensions, wall, schedule.unresolved[at].request.hole)
  }
}

proof fn row_is_round(sheet: WallSheet, dimensions: Dimensions, wall: Wall, cut: Cuboid) {
  require is_sheet_of(sheet, wall), marks_out(sheet, dimensions, cut), wall.has_on_grid(cut)

  claim are_round(dimensions, wall.grid)
}
