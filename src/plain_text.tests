// Reads the printed reports of random sites back, and compares every cell with the review.
import ./clashes { Kind }
import ./geometry { Cuboid }
import ./random_sites { random_site, site_count }
import ./review { Review }
import ./schedule { Reason, Request, Schedule }
import ./site { PartId, Site }
import ./stretches { Stretch }
import ./zones { Zone }

// Returns the cells of each line. Two or more spaces divide them.
fn read_cells(text: Str) -> List<List<Text>> {
  text.lines().filter(line => not line.is_blank()).map(line => {
    line.split_text("  ").filter(cell => not cell.is_blank()).map(cell => "{cell.trim()}")
  })
}

fn part_name(part: PartId) -> Text {
  match part {
    :wall(at) => "wall W{at}"
    :beam(at) => "beam B{at}"
    :segment(id) => "air/R{id.route} box {id.at + 1}"
  }
}

fn row_name(route: Size, row: Stretch) -> Text {
  (first, last) = (row.first + 1, row.last + 1)
  "air/R{route} " + if first < last { "boxes {first}-{last}" } else { "box {last}" }
}

fn crossing_name(request: Request) -> Text {
  row_name(request.crossing.route, request.crossing.inside)
}

fn clash_lines(
  site: Site,
  review: Review,
  kind: Kind,
  title: Str,
  relation: Str,
) -> List<List<Text>> {
  clashes = review.clashes.filter(clash => clash.kind == kind)
  if clashes.is_empty() { return [] }

  var lines: List<List<Text>> = [[title], ["route", relation, "where"]]
  for clash in clashes {
    segment = site.segment(clash.segment)
    space = if kind == :collision { segment.solid() } else { segment.envelope() }
    Cuboid { x, y, z } = space.intersection(site.solid(clash.obstacle)) else panic("they overlap")
    place = "x {x.low}..{x.high}, y {y.low}..{y.high}, z {z.low}..{z.high}"
    lines.push([part_name(:segment(clash.segment)), part_name(clash.obstacle), place])
  }

  lines
}

fn joint_lines(review: Review) -> List<List<Text>> {
  if review.joints.is_empty() { return [] }

  var lines: List<List<Text>> = [["Joints"], ["branch", "main", "zone"]]
  for joint in review.joints {
    Zone { x, y, z } = joint.zone
    place = "x {x.0}..{x.1}, y {y.0}..{y.1}, z {z.0}..{z.1}"
    lines.push([part_name(:segment(joint.end)), row_name(joint.main, joint.row), place])
  }

  lines
}

fn cut_line(first: Str, cut: Cuboid, wall: Cuboid, last: Str) -> List<Text> {
  (sides, start) = if cut.y == wall.y { (cut.x, wall.x.low) } else { (cut.y, wall.y.low) }
  (offset, sill) = (sides.low - start, cut.z.low - wall.z.low)
  [first, "{offset}", "{sill}", "{sides.high - sides.low}", "{cut.z.high - cut.z.low}", last]
}

fn reason_text(reason: Reason, wall: Size, edge_distance: Int) -> Text {
  match reason {
    :refused(:no_openings) => "the wall allows no openings"
    :refused(:near_edge) => "wouldn't stay {edge_distance} mm inside the wall's edges"
    :refused(:obstructed(part)) => "would run into {part_name(part)}"
    :crowded(at) =>
      "overlaps W{wall}-{at + 1}, and a shared opening would run into a beam or a wall"
  }
}

fn wall_lines(site: Site, schedule: Schedule) -> List<List<Text>> {
  wall = site.building.walls[schedule.wall]
  Cuboid { x, y, z } = wall.box
  start = if x.length() > y.length() { "x = {x.low}" } else { "y = {y.low}" }
  thickness = min(x.length(), y.length())
  var lines: List<List<Text>> = [
    ["Wall {wall.name}: {thickness} mm thick, offsets from {start}, sills from z = {z.low}"],
  ]
  if schedule.openings.is_empty() {
    lines.push(["no openings"])
  } else {
    lines.push(["opening", "offset", "sill", "width", "height", "for"])
  }

  for at, opening in schedule.openings {
    users = opening.requests.map(crossing_name).join(", ")
    lines.push(cut_line("{wall.name}-{at + 1}", opening.cut, wall.box, users))
  }

  if schedule.unresolved.is_empty() { return lines }

  lines.push(["Unresolved in wall {wall.name} (do not cut)"])
  lines.push(["crossing", "offset", "sill", "width", "height", "why"])
  for left in schedule.unresolved {
    why = reason_text(left.reason, schedule.wall, wall.edge_distance)
    lines.push(cut_line(crossing_name(left.request), left.request.hole, wall.box, why))
  }

  lines
}

test "the printed report has each clash, joint, opening and unresolved crossing, and the totals" {
  site = random_site(each(0..site_count))
  review = Review(site)
  var printed = read_cells(render(Report(site, review)))
  last_line = printed.pop() else panic("there's a summary")
  expect printed
    == clash_lines(site, review, :collision, "Collisions", "collides with")
      + clash_lines(site, review, :blocked_access, "Blocked access", "blocked by")
      + joint_lines(review)
      + review.schedules.flat_map(schedule => wall_lines(site, schedule))
  expect last_line[0].words().filter_map(word => word.to_int()) == [
    review.clashes.count(clash => clash.kind == :collision),
    review.clashes.count(clash => clash.kind == :blocked_access),
    review.schedules.sum(schedule => schedule.openings.size),
    review.schedules.sum(schedule => schedule.unresolved.size),
  ]
}

test "the random sites give every reason for an unresolved crossing" {
  reasons = List
    .filled_by(site_count, seed => Review(random_site(seed)))
    .flat_map(review => review.schedules)
    .flat_map(schedule => schedule.unresolved.map(left => left.reason))
  expect reasons.has(:refused(:no_openings)) and reasons.has(:refused(:near_edge))
  expect reasons.has(:refused(:obstructed(:beam(1))))
    and reasons.has(:refused(:obstructed(:wall(1))))
  expect reasons.has(:crowded(1))
}
